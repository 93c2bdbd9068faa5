// Which places stand for which call stacks.
//
// Each whole stack is a place. So is each *group*, which is all the stacks that share a path at the
// end of which they part. A group needs its own record, since its peaks can't be worked out from
// those of its stacks. Any other row has just the same stacks as its only caller, and shares that
// row's place. So there are fewer groups than stacks, however deep those are.
import ./sediment { PlaceId }
import ./stacks { one_step_on, shared_steps }

// `group` is the smallest group that the place is in.
pub data Node { path: List<u8>, group: PlaceId?, is_group: Bool }

// A place with a plain name isn't in the tree, so it's a top row with no callers.
pub type CallTree {
  pub readonly nodes: Map<PlaceId, Node> = Map(),
  // Each place, under its group and its first step beyond that.
  branches: Map<(PlaceId?, List<u8>), PlaceId> = Map(),
}
  // A group's path is shorter than those inside it, so no place is inside itself.
  claim every _, node in @nodes {
    if node.group is some(group) { @is_group(group) and @depth(group) < node.path.size }
  }

pub fn CallTree.new() -> CallTree {
  claim result.nodes.is_empty()

  CallTree {}
}

pub fn CallTree.is_group(self, place: PlaceId) -> Bool { @nodes.get(place)?.is_group else false }

fn CallTree.depth(self, place: PlaceId) -> Size { @nodes.get(place)?.path.size else 0 }

pub fn CallTree.group_of(self, place: PlaceId) -> PlaceId? { (try @nodes.get(place)).group }

// The outer place is the inner one, or a group that it's in at any depth.
pub spec fn CallTree.contains(self, outer: PlaceId, inner: PlaceId) -> Bool {
  claim if result and outer != inner { @is_group(outer) and @depth(outer) < @depth(inner) }
  decreases @depth(inner)

  outer == inner or (@group_of(inner) is some(group) and @contains(outer, group))
}

// The rows of one table. They're the places directly inside a group, or inside none at the top,
// unless the open row has only one caller.
pub type Listing = inside(PlaceId?) | only(PlaceId)

// The place that stands for the open row. It's none at the top.
pub fn Listing.whole(self) -> PlaceId? {
  match self {
    :inside(group) => group
    :only(place) => place
  }
}

// Where a path leaves the known ones: after how many of its bytes, and among which rows.
pub data Fork { size: Size, listing: Listing }

pub fn CallTree.follow(self, path: [u8]) -> Fork {
  var size: Size = 0, group: PlaceId? = none
  while size < path.size and @branches.get(branch(group, path, size)) is some(place) {
    own = @nodes[place].path
    size += shared_steps(own[size..], path[size..]).size
    if size < own.size { return Fork { size, listing: :only(place) } }
    group = place
  }

  Fork { size, listing: :inside(group) }
}

// The way that a path goes on from a group, whose own path is its first `size` bytes.
fn branch(group: PlaceId?, path: [u8], size: Size) -> (PlaceId?, List<u8>) {
  (group, copy one_step_on(path, size)[size..])
}

// The place that stands for the row with this path, if there is such a row.
pub fn CallTree.place_at(self, path: [u8]) -> PlaceId? {
  fork = @follow(path)
  if fork.size == path.size { fork.listing.whole() } else { none }
}

// Whether any of this row's stacks has a further frame.
pub fn CallTree.has_callers(self, path: [u8]) -> Bool {
  node = @nodes[@place_at(path) else return false]
  node.is_group or node.path.size > path.size + 1
}

// The row of this listing that stands for the place, if any does.
pub fn CallTree.row_of(self, place: PlaceId, listing: Listing) -> PlaceId? {
  claim if result is some(row) { @is_row(row, listing) }
  claim if @is_row(place, listing) { result == place }

  var row = place
  while not @is_row(row, listing) { row = try @group_of(row) }
  row
}

pub fn CallTree.is_row(self, place: PlaceId, listing: Listing) -> Bool {
  match listing {
    :inside(group) => @group_of(place) == group
    :only(one) => place == one
  }
}

pub fn CallTree.add_stack(edit self, place: PlaceId, path: [u8], group: PlaceId?) {
  require not @nodes.has(place)
  require if group is some(outer) { @is_group(outer) and @depth(outer) < path.size }
  claim @has_gained_stack(old self, place)
  claim every outer: PlaceId, inner: PlaceId {
    inner == place or @contains(outer, inner) == (old self).contains(outer, inner)
  } by {
    stack_moves_nothing(old self, self, place, outer, inner)
  }

  @branches[branch(group, path, @start_inside(group))] = place
  @nodes[place] = Node { path, group, is_group: false }
}

// Puts a new group around `member`, where another stack parts from it after `size` bytes.
pub fn CallTree.add_group(edit self, group: PlaceId, member: PlaceId, size: Size) {
  require not @nodes.has(group), @start_inside(@group_of(member)) < size < @depth(member)
  claim @has_gained_group(old self, group, member)

  // The group has all that its member has, and every other place has just what it had.
  claim every outer: PlaceId, inner: PlaceId {
    inner == group
      or @contains(outer, inner)
        == (old self).contains(if outer == group { member } else { outer }, inner)
  } by {
    group_moves_nothing(old self, self, group, member, outer, inner)
  }

  node = copy @nodes[member]
  @branches[branch(node.group, node.path, @start_inside(node.group))] = group
  @branches[branch(group, node.path, size)] = member
  @nodes[group] = Node { path: node.path[..size], group: node.group, is_group: true }
  @nodes[member].group = group
}

// How many bytes of their paths all the places inside this group share.
fn CallTree.start_inside(self, group: PlaceId?) -> Size { @depth(group else return 0) }

pub spec fn CallTree.has_gained_stack(self, before: CallTree, place: PlaceId) -> Bool {
  not before.nodes.has(place) and not @is_group(place) and every other: PlaceId {
    other == place or @nodes.get(other) == before.nodes.get(other)
  }
}

pub spec fn CallTree.has_gained_group(
  self,
  before: CallTree,
  group: PlaceId,
  member: PlaceId,
) -> Bool {
  not before.nodes.has(group)
    and before.nodes.has(member)
    and @group_of(member) == group
    and @group_of(group) == before.group_of(member)
    and @is_group(member) == before.is_group(member)
    and every other: PlaceId {
      other == group or other == member or @nodes.get(other) == before.nodes.get(other)
    }
}

proof fn stack_moves_nothing(
  before: CallTree,
  after: CallTree,
  place: PlaceId,
  outer: PlaceId,
  inner: PlaceId,
) {
  require after.has_gained_stack(before, place)
  claim inner == place or after.contains(outer, inner) == before.contains(outer, inner)
  decreases before.depth(inner)

  if before.group_of(inner) is some(next) { stack_moves_nothing(before, after, place, outer, next) }
}

proof fn group_moves_nothing(
  before: CallTree,
  after: CallTree,
  group: PlaceId,
  member: PlaceId,
  outer: PlaceId,
  inner: PlaceId,
) {
  require after.has_gained_group(before, group, member)
  claim inner == group
    or after.contains(outer, inner)
      == before.contains(if outer == group { member } else { outer }, inner)
  decreases before.depth(inner)

  if before.group_of(inner) is some(next) {
    group_moves_nothing(before, after, group, member, outer, next)
  }
}

// A walk out from `start` through its groups has been to this place, if it's now at `next`.
pub spec fn CallTree.has_passed(self, place: PlaceId, start: PlaceId, next: PlaceId?) -> Bool {
  @contains(place, start) and not (next is some(ahead) and @contains(place, ahead))
}

// Each step of that walk passes one more place.
pub proof fn passes_one(tree: CallTree, start: PlaceId, at: PlaceId) {
  require tree.contains(at, start)
  claim if tree.group_of(at) is some(next) { tree.contains(next, start) }
  claim not tree.has_passed(at, start, at)
  claim every place: PlaceId {
    tree.has_passed(place, start, tree.group_of(at))
      == (place == at or tree.has_passed(place, start, at))
  }
}

// The open row, or the whole program at the top, has this place among its stacks.
pub spec fn CallTree.is_under(self, place: PlaceId, listing: Listing) -> Bool {
  match listing {
    :inside(some(group)) => place != group and @contains(group, place)
    :inside(none) => true
    :only(one) => @contains(one, place)
  }
}

pub spec fn CallTree.row_for(self, place: PlaceId, listing: Listing) -> PlaceId? {
  decreases @depth(place)

  if @is_row(place, listing) { return place }
  group = @group_of(place) else return none
  @row_for(group, listing)
}

// A place that's under a listing is in exactly one of its rows, and any other place is in none.
pub proof fn is_in_one_row(tree: CallTree, place: PlaceId, listing: Listing) {
  claim (tree.row_for(place, listing) is not none) == tree.is_under(place, listing)
  claim every row: PlaceId {
    (tree.is_row(row, listing) and tree.contains(row, place))
      == (tree.row_for(place, listing) == row)
  }

  decreases tree.depth(place)

  if tree.group_of(place) is some(group) { is_in_one_row(tree, group, listing) }
}
