// Which places stand for which call stacks.
//
// Each whole stack is a place. So is each *group*, which is all the stacks that share a path at the
// end of which they part. A group needs its own record, since its peaks can't be worked out from
// those of its stacks. Any other row has just the same stacks as its only caller, and shares that
// row's place. So there are fewer groups than stacks, however deep those are.
import ./sediment { PlaceId }
import ./stacks { one_step_on, shared_steps }

// `group` is the smallest group that the place is in.
pub data Node { path: List<u8>, group: PlaceId?, is_group: Bool }

// A place with a plain name isn't in the tree, so it's a top row with no callers.
pub type CallTree {
  pub readonly nodes: Map<PlaceId, Node> = Map(),
  // Each place, under the path of the first row that it stands for.
  branches: Map<List<u8>, PlaceId> = Map(),
}
  // A group's path is shorter than those inside it, so no place is inside itself.
  claim every _, node in @nodes {
    if node.group is some(group) {
      @nodes.has(group) and @nodes[group].path.size < node.path.size
    }
  }

pub fn CallTree.new() -> CallTree { CallTree {} }

pub fn CallTree.group_of(self, place: PlaceId) -> PlaceId? { (try @nodes.get(place)).group }

// The outer place is the inner one, or a group that it's in at any depth.
pub spec fn CallTree.contains(self, outer: PlaceId, inner: PlaceId) -> Bool {
  decreases @nodes.get(inner)?.path.size else 0

  outer == inner or (@group_of(inner) is some(group) and @contains(outer, group))
}

// The rows of one table. They're the places directly inside a group, or inside none at the top,
// unless the open row has only one caller.
pub type Level = inside(PlaceId?) | only(PlaceId)

// The place that stands for the open row. It's none at the top.
pub fn Level.whole(self) -> PlaceId? {
  match self {
    :inside(group) => group
    :only(place) => place
  }
}

// Where a path leaves the known ones: after how many of its bytes, and among which rows.
pub data Fork { size: Size, level: Level }

pub fn CallTree.follow(self, path: [u8]) -> Fork {
  var size: Size = 0, group: PlaceId? = none
  while size < path.size and @branches.get(one_step_on(path, size)) is some(place) {
    own = @nodes[place].path
    size = shared_steps(own, path).size
    if size < own.size { return Fork { size, level: :only(place) } }
    group = place
  }

  Fork { size, level: :inside(group) }
}

// The place that stands for the row with this path, if there is such a row.
pub fn CallTree.place_at(self, path: [u8]) -> PlaceId? {
  fork = @follow(path)
  if fork.size == path.size { fork.level.whole() } else { none }
}

// Whether any of this row's stacks has a further frame.
pub fn CallTree.has_callers(self, path: [u8]) -> Bool {
  node = @nodes[@place_at(path) else return false]
  node.is_group or node.path.size > path.size + 1
}

// The row of this level that stands for the place, if any does.
pub fn CallTree.row_of(self, place: PlaceId, level: Level) -> PlaceId? {
  var row = place
  while not @is_row(row, level) { row = try @group_of(row) }
  row
}

pub fn CallTree.is_row(self, place: PlaceId, level: Level) -> Bool {
  match level {
    :inside(group) => @group_of(place) == group
    :only(one) => place == one
  }
}

pub fn CallTree.add_stack(edit self, place: PlaceId, path: [u8], group: PlaceId?) {
  @put(place, Node { path, group, is_group: false })
}

// Puts a new group around `member`, where another stack parts from it after `size` bytes.
pub fn CallTree.add_group(edit self, group: PlaceId, member: PlaceId, size: Size) {
  node = @nodes[member]
  @put(group, Node { path: node.path[..size], group: node.group, is_group: true })
  @put(member, Node { ..node, group })
}

fn CallTree.put(edit self, place: PlaceId, take node: Node) {
  start = if node.group is some(group) { @nodes[group].path.size } else { 0 }
  @branches[one_step_on(node.path, start)] = place
  @nodes[place] = node
}
