// Which blocks of memory are still allocated, the layers that they lie in, and which releases
// matched none.
import ./call_tree { CallTree, Fork, passes_one }
import ./event { Address, ByteCount, Micros, max_bytes }
import ./lifetimes { Lifetimes }
import ./sediment { Block, PlaceId, Scale, Sediment, stays_made_of }

// What's known about a place that allocates, or a group of them. A baseline doesn't erase it.
pub data Place { last_birth: Micros = 0, lifetimes: Lifetimes = Lifetimes.new() }

// The releases from one place that matched no allocation.
pub data Unmatched { count: Int, last_address: Address, last_time: Micros }

// Holding this allocation would take more memory than any machine has.
pub data TooMuchMemory {}

pub type Ledger {
  pub readonly startup: Micros,
  pub readonly now: Micros = 0,
  pub readonly blocks: Map<Address, Block> = Map(),
  pub readonly bytes: ByteCount = 0,
  pub readonly whole_run: Sediment,
  pub readonly since_baseline: Sediment? = none,
  pub readonly places: Map<List<u8>, Place> = Map(),
  pub readonly tree: CallTree = CallTree.new(),
  pub readonly unmatched: Map<List<u8>, Unmatched> = Map(),
  // How often an address was allocated again with no release between.
  pub readonly missed_releases: Int = 0,
}
  claim @bytes == @blocks.values().sum(block => block.size)

  // The layers sum to exactly the bytes still allocated, and each byte is in the right one.
  claim @whole_run.total.layers.sum() == @bytes
  claim @whole_run.is_made_of(@blocks.values(), @tree)
  claim if @since_baseline is some(recent) {
    recent.total.layers.sum() == @bytes and recent.is_made_of(@blocks.values(), @tree)
  }

  // Only places are in the tree, and a group has no blocks but those of its stacks.
  claim every place, _ in @tree.nodes { place < @places.size }
  claim every block in @blocks.values() { not @tree.is_group(block.place) }
  claim every method except [add_stack, add_group] { identical(@tree, old @tree) }

  // Memory from startup is bedrock in both.
  claim @whole_run.scale.bedrock_until == @startup
  claim if @since_baseline is some(recent) { recent.scale.bedrock_until >= @startup }

  // The length of startup is fixed, and only `advance` moves the clock.
  claim every method { @startup == old @startup }
  claim every method except [advance] { @now == old @now }

  // Nothing but a release changes what's reported as unmatched.
  claim every method except [release] { identical(@unmatched, old @unmatched) }

  // Nothing but a release teaches a place a lifetime, or counts as its having given memory back.
  claim every method except [release, add_stack, add_group] {
    every place: PlaceId {
      identical(@lifetimes_of(place), (old self).lifetimes_of(place))
    }
  }

  // No block is newer than the present, or than the latest birth of a place that it counts for.
  claim every block in @blocks.values() { block.place < @places.size and block.born <= @now }
  claim every block in @blocks.values(), place in 0..@places.size {
    if block.counts_for(@tree, place) { block.born <= @places.value_at(place).last_birth }
  }

  // A place keeps its name.
  claim every method {
    old @places.size <= @places.size and every place in 0..old @places.size {
      @places.key_at(place) == (old @places).key_at(place)
    }
  }

  // Nothing but an allocation counts a missed release.
  claim every method except [allocate] { @missed_releases == old @missed_releases }

// What's allocated in the first `startup` of the run is its bedrock.
pub fn Ledger.new(startup: Micros) -> Ledger {
  claim result.startup == startup and result.now == 0 and result.since_baseline is none
  claim result.blocks.is_empty() and result.places.is_empty() and result.tree.nodes.is_empty()
  claim result.unmatched.is_empty() and result.missed_releases == 0

  Ledger {
    startup,
    whole_run: Sediment.of([], CallTree.new(), Scale { origin: 0, bedrock_until: startup }),
  }
}

// The clock never goes back, so an event that's logged late happens at the latest time seen.
pub fn Ledger.advance(edit self, time: Micros) {
  claim @now == max(old @now, time)
  claim identical(@blocks, old @blocks)

  @now = max(@now, time)
  @whole_run.reach(@now)
  if edit @since_baseline is some(recent) { recent.reach(@now) }
}

pub fn Ledger.has_room_for(self, size: ByteCount) -> Bool { size <= max_bytes - @bytes }

pub fn Ledger.allocate(edit self, address: Address, size: ByteCount, place_name: [u8]) {
  claim fails == (old @bytes + size > max_bytes)
  claim if fails { identical(self, old self) }

  // Whatever the address held before, this is a new life, and no other block is touched.
  claim if succeeds {
    @blocks.get(address) is some(new)
      and new.size == size
      and new.born == old @now
      and @places.position(place_name) == new.place
  }

  claim every other: Address {
    other == address or @blocks.get(other) == (old @blocks).get(other)
  }

  claim if succeeds {
    @missed_releases == old @missed_releases + if (old @blocks).has(address) { 1 } else { 0 }
  }

  if not @has_room_for(size) { fail TooMuchMemory {} }

  // An allocator only hands out an address that's free, so the log must have lost a release. Nobody
  // knows when that was, so it teaches no lifetime.
  if @remove(address) is not none { @missed_releases += 1 }

  place = @places.position_or_insert(place_name, Place {})
  if @tree.is_group(place) { panic("only a whole stack allocates") }

  note_birth(edit @places, @tree, place, @now)
  block = Block { size, place, born: @now }
  @blocks[address] = block
  @bytes += size
  @whole_run.apply(:deposit, block, @tree, @now)
  if edit @since_baseline is some(recent) { recent.apply(:deposit, block, @tree, @now) }
}

pub fn Ledger.release(edit self, address: Address, place_name: [u8]) {
  claim not @blocks.has(address)
  claim every other: Address {
    other == address or @blocks.get(other) == (old @blocks).get(other)
  }

  // An unmatched release is counted under its own place, and changes nothing else.
  claim if (old @blocks).has(address) {
    identical(@unmatched, old @unmatched)
  } else {
    @unmatched_from(place_name) == (old self).unmatched_from(place_name) + 1
      and @unmatched[place_name].last_address == address
      and @unmatched[place_name].last_time == @now
      and identical(self, Ledger { ..old self, unmatched: @unmatched })
  }

  claim every other: List<u8> {
    other == place_name or @unmatched.get(other) == (old @unmatched).get(other)
  }

  // A release is recorded only if it matched, and only under the places that the block counts for.
  spec freed = (old @blocks).get(address)
  claim every place: PlaceId {
    if freed is some(block) and block.counts_for(@tree, place) and block.size > 0 {
      @has_released(place)
    } else {
      identical(@lifetimes_of(place), (old self).lifetimes_of(place))
    }
  }

  block = @remove(address) else {
    count = @unmatched_from(place_name) + 1
    @unmatched[place_name] = Unmatched { count, last_address: address, last_time: @now }
    return
  }

  learn_life(edit @places, @tree, block, @now - block.born)
}

type Places = Map<List<u8>, Place>

spec fn has_same_names(places: Places, before: Places) -> Bool {
  places.size == before.size
    and every place in 0..places.size { places.key_at(place) == before.key_at(place) }
}

fn note_birth(edit places: Places, tree: CallTree, start: PlaceId, now: Micros) {
  claim has_same_names(places, old places)
  claim every place in 0..places.size {
    identical(places.value_at(place).lifetimes, (old places).value_at(place).lifetimes)
      and places.value_at(place).last_birth
        == if tree.contains(place, start) { now } else { (old places).value_at(place).last_birth }
  }

  var next: PlaceId? = start
  while next is some(at) {
    invariant every place in 0..places.size {
      identical(places.value_at(place).lifetimes, (old places).value_at(place).lifetimes)
        and places.value_at(place).last_birth
          == if tree.has_passed(place, start, next) {
            now
          } else {
            (old places).value_at(place).last_birth
          }
    }

    proof passes_one(tree, start, at)
    places.value_at(at).last_birth = now
    next = tree.group_of(at)
  }
}

// It has learned of a release if `has_learned`, and is otherwise just as it was.
spec fn Place.follows(self, before: Place, has_learned: Bool) -> Bool {
  @last_birth == before.last_birth
    and if has_learned {
      @lifetimes.has_released()
    } else {
      identical(@lifetimes, before.lifetimes)
    }
}

fn learn_life(edit places: Places, tree: CallTree, block: Block, age: Micros) {
  claim has_same_names(places, old places)
  claim every place in 0..places.size {
    places.value_at(place)
      .follows((old places).value_at(place), block.size > 0 and tree.contains(place, block.place))
  }

  var next: PlaceId? = block.place
  while next is some(at) {
    invariant has_same_names(places, old places)
      and if next is some(ahead) { tree.contains(ahead, block.place) }
    invariant every place in 0..places.size {
      places.value_at(place).follows(
        (old places).value_at(place),
        block.size > 0 and tree.has_passed(place, block.place, next),
      )
    }

    proof passes_one(tree, block.place, at)
    places.value_at(at).lifetimes.learn(age, block.size)
    next = tree.group_of(at)
  }
}

// Makes a whole stack's path the name of a place, if it isn't yet. What's allocated there will then
// count for each row along it.
pub fn Ledger.add_stack(edit self, path: [u8]) {
  claim identical(@blocks, old @blocks) and @bytes == old @bytes

  // A place that was there already learns nothing from this, and a new stack has released nothing.
  claim every place in 0..old @places.size {
    identical(@lifetimes_of(place), (old self).lifetimes_of(place))
  }

  claim every place in old @places.size..@places.size {
    @tree.is_group(place) or not @has_released(place)
  }

  if @places.has(path) { return }

  Fork { size, listing } = @tree.follow(path)
  group = match listing {
    :inside(known) => known
    :only(member) => @add_group(path[..size], member)
  }

  spec before = @tree
  place = @places.position_or_insert(path, Place {})
  @tree.add_stack(place, path, group)
  proof stays_made_of(@blocks.values(), @whole_run, before, @whole_run, @tree, place, place)
  proof if @since_baseline is some(recent) {
    stays_made_of(@blocks.values(), recent, before, recent, @tree, place, place)
  }
}

// Until now, all the stacks along this path were those of `member`. So its past is the group's too.
fn Ledger.add_group(edit self, path: [u8], member: PlaceId) -> PlaceId {
  require not @places.has(path)
  claim result == old @places.size and @places.size == result + 1 and @tree.is_group(result)
  claim @places.key_at(result) == path
  claim identical(@blocks, old @blocks) and @bytes == old @bytes
  claim every place: PlaceId {
    identical(
      @lifetimes_of(place),
      (old self).lifetimes_of(if place == result { member } else { place }),
    )
  }

  group = @places.position_or_insert(path, copy @places.value_at(member))
  @tree.add_group(group, member, path.size)
  @whole_run.add_group(group, member)
  if edit @since_baseline is some(recent) { recent.add_group(group, member) }
  proof stays_made_of(@blocks.values(), old @whole_run, old @tree, @whole_run, @tree, group, member)
  proof if @since_baseline is some(recent) and (old @since_baseline) is some(before) {
    stays_made_of(@blocks.values(), before, old @tree, recent, @tree, group, member)
  }

  group
}

// Starts a second set of layers, whose bedrock is all that's allocated now. Its slices start short
// again, so that a fix can be judged in minutes, even after a run of days.
pub fn Ledger.mark_baseline(edit self) {
  claim identical(self, Ledger { ..old self, since_baseline: @since_baseline })
  claim @since_baseline is some(fresh) and fresh.scale.bedrock_until == max(@now, @startup)

  scale = Scale { origin: @now, bedrock_until: max(@now, @startup) }
  @since_baseline = Sediment.of(@blocks.values(), @tree, scale)
}

pub type Span = whole_run | since_baseline

// Until a baseline is marked, both spans are the whole run.
pub fn Ledger.sediment(self, span: Span) -> read Sediment {
  claim if span is :whole_run or @since_baseline is none { identical(result, @whole_run) }
  claim if span is :since_baseline and @since_baseline is some(recent) { identical(result, recent) }

  if span is :since_baseline and @since_baseline is some(recent) { recent } else { @whole_run }
}

pub fn Ledger.unmatched_from(self, place_name: [u8]) -> Int {
  claim result == if @unmatched.has(place_name) { @unmatched[place_name].count } else { 0 }

  @unmatched.get(place_name)?.count else 0
}

pub spec fn Ledger.lifetimes_of(self, place: PlaceId) -> Lifetimes {
  if place < @places.size { @places.value_at(place).lifetimes } else { Lifetimes.new() }
}

pub spec fn Ledger.has_released(self, place: PlaceId) -> Bool {
  @lifetimes_of(place).has_released()
}

fn Ledger.remove(edit self, address: Address) -> Block? {
  block = try @blocks.swap_remove(address)
  @bytes -= block.size
  @whole_run.apply(:erode, block, @tree, @now)
  if edit @since_baseline is some(recent) { recent.apply(:erode, block, @tree, @now) }
  block
}
