// The layers of a stretch of the run: in total, and for each place.
import ./call_tree { CallTree, passes_one }
import ./event { ByteCount, Micros, second }
import ./strata { Layer, Strata, bedrock, layer_born_in, max_slices }

// A place's position in `Ledger.places`.
pub type PlaceId = Size

// One allocation that hasn't been released. `born` counts from the start of the run.
pub data Block { size: ByteCount, place: PlaceId, born: Micros }

// How time is cut up. Slice 0 begins at `origin`, and whatever was born up to `bedrock_until` lies
// in the bedrock.
pub data Scale { origin: Micros, bedrock_until: Micros, slice_length: Int = second }
  where origin <= bedrock_until and slice_length > 0

pub fn Scale.slice_at(self, time: Micros) -> Int { (time - @origin) / @slice_length }

// How many slices had ended by this time.
pub fn Scale.slices_before(self, time: Int) -> Int {
  if time <= @origin { 0 } else { @slice_at(time) }
}

fn Scale.layer_of(self, born: Micros) -> Layer {
  if born <= @bedrock_until { bedrock } else { layer_born_in(@slice_at(born)) }
}

pub type Sediment {
  pub readonly scale: Scale,
  pub readonly total: Strata = Strata.new(),
  pub readonly places: Map<PlaceId, Strata> = Map(),
}

// The layer in which something born at this time belongs.
pub spec fn birth_layer(scale: Scale, born: Int) -> Int {
  if born <= scale.bedrock_until { 0 } else { 1 + (born - scale.origin) / scale.slice_length }
}

// A block counts for its own place, for each group that that's in, and for the total, whose `place`
// is none.
pub spec fn Block.counts_for(self, tree: CallTree, place: PlaceId?) -> Bool {
  id = place else return true
  tree.contains(id, @place)
}

pub spec fn held_by(blocks: [Block], tree: CallTree, place: PlaceId) -> Int {
  blocks.sum(block => if block.counts_for(tree, place) { block.size } else { 0 })
}

// What a block adds to a layer.
pub spec fn share(block: Block, tree: CallTree, scale: Scale, place: PlaceId?, layer: Int) -> Int {
  if block.counts_for(tree, place) and birth_layer(scale, block.born) == layer {
    block.size
  } else {
    0
  }
}

pub spec fn born_in(
  blocks: [Block],
  tree: CallTree,
  scale: Scale,
  place: PlaceId?,
  layer: Int,
) -> Int {
  blocks.sum(block => share(block, tree, scale, place, layer))
}

// The same for the layers from `first` up to `end`.
pub spec fn born_between(
  blocks: [Block],
  tree: CallTree,
  scale: Scale,
  place: PlaceId?,
  first: Int,
  end: Int,
) -> Int {
  blocks.sum(block => {
    if block.counts_for(tree, place) and first <= birth_layer(scale, block.born) < end {
      block.size
    } else {
      0
    }
  })
}

pub spec fn sum_of_layers(layers: [Int], first: Int, end: Int) -> Int {
  range_list(0, layers.size).sum(layer => if first <= layer < end { layers[layer] } else { 0 })
}

pub spec fn Sediment.layers_of(self, place: PlaceId?) -> [Int] {
  id = place else return @total.layers
  own = @places.get(id) else return []
  own.layers
}

pub spec fn Sediment.bytes_in(self, place: PlaceId?, layer: Int) -> Int {
  @layers_of(place).get(layer) else 0
}

// Each layer, of each place and of the total, has exactly the blocks that were born in it.
pub spec fn Sediment.is_made_of(self, blocks: [Block], tree: CallTree) -> Bool {
  every place: PlaceId?, layer: Int {
    @bytes_in(place, layer) == born_in(blocks, tree, @scale, place, layer)
  }
}

pub fn Sediment.of(blocks: [Block], tree: CallTree, scale: Scale) -> Sediment {
  claim result.scale == scale and result.is_made_of(blocks, tree)
  claim result.total.bytes == blocks.sum(block => block.size)

  var sediment = Sediment { scale }
  for block in blocks { sediment.apply(:deposit, block, tree, scale.origin) }

  sediment
}

pub type Direction = deposit | erode

pub fn Sediment.apply(edit self, direction: Direction, block: Block, tree: CallTree, now: Micros) {
  spec sign = if direction is :deposit { 1 } else { -1 }
  claim @scale == old @scale and @total.bytes == old @total.bytes + sign * block.size
  claim every place: PlaceId?, layer: Int {
    @bytes_in(place, layer)
      == (old self).bytes_in(place, layer) + sign * share(block, tree, @scale, place, layer)
  }

  slice = @scale.slice_at(now)
  layer = @scale.layer_of(block.born)
  change = if direction is :deposit { block.size } else { -block.size }
  @total.add(slice, layer, change)
  var next: PlaceId? = block.place
  while next is some(place) {
    invariant if next is some(ahead) { tree.contains(ahead, block.place) }
    invariant every each: PlaceId, any_layer: Int {
      @bytes_in(each, any_layer)
        == (old self).bytes_in(each, any_layer)
          + if tree.has_passed(each, block.place, next) and any_layer == layer { change } else { 0 }
    }

    proof passes_one(tree, block.place, place)
    @places.get_or_insert_by(place, Strata.new).add(slice, layer, change)
    next = tree.group_of(place)
  }
}

// Gives a new group the layers and the history of its only member so far.
pub fn Sediment.add_group(edit self, group: PlaceId, member: PlaceId) {
  require not @places.has(group)
  claim @scale == old @scale and identical(@total, old @total)
  claim every place: PlaceId?, layer: Int {
    @bytes_in(place, layer)
      == (old self).bytes_in(if place == group { member } else { place }, layer)
  }

  if @places.get(member) is some(own) { @places[group] = own }
}

// Lengthens the slices until there's one for this time.
pub fn Sediment.reach(edit self, time: Micros) {
  claim @total.bytes == old @total.bytes
  claim @scale.bedrock_until == old @scale.bedrock_until
  claim every blocks: [Block], tree: CallTree {
    if (old self).is_made_of(blocks, tree) { @is_made_of(blocks, tree) }
  }

  while @scale.slice_at(time) >= max_slices {
    spec finer = self
    @coarsen()
    prove every blocks: [Block], tree: CallTree {
      if finer.is_made_of(blocks, tree) { @is_made_of(blocks, tree) }
    } by {
      prove every place: PlaceId?, layer: Int {
        born_in(blocks, tree, @scale, place, layer)
          == born_in(blocks, tree, finer.scale, place, 2 * layer - 1)
            + born_in(blocks, tree, finer.scale, place, 2 * layer)
      } by {
        pairs_add_up(blocks, tree, finer.scale, @scale, place, layer)
      }
    }
  }
}

// Makes each slice twice as long.
fn Sediment.coarsen(edit self) {
  claim @scale == Scale { ..old @scale, slice_length: 2 * old @scale.slice_length }
  claim @total.bytes == old @total.bytes
  claim every place: PlaceId?, layer: Int {
    @bytes_in(place, layer)
      == (old self).bytes_in(place, 2 * layer - 1) + (old self).bytes_in(place, 2 * layer)
  }

  @scale.slice_length *= 2
  @total.merge_pairs()
  for _, edit own in @places { own.merge_pairs() }
}

spec fn is_coarser(coarse: Scale, fine: Scale) -> Bool {
  coarse.origin == fine.origin
    and coarse.bedrock_until == fine.bedrock_until
    and coarse.slice_length == 2 * fine.slice_length
}

proof fn layers_halve(fine: Scale, coarse: Scale, born: Micros) {
  require is_coarser(coarse, fine)
  claim birth_layer(fine, born) >= 0
    and birth_layer(coarse, born) == (birth_layer(fine, born) + 1) / 2
}

proof fn pairs_add_up(
  blocks: [Block],
  tree: CallTree,
  fine: Scale,
  coarse: Scale,
  place: PlaceId?,
  layer: Int,
) {
  require is_coarser(coarse, fine)
  claim born_in(blocks, tree, coarse, place, layer)
    == born_in(blocks, tree, fine, place, 2 * layer - 1)
      + born_in(blocks, tree, fine, place, 2 * layer)

  if blocks.last() is some(last) {
    layers_halve(fine, coarse, last.born)
    pairs_add_up(blocks[..blocks.size - 1], tree, fine, coarse, place, layer)
  }
}

// A run of layers has exactly the blocks that were born in any of them.
pub proof fn layers_add_up(
  sediment: Sediment,
  blocks: [Block],
  tree: CallTree,
  place: PlaceId?,
  first: Size,
  end: Size,
) {
  require sediment.is_made_of(blocks, tree), first <= end
  claim sum_of_layers(sediment.layers_of(place), first, end)
    == born_between(blocks, tree, sediment.scale, place, first, end)
  decreases end

  if first < end {
    layers_add_up(sediment, blocks, tree, place, first, end - 1)
    one_more_layer(blocks, tree, sediment.scale, place, first, end - 1)
    prove sediment.bytes_in(place, end - 1) == born_in(blocks, tree, sediment.scale, place, end - 1)
  }
}

proof fn one_more_layer(
  blocks: [Block],
  tree: CallTree,
  scale: Scale,
  place: PlaceId?,
  first: Int,
  end: Int,
) {
  require first <= end
  claim born_between(blocks, tree, scale, place, first, end + 1)
    == born_between(blocks, tree, scale, place, first, end)
      + born_in(blocks, tree, scale, place, end)
}

// A place's layers add up to all that it holds.
pub proof fn place_adds_up(sediment: Sediment, blocks: [Block], tree: CallTree, place: PlaceId) {
  require sediment.is_made_of(blocks, tree)
  claim held_by(blocks, tree, place) == (sediment.places.get(place)?.bytes else 0)

  spec layers = sediment.layers_of(place)
  layers_add_up(sediment, blocks, tree, place, 0, layers.size)
  prove sum_of_layers(layers, 0, layers.size) == layers.sum()
  prove every block in blocks {
    if block.counts_for(tree, place) and block.size > 0 {
      0 <= birth_layer(sediment.scale, block.born) < layers.size
    }
  } by {
    block_is_in_its_layer(sediment, blocks, tree, place, block)
  }
}

pub proof fn no_layer_is_negative(
  sediment: Sediment,
  blocks: [Block],
  tree: CallTree,
  place: PlaceId,
) {
  require sediment.is_made_of(blocks, tree)
  claim every layer in 0..sediment.layers_of(place).size { sediment.layers_of(place)[layer] >= 0 }
}

proof fn block_is_in_its_layer(
  sediment: Sediment,
  blocks: [Block],
  tree: CallTree,
  place: PlaceId,
  block: Block,
) {
  require sediment.is_made_of(blocks, tree), blocks.has(block), block.counts_for(tree, place)
  claim sediment.bytes_in(place, birth_layer(sediment.scale, block.born)) >= block.size
}

pub proof fn sums_a_slice(layers: [Int], first: Int, end: Int) {
  require 0 <= first <= end
  claim sum_of_layers(layers, first, end)
    == layers[min(first, layers.size)..min(end, layers.size)].sum()

  if not layers.is_empty() { sums_a_slice(layers[..layers.size - 1], first, end) }
}

// A change to the tree keeps the layers right, if each place has the blocks and the layers that it
// had, and `new` has those that `like` had.
pub proof fn stays_made_of(
  blocks: [Block],
  before: Sediment,
  old_tree: CallTree,
  after: Sediment,
  tree: CallTree,
  new: PlaceId,
  like: PlaceId,
) {
  require before.is_made_of(blocks, old_tree), after.scale == before.scale
  require every block in blocks, place: PlaceId {
    tree.contains(place, block.place)
      == old_tree.contains(if place == new { like } else { place }, block.place)
  }

  require every place: PlaceId?, layer: Int {
    after.bytes_in(place, layer) == before.bytes_in(if place == new { like } else { place }, layer)
  }

  claim after.is_made_of(blocks, tree)

  prove every place: PlaceId?, layer: Int {
    born_in(blocks, tree, after.scale, place, layer)
      == born_in(blocks, old_tree, after.scale, if place == new { like } else { place }, layer)
  }
}
