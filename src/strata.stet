// Surviving bytes in layers by birth time, for one place or for all of them.
//
// Time is cut into equal slices. Layer 0 is the bedrock, and layer 1 + n was born in slice n.

// When a run outgrows this many slices they're merged in pairs, so days take no more room than
// minutes.
pub const max_slices = 128
pub const layer_count = max_slices + 1
pub const bedrock = 0

pub type Layer = Int where 0 <= it < layer_count

pub type SliceIndex = Int where 0 <= it < max_slices

pub type Strata {
  pub readonly layers: List<Int>,
  pub readonly bytes: Int = 0,
  history: History = History {},
} where layers.size == layer_count
  claim @bytes == @layers.sum()

pub fn Strata.new() -> Strata {
  claim result.bytes == 0 and every bytes in result.layers { bytes == 0 }

  Strata { layers: List.filled(layer_count, 0) }
}

// `change` is negative for a release.
pub fn Strata.add(edit self, slice: SliceIndex, layer: Layer, change: Int) {
  claim @bytes == old @bytes + change
  claim every each in 0..layer_count {
    @layers[each] == (old @layers)[each] + if each == layer { change } else { 0 }
  }

  @history.record(slice, layer, @bytes, change)
  @layers[layer] += change
  @bytes += change
}

// Where a layer's bytes go when the slices are merged in pairs.
pub fn merged_layer(layer: Layer) -> Layer { (layer + 1) / 2 }

// What `merged_layer` sends to this layer.
pub spec fn merged_into(layers: [Int], layer: Int) -> Int {
  (layers.get(2 * layer - 1) else 0) + (layers.get(2 * layer) else 0)
}

pub fn Strata.merge_pairs(edit self) {
  claim @bytes == old @bytes
  claim every layer in 0..layer_count { @layers[layer] == merged_into(old @layers, layer) }

  var merged = List.filled(layer_count, 0)
  for layer, bytes in @layers {
    invariant every each in 0..layer_count { merged[each] == merged_into(@layers[..layer], each) }

    merged[merged_layer(layer)] += bytes
  }

  @layers = merged
  @history.merge_pairs()
}

// The most that was held at any moment of each slice, up to the current one.
pub fn Strata.peaks(self, current: SliceIndex) -> List<Int> {
  var peaks = copy @history.peaks
  peaks.grow_to(current + 1, @bytes)
  peaks
}

// The layers as they stood at the end of each slice. The last entry is the present.
pub fn Strata.past_layers(self, current: SliceIndex) -> List<List<Int>> {
  var past = List<List<Int>>(), layers = copy @layers
  for slice in reverse 0..current + 1 {
    past.push(layers)
    layers[layer_born_in(slice)] = 0
    for layer in 0..layer_born_in(slice) {
      layers[layer] -= @history.changes.get((u8(slice), u8(layer))) else 0
    }
  }

  past.reverse()
  past
}

// What was held at the end of each slice. The last entry is the present.
pub fn Strata.totals(self, current: SliceIndex) -> List<Int> {
  var gains = @laid_down(current)
  for (slice, _), change in @history.changes { gains[slice] += change }

  var totals = List.filled(current + 1, @bytes)
  for slice in reverse 0..current { totals[slice] = totals[slice + 1] - gains[slice + 1] }
  totals
}

// What each slice's own layer held at the end of that slice, up to the current one.
pub fn Strata.laid_down(self, current: SliceIndex) -> List<Int> {
  var sizes = copy @layers[layer_born_in(0)..layer_born_in(current) + 1]
  @each_erosion((born, _, bytes) => sizes[born] += bytes)
  sizes
}

// Passes the bytes that were born in one slice and went in a later one, after those two slices.
// Bedrock is left out.
pub fn Strata.each_erosion(self, visit: fn(Int, Int, Int)) {
  for (slice, layer), change in @history.changes {
    if layer != bedrock { visit(layer - 1, slice, -change) }
  }
}

pub fn layer_born_in(slice: SliceIndex) -> Layer { slice + 1 }

// A *lump* is memory that was taken all at once, as a table is. So that one can't outweigh all else
// that its place does, no slice's size counts for more than this. It's that of the third fullest,
// since a lump can straddle two. Returns none if fewer than three have anything, since all that
// they have could then be a lump.
pub fn lump_cap(sizes: [Int]) -> Int? {
  claim if result is some(cap) { cap > 0 }

  [.., cap, _, _] = sizes.filter(size => size > 0).sorted() else return none
  cap
}

// What it takes to work back from the present layers to earlier ones.
type History {
  // How much each layer changed in each slice. A slice's own layer is left out, since it began the
  // slice empty. Most memory is released in the slice of its birth, so this stays small.
  // The key is a slice and a layer, in a byte each, since thousands of stacks can each have many.
  changes: Map<(u8, u8), Int> = Map(),
  // This ends at the last slice in which anything changed.
  peaks: List<Int> = [],
}

fn History.record(edit self, slice: SliceIndex, layer: Layer, bytes_before: Int, change: Int) {
  @peaks.grow_to(slice + 1, bytes_before)
  @peaks[slice] = max(@peaks[slice], bytes_before + change)
  @add_change(slice, layer, change)
}

fn History.add_change(edit self, slice: SliceIndex, layer: Layer, change: Int) {
  if layer != layer_born_in(slice) { @changes.get_or_insert((u8(slice), u8(layer)), 0) += change }
}

fn History.merge_pairs(edit self) {
  finer = replace(edit self, History {})
  for (slice, layer), change in finer.changes {
    @add_change(slice / 2, merged_layer(layer), change)
  }

  @peaks = finer.peaks.chunks(2).filter_map(pair => pair.max())
}
