// Surviving bytes in layers by birth time, for one place or for all of them.
//
// Time is cut into equal slices. Layer 0 is the bedrock, and layer 1 + n was born in slice n.

// When a run outgrows this many slices they're merged in pairs, so days take no more room than
// minutes.
pub const max_slices = 128
pub const layer_count = max_slices + 1
pub const bedrock = 0

pub type Layer = Int where 0 <= it < layer_count

pub type Strata { pub readonly layers: List<Int>, pub readonly bytes: Int = 0 }
  where layers.size == layer_count
  claim @bytes == @layers.sum()

pub fn Strata.new() -> Strata {
  claim result.bytes == 0 and every bytes in result.layers { bytes == 0 }

  Strata { layers: List.filled(layer_count, 0) }
}

// `change` is negative for a release.
pub fn Strata.add(edit self, layer: Layer, change: Int) {
  claim @bytes == old @bytes + change
  claim every each in 0..layer_count {
    @layers[each] == (old @layers)[each] + if each == layer { change } else { 0 }
  }

  @layers[layer] += change
  @bytes += change
}

// Where a layer's bytes go when the slices are merged in pairs.
pub fn merged_layer(layer: Layer) -> Layer { (layer + 1) / 2 }

// What `merged_layer` sends to this layer.
pub spec fn merged_into(layers: [Int], layer: Int) -> Int {
  (layers.get(2 * layer - 1) else 0) + (layers.get(2 * layer) else 0)
}

pub fn Strata.merge_pairs(edit self) {
  claim @bytes == old @bytes
  claim every layer in 0..layer_count { @layers[layer] == merged_into(old @layers, layer) }

  var merged = List.filled(layer_count, 0)
  for layer, bytes in @layers {
    invariant merged.sum() == @layers[..layer].sum()
    invariant every each in 0..layer_count { merged[each] == merged_into(@layers[..layer], each) }

    merged[merged_layer(layer)] += bytes
  }

  @layers = merged
}
