// Groups the layers into the few colored bands that the chart and its legend show.
//
// Band 0 is the bedrock, and the rest go from oldest to youngest.
import ./strata { Layer, SliceIndex, bedrock, layer_born_in, layer_count }

pub const max_age_bands = 8

// The bands of a span whose latest slice is `current`.
pub data Bands { current: SliceIndex }

pub fn Bands.slices_in_each(self) -> Int { (@current + 1).ceil_div(max_age_bands) }

pub fn Bands.of_layer(self, layer: Layer) -> Size {
  if layer == bedrock { 0 } else { 1 + (layer - 1) / @slices_in_each() }
}

pub fn Bands.youngest(self) -> Size { @of_layer(layer_born_in(@current)) }

pub fn Bands.first_slice(self, band: Size) -> Int { (band - 1) * @slices_in_each() }

// The bytes in each band.
pub fn Bands.totals(self, layers: [Int]) -> List<Int> {
  require layers.size == layer_count
  claim result.sum() == layers.sum()

  var totals = List.filled(@youngest() + 1, 0)
  for layer, bytes in layers {
    // The layers of slices still to come are empty, and have no band.
    if bytes != 0 { totals[@of_layer(layer)] += bytes }
  }

  totals
}

test "there are never more bands than colors" {
  expect 1 <= Bands { current: each(0..128) }.youngest() <= max_age_bands
}

test "a band is a run of neighboring layers" {
  layers = List.filled_by(layer_count, layer => if layer <= 9 { 1 << layer } else { 0 })
  expect Bands { current: 8 }.totals(layers) == [1, 2 + 4, 8 + 16, 32 + 64, 128 + 256, 512]
}
