// Groups the layers into the few colored bands that the chart and its legend show.
//
// Band 0 is the bedrock, and the rest go from oldest to youngest.
import ./call_tree { CallTree }
import ./event { Micros }
import ./sediment { Block, PlaceId, Scale, Sediment, born_between, layers_add_up, sum_of_layers }
import ./strata { Layer, SliceIndex, bedrock, layer_born_in, layer_count }

pub const max_age_bands = 8

// The bands of a span whose latest slice is `current`.
pub data Bands { current: SliceIndex }

pub fn Bands.slices_in_each(self) -> Int { (@current + 1).ceil_div(max_age_bands) }

pub fn Bands.of_layer(self, layer: Layer) -> Size {
  claim every band: Size {
    (result == band) == (@first_layer(band) <= layer < @first_layer(band + 1))
  }

  if layer == bedrock { 0 } else { 1 + (layer - 1) / @slices_in_each() }
}

pub fn Bands.youngest(self) -> Size { @of_layer(layer_born_in(@current)) }

// The age that the legend gives for a band. Nothing in it is older.
pub fn Bands.max_age(self, band: Size, scale: Scale, now: Micros) -> Int {
  claim result == @age_limit(band, scale, now)

  now - scale.origin - (band - 1) * @slices_in_each() * scale.slice_length
}

pub spec fn Bands.age_limit(self, band: Int, scale: Scale, now: Int) -> Int {
  now - scale.origin - (band - 1) * (@current / 8 + 1) * scale.slice_length
}

spec fn Bands.first_layer(self, band: Int) -> Int {
  if band == 0 { 0 } else { 1 + (band - 1) * (@current / 8 + 1) }
}

pub spec fn Bands.bytes_in(self, band: Int, layers: [Int]) -> Int {
  sum_of_layers(layers, @first_layer(band), @first_layer(band + 1))
}

// The bytes in each band.
pub fn Bands.totals(self, layers: [Int]) -> List<Int> {
  require layers.size == layer_count
  claim result.sum() == layers.sum()

  // Each band has the layers of its own slices, and no others.
  claim result.size == @youngest() + 1
  claim every band, bytes in result { bytes == @bytes_in(band, layers) }

  var totals = List.filled(@youngest() + 1, 0)
  for layer, bytes in layers {
    invariant every band, total in totals { total == @bytes_in(band, layers[..layer]) }

    // The layers of slices still to come are empty, and have no band.
    if bytes != 0 { totals[@of_layer(layer)] += bytes }
  }

  totals
}

// A block belongs in the bedrock, or else in the youngest band whose age it doesn't exceed.
pub spec fn Bands.is_for(self, band: Int, block: Block, scale: Scale, now: Int) -> Bool {
  if block.born <= scale.bedrock_until { return band == 0 }
  band > 0 and @age_limit(band + 1, scale, now) < now - block.born <= @age_limit(band, scale, now)
}

pub spec fn Bands.bytes_of_age(
  self,
  band: Int,
  blocks: [Block],
  tree: CallTree,
  scale: Scale,
  place: PlaceId?,
  now: Int,
) -> Int {
  blocks.sum(block => {
    if block.counts_for(tree, place) and @is_for(band, block, scale, now) { block.size } else { 0 }
  })
}

// Each byte is in the band of its age, in the chart of all places and in that of any one.
pub proof fn bytes_lie_in_the_band_of_their_age(
  bands: Bands,
  sediment: Sediment,
  blocks: [Block],
  tree: CallTree,
  place: PlaceId?,
  now: Micros,
) {
  require sediment.is_made_of(blocks, tree), sediment.layers_of(place).size == layer_count
  claim every band, bytes in bands.totals(sediment.layers_of(place)) {
    bytes == bands.bytes_of_age(band, blocks, tree, sediment.scale, place, now)
  } by {
    layers_add_up(
      sediment,
      blocks,
      tree,
      place,
      bands.first_layer(band),
      bands.first_layer(band + 1),
    )
    ages_give_layers(bands, band, blocks, tree, sediment.scale, place, now)
  }
}

proof fn ages_give_layers(
  bands: Bands,
  band: Size,
  blocks: [Block],
  tree: CallTree,
  scale: Scale,
  place: PlaceId?,
  now: Micros,
) {
  claim bands.bytes_of_age(band, blocks, tree, scale, place, now) == born_between(
    blocks,
    tree,
    scale,
    place,
    bands.first_layer(band),
    bands.first_layer(band + 1),
  )

  if blocks.last() is some(last) {
    ages_give_layers(bands, band, blocks[..blocks.size - 1], tree, scale, place, now)
  }
}

test "there are never more bands than colors" {
  expect 1 <= Bands { current: each(0..128) }.youngest() <= max_age_bands
}

test "a band is a run of neighboring layers" {
  layers = List.filled_by(layer_count, layer => if layer <= 9 { 1 << layer } else { 0 })
  expect Bands { current: 8 }.totals(layers) == [1, 2 + 4, 8 + 16, 32 + 64, 128 + 256, 512]
}
