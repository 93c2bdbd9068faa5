// Works out the age past which a place's memory counts as residue.
import ./ledger { Ledger, Span }
import ./lifetimes { held_for_each_released }
import ./sediment { PlaceId, Sediment }
import ./strata { Strata, layer_born_in, lump_cap }

pub fn overdue_age_of(ledger: Ledger, span: Span, place: PlaceId) -> Int {
  claim ledger.has_released(place) or result == 0

  // The whole run knows more of the past, and the baseline's layers see recent ages more sharply.
  var age = min(learned_age(ledger, :whole_run, place), learned_age(ledger, span, place))

  // The learned lifetimes don't say when each block was born, so one large table can outweigh all
  // else that its place does. The layers do say, and overrule an age that's far from theirs.
  if estimate_by_layers(ledger, :whole_run, place) is some(whole)
      and (age < whole.low or age > whole.high + whole.high / 4) {
    age = whole.high
  }

  // What leaked before the baseline mustn't outweigh what a fix has released since. This never
  // shortens the age, since a cache may not have had its first expiries since the baseline.
  if span is :since_baseline
      and estimate_by_layers(ledger, span, place) is some(recent)
      and age < recent.low {
    age = recent.high
  }

  age
}

fn learned_age(ledger: Ledger, span: Span, place: PlaceId) -> Int {
  sediment = ledger.sediment(span)
  own = sediment.places[place]

  // Entry n is what survives from the first n slices.
  var survivors: List<Int> = [0]
  for slice, bytes in own.layers[layer_born_in(0)..] { survivors.push(survivors[slice] + bytes) }

  lifetimes = ledger.places.value_at(place).lifetimes
  lifetimes.overdue_age(age => survivors[sediment.scale.slices_before(ledger.now - age)])
}

// Layers only tell ages to within two slices.
data Estimate { low: Int, high: Int }

fn estimate_by_layers(ledger: Ledger, span: Span, place: PlaceId) -> Estimate? {
  Sediment { scale, places, .. } = ledger.sediment(span)
  slices = try age_in_slices(places[place], scale.slice_at(ledger.now))

  // A missed release erodes a layer too, but it says nothing of how long the block lived. So real
  // releases set a limit, with room for lives that there hasn't been time to see.
  longest = ledger.places.value_at(place).lifetimes.limit()
  Estimate {
    low: min((slices - 2) * scale.slice_length, longest),
    high: min(slices * scale.slice_length, 2 * longest),
  }
}

// The rule of `Lifetimes.overdue_age`, in slices, for what was born after the bedrock. Returns none
// if too few slices have laid anything down to tell a lump from the rest.
fn age_in_slices(own: Strata, current: Size) -> Int? {
  weights = try weights_of(own.laid_down(current))

  // Entry n is what's still held n slices after its birth, less a multiple of what went then.
  var balance = List.filled_by(current + 1, age => {
    weights[current - age] * F64(own.layers[layer_born_in(current - age)])
  })

  own.each_erosion((born, gone, bytes) => {
    balance[gone - born] -= held_for_each_released * weights[born] * F64(bytes)
  })

  // The oldest blocks of a span always seem overdue, so only an age of up to half of it will do.
  var overdue = current + 1, of_older = 0.0
  for age in reverse 1..current + 1 {
    of_older += balance[age]
    if of_older >= 0.0 and 2 * age <= current { overdue = age }
  }

  overdue
}

// The share of each slice's bytes that counts, once lumps are capped.
fn weights_of(sizes: [Int]) -> List<F64>? {
  cap = try lump_cap(sizes)
  sizes.map(size => F64(cap) / F64(max(size, cap)))
}
