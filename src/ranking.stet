// Gathers the evidence on each place, and puts the likeliest leaks first.
part ranking_terms

import ./call_tree { CallTree, Listing }
import ./growth { growth_of }
import ./ledger { Ledger, Span }
import ./overdue { overdue_age_of }
import ./peaks { has_spiked, recent_climb, steady_rise, stepwise_rise }
import ./rhythm
import ./row_sums { rows_add_up }
import ./sediment {
  Block, PlaceId, Scale, Sediment, born_in, held_by, layers_add_up, no_layer_is_negative,
  place_adds_up, sums_a_slice,
}
import ./strata { SliceIndex, Strata, bedrock }
import ./totals { has_stood_still, is_constant, is_flat_despite_peaks, is_flat_despite_residue }
import ./verdict { Evidence, Period, Signs, Verdict, period_count, period_start }

// How many slices in a row have to leave a residue to show that something new has begun.
const fresh_slices = 4

// An array lies in one layer, and its place may also have some bedrock and some passing traffic.
const array_layers = 3

pub data Finding {
  place: PlaceId,
  verdict: Verdict,
  evidence: Evidence,
  overdue_age: Int,
  peak: Int,
  // In bytes a second. It's 0 unless the verdict says that the place is gaining memory.
  growth: F64,
  // The growth is the pace at which its peaks rise, and not that of its residue.
  is_by_peaks: Bool,
}

pub fn rank(ledger: Ledger, span: Span, listing: Listing = :inside(none)) -> List<Finding> {
  require if listing is :inside(some(group)) { ledger.tree.is_group(group) }

  // The top rows sum to exactly the bytes still allocated, and a row's callers to exactly that row,
  // layer by layer.
  claim result.sum(finding => finding.evidence.bytes)
    == if listing.whole() is some(open) {
      held_by(ledger.blocks.values(), ledger.tree, open)
    } else {
      ledger.bytes
    }

  claim every layer: Int {
    result.sum(finding => ledger.sediment(span).bytes_in(finding.place, layer))
      == ledger.sediment(span).bytes_in(listing.whole(), layer)
  }

  // Each row that holds memory is listed, once, with exactly the bytes that it holds.
  claim every place: PlaceId {
    if ledger.tree.is_row(place, listing)
        and held_by(ledger.blocks.values(), ledger.tree, place) > 0 {
      result.count(finding => finding.place == place) == 1
    }
  }

  claim every finding in result {
    finding.evidence.bytes == held_by(ledger.blocks.values(), ledger.tree, finding.place)
  }

  // Memory taken at startup is never ranked as a leak, and nor is memory taken all at once.
  claim every finding in result {
    if finding.verdict is :leak { keeps_taking(ledger, finding.place) }
  }

  // A leak has left a residue from every period.
  claim every finding in result {
    if finding.verdict is :leak { left_residue_from_every_period(ledger, span, finding) }
  }

  // A place that has done so is a leak, or else warming, unless its total has stood still.
  claim every finding in result {
    if left_residue_from_every_period(ledger, span, finding) {
      finding.verdict is :leak | :warming or total_has_stood_still(ledger, span, finding)
    }
  }

  // Whatever residue it leaves, a place whose total never changes isn't shown as gaining. Only
  // peaks that keep rising within the slices could make it so.
  claim every finding in result {
    if is_constant(totals_of(ledger, span, finding.place)) { gains_only_by_its_peaks(finding) }
  }

  // The periods that a place is judged by cover all the time that's old enough.
  claim every finding in result { has_fair_periods(ledger, span, finding) }

  // All the memory of a place that has never released any is old enough.
  claim every finding in result {
    ledger.has_released(finding.place) or finding.overdue_age == 0
  }

  claim every earlier in 0..result.size, later in earlier..result.size {
    if result[later].verdict is :leak { result[earlier].verdict is :leak }
  }

  // Only a place that holds nothing, or has released something, is said to give its memory back.
  claim every finding in result {
    if finding.verdict is :healthy { is_empty_or_has_released(ledger, finding.place) }
  }

  // And only if nine tenths of what it holds above the bedrock isn't residue.
  claim every finding in result {
    if finding.verdict is :healthy { has_little_residue(ledger, span, finding) }
  }

  // A place that keeps memory at regular times, and is still doing so, is never settled or healthy,
  // unless its total has stood still.
  claim every finding in result {
    if keeps_at_regular_times(ledger, span, finding) {
      finding.verdict is not :settled | :healthy or total_has_stood_still(ledger, span, finding)
    }
  }

  // No place is put last as bedrock while it holds anything newer.
  claim every finding in result {
    if finding.verdict is :bedrock { holds_only_bedrock(ledger, span, finding.place) }
  }

  var findings = List<Finding>()
  rows = rows_of(ledger, span, listing)
  for done, row in rows {
    invariant every place: PlaceId {
      findings.count(finding => finding.place == place) == rows[..done].count(each => each == place)
    }

    findings.push(examine(ledger, span, row))
  }

  prove every place: PlaceId {
    if held_by(ledger.blocks.values(), ledger.tree, place) > 0 {
      ledger.sediment(span).places.has(place)
    }
  } by {
    place_adds_up(ledger.sediment(span), ledger.blocks.values(), ledger.tree, place)
  }

  // Ties go by the peak and not by what's held now, so that rows don't swap at every frame.
  findings.sort_by(finding => (-finding.growth, -finding.peak))
  findings.sort_by(finding => Int(finding.verdict))
  proof rows_add_up(ledger, span, listing, findings)
  findings
}

// They come in the order of their first stacks, since a group can be much newer than its memory,
// and this order settles the last ties.
fn rows_of(ledger: Ledger, span: Span, listing: Listing) -> List<PlaceId> {
  claim every row in result { ledger.tree.is_row(row, listing) }
  claim every place, _ in ledger.sediment(span).places {
    if ledger.tree.is_row(place, listing) { result.count(row => row == place) == 1 }
  }

  var rows = Set<PlaceId>()
  for place, _ in ledger.sediment(span).places {
    if ledger.tree.row_of(place, listing) is some(row) { rows.add(row) }
  }

  rows.keys()
}

fn examine(ledger: Ledger, span: Span, place: PlaceId) -> Finding {
  claim result.place == place
    and result.evidence.bytes == held_by(ledger.blocks.values(), ledger.tree, place)
  claim if result.verdict is :bedrock { holds_only_bedrock(ledger, span, place) }
  claim if left_residue_from_every_period(ledger, span, result) {
    result.verdict is :leak | :warming or total_has_stood_still(ledger, span, result)
  }

  claim if is_constant(totals_of(ledger, span, place)) { gains_only_by_its_peaks(result) }
  claim if result.verdict is :healthy { is_empty_or_has_released(ledger, place) }
  claim if result.verdict is :healthy { has_little_residue(ledger, span, result) }
  claim if result.verdict is :leak { keeps_taking(ledger, place) }
  claim if result.verdict is :leak { left_residue_from_every_period(ledger, span, result) }
  claim has_fair_periods(ledger, span, result)
  claim ledger.has_released(place) or result.overdue_age == 0
  claim if keeps_at_regular_times(ledger, span, result) {
    result.verdict is not :settled | :healthy or total_has_stood_still(ledger, span, result)
  }

  sediment = ledger.sediment(span)
  scale = sediment.scale
  own = sediment.places[place]
  known = ledger.places.value_at(place)

  overdue_age = overdue_age_of(ledger, span, place)
  slices = Slices {
    first: scale.slice_at(scale.bedrock_until),
    overdue_end: overdue_slices(ledger, scale, overdue_age),
    current: scale.slice_at(ledger.now),
  }

  all_peaks = own.peaks(slices.current)
  peaks = if can_judge(ledger, ledger.now) { all_peaks[slices.first..] } else { [] }
  signs = signs_of(own, slices, peaks, scale)
  evidence = Evidence {
    bytes: own.bytes,
    bedrock: own.layers[bedrock],
    is_dormant: own.bytes > 0 and known.last_birth <= scale.bedrock_until,
    keeps_everything: own.bytes > 0 and not known.lifetimes.has_released(),
    signs,
    is_gain_offset: is_gain_offset(signs, own, slices, peaks),
    has_spiked: has_spiked(peaks),
  }

  verdict = evidence.verdict()
  growth = growth_of(signs, verdict, scale)
  peak = all_peaks.max() else panic("there's always a current slice")

  proof no_layer_is_negative(sediment, ledger.blocks.values(), ledger.tree, place)
  proof place_adds_up(sediment, ledger.blocks.values(), ledger.tree, place)
  prove every period in signs.periods {
    if left_residue(ledger.blocks.values(), ledger.tree, scale, place, period) {
      period.residue > 0
    }
  } by {
    residue_is_blocks(ledger.blocks.values(), ledger.tree, sediment, place, period)
  }

  proof if verdict is :leak { leak_has_blocks(ledger, span, place, signs.periods) }
  Finding {
    place,
    verdict,
    evidence,
    overdue_age,
    peak,
    growth: growth.pace,
    is_by_peaks: growth.is_by_peaks,
  }
}

// The slices that a place is judged by go from the `first` since the bedrock to the `current` one.
// What it still holds from those before `overdue_end` is residue.
data Slices { first: Size, overdue_end: Int, current: Int }

fn signs_of(own: Strata, slices: Slices, peaks: [Int], scale: Scale) -> Signs {
  Slices { first, overdue_end, current } = slices
  periods = residue_by_period(own, first, overdue_end)
  could_be_array = own.layers.count(bytes => bytes > 0) <= array_layers
  Signs {
    periods,
    has_fresh_residue: not periods.is_empty()
      and born_in_slices(own, overdue_end - fresh_slices, overdue_end).all(bytes => bytes > 0),
    // A place with a residue from every period is a leak or warming, or else its gain is offset. A
    // rhythm would change none of those, so it needs no search.
    rhythm: if periods.is_empty() or periods.all(period => period.residue > 0) {
      none
    } else {
      rhythm.find(born_in_slices(own, first, current + 1), overdue_end - first, scale.slice_length)
    },
    rise: steady_rise(peaks) else if could_be_array { stepwise_rise(peaks) } else { none },
    climb: recent_climb(peaks, own.bytes),
  }
}

// A place with no sign of gaining has nothing to offset, so its past totals aren't worked out.
fn is_gain_offset(signs: Signs, own: Strata, slices: Slices, peaks: [Int]) -> Bool {
  is_leaving_residue = signs.is_leaving_residue()
  if not is_leaving_residue and not signs.has_risen() { return false }

  Slices { first, overdue_end, current } = slices
  totals = own.totals(current)
  if is_leaving_residue {
    is_flat_despite_residue(totals[first..], born_in_slices(own, first, overdue_end))
  } else {
    is_flat_despite_peaks(totals[first..], peaks, born_in_slices(own, first, current + 1))
  }
}

// Waiting this long keeps a startup that takes twice the time allowed out of the latest period.
fn can_judge(ledger: Ledger, until: Int) -> Bool { until >= 3 * ledger.startup }

// How many slices are old enough to judge.
fn overdue_slices(ledger: Ledger, scale: Scale, overdue_age: Int) -> Int {
  until = ledger.now - overdue_age

  // The oldest blocks of a run always seem overdue, since nothing has yet had the time to be
  // released later than they. So an age is only trusted once the run is twice as long.
  if until < overdue_age or not can_judge(ledger, until) { return 0 }
  scale.slices_before(until)
}

fn born_in_slices(own: Strata, first: Int, end: Int) -> [Int] { own.layers[first + 1..end + 1] }

fn residue_by_period(own: Strata, first: Size, end: Int) -> List<Period> {
  claim if end - first < 8 { result.is_empty() } else { are_eighths(result, first, end) }
  claim every period in result { is_residue_of(own, period) }

  if end - first < period_count { return [] }

  List.filled_by(period_count, nth => {
    from = first + period_start(end - first, nth)
    to = first + period_start(end - first, nth + 1)
    Period { first: from, end: to, residue: born_in_slices(own, from, to).sum() }
  })
}
