// Reads the shape of all that a place has held. Its *level* in a slice is the most that it held
// then, and its *total* is what it held at the end.
import ./verdict { period_count, period_start }

// How many times its usual level a place has to reach for a burst.
const spike_factor = 4

// How fast something rises, in bytes for each slice.
pub data Rise {
  pace: F64,
  // Its pace in the period when it rose least. Only a steady rise is measured in each period.
  slowest: F64? = none,
}

// The lowest level of each period, or nothing if there are too few levels.
fn period_lows(levels: [Int]) -> List<Int> {
  if levels.size < period_count { return [] }

  List.filled_by(period_count, nth => {
    period = levels[period_start(levels.size, nth)..period_start(levels.size, nth + 1)]
    period.min() else panic("each period has a slice")
  })
}

// Returns none unless each period's low is above that of the one before.
pub fn steady_rise(levels: [Int]) -> Rise? {
  lows = period_lows(levels)
  [first, .., last] = lows else return none
  least = least_step(lows)
  if least <= 0 { return none }

  Rise {
    pace: F64(last - first) / F64(period_start(levels.size, period_count - 1)),
    slowest: F64(least) * F64(period_count) / F64(levels.size),
  }
}

// Returns none unless the level never falls and is a quarter higher each time that the span has
// tripled. An array that's reallocated as it grows rises like that, in ever longer steps.
pub fn stepwise_rise(levels: [Int]) -> Rise? {
  lows = period_lows(levels)
  if lows.is_empty() or not lows.is_sorted() { return none }

  slices = [9, 3, 1].map(part => (levels.size - 1) / part)
  marks = slices.map(slice => levels[slice])
  for nth in 1..marks.size {
    if marks[nth] <= marks[nth - 1] + marks[nth - 1] / 4 { return none }

    // The lows miss a fall that comes in every period, as it does with idle nights. An array can
    // lose up to half, since both copies are held while it moves.
    if levels[slices[nth - 1]..].any(level => level < marks[nth - 1] / 2) { return none }
  }

  Rise { pace: F64(marks[2] - marks[0]) / F64(levels.size - 1) }
}

// Returns none unless the level has risen all through the latest quarter, and what's `held` now is
// over half as much again as usual.
pub fn recent_climb(levels: [Int], held: Int) -> Rise? {
  size = levels.size / 4
  if size < period_count { return none }

  // A rising level is lowest as each part begins, so it takes a fifth mark to show that the last
  // part rose too. The current slice may have only just begun, so that mark looks at two.
  quarter = levels.last_items(size + 1)
  var marks = period_lows(quarter[..size]).chunks(2).filter_map(pair => pair.min())
  marks.push(max(quarter[size - 1], quarter[size]))

  // Each of the four steps has to be over a quarter of the average one.
  if least_step(marks) <= (marks[4] - marks[0]) / 16 { return none }

  usual = median(levels)
  if held <= usual + usual / 2 { return none }
  Rise { pace: F64(marks[3] - marks[0]) / F64(period_start(size, period_count - 2)) }
}

fn steps_of(marks: [Int]) -> List<Int> {
  List.filled_by(marks.size - 1, nth => marks[nth + 1] - marks[nth])
}

fn least_step(marks: [Int]) -> Int { steps_of(marks).min() else panic("there are several marks") }

fn median(levels: [Int]) -> Int { levels.sorted()[levels.size / 2] }

// Whether the latest quarter of the levels went far above the usual one. A step up that has lasted
// all that quarter is no longer a spike.
pub fn has_spiked(levels: [Int]) -> Bool {
  if levels.size < period_count { return false }

  latest = levels.last_items(levels.size / 4).sorted()
  usual = max(median(levels), latest[0])
  latest[latest.size - 1] > spike_factor * usual
}

// Whether a place has given back old memory as fast as it has kept this residue, since it first
// held anything or since halfway from then. Both lists begin with the same slice.
pub fn offsets_its_residue(totals: [Int], residue: [Int]) -> Bool {
  claim if result { has_stood_still(totals, residue) }
  claim if is_constant(totals) and residue.all(bytes => bytes >= 0) { result }

  start = totals[..residue.size].find_where(total => total > 0) else 0
  halfway = (start + residue.size - 1) / 2
  (offsets_since(start, totals, residue) or offsets_since(halfway, totals, residue))
    and not creeps_up(totals[start..])
}

fn offsets_since(from: Size, totals: [Int], residue: [Int]) -> Bool {
  claim if result {
    10 * (totals[totals.size - 1] - totals[from]).abs() <= residue[from + 1..].sum()
  }

  claim if is_constant(totals) and residue.all(bytes => bytes >= 0) { result }

  is_near_its_end(totals[from..], sum_since(from, residue).floor_div(10))
}

// Whether a rise in a place's levels is just chance, as it can be if its blocks vary in size.
// `held` is what survives from each slice.
pub fn only_drifts(totals: [Int], levels: [Int], held: [Int]) -> Bool {
  start = totals.find_where(total => total > 0) else return false
  is_near_its_end(totals[start..], sum_since(start, held) / 20)
    and not creeps_up(totals[start..])
    and not rises_evenly(levels)
}

// At some slice in the first half of the time since it first held anything, the total was so near
// today's that the difference is at most a tenth of the residue that has been left since.
pub spec fn has_stood_still(totals: [Int], residue: [Int]) -> Bool {
  residue.size <= totals.size and any from in 0..residue.size {
    2 * from < (totals[..residue.size].find_where(total => total > 0) else 0) + residue.size
      and 10 * (totals[totals.size - 1] - totals[from]).abs() <= residue[from + 1..].sum()
  }
}

pub spec fn is_constant(totals: [Int]) -> Bool {
  every total in totals { total == totals[0] }
}

// The sizes after this slice. None counts for more than the third fullest of all, or a table that
// was reloaded once would leave room to hide a leak.
fn sum_since(from: Size, sizes: [Int]) -> Int {
  claim result <= sizes[from + 1..].sum()
  claim if sizes.all(size => size >= 0) { result >= 0 }

  cap = sizes.sorted()[sizes.size - 3]
  sizes[from + 1..].sum(size => min(size, cap))
}

// A few of the totals may stray, since a slice can end during a burst or halfway through a swap.
fn is_near_its_end(totals: [Int], margin: Int) -> Bool {
  now = totals[totals.size - 1]
  (totals[0] - now).abs() <= margin
    and totals.count(total => (total - now).abs() > margin) <= totals.size / 8
}

// A leak can be far smaller than what its place replaces. But it still shows, as a total that has
// risen evenly, or that in each third of the time went up by over four times as much as down.
fn creeps_up(totals: [Int]) -> Bool {
  claim if is_constant(totals) { not result }

  for part in [1, 2, 4] {
    if rises_evenly(totals.last_items(totals.size / part)) { return true }
  }

  steps = steps_of(totals)
  [0, 1, 2].all(nth => {
    third = steps[steps.size * nth / 3..steps.size * (nth + 1) / 3]
    third.sum(step => if step > 0 { i128(step) } else { 4 * i128(step) }) > 0
  })
}

// A total that drifts at random rises in every period about one time in 70, but this evenly only
// about one time in 10,000.
fn rises_evenly(totals: [Int]) -> Bool {
  claim if is_constant(totals) { not result }

  steady_rise(totals) is some(Rise { pace, slowest: some(slowest) }) and 3.0 * slowest >= 2.0 * pace
}
