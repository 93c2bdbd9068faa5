// Reads the shape of all that a place has held. Its *level* in a slice is the most that it held
// then.
import ./verdict { period_count, period_start }

// How many times its usual level a place has to reach for a burst.
const spike_factor = 4

// What a level gains for each slice: on the whole, and in the period when it gains least.
pub data Rise { overall: F64, slowest: F64 }

// The lowest level of each period, or nothing if there are too few levels.
fn period_lows(levels: [Int]) -> List<Int> {
  if levels.size < period_count { return [] }

  List.filled_by(period_count, nth => {
    period = levels[period_start(levels.size, nth)..period_start(levels.size, nth + 1)]
    period.min() else panic("each period has a slice")
  })
}

// Returns none unless each period's low is above that of the one before.
pub fn steady_rise(levels: [Int]) -> Rise? {
  lows = period_lows(levels)
  [first, .., last] = lows else return none
  least = least_step(lows)
  if least <= 0 { return none }

  Rise {
    overall: F64(last - first) / F64(period_start(levels.size, period_count - 1)),
    slowest: F64(least) * F64(period_count) / F64(levels.size),
  }
}

// Returns none unless the level never falls and is a quarter higher each time that the span has
// tripled. An array that's reallocated as it grows rises like that, in ever longer steps.
pub fn stepwise_rise(levels: [Int]) -> Rise? {
  lows = period_lows(levels)
  if lows.is_empty() or not lows.is_sorted() { return none }

  slices = [9, 3, 1].map(part => (levels.size - 1) / part)
  marks = slices.map(slice => levels[slice])
  for nth in 1..marks.size {
    if marks[nth] <= marks[nth - 1] + marks[nth - 1] / 4 { return none }

    // The lows miss a fall that comes in every period, as it does with idle nights. An array can
    // lose up to half, since both copies are held while it moves.
    if levels[slices[nth - 1]..].any(level => level < marks[nth - 1] / 2) { return none }
  }

  Rise { overall: F64(marks[2] - marks[0]) / F64(levels.size - 1), slowest: 0.0 }
}

// What the level has gained for each slice of the latest quarter. Returns none unless it has risen
// all through that, and what's `held` now is over half as much again as usual.
pub fn recent_climb(levels: [Int], held: Int) -> F64? {
  size = levels.size / 4
  if size < period_count { return none }

  // A rising level is lowest as each part begins, so it takes a fifth mark to show that the last
  // part rose too. The current slice may have only just begun, so that mark looks at two.
  quarter = levels.last_items(size + 1)
  var marks = period_lows(quarter[..size]).chunks(2).filter_map(pair => pair.min())
  marks.push(max(quarter[size - 1], quarter[size]))

  // Each of the four steps has to be over a quarter of the average one.
  if least_step(marks) <= (marks[4] - marks[0]) / 16 { return none }

  usual = median(levels)
  if held <= usual + usual / 2 { return none }
  F64(marks[3] - marks[0]) / F64(period_start(size, period_count - 2))
}

fn least_step(marks: [Int]) -> Int {
  List.filled_by(marks.size - 1, nth => marks[nth + 1] - marks[nth]).min()
    else panic("there are two marks or more")
}

fn median(levels: [Int]) -> Int { levels.sorted()[levels.size / 2] }

// Whether the latest quarter of the levels went far above the usual one. A step up that has lasted
// all that quarter is no longer a spike.
pub fn has_spiked(levels: [Int]) -> Bool {
  if levels.size < period_count { return false }

  latest = levels.last_items(levels.size / 4).sorted()
  usual = max(median(levels), latest[0])
  latest[latest.size - 1] > spike_factor * usual
}
