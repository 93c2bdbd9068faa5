// Finds rises and spikes in a place's peaks. Its *peak* in a slice is the most that it held then.
import ./verdict { period_count, period_start }

// A spike is over this many times the usual peak.
const spike_factor = 4

// A climb is measured in this many steps, through the latest quarter of the time.
const climb_steps = 4

// A climb's average step is under this many times its least one.
const climb_unevenness = 4

// How fast something rises, in bytes for each slice.
pub data Rise {
  pace: F64,
  // Its pace in the period when it rose least. Only a steady rise is measured in each period.
  slowest: F64? = none,
}

// Returns none unless each period's low is above that of the one before. There's a size for each
// slice, which may be its peak or its total.
pub fn steady_rise(sizes: [Int]) -> Rise? {
  lows = period_lows(sizes)
  [first, .., last] = lows else return none
  least = least_step(lows)
  if least <= 0 { return none }

  Rise {
    pace: F64(last - first) / F64(period_start(sizes.size, period_count - 1)),
    slowest: F64(least) * F64(period_count) / F64(sizes.size),
  }
}

// Returns none unless the peaks never fall, and are a quarter higher each time that the span has
// tripled. An array that's reallocated as it grows rises like that, in ever longer steps.
pub fn stepwise_rise(peaks: [Int]) -> Rise? {
  lows = period_lows(peaks)
  if lows.is_empty() or not lows.is_sorted() { return none }

  latest = peaks.size - 1
  slices = [latest / 3 / 3, latest / 3, latest]
  marks = slices.map(slice => peaks[slice])
  for nth in 1..marks.size {
    a_quarter_higher = marks[nth - 1] + marks[nth - 1] / 4
    if marks[nth] <= a_quarter_higher { return none }

    // The lows miss a fall that comes in every period, as it does with idle nights. An array can
    // lose up to half, since both copies are held while it moves.
    if peaks[slices[nth - 1]..].any(peak => peak < marks[nth - 1] / 2) { return none }
  }

  Rise { pace: F64(marks[2] - marks[0]) / F64(latest) }
}

// Returns none unless the peaks have risen all through the latest quarter, and what's `held` now is
// over half as much again as usual.
pub fn recent_climb(peaks: [Int], held: Int) -> Rise? {
  size = peaks.size / 4
  if size < period_count { return none }

  // Rising peaks are lowest as each part begins, so it takes one more mark to show that the last
  // part rose too. The current slice may have only just begun, so that mark looks at two.
  quarter = peaks.last_items(size + 1)
  periods_in_step = period_count / climb_steps
  var marks = period_lows(quarter[..size]).chunks(periods_in_step).filter_map(lows => lows.min())
  marks.push(max(quarter[size - 1], quarter[size]))

  average_step = (marks[climb_steps] - marks[0]) / climb_steps
  if least_step(marks) <= average_step / climb_unevenness { return none }

  usual = median(peaks)
  if held <= usual + usual / 2 { return none }

  last_part = period_start(size, period_count - periods_in_step)
  Rise { pace: F64(marks[climb_steps - 1] - marks[0]) / F64(last_part) }
}

// Whether the latest quarter of the peaks went far above the usual one. A step up that has lasted
// all that quarter is no longer a spike.
pub fn has_spiked(peaks: [Int]) -> Bool {
  if peaks.size < period_count { return false }

  latest = peaks.last_items(peaks.size / 4).sorted()
  usual = max(median(peaks), latest[0])
  latest[latest.size - 1] > spike_factor * usual
}

// The lowest size of each period, or nothing if there are too few.
fn period_lows(sizes: [Int]) -> List<Int> {
  if sizes.size < period_count { return [] }

  List.filled_by(period_count, nth => {
    period = sizes[period_start(sizes.size, nth)..period_start(sizes.size, nth + 1)]
    period.min() else panic("each period has a slice")
  })
}

pub fn steps_of(marks: [Int]) -> List<Int> {
  List.filled_by(marks.size - 1, nth => marks[nth + 1] - marks[nth])
}

fn least_step(marks: [Int]) -> Int { steps_of(marks).min() else panic("there are several marks") }

fn median(peaks: [Int]) -> Int { peaks.sorted()[peaks.size / 2] }
