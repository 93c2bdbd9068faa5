// Finds a place that keeps memory again and again at regular times, as a nightly job does.
//
// An occasion is a run of slices that each left a residue. It's dated by its first slice.
import ./event { second }

// About how many bytes are kept each time, and how many microseconds apart.
pub data Rhythm { size: Int, spacing: Int }

// In bytes a second.
pub fn Rhythm.growth(self) -> F64 { F64(@size) * F64(second) / F64(@spacing) }

// The slices of three occasions.
data Series { first: Int, middle: Int, last: Int } where 0 <= first < middle < last

// `held` is what survives from each slice up to the current one, and the first `judged` of those
// are old enough to be residue. Returns none unless the place is still keeping to a rhythm.
pub fn find(held: [Int], judged: Size, slice_length: Int) -> Rhythm? {
  claim if is_regular(held[..judged], held.size - 1) { result is not none }

  residue = held[..judged]
  series = try (even_series(occasions(residue)) + close_series(residue))
    .filter(each => each.is_going_on(held, judged))
    .max_by(each => each.deadline())

  Rhythm { size: series.usual_size(residue), spacing: series.length() * slice_length / 2 }
}

// Three occasions in a row were about evenly spaced, and twice that spacing hasn't passed yet.
pub spec fn is_regular(residue: [Int], current: Int) -> Bool {
  starts = occasion_starts(residue)
  any last in 2..starts.size {
    are_about_even(starts[last - 2], starts[last - 1], starts[last])
      and current <= starts[last] + (starts[last] - starts[last - 2])
  }
}

spec fn are_about_even(first: Int, middle: Int, last: Int) -> Bool {
  difference = ((last - middle) - (middle - first)).abs()
  difference <= 2 or 3 * difference <= max(last - middle, middle - first)
}

spec fn occasion_starts(residue: [Int]) -> [Int] {
  range_list(0, residue.size).filter(slice => begins_occasion(residue, slice))
}

spec fn begins_occasion(residue: [Int], slice: Int) -> Bool {
  (residue.get(slice) else 0) > 0 and (residue.get(slice - 1) else 0) == 0
}

fn occasions(residue: [Int]) -> List<Int> {
  claim result == occasion_starts(residue)

  var starts = List<Int>()
  for slice, bytes in residue {
    if bytes > 0 and (slice == 0 or residue[slice - 1] == 0) { starts.push(slice) }
  }

  starts
}

// If the three occasions that end at `last` are about even, they're among those found.
spec fn has_series_at(found: [Series], starts: [Int], last: Int) -> Bool {
  if are_about_even(starts[last - 2], starts[last - 1], starts[last]) {
    any series in found {
      series.first == starts[last - 2] and series.last == starts[last]
    }
  } else {
    true
  }
}

// A series may skip a single one-off, or the later steps of a job. If it could skip anything, every
// other night of a nightly job would be a series too, and would last twice as long.
fn even_series(starts: [Int]) -> List<Series> {
  claim every last in 2..starts.size { has_series_at(result, starts, last) }

  job_starts = List.filled_by(starts.size, next => job_start(starts, next))
  var found = List<Series>()
  for last in 0..starts.size {
    for middle in min(job_starts[last], max(last - 2, 0))..last {
      invariant every done in 2..last { has_series_at(found, starts, done) }

      for first in min(job_starts[middle], max(middle - 2, 0))..middle {
        series = Series { first: starts[first], middle: starts[middle], last: starts[last] }
        skipped = last - first - 2
        skips_steps = first >= job_starts[middle] and middle >= job_starts[last]

        // Steps within a fifth of the spacing are as good as one occasion.
        spread = max(starts[middle - 1] - series.first, starts[last - 1] - series.middle)
        is_compact = 10 * spread <= series.length()
        is_even = if is_compact { series.is_about_even() } else { series.is_nearly_exact() }
        if is_even and (skipped <= 1 or skips_steps) { found.push(series) }
      }
    }
  }

  found
}

// The earliest occasion that could have begun the job before this one. A job's steps all come in
// the first two fifths of the time until the next.
fn job_start(starts: [Int], next: Size) -> Size {
  starts[..next].partition_point(
    start => 5 * (starts[next - 1] - start) >= 2 * (starts[next] - start)
  )
}

// Occasions that are one to two slices apart mostly run together, so it would take many to make
// three runs. But they soon show as three slices out of four, with a quiet one among them.
fn close_series(residue: [Int]) -> List<Series> {
  var found = List<Series>()
  for last in 3..residue.size {
    first = last - 3
    middle = if residue[first + 1] > 0 { first + 1 } else { first + 2 }
    has_both_ends = residue[first] > 0 and residue[last] > 0
    if has_both_ends and residue[first + 1..last].count(bytes => bytes > 0) == 1 {
      found.push(Series { first, middle, last })
    }
  }

  found
}

// This is twice the spacing.
fn Series.length(self) -> Int { @last - @first }

fn Series.longer_gap(self) -> Int { max(@middle - @first, @last - @middle) }

// How much the two gaps differ.
fn Series.unevenness(self) -> Int { 2 * @longer_gap() - @length() }

// Where the slices happen to begin can make each gap seem a slice longer or shorter.
fn Series.is_about_even(self) -> Bool { @unevenness() <= max(2, @longer_gap() / 3) }

// Among many occasions, some three are often about even by chance. So a series that isn't compact
// has to be even to within a tenth, to the nearest slice. Gaps of 4 and 5 aren't, since occasions
// that are about 3 slices apart can give those.
fn Series.is_nearly_exact(self) -> Bool { @unevenness() <= (@longer_gap() + 4) / 10 }

// The slice in which twice the spacing has passed.
fn Series.deadline(self) -> Int { @last + @length() }

// If a place's memory takes long to fall overdue, the deadline can pass while the next occasion is
// still too young to judge. So a series also goes on while any memory could turn out to be that.
fn Series.is_going_on(self, held: [Int], judged: Size) -> Bool {
  if held.size - 1 <= @deadline() { return true }

  latest_next = @last + @length() * 3 / 4 + 1
  judged <= latest_next and held[judged..latest_next + 1].any(bytes => bytes > 0)
}

// An occasion has all the residue of one spacing, from a quarter of that before it. The median
// isn't thrown by a one-off beside one of them, or by a last one that isn't over yet.
fn Series.usual_size(self, residue: [Int]) -> Int {
  sizes = [@first, @middle, @last].map(start => {
    from = start - @length() / 8
    residue[max(from, 0)..min(from + @length() / 2, residue.size)].sum()
  })

  sizes.sorted()[1]
}
