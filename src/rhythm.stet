// Finds a place that keeps memory again and again at regular times, as a nightly job does.
//
// An occasion is a run of slices that each left a residue. It's dated by its first slice.
import ./event { second }

// About how many bytes are kept each time, and how many microseconds apart.
pub data Rhythm { size: Int, spacing: Int }

// In bytes a second.
pub fn Rhythm.growth(self) -> F64 { F64(@size) * F64(second) / F64(@spacing) }

// The slices of three occasions.
data Series { first: Int, middle: Int, last: Int } where 0 <= first < middle < last

// `held` is what survives from each slice up to the current one, and the first `judged` of those
// are old enough to be residue. Returns none unless the place is still keeping to a rhythm.
pub fn find(held: [Int], judged: Size, slice_length: Int) -> Rhythm? {
  residue = held[..judged]
  series = try even_series(residue)
    .filter(each => each.is_going_on(held, judged))
    .max_by(each => each.deadline())

  Rhythm { size: series.usual_size(residue), spacing: series.length() * slice_length / 2 }
}

fn occasions(residue: [Int]) -> List<Int> {
  var starts = List<Int>()
  for slice, bytes in residue {
    if bytes > 0 and (slice == 0 or residue[slice - 1] == 0) { starts.push(slice) }
  }

  starts
}

fn even_series(residue: [Int]) -> List<Series> {
  starts = occasions(residue)
  var found = List<Series>()
  for last in 2..starts.size {
    series = Series { first: starts[last - 2], middle: starts[last - 1], last: starts[last] }
    if series.is_about_even() { found.push(series) }
  }

  found
}

// This is twice the spacing.
fn Series.length(self) -> Int { @last - @first }

fn Series.longer_gap(self) -> Int { max(@middle - @first, @last - @middle) }

// How much the two gaps differ.
fn Series.unevenness(self) -> Int { 2 * @longer_gap() - @length() }

// Where the slices happen to begin can make each gap seem a slice longer or shorter.
fn Series.is_about_even(self) -> Bool { @unevenness() <= max(2, @longer_gap() / 3) }

// The slice in which twice the spacing has passed.
fn Series.deadline(self) -> Int { @last + @length() }

// If a place's memory takes long to fall overdue, the deadline can pass while the next occasion is
// still too young to judge. So a series also goes on while any memory could turn out to be that.
fn Series.is_going_on(self, held: [Int], judged: Size) -> Bool {
  if held.size - 1 <= @deadline() { return true }

  latest_next = @last + @length() * 3 / 4 + 1
  judged <= latest_next and held[judged..latest_next + 1].any(bytes => bytes > 0)
}

// The median isn't thrown by a one-off beside one occasion, or by a last one that isn't over yet.
fn Series.usual_size(self, residue: [Int]) -> Int {
  sizes = [
    residue[@first..@middle].sum(),
    residue[@middle..@last].sum(),
    residue[@last..].first_items(@length() / 2).sum(),
  ]

  sizes.sorted()[1]
}
