// Tells whether a place's total is flat, in spite of a sign that it's gaining. Its *total* in a
// slice is what it held at the end of that. All the lists here begin with the same slice.
import ./peaks { Rise, steady_rise, steps_of }
import ./strata { lump_cap }

// A flat total moves by at most one byte for this many that its place has kept. Against residue,
// that's a tenth. Against rising peaks, it's a twentieth of all that's still held, however young.
const residue_for_each_moved = 10
const held_for_each_moved = 20

// One total in this many may stray, since a slice can end during a burst or halfway through a swap.
const totals_for_each_stray = 8

// A total that creeps up has gone up by over this many times as much as it has gone down.
const ups_for_each_down = 4

// A place that gives back old memory as fast as it keeps new still leaves a residue. It's enough
// that it has done so since it first held anything, or since halfway from then.
pub fn is_flat_despite_residue(totals: [Int], residue: [Int]) -> Bool {
  claim if result { has_stood_still(totals, residue) }
  claim if is_constant(totals) and residue.all(bytes => bytes >= 0) { result }

  start = totals[..residue.size].find_where(total => total > 0) else 0
  halfway = (start + residue.size - 1) / 2
  (is_flat_since(start, totals, residue, residue_for_each_moved)
      or is_flat_since(halfway, totals, residue, residue_for_each_moved))
    and not creeps_up(totals[start..])
}

// A place's peaks can rise by chance, if its blocks vary in size. `held` is what survives from each
// slice.
pub fn is_flat_despite_peaks(totals: [Int], peaks: [Int], held: [Int]) -> Bool {
  start = totals.find_where(total => total > 0) else return false
  is_flat_since(start, totals, held, held_for_each_moved)
    and not creeps_up(totals[start..])
    and not rises_evenly(peaks)
}

// Whether the total of this slice, and nearly all those after it, are near today's.
fn is_flat_since(from: Size, totals: [Int], kept: [Int], kept_for_each_moved: Int) -> Bool {
  require kept_for_each_moved > 0
  claim if result {
    kept_for_each_moved * (totals[totals.size - 1] - totals[from]).abs() <= kept[from + 1..].sum()
  }

  claim if is_constant(totals) and kept.all(bytes => bytes >= 0) { result }

  margin = sum_after(from, kept).floor_div(kept_for_each_moved)
  now = totals[totals.size - 1]
  strays = totals[from..].count(total => (total - now).abs() > margin)
  (totals[from] - now).abs() <= margin and strays <= (totals.size - from) / totals_for_each_stray
}

// Lumps are capped, or a table that was reloaded once would leave room to hide a leak. If there's
// nothing but lumps, they leave no room at all.
fn sum_after(from: Size, sizes: [Int]) -> Int {
  claim result <= sizes[from + 1..].sum()
  claim if sizes.all(size => size >= 0) { result >= 0 }

  cap = lump_cap(sizes) else 0
  sizes[from + 1..].sum(size => min(size, cap))
}

// A leak can be far smaller than what its place replaces. But it still shows, as a total that has
// risen evenly through the whole time or its latest half or quarter, or that in each third of the
// time went up far more than down.
fn creeps_up(totals: [Int]) -> Bool {
  claim if is_constant(totals) { not result }

  for part in [1, 2, 4] {
    if rises_evenly(totals.last_items(totals.size / part)) { return true }
  }

  steps = steps_of(totals)
  [0, 1, 2].all(nth => {
    third = steps[steps.size * nth / 3..steps.size * (nth + 1) / 3]
    third.sum(step => if step > 0 { i128(step) } else { ups_for_each_down * i128(step) }) > 0
  })
}

// Each period rose at two thirds of the average pace, or more. A total that drifts at random rises
// in every period about one time in 70, but this evenly only about one time in 10,000.
fn rises_evenly(sizes: [Int]) -> Bool {
  claim if is_constant(sizes) { not result }

  steady_rise(sizes) is some(Rise { pace, slowest: some(slowest) }) and 3.0 * slowest >= 2.0 * pace
}

// At some slice in the first half of the time since it first held anything, the total was so near
// today's that the difference is at most a tenth of the residue that has been left since.
pub spec fn has_stood_still(totals: [Int], residue: [Int]) -> Bool {
  residue.size <= totals.size and any from in 0..residue.size {
    2 * from < (totals[..residue.size].find_where(total => total > 0) else 0) + residue.size
      and 10 * (totals[totals.size - 1] - totals[from]).abs() <= residue[from + 1..].sum()
  }
}

pub spec fn is_constant(totals: [Int]) -> Bool {
  every total in totals { total == totals[0] }
}
