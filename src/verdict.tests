fn leaving(residues: [Int], has_fresh_residue: Bool = false) -> Evidence {
  periods = List.filled_by(8, at => Period { first: at, end: at + 1, residue: residues[at] })
  Evidence { bytes: residues.sum(), signs: Signs { periods, has_fresh_residue } }
}

test "a residue from every period that isn't offset is a leak, however small or uneven" {
  expect leaving([1, 1, 1, 1, 1, 1, 1, 1]).verdict() == :leak
  expect leaving([9, 2, 7, 1, 8, 8, 3, 5]).verdict() == :leak
  expect leaving([1, 2, 4, 8, 16, 32, 64, 128]).verdict() == :leak
}

test "a pool is warming while it takes less and less, and then it's settled" {
  expect leaving([90, 60, 40, 27, 18, 12, 8, 5]).verdict() == :warming
  expect leaving([90, 40, 9, 2, 0, 0, 0, 0]).verdict() == :settled
}

test "a full pool doesn't hide a leak in the same place" {
  expect leaving([9000, 800, 21, 20, 20, 20, 19, 20]).verdict() == :leak
}

// The residue of each quarter is split evenly between its two periods.
fn by_quarter(residues: [Int]) -> Verdict {
  leaving(residues.flat_map(residue => [residue, residue])).verdict()
}

test "a leak is only taken for a pool if each quarter left less than the one before" {
  expect by_quarter([100, 50, 21, 20]) == :warming
  expect by_quarter([100, 50, 20, 20]) == :leak
  expect by_quarter([100, 50, 50, 20]) == :leak
  expect by_quarter([50, 50, 21, 20]) == :leak
}

test "a leak is only taken for a pool if its last quarter left at most 3/4 of its second" {
  expect by_quarter([200, 100, 90, 75]) == :warming
  expect by_quarter([200, 100, 90, 76]) == :leak
}

test "a longer period isn't taken for a faster leak" {
  ends = [0, 4, 8, 11, 14, 16, 18, 19, 20]
  periods = List.filled_by(8, at => Period {
    first: ends[at],
    end: ends[at + 1],
    residue: ends[at + 1] - ends[at],
  })

  expect Evidence { bytes: 20, signs: Signs { periods } }.verdict() == :leak
}

test "a leak that began late or skips periods is growing" {
  expect leaving([0, 0, 0, 0, 0, 5, 5, 5]).verdict() == :growing
  expect leaving([5, 0, 5, 5, 0, 5, 5, 0]).verdict() == :growing
  expect leaving([0, 0, 0, 0, 0, 0, 0, 5], has_fresh_residue: true).verdict() == :growing
}

test "a leak that has stopped is settled" {
  expect leaving([5, 5, 5, 5, 5, 5, 0, 0]).verdict() == :settled
}

test "a spike across two periods is a burst" {
  expect Evidence { ..leaving([0, 0, 0, 0, 0, 0, 70, 90]), has_spiked: true }.verdict() == :burst
}

test "with no residue, a place is healthy, unless it's too soon to say or its peaks keep rising" {
  expect Evidence { ..leaving([0; 8]), bytes: 500 }.verdict() == :healthy
  expect Evidence { bytes: 500 }.verdict() == :learning
  expect Evidence { bytes: 500, signs: Signs { rise: Rise { pace: 1.0 } } }.verdict() == :growing
}
