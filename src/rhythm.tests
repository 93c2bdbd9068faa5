// A chart has a character for each slice: a digit for the bytes that survive from it, or a dot. The
// slices after the bar are too young to judge. Each is 10 microseconds long.
fn rhythm_of(chart: Str) -> Rhythm? {
  held = chart.replace("|", "").bytes.map(mark => mark.to_digit(10) else 0)
  find(held.map(bytes => Int(bytes)), chart.cut('|').0.size, 10)
}

test "it takes three occasions that are old enough to judge" {
  expect rhythm_of("..5.....5.....5|.") == Rhythm { size: 5, spacing: 60 }
  expect rhythm_of("..5.....5.....|5.") is none
  expect rhythm_of("......555|.") is none
  expect rhythm_of("|.") is none
}

test "the gaps may differ by a third of the longer, or by two slices" {
  expect rhythm_of("5.......5...........5|.") == Rhythm { size: 5, spacing: 100 }
  expect rhythm_of("5.......5............5|.") is none
  expect rhythm_of("5...5.5|.") == Rhythm { size: 5, spacing: 30 }
  expect rhythm_of("5....5.5|.") is none
}

test "a rhythm lasts for twice its spacing after the latest occasion" {
  expect rhythm_of("5...5...5...5...5.......|.") is not none
  expect rhythm_of("5...5...5...5...5........|.") is none
}

test "it lasts longer only while its next occasion may be waiting to be judged" {
  expect rhythm_of("5...5...5..|.5...5...5.") is not none
  expect rhythm_of("5...5...5..|.........5.") is none
  expect rhythm_of("5...5...5.......|111111") is none
}

test "an occasion may take several slices, and one odd size doesn't set the pace" {
  expect rhythm_of("222...222...2|2") == Rhythm { size: 6, spacing: 60 }
  expect rhythm_of("91....1.....1|.") == Rhythm { size: 1, spacing: 60 }
}

test "a one-off before, among or after the occasions doesn't hide them" {
  chart = each(
    "9...1...........1...........1.....|.",
    "1.....9.....1...........1.....|.",
    "1...........1..9........1.....|.",
    "1...........1...........1...9.|.",
  )

  expect rhythm_of(chart) == Rhythm { size: 1, spacing: 120 }
}

test "the steps of a job count together" {
  expect rhythm_of("1.1.1...........1.1.1...........1.1.1..........|.")
    == Rhythm { size: 3, spacing: 160 }
}

test "a job whose steps are close together may be as uneven as a job of one step" {
  expect rhythm_of("1.1.............1.1...................1.1|.")
    == Rhythm { size: 2, spacing: 190 }
}

test "skipping occasions doesn't make a slower rhythm of one that has stopped" {
  expect rhythm_of("1...1...1...1...1...1...1........|.") is none
  expect rhythm_of("1.1.1..1.1.1..1.1.1....|.") is none
  expect rhythm_of("1.1..1...1.......|.") is none
}

test "occasions that come ever further apart have no rhythm" {
  expect rhythm_of("1..1.....1...........1.......................1|.") is none
}

test "three occasions are told apart once a quiet slice shows among them" {
  expect rhythm_of(each("..55.5|.", "..5.55|.")) == Rhythm { size: 5, spacing: 15 }
  expect rhythm_of(each("..5555|.", "..5..5|.", "...5.5|.")) is none
}
