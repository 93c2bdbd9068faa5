fn played(log: Str) -> Replay {
  var replay = Replay.new(0)
  replay.push(log)
  replay
}

test "time counts from the first event" {
  replay = played("1700000000 alloc a 10 f\r\n# note\n\n1700000002.5 alloc b 5 g\n")
  expect replay.ledger.now == 2_500_000 and replay.ledger.bytes == 15 and replay.skipped is none
}

test "half a line waits for the rest" {
  var replay = played("0 alloc a 10 f")
  expect replay.ledger.bytes == 0
  replay.push("ile.c\n")
  expect replay.ledger.bytes == 10 and replay.ledger.places.has("file.c")
}

test "it makes no difference how the bytes are split up" (sizes: List<u8>) {
  log = "0 alloc a 10 é\n1 alloc b 200 g\nnonsense\n\n2 free a f\n3 free a f\r\n4 alloc a 3 f\n5 fr"
  var replay = Replay.new(0), at = 0
  for size in sizes {
    end = min(at + size % 32, log.size)
    replay.push(log.bytes[at..end])
    at = end
  }

  replay.push(log.bytes[at..])
  expect replay == played(log) and replay.ledger.bytes == 203
}

test "a bad line is reported by its number, and the rest still count" {
  replay = played("0 alloc a 10 f\nhello\n9999 alloc b ten f\n1 alloc c 1 f\n")
  expect replay.skipped == Skipped { count: 2, line_number: 3, problem: :bad_size }
  expect replay.ledger.bytes == 11 and replay.ledger.now == second
}

test "an impossible total is reported" {
  expect played("0 alloc a {1 << 60} f\n0 alloc b 1 f\n").skipped?.problem == :too_much
}

test "a line with an impossible total doesn't move the clock, or make later lines late" {
  replay = played("0 alloc a 1 f\n9999 alloc b {1 << 60} f\n2 alloc c 1 f\n")
  expect replay.ledger.now == 2 * second and replay.late_lines == 0 and replay.ledger.bytes == 2
}

test "a late line still counts, and is reported if it's over a second late" {
  replay = played("10 alloc a 1 f\n20 alloc b 2 f\n19.5 alloc c 4 f\n5 free a f\n")
  expect replay.ledger.bytes == 6 and replay.ledger.now == 10 * second and replay.late_lines == 1
}

test "a start line begins a new run, whatever its time" {
  replay = played("50 alloc a 10 f\n90 free b f\n0 start\n3 alloc a 1 g\n")
  expect replay.ledger.bytes == 1 and replay.ledger.now == 3 * second
  expect replay.ledger.missed_releases == 0 and replay.ledger.unmatched.is_empty()
}

test "half a line isn't joined to the next file" {
  var replay = played("0 alloc a 10 f\n1 alloc b 5")
  replay.change_file()
  replay.push("2 free a f\n")
  expect replay.skipped == Skipped { count: 1, line_number: 2, problem: :cut_off }
  expect replay.ledger.bytes == 0
}
