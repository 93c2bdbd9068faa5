test "a release gives back its block's bytes" {
  var ledger = Ledger.new(0)
  ledger.allocate(1, 100, "a")
  ledger.allocate(2, 30, "b")
  ledger.release(1, "c")
  expect ledger.bytes == 30 and ledger.unmatched.is_empty()
}

test "an address reused after release starts a new life" {
  var ledger = Ledger.new(0)
  ledger.allocate(1, 100, "a")
  ledger.release(1, "a")
  ledger.advance(7)
  ledger.allocate(1, 5, "b")
  expect ledger.blocks[1] == Block { size: 5, place: 1, born: 7 }
  expect ledger.bytes == 5 and ledger.missed_releases == 0
}

test "an address reused without a release replaces its block, and is counted" {
  var ledger = Ledger.new(0)
  ledger.allocate(1, 100, "a")
  ledger.allocate(1, 5, "a")
  expect ledger.bytes == 5 and ledger.missed_releases == 1
}

test "a double release and a stray one are unmatched" {
  var ledger = Ledger.new(0)
  ledger.allocate(1, 100, "a")
  ledger.allocate(2, 30, "a")
  ledger.release(1, "drop")
  ledger.release(1, "drop")
  ledger.advance(4)
  ledger.release(9, "drop")
  expect ledger.bytes == 30
  expect ledger.unmatched["drop"] == Unmatched { count: 2, last_address: 9, last_time: 4 }
}

test "the clock never goes back" {
  var ledger = Ledger.new(0)
  ledger.advance(9)
  ledger.advance(3)
  expect ledger.now == 9
}

test "an impossible total is refused" {
  var ledger = Ledger.new(0)
  ledger.allocate(1, max_bytes, "a")
  expect ledger.allocate(2, 1, "a") fails TooMuchMemory {}
  expect ledger.bytes == max_bytes
}

test "startup memory is the bedrock, and the rest lies in a layer for each second" {
  var ledger = Ledger.new(2_000_000)
  for address, time in [0, 2_000_000, 2_000_001, 3_000_000, 3_999_999] {
    ledger.advance(time)
    ledger.allocate(Address(address), 1 << address, "a")
  }

  expect ledger.whole_run.total.layers[..6] == [1 + 2, 0, 0, 4, 8 + 16, 0]
}

test "layers merge in pairs as the run grows, even after a leap of centuries" {
  var ledger = Ledger.new(0)
  for seconds in 1..=128 {
    ledger.advance(seconds * 1_000_000)
    ledger.allocate(Address(seconds), 1, "a")
  }

  expect ledger.whole_run.scale.slice_length == 2_000_000
  expect ledger.whole_run.total.layers[..3] == [0, 1, 2]

  ledger.advance(1_000_000_000_000_000_000)
  ledger.allocate(0, 1, "a")
  ledger.release(5, "a")
  expect ledger.whole_run.total.layers[1] == 127 and ledger.bytes == 128
}

test "a baseline turns what's allocated into bedrock, and leaves the whole run as it was" {
  var ledger = Ledger.new(0)
  ledger.advance(1_000_000_000)
  ledger.allocate(1, 100, "a")
  ledger.allocate(2, 20, "a")
  ledger.mark_baseline()
  ledger.advance(1_001_000_000)
  ledger.allocate(3, 3, "a")
  ledger.release(2, "a")

  recent = ledger.since_baseline else panic("a baseline was marked")
  expect recent.total.layers[..3] == [100, 0, 3]
  expect ledger.whole_run.total.layers[0] == 0 and ledger.whole_run.total.bytes == 103
  expect ledger.unmatched.is_empty()
}
