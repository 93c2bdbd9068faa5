test "a release gives back its block's bytes" {
  var ledger = Ledger.new(0)
  ledger.allocate(1, 100, "a")
  ledger.allocate(2, 30, "b")
  ledger.release(1, "c")
  expect ledger.bytes == 30 and ledger.unmatched.is_empty()
}

test "an address reused after release starts a new life" {
  var ledger = Ledger.new(0)
  ledger.allocate(1, 100, "a")
  ledger.release(1, "a")
  ledger.advance(7)
  ledger.allocate(1, 5, "b")
  expect ledger.blocks[1] == Block { size: 5, place: 1, born: 7 }
  expect ledger.bytes == 5 and ledger.missed_releases == 0
}

test "an address reused without a release replaces its block, and is counted" {
  var ledger = Ledger.new(0)
  ledger.allocate(1, 100, "a")
  ledger.allocate(1, 5, "a")
  expect ledger.bytes == 5 and ledger.missed_releases == 1
}

test "a life is learned by the place that allocated, and counts from the latest birth" {
  var ledger = Ledger.new(0)
  ledger.allocate(1, 100, "lost")
  ledger.advance(50_000_000)
  ledger.allocate(1, 100, "maker")
  ledger.advance(51_000_000)
  ledger.release(1, "dropper")
  expect ledger.places["maker"].lifetimes.usual() is some(usual) and 900_000 < usual < 1_100_000
  expect ledger.places["lost"].lifetimes.usual() is none and not ledger.places.has("dropper")
}

test "a double release and a stray one are unmatched" {
  var ledger = Ledger.new(0)
  ledger.allocate(1, 100, "a")
  ledger.allocate(2, 30, "a")
  ledger.release(1, "drop")
  ledger.release(1, "drop")
  ledger.advance(4)
  ledger.release(9, "drop")
  expect ledger.bytes == 30
  expect ledger.unmatched["drop"] == Unmatched { count: 2, last_address: 9, last_time: 4 }
}

test "the clock never goes back" {
  var ledger = Ledger.new(0)
  ledger.advance(9)
  ledger.advance(3)
  expect ledger.now == 9
}

test "an impossible total is refused" {
  var ledger = Ledger.new(0)
  ledger.allocate(1, max_bytes, "a")
  expect ledger.allocate(2, 1, "a") fails TooMuchMemory {}
  expect ledger.bytes == max_bytes
}

test "startup memory is the bedrock, and the rest lies in a layer for each second" {
  var ledger = Ledger.new(2_000_000)
  for address, time in [0, 2_000_000, 2_000_001, 3_000_000, 3_999_999] {
    ledger.advance(time)
    ledger.allocate(Address(address), 1 << address, "a")
  }

  expect ledger.whole_run.total.layers[..6] == [1 + 2, 0, 0, 4, 8 + 16, 0]
}

test "layers merge in pairs as the run grows, even after a leap of centuries" {
  var ledger = Ledger.new(0)
  for seconds in 1..=128 {
    ledger.advance(seconds * 1_000_000)
    ledger.allocate(Address(seconds), 1, "a")
  }

  expect ledger.whole_run.scale.slice_length == 2_000_000
  expect ledger.whole_run.total.layers[..3] == [0, 1, 2]

  ledger.advance(1_000_000_000_000_000_000)
  ledger.allocate(0, 1, "a")
  ledger.release(5, "a")
  expect ledger.whole_run.total.layers[1] == 127 and ledger.bytes == 128
}

test "a baseline turns what's allocated into bedrock, and leaves the whole run as it was" {
  var ledger = Ledger.new(0)
  ledger.advance(1_000_000_000)
  ledger.allocate(1, 100, "a")
  ledger.allocate(2, 20, "a")
  ledger.mark_baseline()
  ledger.advance(1_001_000_000)
  ledger.allocate(3, 3, "a")
  ledger.release(2, "a")

  recent = ledger.since_baseline else panic("a baseline was marked")
  expect recent.total.layers[..3] == [100, 0, 3]
  expect ledger.whole_run.total.layers[0] == 0 and ledger.whole_run.total.bytes == 103
  expect ledger.unmatched.is_empty()
}

// A slow model, which remembers every life and works each answer out from those.
type Life { address: Int, size: Int, place: Str, born: Int, died: Int? = none }

fn Life.is_alive_before(self, time: Int) -> Bool {
  @born < time and (@died is none or @died is some(died) and died >= time)
}

fn model_layers(lives: [Life], scale: Scale, end: Int) -> List<Int> {
  var layers = List.filled(129, 0)
  for life in lives {
    if not life.is_alive_before(end) { continue }
    slice = (life.born - scale.origin) / scale.slice_length
    layers[if life.born <= scale.bedrock_until { 0 } else { slice + 1 }] += life.size
  }

  layers
}

fn expect_same_past(ledger: Ledger, sediment: Sediment, lives: [Life]) {
  scale = sediment.scale
  current = scale.slice_at(ledger.now)
  ends = List.filled_by(current + 1, slice => scale.origin + (slice + 1) * scale.slice_length)
  expect sediment.total.past_layers(current) == ends.map(end => model_layers(lives, scale, end))
  for place, own in sediment.places {
    its_lives = lives.filter(life => life.place == ledger.places.key_at(place))
    past = ends.map(end => model_layers(its_lives, scale, end))
    expect own.past_layers(current) == past
    expect own.totals(current) == past.map(layers => layers.sum())
    expect own.laid_down(current) == List.filled_by(current + 1, slice => past[slice][slice + 1])
  }
}

type Spot = Int where 0 <= it < 5
type Wait = Int where 0 <= it < 24
type Step = allocate(Spot, u8, Bool) | release(Spot) | wait(Wait) | baseline

test "the layers, now and at the end of every slice, agree with a list of lives" (
  startup: Spot,
  steps: List<Step>,
) {
  var ledger = Ledger.new(startup * 500_000), lives = List<Life>(), now = 0, unmatched = 0
  for step in steps {
    match step {
      :allocate(address, size, is_first_place) => {
        place = if is_first_place { "a" } else { "b" }
        ledger.allocate(Address(address), size, place)
        _ = end_life(edit lives, address, now)
        lives.push(Life { address, size, place, born: now })
      }
      :release(address) => {
        ledger.release(Address(address), "c")
        if not end_life(edit lives, address, now) { unmatched += 1 }
      }
      :wait(length) => {
        now += length * length * 250_000
        ledger.advance(now)
      }
      :baseline => ledger.mark_baseline()
    }
  }

  expect ledger.unmatched_from("c") == unmatched
  expect_same_past(ledger, ledger.whole_run, lives)
  if ledger.since_baseline is some(recent) { expect_same_past(ledger, recent, lives) }
}

fn end_life(edit lives: List<Life>, address: Int, now: Int) -> Bool {
  edit life =
    lives.first_where(each => each.address == address and each.died is none) else return false
  life.died = now
  true
}

test "a burst inside one slice is kept as its peak, and survives a merge" {
  var ledger = Ledger.new(0)
  ledger.allocate(1, 10, "a")
  ledger.advance(2_000_000)
  ledger.allocate(2, 500, "a")
  ledger.release(2, "a")
  ledger.advance(4_000_000)
  expect ledger.whole_run.total.peaks(4) == [10, 10, 510, 10, 10]

  ledger.advance(128_000_000)
  expect ledger.whole_run.total.peaks(64) == [10, 510] + List.filled(63, 10)
}

test "each slice's peak is the most that was ever held in it, however often slices have merged" (
  steps: List<Step>,
) {
  // The time of each step, and the bytes that were held after it.
  var ledger = Ledger.new(0), moments: List<(Int, Int)> = [(0, 0)]
  for step in steps {
    match step {
      :allocate(address, size, _) => ledger.allocate(Address(address), size, "a")
      :release(address) => ledger.release(Address(address), "a")
      :wait(length) => ledger.advance(ledger.now + length * length * 250_000)
      :baseline => ledger.mark_baseline()
    }

    moments.push((ledger.now, ledger.bytes))
  }

  length = ledger.whole_run.scale.slice_length
  current = ledger.now / length
  expected = List.filled_by(current + 1, slice => {
    at_start = moments.last_where(moment => moment.0 < slice * length)?.1 else 0
    max(
      at_start,
      moments.filter(moment => moment.0 / length == slice).map(moment => moment.1).max() else 0,
    )
  })

  expect ledger.whole_run.total.peaks(current) == expected
}

fn Ledger.allocate_along(edit self, address: Address, size: ByteCount, path: Str) {
  @add_stack(path)
  @allocate(address, size, path)
}

test "a group that's made late has its first stack's past, and a peak of its own" {
  var ledger = Ledger.new(0)
  ledger.allocate_along(1, 100, "f;a;;")
  ledger.mark_baseline()
  ledger.advance(1_000_000)
  ledger.release(1, "free")
  ledger.allocate_along(2, 70, "f;b;;")
  ledger.allocate_along(3, 5, "f;a;;")

  group = ledger.places.position("f;") else panic("the stacks part there")
  for span in Span.all {
    expect ledger.sediment(span).places[group] == ledger.sediment(span).total
    expect ledger.sediment(span).places[group].peaks(1) == [100, 100]
  }

  expect ledger.places["f;"] == ledger.places["f;a;;"] and ledger.places.size == 3
  expect not ledger.places["f;b;;"].lifetimes.has_released()
}

test "a deep stack takes one place, and each further one at most two" {
  var ledger = Ledger.new(0)
  for nth in 0..50 {
    ledger.allocate_along(1, 8, "{"f;".repeat(nth)}g;{"h;".repeat(50)};")
  }

  expect ledger.places.size == 50 + 48
}
