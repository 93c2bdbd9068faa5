import random
import ./event { ByteCount, Micros, hour, minute, place_text, second }
import ./programs { Program, Taken, job_finding }

test "a small leak outranks a large pool, burst and startup table" {
  var run = Program.new(second, startup: minute)
  run.play_until(1200 * second, (edit now) => {
    if now.seconds() < 50 { now.keep("table", 1 << 30) }
    now.borrow("requests", 1 << 20, 3 * second)
    now.keep("pool", (1 << 20) >> (now.seconds() / 150))
    if 1180 <= now.seconds() < 1190 { now.borrow("burst", 1 << 25, 60 * second) }
    if now.seconds() % 100 == 0 { now.keep("leak", 16) }
  })

  expect run.verdicts() == [
    ("leak", :leak),
    ("pool", :warming),
    ("burst", :burst),
    ("requests", :healthy),
    ("table", :bedrock),
  ]
}

test "a leak is found among its place's own healthy traffic, with its rate" {
  var run = Program.new(second, startup: minute)
  run.play_until(600 * second, (edit now) => {
    now.borrow("handler", 1 << 20, 5 * second)
    now.keep("handler", 10)
  })

  [finding] = rank(run.ledger, :whole_run) else panic("there's one place")
  expect finding.verdict == :leak and finding.growth == 10.0
}

test "the faster of two leaks is first" {
  var run = Program.new(second, startup: minute)
  run.play_until(300 * second, (edit now) => {
    now.keep("slow", 1)
    now.keep("fast", 2)
  })

  expect run.verdicts() == [("fast", :leak), ("slow", :leak)]
}

test "a startup is never a leak, even one that overruns by its own length" {
  length = each(1, 60, 119, 120)
  var run = Program.new(second, startup: minute)
  run.play_until(600 * second, (edit now) => {
    if now.seconds() < length { now.keep("init", 4096) }
    expect now.verdicts()[0].1 != :leak
  })

  expect run.verdicts()[0].1 == if length <= 60 { :bedrock } else { :settled }
}

test "a cache is cleared of suspicion once its life is learned, even after a new baseline" {
  var run = Program.new(second, startup: minute)
  run.play_until(3000 * second, (edit now) => {
    now.borrow("cache", 100, 300 * second)
    now.borrow("cache", 1 << 20, second)
    if now.seconds() > 450 and now.seconds() % 10 == 0 {
      expect now.verdicts(:since_baseline)[0].1 is :learning | :healthy
    }

    if now.seconds() == 2000 { now.ledger.mark_baseline() }
  })

  expect run.verdicts() == [("cache", :healthy)]
}

test "a cache that evicts at random isn't a leak, though some of its oldest entries survive" {
  var run = Program.new(second, startup: minute), rng = random.new(1)
  run.play_until(6000 * second, (edit now) => {
    for _ in 0..10 {
      life = (-600.0 * (1.0 - rng.float()).ln()).ceil().to_int() else panic("it's finite")
      now.borrow("cache", 100, life * second)
    }

    if now.seconds() > 750 and now.seconds() % 10 == 0 { expect now.verdicts()[0].1 != :leak }
  })
}

test "a batch that's built up and then dropped isn't a leak once it has been seen to go" {
  var run = Program.new(second, startup: minute)
  run.play_until(3000 * second, (edit now) => {
    now.borrow("batch", 100, (500 - now.seconds() % 500) * second)
    if now.seconds() > 500 and now.seconds() % 10 == 0 { expect now.verdicts()[0].1 != :leak }
  })
}

test "a backlog is growing, though each of its blocks is released in the end" {
  var run = Program.new(second, startup: minute)
  run.play_until(1000 * second, (edit now) => now.borrow("queue", 100, second + now.time))
  expect run.verdicts() == [("queue", :growing)]
}

test "a backlog's growth is the pace at which its peaks rise" {
  var run = Program.new(second, startup: minute)

  // It takes 100 bytes a second, and gives back half as much.
  run.play_until(1000 * second, (edit now) => now.borrow("queue", 100, second + now.time))
  expect 48.0 < rank(run.ledger, :whole_run)[0].growth < 52.0
}

test "a burst is over four times the usual peak" {
  verdicts = [4000, 4001].map(peak => {
    traffic = List.filled_by(600, at => Taken { at: at * minute, size: 1000, life: second })
    spike = Taken { at: 590 * minute + 30 * second, size: peak, life: second }
    job_finding(traffic + [spike], 600 * minute).verdict
  })

  expect verdicts == [:healthy, :burst]
}

test "a new baseline shows a leak at once, by the overdue age that the whole run has learned" {
  var blocks = List.filled_by(96, at => Taken { at: at * hour, size: 1000, life: second })

  // The leak is too small to outweigh this late release, but an earlier block isn't.
  blocks.push(Taken { at: hour + minute, size: 1000, life: 20 * minute })
  for at in 1..=600 { blocks.push(Taken { at: 96 * hour + at * second, size: 1 }) }

  blocks.push(Taken { at: 2 * hour + minute, size: 10_000 })
  expect job_finding(blocks, 96 * hour + 10 * minute, 96 * hour).verdict == :leak
}

test "a place that holds nothing is healthy, and not bedrock, learning or settled" {
  block = each(Taken { at: second, size: 1000, life: second }, Taken { at: minute, size: 0 })
  expect job_finding([block], each(minute, hour)).verdict == :healthy
}

test "an array that doubles as it grows is growing, though it's only ever one block" {
  var run = Program.new(second, startup: minute), capacity = 1
  var array = run.allocate("array", capacity)
  run.play_until(5000 * second, (edit now) => {
    if now.seconds() > capacity {
      capacity *= 2
      larger = now.allocate("array", capacity)
      now.release(array)
      array = larger
    }

    if now.seconds() > 1000 and now.seconds() % 100 == 0 { expect now.verdicts()[0].1 == :growing }
  })
}

test "an array is growing whatever it grows by, though it's briefly held twice as it moves" {
  tenths = each(12, 15, 20)
  var blocks = List<Taken>(), at = minute
  while at < 200 * hour {
    next = at * tenths / 10
    blocks.push(Taken { at, size: next / second, life: next - at + second })
    at = next
  }

  for hours in 2..168 {
    finding = job_finding(blocks, hours * hour)
    expect finding.verdict == :growing

    // It needs a byte a second, but takes them ahead of time, and holds two copies as it moves.
    expect 0.4 < finding.growth < 1.0 + F64(tenths) / 10.0
  }
}

test "traffic that's gone every night isn't taken for a growing array" {
  // The load rises from 6 o'clock until noon, and is gone by 18. The run begins at any hour.
  first = each(0..24)
  blocks = List.filled_by(7 * 24, at => Taken {
    at: at * hour,
    size: 1000 * max(6 - ((first + at) % 24 - 12).abs(), 0),
    life: 10 * minute,
  })

  for hours in 72..7 * 24 { expect job_finding(blocks, hours * hour).verdict != :growing }
}

test "a baseline shows that one leak was fixed and another has begun" {
  var run = Program.new(second, startup: minute)
  run.play_until(3000 * second, (edit now) => now.keep("fixed", 100))
  run.ledger.mark_baseline()
  run.play_until(3030 * second, (edit now) => now.keep("new", 1))
  expect run.verdicts(:since_baseline) == [("new", :leak), ("fixed", :bedrock)]
  expect run.verdicts(:whole_run)[0] == ("fixed", :leak)
}

test "a leak that begins late in a long run is growing" {
  var run = Program.new(second, startup: minute)
  run.play_until(2000 * second, (edit now) => if now.seconds() > 1880 { now.keep("late", 100) })
  expect run.verdicts() == [("late", :growing)]
}

test "something taken once, long after startup, ends up settled" {
  var run = Program.new(second, startup: minute)
  run.play_until(1000 * second, (edit now) => if now.seconds() == 600 { now.keep("lazy", 1 << 20) })
  expect run.verdicts() == [("lazy", :settled)]
}

type Few = Int where 0 <= it < 4
type Step = allocate(Few, ByteCount, Few) | release(Few) | wait(u8) | leap(Micros) | baseline

test "each place is ranked once, whatever has happened" (startup: u32, steps: List<Step>) {
  var ledger = Ledger.new(startup)
  for step in steps {
    match step {
      :allocate(address, size, place) => ledger.allocate(u64(address), size, "{place}") catch _ {}
      :release(address) => ledger.release(u64(address), "release")
      :wait(seconds) => if Micros.of(ledger.now + Int(seconds) * second) is some(time) {
        ledger.advance(time)
      }
      :leap(time) => ledger.advance(time)
      :baseline => ledger.mark_baseline()
    }
  }

  expect rank(ledger, :whole_run).map(finding => Int(finding.place)).sorted()
    == List.filled_by(ledger.places.size, place => place)
  expect rank(ledger, :since_baseline).sum(finding => finding.evidence.bytes) == ledger.bytes
}

type Deed = take_block(Few, Few, u8) | give_back(Few) | wait(u8) | baseline

// Who holds and has released what is worked out here from the deeds, and not asked of the ledger.
test "a place that holds memory and has never released any is never healthy" (deeds: List<Deed>) {
  var ledger = Ledger.new(second), held = Map<Int, (Text, Int)>(), givers = Set<Text>()
  for deed in deeds {
    match deed {
      :take_block(address, place, size) => {
        ledger.allocate(u64(address), Int(size), "{place}")
        held[address] = ("{place}", Int(size))
      }
      :give_back(address) => {
        ledger.release(u64(address), "{address}")
        if held.swap_remove(address) is some((place, size)) and size > 0 { givers.add(place) }
      }
      :wait(seconds) => ledger.advance(ledger.now + Int(seconds) * second)
      :baseline => ledger.mark_baseline()
    }

    for finding in rank(ledger, :whole_run) + rank(ledger, :since_baseline) {
      name = place_text(ledger.places.key_at(finding.place))
      if held.any((_, block) => block.0 == name and block.1 > 0) and not givers.has(name) {
        expect finding.verdict != :healthy
      }
    }
  }
}

test "a pool that filled at an even pace stops passing for a leak soon after it's full" {
  full = each(5, 7, 9, 30, 100) * hour
  blocks = List.filled_by(1000, nth => Taken { at: full * nth / 1000, size: 1000 })
  expect job_finding(blocks, full).verdict == :leak
  expect job_finding(blocks, full + full / 5).verdict != :leak
  expect job_finding(blocks, full + full / 2).verdict == :settled
}

// A block of 1,000 bytes every ten minutes, for a week.
fn steady_blocks(life: fn(Int) -> Int?) -> List<Taken> {
  List.filled_by(7 * 24 * 6, nth => {
    at = minute + nth * 10 * minute
    Taken { at, size: 1000, life: life(at) }
  })
}

test "a leak is still a leak after its place releases a large table" {
  large = Taken { at: each(second, hour), size: 100_000_000, life: 72 * hour }
  blocks = steady_blocks(_ => none) + [large]
  for hours in 48..168 { expect job_finding(blocks, hours * hour).verdict == :leak }
}

test "a cache isn't gaining because its place once kept a large table" {
  blocks = steady_blocks(_ => 6 * hour) + [Taken { at: 45 * second, size: 100_000_000 }]
  for hours in 16..168 { expect job_finding(blocks, hours * hour).verdict == :settled }
}

// Up to 1,000 blocks that are taken within a second, and may be far larger than all else.
fn lump(edit rng: random.Rng, at: Int, life: Int?) -> List<Taken> {
  size = 1 << rng.below(40)
  List.filled_by(rng.between(1, 1000), _ => Taken { at: at + rng.below(second), size, life })
}

test "nothing that's taken all at once and released later hides a steady leak" (seed: u32) {
  var rng = random.new(seed)
  end = rng.between(24, 168) * hour
  at = if rng.chance(0.3) { second } else { rng.below(end - minute) }
  var blocks = steady_blocks(_ => none) + lump(edit rng, at, rng.below(end - second - at))
  if rng.chance(0.5) {
    life = rng.below(end / 8)
    blocks += steady_blocks(_ => life)
  }

  finding = job_finding(blocks, end)
  expect finding.verdict == :leak

  // It's judged on nearly all the run, and so its growth is up to date.
  expect finding.overdue_age < end / 5
}

test "nothing that's taken all at once and kept turns a cache's entries into residue" (seed: u32) {
  var rng = random.new(seed)
  end = rng.between(24, 168) * hour
  life = rng.between(end / 20, end / 3)
  table_blocks = lump(edit rng, minute + rng.below(end / 4), none)
  finding = job_finding(steady_blocks(_ => life) + table_blocks, end)
  expect finding.verdict is :settled | :healthy
  expect finding.evidence.signs.residue() == table_blocks.sum(block => block.size)
}

test "blocks whose releases were missed don't delay the judging of a leak" {
  var ledger = Ledger.new(0)
  for at in 1..=100 {
    ledger.advance(at * hour)
    ledger.allocate(u64(at), 1000, "job")
    ledger.allocate(u64(1000 + at % 60), 1000, "job")
  }

  [finding] = rank(ledger, :whole_run) else panic("there's one place")
  expect ledger.missed_releases == 40 and finding.overdue_age == 0 and finding.verdict == :leak
}

test "a leak that was fixed at the baseline is healthy as soon as a new place would be" {
  baseline = 96 * hour
  blocks = List.filled_by(100 * 60, nth => {
    at = nth * minute
    Taken { at, size: 1000, life: if at > baseline { 10 * minute } else { none } }
  })

  for minutes in 30..240 by 10 {
    expect job_finding(blocks, baseline + minutes * minute, baseline).verdict == :healthy
  }
}

test "whatever was kept before a baseline, what's released after it isn't residue" (seed: u32) {
  var rng = random.new(seed)
  baseline = rng.between(1, 96) * hour
  kept_from = rng.below(baseline)
  kept_size = 1 << rng.below(30)
  before = List.filled_by(rng.between(1, 200), _ => {
    Taken { at: rng.between(kept_from, baseline), size: kept_size }
  })

  life = rng.between(1, 600) * minute
  after =
    List.filled_by(400, nth => Taken { at: baseline + (nth + 1) * life / 20, size: 1000, life })
  finding = job_finding(before + after, baseline + rng.between(3 * life, 20 * life), baseline)
  expect finding.verdict == :healthy and finding.evidence.signs.residue() == 0
}

test "a leak that was fixed at a baseline isn't called one again by its oldest new blocks" (
  seed: u32,
) {
  var rng = random.new(seed)
  baseline = 96 * hour
  before = List.filled_by(96, at => Taken { at: at * hour, size: 1 << 20 })
  after = List.filled_by(3000, nth => {
    life = (-600.0 * (1.0 - rng.float()).ln()).ceil().to_int() else panic("it's finite")
    Taken { at: baseline + (nth + 1) * second, size: 100, life: life * second }
  })

  end = baseline + rng.between(900, 3000) * second
  expect job_finding(before + after, end, baseline).verdict != :leak
}

test "a place isn't healthy just because its bedrock dwarfs what it has kept since" {
  blocks = [Taken { at: 3 * hour, size: 1, life: second }, Taken { at: 4 * hour, size: 90_000_000 }]
  expect job_finding(blocks, 96 * hour).verdict == :settled

  (at, baseline) = each<(Int, Int?)>((second, none), (hour, 2 * hour))
  earlier = Taken { at, size: 1_000_000_000 }
  expect job_finding(blocks + [earlier], 96 * hour, baseline).verdict == :settled
}

test "a backlog's growth is the pace of its peaks, whatever scraps its place keeps" (seed: u32) {
  var rng = random.new(seed)
  end = rng.between(24, 168) * hour

  // Each block waits a tenth as long as the run has lasted, so an eleventh of them are still held.
  backlog = steady_blocks(at => at / 10).map(block => Taken { ..block, size: 6_600_000 })
  scraps = List.filled_by(rng.below(7), _ => Taken { at: rng.below(end), size: rng.below(1000) })
  finding = job_finding(backlog + scraps, end)
  expect finding.verdict == :growing and 800.0 < finding.growth < 1200.0
}

test "a slow backlog doesn't set the growth of a fast leak that has just begun" {
  backlog = steady_blocks(at => at / 10)
  leak = steady_blocks(_ => none).filter(block => block.at > 78 * hour)
  finding = job_finding(backlog + leak.map(block => Taken { ..block, size: 1 << 20 }), 96 * hour)
  expect finding.verdict == :growing and finding.growth > 100.0 and not finding.is_by_peaks
}
