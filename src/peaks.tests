// Verdicts that go by a place's peaks, as they rise over days.
import random
import ./event { day, hour, minute }
import ./programs { Program, draw_time }
import ./ranking { Finding }

fn Program.serve_queue(edit self, is_behind: Bool) {
  for _ in 0..2 { @enqueue("queue", 100_000) }
  for _ in 0..if is_behind and @minutes() % 2 == 0 { 1 } else { 2 } { @release_oldest() }
}

fn expect_about_3_mb_an_hour(finding: Finding, megabytes: Int) {
  expect finding.evidence.bytes == megabytes * 1_000_000
  expect finding.verdict == :growing and 2e6 < 3600.0 * finding.growth < 4e6
}

test "a backlog that begins after two days is growing, at its own pace" {
  var program = Program.new()
  for (days, megabytes) in [(3, 72), (4, 144), (7, 360), (14, 864)] {
    program.play_through(days * day, (edit now) => now.serve_queue(now.time > 2 * day))
    expect_about_3_mb_an_hour(program.finding("queue"), megabytes)
  }
}

test "a buffer that's reallocated, and begins to grow after two days, is growing at its own pace" {
  var program = Program.new()
  for (days, megabytes) in [(3, 73), (4, 145), (5, 217), (7, 361)] {
    program.play_through(days * day, (edit now) => {
      now.release_oldest()
      now.enqueue("buffer", 1_000_000 + 50_000 * (max(now.time - 2 * day, 0) / minute))
    })

    expect_about_3_mb_an_hour(program.finding("buffer"), megabytes)
  }
}

test "a backlog that has stopped growing is healthy" {
  var program = Program.new()
  program.play_through(7 * day, (edit now) => now.serve_queue(2 * day < now.time <= 5 * day))
  finding = program.finding("queue")
  expect finding.verdict == :healthy and finding.evidence.bytes == 216_000_000
}

test "traffic that rises every morning is healthy from the fourth day on" {
  var program = Program.new()
  for hours in 72..=168 {
    program.play_through(hours * hour, (edit now) => now.serve_traffic("traffic"))
    expect program.finding("traffic").verdict == :healthy
  }
}

// Draws when the rise begins, its pace, what it's made of and what else its place holds. What it
// holds is worked out here, and not asked of the ledger.
test "any place that has climbed for the latest quarter, to well above its median, is growing" (
  seed: u32,
) {
  var rng = random.new(seed), program = Program.new(), held = List<Int>()
  shown = draw_time(edit rng, 2 * hour, 7 * day)
  origin = if rng.chance(0.3) { draw_time(edit rng, 0, 3 * day - minute) } else { 0 }
  end = origin + shown
  climb = draw_time(edit rng, shown / 4, shown)
  pace = 1 << rng.below(20)
  is_queue = rng.chance(0.5)

  base = rng.below(pace * (climb / minute) / 2)
  program.keep("place", base)
  scrap_times = List.filled_by(rng.below(3), _ => draw_time(edit rng, 0, end - minute))
  program.play_through(end, (edit now) => {
    minutes_behind = max(now.time - (end - climb), 0) / minute
    if is_queue {
      for _ in 0..4 { now.enqueue("place", pace) }
      for _ in 0..if minutes_behind > 0 { 3 } else { 4 } { now.release_oldest() }
    } else {
      now.release_oldest()
      now.enqueue("place", pace * minutes_behind)
    }

    if scrap_times.has(now.time) { now.keep("place", 1) }
    if now.time == origin and origin > 0 { now.ledger.mark_baseline() }
    if now.time >= origin { held.push(base + pace * minutes_behind) }
  })

  last = shown / minute
  if 10 * held[last] > 16 * held.sorted()[last / 2] {
    finding = program.finding("place")
    expect finding.verdict == :growing and finding.is_by_peaks
    expect 0.8 * F64(pace) < 60.0 * finding.growth < 1.2 * F64(pace)
  }
}

// The peaks of 64 slices, which stay at 1,000 and then go up by these steps in the latest quarter.
fn climbing_by(steps: [Int]) -> List<Int> {
  List.filled(47, 1000) + List.filled_by(17, nth => 1000 + steps[..nth / 4].sum())
}

test "a climb ends at over one and a half times the usual peak" {
  expect recent_climb(climbing_by([125; 4]), 1500) is none
  expect recent_climb(climbing_by([128; 4]), 1512) == Rise { pace: 32.0 }

  // It has been drained within the current slice.
  expect recent_climb(climbing_by([128; 4]), 0) is none
}

test "each of a climb's four steps is over a quarter of the average" {
  slow = each(0..4)
  expect [100, 101].map(least => {
    steps = List.filled_by(4, nth => if nth == slow { least } else { 500 })
    recent_climb(climbing_by(steps), 2600) is not none
  }) == [false, true]
}

// The few bytes make the peaks rise in the first period too, and so in all eight.
test "a backlog's growth isn't averaged over the time before it began" {
  var program = Program.new()
  program.play_through(8 * day, (edit now) => {
    if now.time == 12 * hour { now.keep("queue", 8) }
    now.serve_queue(now.time > 46 * hour)
  })

  finding = program.finding("queue")
  expect finding.evidence.signs.rise is not none and 2.9e6 < 3600.0 * finding.growth < 3.1e6
}
