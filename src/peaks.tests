// Verdicts that go by what a place holds in all, as that rises or stays level over days.
import math
import random
import ./event { place_text, second }
import ./ledger { Ledger }
import ./ranking { Finding, rank }
import ./totals { is_flat_despite_residue }

const hour = 60
const day = 24 * hour

// A program that's played into a ledger a minute at a time.
type Program {
  ledger: Ledger = Ledger.new(30 * second),
  minute: Int = 0,
  last_address: u64 = 0,
  // The blocks that are waiting for their turn to be released, oldest first.
  queue: Deque<u64> = Deque(),
}

fn Program.allocate(edit self, place: Str, size: Int) -> u64 {
  @last_address += 1
  @ledger.allocate(@last_address, size, place)
  @last_address
}

fn Program.enqueue(edit self, place: Str, size: Int) { @queue.push_back(@allocate(place, size)) }

fn Program.release_oldest(edit self) {
  if @queue.pop_front() is some(address) { @ledger.release(address, "release") }
}

// The minute `last` is played too.
fn Program.play_to(edit self, last: Int, each_minute: fn(edit Program)) {
  while @minute <= last {
    @ledger.advance(@minute * 60 * second)
    each_minute(edit self)
    @minute += 1
  }
}

// These are since the baseline, if there is one.
fn Program.findings(self) -> List<Finding> { rank(@ledger, :since_baseline) }

fn Program.finding(self, place: Str) -> Finding {
  @findings().first_where(each => place_text(@ledger.places.key_at(each.place)) == place)
    else panic("it has allocated")
}

fn Program.serve_queue(edit self, is_behind: Bool) {
  for _ in 0..2 { @enqueue("queue", 100_000) }
  for _ in 0..if is_behind and @minute % 2 == 0 { 1 } else { 2 } { @release_oldest() }
}

fn expect_about_3_mb_an_hour(finding: Finding, megabytes: Int) {
  expect finding.evidence.bytes == megabytes * 1_000_000
  expect finding.verdict == :growing and 2e6 < 3600.0 * finding.growth < 4e6
}

test "a backlog that begins after two days is growing, at its own pace" {
  var program = Program {}
  for (days, megabytes) in [(3, 72), (4, 144), (7, 360), (14, 864)] {
    program.play_to(days * day, (edit now) => now.serve_queue(now.minute > 2 * day))
    expect_about_3_mb_an_hour(program.finding("queue"), megabytes)
  }
}

test "so is a buffer that's reallocated, and begins to grow after two days" {
  var program = Program {}
  for (days, megabytes) in [(3, 73), (4, 145), (5, 217), (7, 361)] {
    program.play_to(days * day, (edit now) => {
      now.release_oldest()
      now.enqueue("buffer", 1_000_000 + 50_000 * max(now.minute - 2 * day, 0))
    })

    expect_about_3_mb_an_hour(program.finding("buffer"), megabytes)
  }
}

test "a backlog that has stopped growing is healthy" {
  var program = Program {}
  program.play_to(7 * day, (edit now) => now.serve_queue(2 * day < now.minute <= 5 * day))
  finding = program.finding("queue")
  expect finding.verdict == :healthy and finding.evidence.bytes == 216_000_000
}

// It follows the time of day, and each block lives ten and a half minutes.
fn Program.serve_traffic(edit self, place: Str) {
  size = 100_000.0 + 90_000.0 * (math.tau * F64(@minute) / F64(day)).sin()
  @enqueue(place, size.round().to_int() else panic("it's finite"))
  if @minute >= 10 {
    @ledger.advance((@minute * 60 + 30) * second)
    @release_oldest()
  }
}

test "traffic that rises every morning is healthy from the fourth day on" {
  var program = Program {}
  for hours in 72..=168 {
    program.play_to(hours * hour, (edit now) => now.serve_traffic("traffic"))
    expect program.finding("traffic").verdict == :healthy
  }
}

// Draws when the rise begins, its pace, what it's made of and what else its place holds. The level
// is worked out here, and not asked of the ledger.
test "any level that has climbed for the latest quarter, to well above its median, is growing" (
  seed: u32,
) {
  var rng = random.new(seed), program = Program {}, levels = List<Int>()
  shown = rng.between(2 * hour, 7 * day)
  origin = if rng.chance(0.3) { rng.below(3 * day) } else { 0 }
  climb = rng.between(shown / 4, shown)
  pace = 1 << rng.below(20)
  is_queue = rng.chance(0.5)

  base = rng.below(pace * climb / 2)
  _ = program.allocate("place", base)
  scrap_minutes = List.filled_by(rng.below(3), _ => rng.below(origin + shown))
  program.play_to(origin + shown, (edit now) => {
    behind = max(now.minute - (origin + shown - climb), 0)
    if is_queue {
      for _ in 0..4 { now.enqueue("place", pace) }
      for _ in 0..if behind > 0 { 3 } else { 4 } { now.release_oldest() }
    } else {
      now.release_oldest()
      now.enqueue("place", pace * behind)
    }

    if scrap_minutes.has(now.minute) { _ = now.allocate("place", 1) }
    if now.minute == origin and origin > 0 { now.ledger.mark_baseline() }
    if now.minute >= origin { levels.push(base + pace * behind) }
  })

  if 10 * levels[shown] > 16 * levels.sorted()[shown / 2] {
    finding = program.finding("place")
    expect finding.verdict == :growing and finding.is_by_peaks
    expect 0.8 * F64(pace) < 60.0 * finding.growth < 1.2 * F64(pace)
  }
}

// The levels of 64 slices, which stay at 1,000 and then go up by these steps in the latest quarter.
fn climbing_by(steps: [Int]) -> List<Int> {
  List.filled(47, 1000) + List.filled_by(17, nth => 1000 + steps[..nth / 4].sum())
}

test "a climb ends at over one and a half times the usual level" {
  expect recent_climb(climbing_by([125; 4]), 1500) is none
  expect recent_climb(climbing_by([128; 4]), 1512) == Rise { pace: 32.0 }

  // It has been drained within the current slice.
  expect recent_climb(climbing_by([128; 4]), 0) is none
}

test "each of its four steps is over a quarter of the average" {
  slow = each(0..4)
  expect [100, 101].map(least => {
    steps = List.filled_by(4, nth => if nth == slow { least } else { 500 })
    recent_climb(climbing_by(steps), 2600) is not none
  }) == [false, true]
}

// A table's entries, whose sizes are drawn from 1,000 less `spread` to 1,000 more.
type Table { rng: random.Rng, spread: Int = 0, entries: List<u64> = [] }

fn Table.new_entry(edit self, edit program: Program) -> u64 {
  program.allocate("table", @rng.between(1000 - @spread, 1000 + @spread))
}

fn Table.load(edit self, edit program: Program, count: Int) {
  for _ in 0..count { @entries.push(@new_entry(edit program)) }
}

fn Table.replace_one(edit self, edit program: Program) {
  at = @rng.below(@entries.size)
  program.ledger.release(@entries[at], "release")
  @entries[at] = @new_entry(edit program)
}

// It's loaded at time 0, and then an entry is replaced each minute.
fn Table.serve(edit self, edit program: Program, count: Int) {
  if program.minute == 0 { @load(edit program, count) } else { @replace_one(edit program) }
}

fn expect_not_gaining(finding: Finding) {
  expect finding.verdict is not :leak | :growing | :warming and finding.growth == 0.0
}

test "a table whose entries are slowly replaced isn't gaining, and the real leak is first" {
  (count, spread, baseline, days) = each<(Int, Int, Int?, Int)>(
    (20_000, 0, none, 1),
    (20_000, 0, none, 3),
    (20_000, 0, none, 7),
    (5000, 0, none, 1),
    (100_000, 0, none, 7),
    (20_000, 500, none, 7),
    (20_000, 0, 3 * day, 7),
  )

  var program = Program {}, entries = Table { rng: random.new(each(1..=3)), spread }
  program.play_to(days * day, (edit now) => {
    entries.serve(edit now, count)
    if now.minute > 0 { _ = now.allocate("real_leak", 100) }
    if now.minute == baseline { now.ledger.mark_baseline() }
  })

  expect_not_gaining(program.finding("table"))
  leak = program.finding("real_leak")
  expect program.findings()[0] == leak and leak.verdict == :leak
  expect (leak.growth * 36.0).round() == 60.0
}

test "a leak in such a table's place is still a leak" {
  kept = each(1000, 100, 1)
  var program = Program {}, entries = Table { rng: random.new(1) }
  program.play_to(7 * day, (edit now) => {
    entries.serve(edit now, 20_000)
    _ = now.allocate("table", kept)
  })

  expect program.finding("table").verdict == :leak
}

test "so is a small one beneath traffic that follows the time of day" {
  var program = Program {}
  for hours in 72..=168 {
    program.play_to(hours * hour, (edit now) => {
      _ = now.allocate("traffic", 10)
      now.serve_traffic("traffic")
    })

    expect program.finding("traffic").verdict == :leak
  }
}

test "so is one whose place holds less than it did at startup" {
  var program = Program {}
  program.enqueue("place", 100_000_000)
  program.play_to(7 * day, (edit now) => {
    if now.minute == day { now.release_oldest() }
    _ = now.allocate("place", 1000)
  })

  expect program.finding("place").verdict == :leak
}

// How a table is loaded and replaced. Times are in minutes.
data Habit { count: Int, loaded: Int, first: Int, spacing: Int, batch: Int, takes_first: Bool }

// It's loaded at startup, or at any time up to `end`, and is replaced steadily or by a rare job.
fn draw_habit(edit rng: random.Rng, end: Int) -> Habit {
  loaded = if rng.chance(0.5) { 0 } else { rng.below(end) }
  spacing = rng.between(1, 1 << rng.below(12))
  Habit {
    count: rng.between(1, 1 << rng.below(15)),
    loaded,
    first: if rng.chance(0.5) { loaded } else { rng.between(loaded, end) },
    spacing,
    batch: rng.between(1, spacing),
    takes_first: rng.chance(0.5),
  }
}

fn Table.follow(edit self, edit program: Program, habit: Habit) {
  if program.minute == habit.loaded { @load(edit program, habit.count) }
  if program.minute <= habit.first or program.minute % habit.spacing != 0 { return }

  if habit.takes_first { @load(edit program, habit.batch) }
  for _ in 0..habit.batch {
    if habit.takes_first {
      program.ledger.release(@entries.swap_remove(@rng.below(@entries.size)), "release")
    } else {
      @replace_one(edit program)
    }
  }
}

test "however a place replaces its memory, it's never gaining while its total stays the same" (
  seed: u32,
) {
  var rng = random.new(seed), program = Program {}, entries = Table { rng: random.new(seed) }
  end = rng.between(hour, 7 * day)
  habit = draw_habit(edit rng, end)
  baseline = rng.below(3 * end)
  for tenths in 1..=10 {
    program.play_to(habit.loaded + (end - habit.loaded) * tenths / 10, (edit now) => {
      entries.follow(edit now, habit)
      if now.minute == baseline { now.ledger.mark_baseline() }
    })

    expect program.ledger.bytes == 1000 * habit.count
    for finding in rank(program.ledger, :whole_run) + program.findings() {
      expect_not_gaining(finding)
    }
  }
}

test "however a place replaces its memory, a steady leak of any size there is still gaining" (
  seed: u32,
) {
  var rng = random.new(seed), program = Program {}, entries = Table { rng: random.new(seed) }
  end = rng.between(hour, 7 * day)
  habit = Habit { ..draw_habit(edit rng, end), loaded: 0 }
  kept = 1 << rng.below(14)
  program.play_to(end, (edit now) => {
    entries.follow(edit now, habit)
    _ = now.allocate("table", kept)
  })

  // Until there's residue to judge, the peaks of a swap can hide a leak that's far smaller.
  finding = program.finding("table")
  expect not finding.evidence.is_gain_offset
  if habit.takes_first and finding.verdict is :learning { return }
  expect finding.verdict is :leak | :growing | :warming and finding.growth > 0.0
}

test "a block that's held twice as it's swapped isn't gaining, though its peaks go up in steps" {
  var program = Program {}, entries = Table { rng: random.new(1) }
  habit = Habit { count: 1, loaded: 400, first: 1300, spacing: 1, batch: 1, takes_first: true }
  program.play_to(1350, (edit now) => entries.follow(edit now, habit))
  finding = program.finding("table")
  expect finding.evidence.signs.rise is not none
  expect_not_gaining(finding)
}

// A table this small turns over too fast to be judged by its residue.
test "a table whose entries vary in size isn't gaining, even if its level has risen by chance" {
  var rises = 0
  for seed in 0..40 {
    var program = Program {}, entries = Table { rng: random.new(u32(seed)), spread: 500 }
    for hours in 24..=168 by 12 {
      program.play_to(hours * hour, (edit now) => entries.serve(edit now, 5000))
      finding = program.finding("table")
      expect_not_gaining(finding)
      if finding.evidence.signs.rise is not none
          and not finding.evidence.signs.is_leaving_residue() {
        rises += 1
      }
    }
  }

  expect rises > 0
}

test "a cache that filled in its first two days, and has been level since, isn't gaining" {
  var program = Program {}, entries = Table { rng: random.new(1) }
  program.play_to(7 * day, (edit now) => {
    if now.minute < 2 * day { entries.load(edit now, 7) } else { entries.replace_one(edit now) }
  })

  expect_not_gaining(program.finding("table"))
}

test "a table doesn't hide a small leak that comes nightly, or one that began late" {
  is_nightly = each(true, false)
  var program = Program {}, entries = Table { rng: random.new(1) }
  program.play_to(7 * day, (edit now) => {
    entries.serve(edit now, 20_000)
    leaks = if is_nightly { now.minute % day == 2 * hour } else { now.minute > 5 * day }
    if leaks { _ = now.allocate("table", 10) }
  })

  expect program.finding("table").verdict == :leak
}

test "a table that was reloaded once doesn't hide a leak beneath traffic" {
  var program = Program {}
  first = program.allocate("place", 100_000_000)
  program.play_to(4 * day, (edit now) => {
    if now.minute == day {
      now.ledger.release(first, "release")
      _ = now.allocate("place", 100_000_000)
    }

    _ = now.allocate("place", 10)
    now.serve_traffic("place")
  })

  expect program.finding("place").verdict == :leak
}

// The 15 slices after the first have left 15,000 bytes, and those after halfway 8,000.
test "a total is level to within a tenth of the residue since, in seven slices out of eight" {
  residue = List.filled(16, 1000)
  sign = each(1, -1)
  excess = each(0, 1)
  totals = List.filled(15, 50_000) + [50_000 + sign * (1500 + excess)]
  expect is_flat_despite_residue(totals, residue) == (excess == 0)

  expect [2, 3].map(strays => {
    bursts = List.filled_by(16, slice => if 10 <= slice < 10 + strays { 90_000 } else { 50_000 })
    is_flat_despite_residue(bursts, residue)
  }) == [true, false]
}

// The few bytes make the level rise in the first period too, and so in all eight.
test "a backlog's growth isn't averaged over the time before it began" {
  var program = Program {}
  program.play_to(8 * day, (edit now) => {
    if now.minute == 12 * hour { _ = now.allocate("queue", 8) }
    now.serve_queue(now.minute > 46 * hour)
  })

  finding = program.finding("queue")
  expect finding.evidence.signs.rise is not none and 2.9e6 < 3600.0 * finding.growth < 3.1e6
}
