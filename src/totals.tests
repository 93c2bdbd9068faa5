// Verdicts on places whose totals stay flat for days, and on leaks that could hide in them.
import random
import ./event { day, hour, minute }
import ./programs { Program, draw_time }
import ./ranking { Finding, rank }

// A table's entries, whose sizes are drawn from 1,000 less `spread` to 1,000 more.
type Table { rng: random.Rng, spread: Int = 0, entries: List<u64> = [] }

fn Table.new_entry(edit self, edit program: Program) -> u64 {
  program.allocate("table", @rng.between(1000 - @spread, 1000 + @spread))
}

fn Table.load(edit self, edit program: Program, count: Int) {
  for _ in 0..count { @entries.push(@new_entry(edit program)) }
}

fn Table.replace_one(edit self, edit program: Program) {
  at = @rng.below(@entries.size)
  program.release(@entries[at])
  @entries[at] = @new_entry(edit program)
}

// It's loaded at time 0, and then an entry is replaced each minute.
fn Table.serve(edit self, edit program: Program, count: Int) {
  if program.time == 0 { @load(edit program, count) } else { @replace_one(edit program) }
}

fn expect_not_gaining(finding: Finding) {
  expect finding.verdict is not :leak | :growing | :warming and finding.growth == 0.0
}

test "a table whose entries are slowly replaced isn't gaining, and the real leak is first" {
  (count, spread, baseline, days) = each<(Int, Int, Int?, Int)>(
    (20_000, 0, none, 1),
    (20_000, 0, none, 3),
    (20_000, 0, none, 7),
    (5000, 0, none, 1),
    (100_000, 0, none, 7),
    (20_000, 500, none, 7),
    (20_000, 0, 3 * day, 7),
  )

  var program = Program.new(), entries = Table { rng: random.new(each(1..=3)), spread }
  program.play_through(days * day, (edit now) => {
    entries.serve(edit now, count)
    if now.time > 0 { now.keep("real_leak", 100) }
    if now.time == baseline { now.ledger.mark_baseline() }
  })

  expect_not_gaining(program.finding("table"))
  leak = program.finding("real_leak")
  expect program.findings()[0] == leak and leak.verdict == :leak
  expect (leak.growth * 36.0).round() == 60.0
}

test "a leak in the place of a table that's slowly replaced is still a leak" {
  kept = each(1000, 100, 1)
  var program = Program.new(), entries = Table { rng: random.new(1) }
  program.play_through(7 * day, (edit now) => {
    entries.serve(edit now, 20_000)
    now.keep("table", kept)
  })

  expect program.finding("table").verdict == :leak
}

test "a small leak beneath traffic that follows the time of day is still a leak" {
  var program = Program.new()
  for hours in 72..=168 {
    program.play_through(hours * hour, (edit now) => {
      now.keep("traffic", 10)
      now.serve_traffic("traffic")
    })

    expect program.finding("traffic").verdict == :leak
  }
}

test "a leak whose place holds less than it did at startup is still a leak" {
  var program = Program.new()
  program.enqueue("place", 100_000_000)
  program.play_through(7 * day, (edit now) => {
    if now.time == day { now.release_oldest() }
    now.keep("place", 1000)
  })

  expect program.finding("place").verdict == :leak
}

// How a table is loaded and replaced.
data Habit { count: Int, loaded: Int, first: Int, spacing: Int, batch: Int, takes_first: Bool }

// It's loaded at startup, or at any time up to `end`, and is replaced steadily or by a rare job.
fn draw_habit(edit rng: random.Rng, end: Int) -> Habit {
  loaded = if rng.chance(0.5) { 0 } else { draw_time(edit rng, 0, end - minute) }
  spacing = draw_time(edit rng, minute, minute << rng.below(12))
  Habit {
    count: rng.between(1, 1 << rng.below(15)),
    loaded,
    first: if rng.chance(0.5) { loaded } else { draw_time(edit rng, loaded, end) },
    spacing,
    batch: rng.between(1, spacing / minute),
    takes_first: rng.chance(0.5),
  }
}

fn Table.follow(edit self, edit program: Program, habit: Habit) {
  if program.time == habit.loaded { @load(edit program, habit.count) }
  if program.time <= habit.first or program.time % habit.spacing != 0 { return }

  if habit.takes_first { @load(edit program, habit.batch) }
  for _ in 0..habit.batch {
    if habit.takes_first {
      program.release(@entries.swap_remove(@rng.below(@entries.size)))
    } else {
      @replace_one(edit program)
    }
  }
}

test "however a place replaces its memory, it's never gaining while its total stays the same" (
  seed: u32,
) {
  var rng = random.new(seed), program = Program.new(), entries = Table { rng: random.new(seed) }
  end = draw_time(edit rng, hour, 7 * day)
  habit = draw_habit(edit rng, end)
  baseline = draw_time(edit rng, 0, 3 * end - minute)
  for tenths in 1..=10 {
    program.play_through(habit.loaded + (end - habit.loaded) * tenths / 10, (edit now) => {
      entries.follow(edit now, habit)
      if now.time == baseline { now.ledger.mark_baseline() }
    })

    expect program.ledger.bytes == 1000 * habit.count
    for finding in rank(program.ledger, :whole_run) + program.findings() {
      expect_not_gaining(finding)
    }
  }
}

test "however a place replaces its memory, a steady leak of any size there is still gaining" (
  seed: u32,
) {
  var rng = random.new(seed), program = Program.new(), entries = Table { rng: random.new(seed) }
  end = draw_time(edit rng, hour, 7 * day)
  habit = Habit { ..draw_habit(edit rng, end), loaded: 0 }
  kept = 1 << rng.below(14)
  program.play_through(end, (edit now) => {
    entries.follow(edit now, habit)
    now.keep("table", kept)
  })

  // Until there's residue to judge, the peaks of a swap can hide a leak that's far smaller.
  finding = program.finding("table")
  expect not finding.evidence.is_gain_offset
  if habit.takes_first and finding.verdict is :learning { return }
  expect finding.verdict is :leak | :growing | :warming and finding.growth > 0.0
}

test "a block that's held twice as it's swapped isn't gaining, though its peaks go up in steps" {
  var program = Program.new(), entries = Table { rng: random.new(1) }
  habit = Habit {
    count: 1,
    loaded: 400 * minute,
    first: 1300 * minute,
    spacing: minute,
    batch: 1,
    takes_first: true,
  }

  program.play_through(1350 * minute, (edit now) => entries.follow(edit now, habit))
  finding = program.finding("table")
  expect finding.evidence.signs.rise is not none
  expect_not_gaining(finding)
}

// A table this small turns over too fast to be judged by its residue.
test "a table whose entries vary in size isn't gaining, even if its peaks have risen by chance" {
  var rises = 0
  for seed in 0..40 {
    var program = Program.new(), entries = Table { rng: random.new(u32(seed)), spread: 500 }
    for hours in 24..=168 by 12 {
      program.play_through(hours * hour, (edit now) => entries.serve(edit now, 5000))
      finding = program.finding("table")
      expect_not_gaining(finding)
      if finding.evidence.signs.rise is not none
          and not finding.evidence.signs.is_leaving_residue() {
        rises += 1
      }
    }
  }

  expect rises > 0
}

test "a cache that filled in its first two days, and has been flat since, isn't gaining" {
  var program = Program.new(), entries = Table { rng: random.new(1) }
  program.play_through(7 * day, (edit now) => {
    if now.time < 2 * day { entries.load(edit now, 7) } else { entries.replace_one(edit now) }
  })

  expect_not_gaining(program.finding("table"))
}

test "a table doesn't hide a small leak that comes nightly, or one that began late" {
  is_nightly = each(true, false)
  var program = Program.new(), entries = Table { rng: random.new(1) }
  program.play_through(7 * day, (edit now) => {
    entries.serve(edit now, 20_000)
    leaks = if is_nightly { now.time % day == 2 * hour } else { now.time > 5 * day }
    if leaks { now.keep("table", 10) }
  })

  expect program.finding("table").verdict == :leak
}

test "a table that was reloaded once doesn't hide a leak beneath traffic" {
  var program = Program.new()
  first = program.allocate("place", 100_000_000)
  program.play_through(4 * day, (edit now) => {
    if now.time == day {
      now.release(first)
      now.keep("place", 100_000_000)
    }

    now.keep("place", 10)
    now.serve_traffic("place")
  })

  expect program.finding("place").verdict == :leak
}

// The 15 slices after the first have left 15,000 bytes, and those after halfway 8,000.
test "a total is flat to within a tenth of the residue since, in seven slices out of eight" {
  residue = List.filled(16, 1000)
  sign = each(1, -1)
  excess = each(0, 1)
  totals = List.filled(15, 50_000) + [50_000 + sign * (1500 + excess)]
  expect is_flat_despite_residue(totals, residue) == (excess == 0)

  expect [2, 3].map(strays => {
    bursts = List.filled_by(16, slice => if 10 <= slice < 10 + strays { 90_000 } else { 50_000 })
    is_flat_despite_residue(bursts, residue)
  }) == [true, false]
}
