import ./programs { exact_stamp }

fn played(log: Str) -> Replay {
  var replay = Replay.new(0)
  replay.push(log)
  replay
}

test "time counts from the first event" {
  replay = played("1700000000 alloc a 10 f\r\n# note\n\n1700000002.5 alloc b 5 g\n")
  expect replay.ledger.now == 2_500_000 and replay.ledger.bytes == 15 and replay.skipped is none
}

test "half a line waits for the rest" {
  var replay = played("0 alloc a 10 f")
  expect replay.ledger.bytes == 0
  replay.push("ile.c\n")
  expect replay.ledger.bytes == 10 and replay.ledger.places.has("file.c")
}

test "it makes no difference how the bytes are split up" (sizes: List<u8>) {
  log = "0 alloc a 10 é\n1 alloc b 200 g\nnonsense\n\n2 free a f\n3 free a f\r\n4 alloc a 3 f\n5 fr"
  var replay = Replay.new(0), at = 0
  for size in sizes {
    end = min(at + size % 32, log.size)
    replay.push(log.bytes[at..end])
    at = end
  }

  replay.push(log.bytes[at..])
  expect replay == played(log) and replay.ledger.bytes == 203
}

test "a bad line is reported by its number, and the rest still count" {
  replay = played("0 alloc a 10 f\nhello\n9999 alloc b ten f\n1 alloc c 1 f\n")
  expect replay.skipped == Skipped { count: 2, line_number: 3, problem: :bad_size }
  expect replay.ledger.bytes == 11 and replay.ledger.now == second
}

test "an impossible total is reported" {
  expect played("0 alloc a {1 << 60} f\n0 alloc b 1 f\n").skipped?.problem == :too_much
}

test "a line with an impossible total doesn't move the clock, or make later lines late" {
  replay = played("0 alloc a 1 f\n9999 alloc b {1 << 60} f\n2 alloc c 1 f\n")
  expect replay.ledger.now == 2 * second and replay.late_lines == 0 and replay.ledger.bytes == 2
}

test "a failed allocation needs no room, and can begin the clock or be late or early" {
  replay =
    played("5 alloc 0 1 f\n6 alloc a 1 g\n9 alloc 0 {1 << 60} f\n1 free 0 f\n999999 free 0 f\n")
  expect replay.ledger.now == 4 * second and replay.late_lines == 1 and replay.early_lines == 1
  expect replay.ledger.bytes == 1 and replay.skipped is none and not replay.ledger.places.has("f")
}

test "a late line still counts, and is reported if it's over a second late" {
  replay = played("10 alloc a 1 f\n20 alloc b 2 f\n19.5 alloc c 4 f\n5 free a f\n")
  expect replay.ledger.bytes == 6 and replay.ledger.now == 10 * second and replay.late_lines == 1
}

test "a real leap is believed even if blank or bad lines follow its early line" {
  between = each("", "\n# note\n", "5 alloc c many f\n", "5 alloc c {1 << 60} f\n")
  replay = played("0 alloc a 1 f\n2000000 alloc b 2 f\n{between}2000001 free a f\n")
  expect replay.ledger.now == 2_000_001 * second and replay.early_lines == 1
}

test "a wrong time is early again after a right one, or after a real leap" {
  (middle, now) = each((5, 5), (2_000_001, 2_000_001))
  replay = played("0 start\n2000000 free a f\n{middle} free a f\n9000000 free a f\n")
  expect replay.ledger.now == now * second and replay.early_lines == 2
}

test "a new run forgets early lines, and its first event is never one" {
  first = each("5000000 start", "@@start\n5000000 free a f")
  var replay = played("0 start\n2000000 free a f\n{first}\n")
  expect replay.started_at == 5_000_000 * second and replay.early_lines == 0

  replay.push("9000000 free a f\n")
  expect replay.ledger.now == 0 and replay.early_lines == 1
}

test "a start line begins a new run, whatever its time" {
  replay = played("50 alloc a 10 f\n90 free b f\n0 start\n3 alloc a 1 g\n")
  expect replay.ledger.bytes == 1 and replay.ledger.now == 3 * second
  expect replay.ledger.missed_releases == 0 and replay.ledger.unmatched.is_empty()
}

test "what comes before a start mark is one bad line, even a comment or a whole event" {
  half_line = each("# a no", "9 alloc b 5 f", "9 free a f ", "9 start", "@@start", "@")
  replay = played("0 alloc a 10 f\n{half_line}@@start\n")
  expect replay.skipped == Skipped { count: 1, line_number: 2, problem: :cut_by_start }
  expect replay.ledger == Ledger.new(0) and replay.started_at is none
}

test "blanks or a hole before a start mark aren't a bad line" {
  replay = played("0 alloc a 10 f\n{each("", " \t", "\x00\x00")}@@start\n")
  expect replay.skipped is none and replay.ledger.bytes == 0
}

test "a start mark only counts at the end of a line" {
  place = each("@@start f", "@@started", "@start")
  expect played("0 alloc a 10 f\n1 alloc b 5 {place}\n").ledger.bytes == 15
}

test "half a line isn't joined to the next file" {
  var replay = played("0 alloc a 10 f\n1 alloc b 5")
  replay.change_file()
  replay.push("2 free a f\n")
  expect replay.skipped == Skipped { count: 1, line_number: 2, problem: :cut_off }
  expect replay.ledger.bytes == 0
}

test "half a line at the end of an older log is a bad line of that log" {
  var replay = played("0 alloc a 10 f\n")
  replay.next_log()
  replay.push("1 alloc b 5 f\n2 alloc c 7 sess")
  replay.next_log()
  replay.push("3 free a f\n")
  expect replay.skipped == Skipped { count: 1, log_index: 1, line_number: 2, problem: :cut_off }
  expect replay.ledger.bytes == 5
}

type Few = Int where 0 <= it < 3
type Tenths = Int where 0 <= it < 60
type Weeks = Int where 1 <= it <= 4
type Spot = Int where 0 <= it <= 3  // Null, and three addresses.
type Deed = alloc(address: Spot, size: u8, place: Few) | free(address: Spot, place: Few) | start

// A bad line has a time, so that it could move the clock.
type Line = good(Tenths, Deed) | ahead(Weeks, Tenths, Deed) | bad(Tenths) | comment | baseline

const tenths_in_week = 6_048_000

fn Deed.text(self) -> Text {
  match self {
    :alloc(address, size, place) => "alloc {address} {size} p{place}\n"
    :free(address, place) => "free {address} p{place}\r\n"
    :start => "start\n"
  }
}

fn Line.text(self) -> Text {
  match self {
    :good(time, deed) => "{stamp(time)} {deed.text()}"
    :ahead(weeks, time, deed) => "{stamp(weeks * tenths_in_week + time)} {deed.text()}"
    :bad(time) => "{stamp(time)} alloc 1 many p1\n"
    :comment => "# 1 alloc 1 1 p1\n"
    :baseline => "\n"
  }
}

fn stamp(time: Int) -> Text { "{time / 10}.{time % 10}" }

// What a run's lines come to, by README.md and NOTES.md. Times are in tenths of a second.
data Account {
  origin: Int? = none,
  now: Int = 0,
  // The size, place and birth at each address.
  blocks: Map<Int, (Int, Text, Int)> = Map(),
  givers: Set<Text> = Set(),
  unmatched: Map<Text, Int> = Map(),
  missed: Int = 0,
  late: Int = 0,
  early: Int = 0,
  follows_early: Bool = false,
}

fn Account.add(edit self, time: Int, deed: Deed) {
  if deed is :start { self = Account {} }
  origin = @origin else time
  @origin = origin
  if @now - (time - origin) > 10 { @late += 1 }
  if time - origin - @now > tenths_in_week and not @follows_early {
    @early += 1
    @follows_early = true
  } else {
    @now = max(@now, time - origin)
    @follows_early = false
  }

  match deed {
    :alloc(0, _, _) | :free(0, _) => {}
    :alloc(address, size, place) => if @blocks.put(address, (Int(size), "p{place}", @now))
        is not none {
      @missed += 1
    }
    :free(address, place) => if @blocks.swap_remove(address) is some((size, owner, _)) {
      if size > 0 { @givers.add(owner) }
    } else {
      @unmatched.increment("p{place}")
    }
    :start => {}
  }
}

fn account_of(replay: Replay) -> Account {
  ledger = replay.ledger
  tenth = second / 10
  var account = Account {
    origin: replay.started_at.map(time => time / tenth),
    now: ledger.now / tenth,
    missed: ledger.missed_releases,
    late: replay.late_lines,
    early: replay.early_lines,
    follows_early: replay.was_early,
  }

  for address, block in ledger.blocks {
    place = event.place_text(ledger.places.key_at(block.place))
    account.blocks[Int(address)] = (block.size, place, block.born / tenth)
  }

  for name, place in ledger.places {
    if place.lifetimes.has_released() { account.givers.add(event.place_text(name)) }
  }

  for name, unmatched in ledger.unmatched {
    account.unmatched[event.place_text(name)] = unmatched.count
  }

  account
}

test "any log, in pieces of any size, agrees with a plain account of its lines" (
  lines: List<Line>,
  piece_size: u8,
) {
  var replay = Replay.new(0), account = Account {}, skipped: Skipped? = none, waiting = ""
  for index, line in lines {
    waiting.add(line.text())
    match line {
      :good(time, deed) => account.add(time, deed)
      :ahead(weeks, time, deed) => account.add(weeks * tenths_in_week + time, deed)
      :bad(_) => {
        count = lines[..index + 1].count(each => each is :bad(_))
        skipped = Skipped { count, line_number: index + 1, problem: :bad_size }
      }
      :comment | :baseline => {}
    }

    if line is :baseline or index == lines.size - 1 {
      for piece in waiting.bytes.chunks(1 + Int(piece_size)) { replay.push(piece) }
      waiting.clear()
      if line is :baseline { replay.mark_baseline() }
      expect account_of(replay) == account and replay.skipped == skipped
    }
  }
}

test "several logs play as one, but a bad line is counted within its own" (logs: List<List<Line>>) {
  var replay = Replay.new(2 * second), joined = Replay.new(2 * second), skipped: Skipped? = none
  for log_index, lines in logs {
    if log_index > 0 { replay.next_log() }
    replay.push(log_of(lines))
    joined.push(log_of(lines))
    if lines.find_last_where(line => line is :bad(_)) is some(index) {
      count = joined.bad_lines()
      skipped = Skipped { count, log_index, line_number: index + 1, problem: :bad_size }
    }

    expect replay.ledger == joined.ledger and account_of(replay) == account_of(joined)
    expect replay.runs == joined.runs and replay.skipped == skipped
  }
}

test "a hole before a line changes nothing, and takes no room while it's read" (
  lines: List<(u8, Line)>,
  piece_size: u8,
) {
  var log = List<u8>()
  for (hole, line) in lines {
    log.grow_by(hole, 0)
    log.extend(line.text())
  }

  var replay = Replay.new(0)
  for piece in log.chunks(1 + Int(piece_size)) {
    replay.push(piece)
    expect not replay.unfinished_line.has(0)
  }

  expect replay == played(log_of(lines.map(((_, line)) => line)))
}

test "a start line that has a newline before it counts, wherever the last run was cut off" {
  last_line = "90.5 alloc b 20 main.c:31"
  replay = played("50 alloc a 10 f\n{last_line[..each(0..=last_line.size)]}\n0 start\n")
  expect replay.ledger.bytes == 0 and replay.started_at == 0
}

fn log_of(lines: [Line]) -> Text { lines.map(line => line.text()).join("") }

// What a killed run left of its last line: some of a real one, or any bytes at all.
type Stump = part(Line, size: u8) | noise(List<u8>) | mark(size: u8)

fn Stump.bytes(self) -> List<u8> {
  match self {
    :part(line, size) => copy line.text().bytes[..size % line.text().size]
    :noise(bytes) => bytes.filter(byte => byte != '\n' and byte != 0)
    :mark(size) => copy "@@start".bytes.first_items(size % 8)
  }
}

test "after a start mark, all is as if the log began there, wherever the last run was cut off" (
  before: List<Line>,
  stump: Stump,
  after: List<Line>,
  piece_size: u8,
) {
  earlier = played(log_of(before))
  var replay = copy earlier
  replay.mark_baseline()
  rest = concat([stump.bytes(), "@@start{each("", " \t\r")}\n", log_of(after)])
  for piece in rest.chunks(1 + Int(piece_size)) { replay.push(piece) }

  alone = played(log_of(after))
  expect replay.ledger == alone.ledger and account_of(replay) == account_of(alone)

  half_lines = if stump.bytes().trim().is_empty() { 0 } else { 1 }
  expect replay.bad_lines() == earlier.bad_lines() + half_lines + alone.bad_lines()
}

test "a wrong time moves the clock by a week at most, or else not at all, and its bytes count" (
  before: List<Line>,
  wrong_time: Micros,
  is_release: Bool,
  address: Spot,
  after: List<Line>,
) {
  (earlier, later) = ("0 start\n{without_leaps(before)}", without_leaps(after))
  deed = if is_release { "free {address} p1" } else { "alloc {address} 1000 p1" }
  start = played(earlier)
  latest = (start.started_at else panic("it has begun")) + start.ledger.now
  time = each(wrong_time, latest + week, latest + week + 1)

  wrong = played("{earlier}{exact_stamp(time)} {deed}\n{later}")
  right = played("{earlier}{exact_stamp(latest)} {deed}\n{later}")
  expect wrong.ledger.now <= right.ledger.now + week and wrong.ledger.bytes == right.ledger.bytes
  if time > latest + week {
    expect wrong.ledger == right.ledger and wrong.late_lines == right.late_lines
  }
}

fn without_leaps(lines: [Line]) -> Text {
  log_of(lines.filter(line => line is not :ahead(_, _, _)))
}

test "a stack allocates along its path, and its innermost frame that's left makes a release" {
  var replay = Replay.new(0, Stacks { skips: [copy "my_".bytes] })
  replay.push("@@start\n1 alloc 1 5 main; load;my_malloc\n2 free 2 main;drop;my_free\n3 free 1 ;\n")
  expect replay.ledger.places.keys().map(name => event.place_text(name)) == ["load;main;;"]
  expect replay.ledger.unmatched_from("drop") == 1
  expect replay.skipped?.problem == :no_place and replay.ledger.bytes == 5
}
