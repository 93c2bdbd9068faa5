// The header, the selection and the keys. The screen's other subjects have a file of tests each.
import ./app { Reading, Turn }
import ./event { hour, minute, second }
import ./programs { Taken, job_log }
import ./ranking { rank }
import ./screens {
  Screen, bedrock_in_legend, down, end_key, left, line_with, right, rows_in, sample_log,
  service_log, total_in, words_of,
}

// A turn that finds nothing new.
fn Screen.report(edit self, reading: Reading) {
  @app.update(_ => Turn { has_changed: false, reading })
}

test "the leak is at the top, with the reason" {
  var screen = Screen.of(sample_log())
  text = screen.after("")
  expect line_with(text, "sediment") == "sediment following log 9.0 kB in 302 blocks after 5m"
  expect line_with(text, "remember_user") == "leak remember_user 3.0 kB ▆▇▇▇▇▇▇▇ +36.0 kB/h -"
  expect line_with(text, "load_table") == "bedrock load_table 5.0 kB ········ -"
  expect screen.highlighted().contains("remember_user")
  expect text.contains("It still holds memory from every period")
}

test "the selection stays on its place when another overtakes it" {
  var screen = Screen.of(sample_log())
  expect screen.after(down).contains("It gives its memory back")
  screen.append("300 alloc 3 99999 newcomer\n")
  expect screen.highlighted().contains("begin_request")
}

test "the header says when the log is behind or can't be read" {
  var screen = Screen.of("")
  screen.report(:behind(0.256))
  expect screen.after("").contains("has read 25% of log")
  screen.report(:failing("log: denied"))
  expect screen.after("").contains("can't read log: denied")
}

fn Screen.next_log(edit self) {
  @app.update((edit replay) => {
    replay.next_log()
    Turn { has_changed: true, reading: :caught_up }
  })
}

test "with several logs, the header names the one that's being read, and a bad line its own" {
  var screen = Screen { app: App.new(["a.log.2", "old/a.log.1", "a.log"], 30 * second) }
  expect screen.after("").contains("has read 0% of a.log.2 ")

  screen.append("1 alloc 1 5 a\n")
  screen.next_log()
  screen.append("2 alloc 2 5 a\nnonsense\n")
  screen.report(:behind(0.5))
  expect screen.after("").contains("has read 50% of old/a.log.1 ")

  screen.next_log()
  screen.report(:caught_up)
  page = screen.after("u")
  expect page.contains("following a.log ") and page.contains("was line 2 of old/a.log.1: it")
}

test "a long name in the header loses its middle if there are several logs, and else its end" {
  name = "/var/log/my-service/allocations/alloc.log"
  var several = Screen { app: App.new(["{name}.2", name], 0) }
  expect line_with(several.after(""), "sediment")
    == "sediment has read 0% of /var/log/my-se…s/alloc.log.2 0 B in 0 blocks after 0s"

  var one = Screen { app: App.new(["{name}.2"], 0) }
  expect line_with(one.after(""), "sediment")
    == "sediment has read 0% of /var/log/my-service/allocat… 0 B in 0 blocks after 0s"

  for columns in 0..80 {
    several.session.resize((columns, 24))
    _ = several.frame()
  }
}

test "b marks a baseline, and w goes between it and the whole run" {
  var screen = Screen.of(sample_log())
  marked = screen.after("b")
  expect marked.contains("All places, since the baseline")
  expect line_with(marked, "remember_user") == "bedrock remember_user 3.0 kB -"
  expect total_in(marked) == "9,000"

  for time in 300..310 { screen.append("{time}.5 alloc {time}01 1 new_leak\n") }
  expect line_with(screen.after(""), "new_leak").starts_with("leak new_leak 10 B")

  whole = screen.after("w")
  expect whole.contains("All places, whole run") and whole.contains("baseline┊")
  expect line_with(whole, "remember_user").starts_with("leak")
  expect screen.after("w").contains("All places, since the baseline")
}

test "the chart's layers are those of the span that its title names" {
  var screen = Screen.of(sample_log())
  expect bedrock_in_legend(screen.after("")) == "5,300"
  expect bedrock_in_legend(screen.after("b")) == "9,000"
  expect bedrock_in_legend(screen.after("w")) == "5,300"
}

test "a baseline replaces the one before, and later lines with its time are bedrock too" {
  var screen = Screen.of("0 start\n100 alloc 0x1 100 p\n")
  _ = screen.after("b")
  screen.append("200 alloc 0x2 20 p\n")
  expect bedrock_in_legend(screen.after("")) == "100" and total_in(screen.after("")) == "120"
  expect bedrock_in_legend(screen.after("b")) == "120" and total_in(screen.after("")) == "120"

  screen.append("200 alloc 0x3 3 p\n201 alloc 0x4 4 p\n")
  expect bedrock_in_legend(screen.after("")) == "123" and total_in(screen.after("")) == "127"
  expect bedrock_in_legend(screen.after("w")) == "0" and total_in(screen.after("")) == "127"
}

test "the chart of one place stays on it when another overtakes it" {
  var screen = Screen.of(sample_log())
  expect screen.after("\r").contains("remember_user, whole run")
  for time in 301..600 { screen.append("{time} alloc {time}00 10 newcomer\n") }
  text = screen.after("")
  expect screen.app.row_label(screen.app.findings[0]) == "newcomer"
  expect text.contains("remember_user, whole run")
}

test "Enter charts the selected place alone" {
  var screen = Screen.of(sample_log())
  alone = screen.after("\r")
  expect alone.contains("remember_user, whole run")
  expect total_in(alone) == "3,000"
  expect screen.after(down).contains("begin_request, whole run")
  expect total_in(screen.after("\r")) == "9,000"
}

test "? explains the verdicts" {
  var screen = Screen.of("")
  expect line_with(screen.after("?"), "healthy") == "healthy gives its memory back"
  expect screen.after("\x1b").contains("All places")
}

test "every key is listed on a screen of 80 columns" {
  var screen = Screen.of(sample_log())
  expect line_with(screen.after("bw"), "quit")
    == "b baseline w since baseline enter one place u unmatched ? help q quit"
}

// A block at 2 o'clock on each of the first few nights.
fn nights(count: Int, size: Int = 60_000_000, life: Int? = none) -> List<Taken> {
  List.filled_by(count, night => Taken { at: (2 + 24 * night) * hour, size, life })
}

const startup_table = Taken { at: second, size: 100_000_000 }

fn job_screen(blocks: [Taken], hours: Int) -> Screen { Screen.of(job_log(blocks, hours * hour)) }

fn job_verdict(blocks: [Taken], hours: Int) -> Text {
  var screen = job_screen(blocks, hours)
  line_with(screen.after(""), "job.c:9").cut(' ').0
}

test "a job that leaks every night is growing, and the screen says how fast and how often" {
  var screen = job_screen(nights(4), 96)
  text = screen.after("")
  expect line_with(text, "job.c:9") == "growing job.c:9 240.0 MB ▇·▇·▇·▇· +2.5 MB/h -"
  expect text.contains("It keeps memory again and again, about 60.0 MB every 1d.")

  expect line_with(screen.after("b"), "job.c:9").starts_with("bedrock")
  expect line_with(screen.after("w"), "job.c:9").starts_with("growing")
}

test "a nightly leak is gaining at every hour, wherever its nights fall among the periods" {
  for hours in 52..=240 { expect job_verdict(nights(10), hours) is "growing" | "leak" }
}

test "a nightly leak isn't hidden by its place's traffic or startup table" {
  traffic = List.filled_by(96 * 60, nth => Taken { at: nth * minute, size: 1000, life: second })
  expect job_verdict(nights(4) + traffic, 96) == "growing"
  expect job_verdict(nights(4, 1_000_000) + [startup_table], 96) == "growing"
}

test "a nightly leak that has stopped is settled two days later" {
  expect [110, 121, 125, 130, 240].map(hours => job_verdict(nights(4), hours))
    == ["growing", "growing", "settled", "settled", "settled"]
}

test "a nightly job that releases its memory isn't growing" {
  expect job_verdict(nights(4, life: hour), 96) == "burst"
  expect job_verdict(nights(4, life: 24 * hour), 96) == "healthy"
}

test "a place that has never released a byte isn't healthy, however little it has added" {
  var screen = job_screen(nights(1, 1_000_000) + [startup_table], 96)
  expect line_with(screen.after(""), "job.c:9").starts_with("settled job.c:9 101.0 MB")
  expect not screen.after("").contains("gives its memory back")
  expect job_verdict([startup_table], 96) == "bedrock"
}

test "a place that has released nothing is settled even before what it added is a residue" {
  var screen = job_screen(nights(1, 1_000_000) + [startup_table], 2)
  expect line_with(screen.after(""), "job.c:9").starts_with("settled")
  expect screen.after("").contains("It has released none of its 101.0 MB")
}

// All that the screen says, with its lines joined.
fn job_words(blocks: [Taken], hours: Int) -> Text {
  var screen = job_screen(blocks, hours)
  words_of(screen.after(""))
}

// A block in each of these hours.
fn hourly(first: Int, end: Int, size: fn(Int) -> Int, life: fn(Int) -> Int?) -> List<Taken> {
  List.filled_by(end - first, nth => {
    Taken { at: (first + nth) * hour, size: size(nth), life: life(nth) }
  })
}

test "a pool, a backlog and a leak that began late are each given their own reason" {
  expect job_words(hourly(1, 96, nth => 1000 * (96 - nth), _ => none), 96)
    .contains("from 8 of 8 periods, but keeps less and less")
  expect job_words(hourly(1, 96, _ => 1000, nth => (nth + 1) * hour), 96)
    .contains("What it holds keeps rising")
  expect job_words(hourly(62, 96, _ => 1000, _ => none), 96)
    .contains("It's still gaining, and holds 34.0 kB from 3 of 8 periods.")
}

test "a table that's replaced by a nightly job is settled, and the screen says why" {
  old_parts = List.filled_by(4, night => Taken {
    at: second,
    size: 60_000_000,
    life: (2 + 24 * night) * hour - second,
  })

  blocks = old_parts + nights(4)
  expect job_verdict(blocks, 96) == "settled"
  expect job_words(blocks, 96).contains("but gives back old memory as fast as it keeps new.")
}

test "the reason gives the age at which memory is residue, once that has been learned" {
  expect job_words(hourly(1, 96, _ => 1000, _ => 10 * minute), 96)
    .contains("It gives its memory back. Its memory counts as residue after 10m")
  expect not job_words(nights(4), 96).contains("counts as residue")
}

test "a backlog's growth and reason aren't those of a few bytes that its place has kept" {
  backlog = List.filled_by(96 * 6, nth => Taken {
    at: nth * 10 * minute,
    size: 11_000_000,
    life: nth * minute,
  })

  kept = each<List<Int>>([80], [70, 80], [26, 50, 74]).map(at => Taken { at: at * hour, size: 8 })
  words = job_words(backlog + kept, 96)
  expect words.contains("+6.0 MB/h") and words.contains("What it holds keeps rising")
}

test "a leak is followed from its wrapper out to main, and back" {
  var screen = Screen.of_stacks(service_log())
  top = screen.after("")
  expect rows_in(top) == ["leak strdup 9.3 MB", "bedrock init 700 B"]
    and total_in(top) == "9,320,700"
  expect top.contains("+60.0 kB/h")

  callers = screen.after(right)
  expect rows_in(callers) == ["leak audit 4.3 MB", "healthy parse 0 B", "bedrock load 5.0 MB"]
  expect line_with(callers, "audit") == "leak audit 4.3 MB ▇▇▇▇▇▇▇▇ +60.0 kB/h -"
  expect total_in(callers) == "9,320,000" and bedrock_in_legend(callers) == "5,000,000"
  expect callers.contains("9.3 MB in 4,322 blocks")

  expect total_in(screen.after("\r")) == "4,320,000"
  expect total_in(screen.after("\r")) == "9,320,000"
  expect rows_in(screen.after(right)) == ["leak serve 4.3 MB"]
  outermost = screen.after(right)
  expect rows_in(outermost) == ["leak main 4.3 MB"] and screen.after(right) == outermost

  expect screen.after(left.repeat(3)) == top
  expect screen.highlighted().contains("strdup")
  expect screen.after(left) == top
}

test "skipped frames give way to their callers" {
  var screen = Screen.of_stacks(service_log(), ["str", "main", "init"])
  top = screen.after("")
  expect rows_in(top)
    == ["leak audit 4.3 MB", "healthy parse 0 B", "bedrock load 5.0 MB", "bedrock init 700 B"]
  expect total_in(top) == "9,320,700"

  on_load = screen.after(down.repeat(2))
  expect screen.highlighted().contains("load") and screen.after(right) == on_load
}

test "without --stacks, a stack is a plain name" {
  var screen = Screen.of(service_log())
  top = screen.after("")
  expect rows_in(top) == [
    "leak main;serve;audit;strdup 4.3 MB",
    "healthy main;serve;parse;strdup 0 B",
    "bedrock main;load;strdup 5.0 MB",
    "bedrock main;init 700 B",
  ]
  expect screen.after(right) == top and screen.after(left) == top
}

test "a leak that's reached by 72 paths is one leak, though none of them is" {
  lines =
    List.filled_by(4320, nth => "{60 * (nth + 1)} alloc {nth}a 1000 main;job{nth / 60 + 1};audit\n")
  var screen = Screen.of_stacks("0 start\n{lines.join("")}")
  expect rows_in(screen.after("")) == ["leak audit 4.3 MB"]
    and screen.after("").contains("+60.0 kB/h")

  _ = screen.after(right)
  expect screen.app.findings.size == 72
  expect screen.app.findings.all(each => each.evidence.bytes == 60_000 and each.verdict != :leak)

  // Left finds its row again, however far down the table that is.
  _ = screen.after(end_key)
  last = screen.highlighted()
  expect rows_in(screen.after(right)).size == 1
  _ = screen.after(left)
  expect last.contains("job") and screen.highlighted() == last
}

test "a row's peak isn't the sum of its callers' peaks" {
  var screen = Screen.of_stacks(
    "0 start\n100 alloc 0x1 1000000 a;f\n100.2 free 0x1 a\n100.4 alloc 0x1 1000000 b;f\n100.6 free 0x1 b\n"
  )
  text = screen.after("")
  expect rows_in(text) == ["burst f 0 B"]
  expect words_of(text).contains("Its highest so far is 1.0 MB.")
}

test "a recursive frame is a step each time, and stacks that end share a row" {
  var screen = Screen.of_stacks(
    "1 alloc 0x1 10 f\n2 alloc 0x2 20 f;f\n3 alloc 0x3 40 g; f ;;f\n4 alloc 0x4 80 ;;\n5 free 0x9 g;h\n"
  )
  top = screen.after("")
  expect rows_in(top).size == 1 and line_with(top, "bedrock  f") == "bedrock f 70 B -"
  expect line_with(screen.after("u"), "0x9") == "1 h 0x9 0s"

  once = screen.after("u{right}")
  expect line_with(once, "bedrock  f") == "bedrock f 60 B -"
  expect line_with(once, "(no") == "bedrock (no caller) 10 B -"
  expect line_with(once, "bad line") == "1 unmatched release, 1 bad line"

  twice = screen.after(right)
  expect line_with(twice, "bedrock  g") == "bedrock g 40 B -"
  expect line_with(twice, "(no") == "bedrock (no caller) 20 B -"
  expect screen.after(down) == screen.after(right)
}

test "a frame that's really named (no caller) has a row of its own, which can be opened" {
  var screen = Screen.of_stacks("1 alloc 0x1 10 f\n2 alloc 0x2 20 main;(no caller);f\n")
  callers = screen.after(right)
  expect rows_in(callers) == ["bedrock (no caller) 20 B", "bedrock (no caller) 10 B"]

  opened = screen.after(right)
  expect rows_in(opened) == ["bedrock main 20 B"]

  on_second = screen.after("{left}{down}")
  expect screen.highlighted().contains("10 B") and screen.after(right) == on_second
}

test "Left selects the top row if its own has left the table since a baseline" {
  var screen = Screen.of_stacks("1 alloc 0x1 90 g\n1 alloc 0x2 50 a;f\n1 alloc 0x3 10 h\n")
  expect screen.after("{down}{right}").contains(" f, whole run")

  screen.append("40 free 0x2 a\n")
  expect rows_in(screen.after("b{left}")) == ["bedrock g 90 B", "bedrock h 10 B"]
  expect screen.highlighted().words().get(1) == "g"
  expect screen.after("\r").contains(" g, since the baseline")
}

// A week of a table whose entries are replaced, and a queue that falls behind after two days.
fn table_and_queue_log() -> Text {
  var log = "", released = 0
  for entry in 0..20_000 { log.add("0 alloc {entry}a 1000 main;table;xmalloc\n") }
  for minutes in 0..=10_080 {
    time = 60 * minutes
    if minutes > 0 {
      log.add("{time} free {minutes - 1}a main;free\n")
      log.add("{time} alloc {19_999 + minutes}a 1000 main;table;xmalloc\n")
    }

    for nth in 0..2 {
      log.add("{time} alloc {2 * minutes + nth}b 100000 main;queue;xmalloc\n")
    }

    for _ in 0..if minutes > 2880 and minutes % 2 == 0 { 1 } else { 2 } {
      log.add("{time} free {released}b main;free\n")
      released += 1
    }
  }

  log
}

test "a backlog and a replaced table behind one wrapper each get their own verdict and reason" {
  var screen = Screen.of_stacks(table_and_queue_log())
  top = screen.after("")
  expect rows_in(top).size == 1 and line_with(top, "xmalloc").contains(" xmalloc 380.0 MB ")

  callers = screen.after(right)
  expect rows_in(callers) == ["growing queue 360.0 MB", "settled table 20.0 MB"]
  expect line_with(callers, "queue").contains(" +3.0 MB/h ")
  expect not line_with(callers, "table").contains("/h")
  expect line_with(callers, "keeps rising").starts_with("What it holds keeps rising")
  expect words_of(screen.after(down)).contains("gives back old memory as fast as it keeps new")
}

test "a baseline leaves the path open, and a new run goes back to the top" {
  var screen = Screen.of_stacks(service_log())
  marked = screen.after("{right}b")
  expect total_in(marked) == "9,320,000" and bedrock_in_legend(marked) == "9,320,000"

  for time in 259_260..=262_800 by 60 {
    screen.append("{time} alloc {time}b 500 main;serve;parse;strdup\n")
  }

  grown = screen.after("")
  expect rows_in(grown) == ["leak parse 30.0 kB", "bedrock load 5.0 MB", "bedrock audit 4.3 MB"]
  expect total_in(grown) == "9,350,000"
  expect rows_in(screen.after("w"))[0] == "leak audit 4.3 MB"

  screen.append("@@start\n5 alloc 0x1 9 main;x\n")
  expect rows_in(screen.after("")) == ["bedrock x 9 B"] and screen.after("").contains("All places")
}

test "an open row that holds nothing at the baseline has an empty table, until it allocates" {
  var screen = Screen.of_stacks("1 alloc 1 9 a;f\n1 alloc 2 5 g\n40 free 1 f\n")
  empty = screen.after("{right}b")
  expect rows_in(empty).is_empty() and total_in(empty) == "0"
  expect screen.after(right) == empty and total_in(screen.after("\r")) == "0"
  expect rows_in(screen.after("w")) == ["healthy a 0 B"]

  screen.append("41 alloc 1 3 b;f\n")
  expect rows_in(screen.after("w")) == ["learning b 3 B"] and total_in(screen.after("")) == "3"
}

test "Right and Left chart the whole table that they come to" {
  var screen = Screen.of_stacks("1 alloc 1 100 a;f\n1 alloc 2 20 b;f\n1 alloc 3 3 g\n")
  expect total_in(screen.after("\r{right}")) == "120"
  expect total_in(screen.after("\r{left}")) == "123"
}

test "the title gives the path that's open, and any caller that's charted alone" {
  var screen = Screen.of_stacks("1 alloc 1 5 main;serve;strdup\n")
  expect screen.after("\r").contains(" strdup, whole run")
  expect screen.after(right.repeat(2)).contains(" strdup ← serve, whole run")
  expect screen.after("\rb").contains(" strdup ← serve ← main alone, since the baseline")
}

test "a long path shows its latest step, and a long frame its line number" {
  frames =
    List.filled_by(9, nth => "Service::handle_a_very_long_request(int) service.cc:{100 + nth}")
  log = "1 alloc 1 5 {frames.join(";")};new\n2 free 2 {"x".repeat(90)}.c:55\n"
  var screen = Screen.of_stacks(log)
  text = screen.after(right.repeat(4))
  expect text.lines()[1].contains("Service::handle") and text.lines()[1].contains("service.cc:106")
  row = screen.highlighted()
  expect row.contains("Service::") and row.contains("…") and row.contains(".cc:105")
  expect line_with(screen.after("u"), "0x2").ends_with("x.c:55 0x2 0s")

  var plain = Screen.of(log)
  expect line_with(plain.after(""), "bedrock  Service").ends_with("… 5 B -")
  expect line_with(plain.after("u"), "0x2").ends_with("x… 0x2 0s")
}

test "Right and Left are listed while they do something, and no other key is crowded out" {
  var screen = Screen.of_stacks("1 alloc 1 5 main;serve;strdup\n")
  expect line_with(screen.after(""), "right") == "right list its callers"
  both = screen.after("bw{right}")
  expect line_with(both, "right") == "right list its callers left back"
  expect line_with(both, "quit")
    == "b baseline w since baseline enter one place u unmatched ? help q quit"
  expect line_with(screen.after(right), "left") == "left back"
}

test "? teaches stacks, and can be scrolled to the verdicts" {
  var screen = Screen.of_stacks("")
  page = words_of(screen.after("?"))
  for text in ["Right opens", "Left", "Enter", "(no caller)", "--skip"] {
    expect page.contains(text)
  }

  expect screen.after(end_key).contains("took all that it holds")

  var plain = Screen.of("")
  expect plain.after("?").contains("--stacks")
}

type Move = key(u8) | resize(u8, u8) | allocate(u8, u16) | release(u8) | wait(u16) | restart

// `place_for` gives a line's PLACE from its address and its size, which is none for a release.
fn Screen.play(edit self, moves: [Move], place_for: fn(u8, u16?) -> Text, check: fn(App)) {
  var time = 0
  for move in moves.first_items(40) {
    _ = @frame()
    match move {
      :key(choice) => {
        events = @session.active_events()
        if not events.is_empty() { @session.send_event(events[choice % events.size]) }
      }
      :resize(columns, rows) => @session.resize((columns, rows % 50))
      :allocate(address, size) =>
        @append("{time} alloc {address} {size} {place_for(address, size)}\n")
      :release(address) => @append("{time} free {address} {place_for(address, none)}\n")
      :wait(seconds) => time += seconds
      :restart => @append("{time} start\n")
    }

    check(@app)
  }

  _ = @frame()
}

test "any keys work at any size, as the log goes on" (moves: List<Move>) {
  var screen = Screen {}
  screen.play(
    moves,
    (address, _) => "p{address % 5}",
    app => { expect app.findings == rank(app.replay.ledger, app.span) },
  )

  expect screen.app.findings.sum(finding => finding.evidence.bytes)
    == screen.app.replay.ledger.bytes
}

fn stack_for(size: u16?) -> Text {
  stacks: List<Text> = ["f", "a;f", "main;a;f", "main;b;f", "f;f;f", "{"long_name".repeat(9)};g"]
  if size is some(bytes) { stacks[bytes % stacks.size] } else { "main;free" }
}

test "with stacks, any keys work at any size, and the rows sum to the row that's open" (
  moves: List<Move>,
) {
  var screen = Screen.of_stacks("")
  screen.play(
    moves,
    (_, size) => stack_for(size),
    app => {
      ledger = app.replay.ledger
      expect app.findings.sum(finding => finding.evidence.bytes)
        == ledger.blocks.values().sum(block => {
          if ledger.places.key_at(block.place).starts_with(app.open_path) { block.size } else { 0 }
        })
    },
  )
}
