// Following a leak up its call stack, with --stacks.
import ./screens {
  Screen, bedrock_in_legend, down, end_key, left, line_with, right, rows_in, service_log, total_in,
  words_of,
}

test "a leak is followed from its wrapper out to main, and back" {
  var screen = Screen.of_stacks(service_log())
  top = screen.after("")
  expect rows_in(top) == ["leak strdup 9.3 MB", "bedrock init 700 B"]
    and total_in(top) == "9,320,700"
  expect top.contains("+60.0 kB/h")

  callers = screen.after(right)
  expect rows_in(callers) == ["leak audit 4.3 MB", "healthy parse 0 B", "bedrock load 5.0 MB"]
  expect line_with(callers, "audit") == "leak audit 4.3 MB ▇▇▇▇▇▇▇▇ +60.0 kB/h -"
  expect total_in(callers) == "9,320,000" and bedrock_in_legend(callers) == "5,000,000"
  expect callers.contains("9.3 MB in 4,322 blocks")

  expect total_in(screen.after("\r")) == "4,320,000"
  expect total_in(screen.after("\r")) == "9,320,000"
  expect rows_in(screen.after(right)) == ["leak serve 4.3 MB"]
  outermost = screen.after(right)
  expect rows_in(outermost) == ["leak main 4.3 MB"] and screen.after(right) == outermost

  expect screen.after(left.repeat(3)) == top
  expect screen.highlighted().contains("strdup")
  expect screen.after(left) == top
}

test "skipped frames give way to their callers" {
  var screen = Screen.of_stacks(service_log(), ["str", "main", "init"])
  top = screen.after("")
  expect rows_in(top)
    == ["leak audit 4.3 MB", "healthy parse 0 B", "bedrock load 5.0 MB", "bedrock init 700 B"]
  expect total_in(top) == "9,320,700"

  on_load = screen.after(down.repeat(2))
  expect screen.highlighted().contains("load") and screen.after(right) == on_load
}

test "without --stacks, a stack is a plain name" {
  var screen = Screen.of(service_log())
  top = screen.after("")
  expect rows_in(top) == [
    "leak main;serve;audit;strdup 4.3 MB",
    "healthy main;serve;parse;strdup 0 B",
    "bedrock main;load;strdup 5.0 MB",
    "bedrock main;init 700 B",
  ]
  expect screen.after(right) == top and screen.after(left) == top
}

test "a leak that's reached by 72 paths is one leak, though none of them is" {
  lines =
    List.filled_by(4320, nth => "{60 * (nth + 1)} alloc {nth}a 1000 main;job{nth / 60 + 1};audit\n")
  var screen = Screen.of_stacks("0 start\n{lines.join("")}")
  expect rows_in(screen.after("")) == ["leak audit 4.3 MB"]
    and screen.after("").contains("+60.0 kB/h")

  _ = screen.after(right)
  expect screen.app.findings.size == 72
  expect screen.app.findings.all(each => each.evidence.bytes == 60_000 and each.verdict != :leak)

  // Left finds its row again, however far down the table that is.
  _ = screen.after(end_key)
  last = screen.highlighted()
  expect rows_in(screen.after(right)).size == 1
  _ = screen.after(left)
  expect last.contains("job") and screen.highlighted() == last
}

test "a row's peak isn't the sum of its callers' peaks" {
  var screen = Screen.of_stacks(
    "0 start\n100 alloc 0x1 1000000 a;f\n100.2 free 0x1 a\n100.4 alloc 0x1 1000000 b;f\n100.6 free 0x1 b\n"
  )
  text = screen.after("")
  expect rows_in(text) == ["burst f 0 B"]
  expect words_of(text).contains("Its highest so far is 1.0 MB.")
}

// A week of a table whose entries are replaced, and a queue that falls behind after two days.
fn table_and_queue_log() -> Text {
  var log = "", released = 0
  for entry in 0..20_000 { log.add("0 alloc {entry}a 1000 main;table;xmalloc\n") }
  for minutes in 0..=10_080 {
    time = 60 * minutes
    if minutes > 0 {
      log.add("{time} free {minutes - 1}a main;free\n")
      log.add("{time} alloc {19_999 + minutes}a 1000 main;table;xmalloc\n")
    }

    for nth in 0..2 {
      log.add("{time} alloc {2 * minutes + nth}b 100000 main;queue;xmalloc\n")
    }

    for _ in 0..if minutes > 2880 and minutes % 2 == 0 { 1 } else { 2 } {
      log.add("{time} free {released}b main;free\n")
      released += 1
    }
  }

  log
}

test "a backlog and a replaced table behind one wrapper each get their own verdict and reason" {
  var screen = Screen.of_stacks(table_and_queue_log())
  top = screen.after("")
  expect rows_in(top).size == 1 and line_with(top, "xmalloc").contains(" xmalloc 380.0 MB ")

  callers = screen.after(right)
  expect rows_in(callers) == ["growing queue 360.0 MB", "settled table 20.0 MB"]
  expect line_with(callers, "queue").contains(" +3.0 MB/h ")
  expect not line_with(callers, "table").contains("/h")
  expect line_with(callers, "keeps rising").starts_with("What it holds keeps rising")
  expect words_of(screen.after(down)).contains("gives back old memory as fast as it keeps new")
}

test "a recursive frame is a step each time, and stacks that end share a row" {
  var screen = Screen.of_stacks(
    "1 alloc 0x1 10 f\n2 alloc 0x2 20 f;f\n3 alloc 0x3 40 g; f ;;f\n4 alloc 0x4 80 ;;\n5 free 0x9 g;h\n"
  )
  top = screen.after("")
  expect rows_in(top).size == 1 and line_with(top, "bedrock  f") == "bedrock f 70 B -"
  expect line_with(screen.after("u"), "0x9") == "1 h 0x9 0s"

  once = screen.after("u{right}")
  expect line_with(once, "bedrock  f") == "bedrock f 60 B -"
  expect line_with(once, "(no") == "bedrock (no caller) 10 B -"
  expect line_with(once, "bad line") == "1 unmatched release, 1 bad line"

  twice = screen.after(right)
  expect line_with(twice, "bedrock  g") == "bedrock g 40 B -"
  expect line_with(twice, "(no") == "bedrock (no caller) 20 B -"
  expect screen.after(down) == screen.after(right)
}

test "a frame that's really named (no caller) has a row of its own, which can be opened" {
  var screen = Screen.of_stacks("1 alloc 0x1 10 f\n2 alloc 0x2 20 main;(no caller);f\n")
  callers = screen.after(right)
  expect rows_in(callers) == ["bedrock (no caller) 20 B", "bedrock (no caller) 10 B"]

  opened = screen.after(right)
  expect rows_in(opened) == ["bedrock main 20 B"]

  on_second = screen.after("{left}{down}")
  expect screen.highlighted().contains("10 B") and screen.after(right) == on_second
}

test "Right and Left chart the whole table that they come to" {
  var screen = Screen.of_stacks("1 alloc 1 100 a;f\n1 alloc 2 20 b;f\n1 alloc 3 3 g\n")
  expect total_in(screen.after("\r{right}")) == "120"
  expect total_in(screen.after("\r{left}")) == "123"
}

test "the title gives the path that's open, and any caller that's charted alone" {
  var screen = Screen.of_stacks("1 alloc 1 5 main;serve;strdup\n")
  expect screen.after("\r").contains(" strdup, whole run")
  expect screen.after(right.repeat(2)).contains(" strdup ← serve, whole run")
  expect screen.after("\rb").contains(" strdup ← serve ← main alone, since the baseline")
}

test "a long path shows its latest step, and a long frame its line number" {
  frames =
    List.filled_by(9, nth => "Service::handle_a_very_long_request(int) service.cc:{100 + nth}")
  log = "1 alloc 1 5 {frames.join(";")};new\n2 free 2 {"x".repeat(90)}.c:55\n"
  var screen = Screen.of_stacks(log)
  text = screen.after(right.repeat(4))
  expect text.lines()[1].contains("Service::handle") and text.lines()[1].contains("service.cc:106")
  row = screen.highlighted()
  expect row.contains("Service::") and row.contains("…") and row.contains(".cc:105")
  expect line_with(screen.after("u"), "0x2").ends_with("x.c:55 0x2 0s")

  var plain = Screen.of(log)
  expect line_with(plain.after(""), "bedrock  Service").ends_with("… 5 B -")
  expect line_with(plain.after("u"), "0x2").ends_with("x… 0x2 0s")
}
