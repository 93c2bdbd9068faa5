// Marking a baseline, and going between it and the whole run.
import ./screens {
  Screen, bedrock_in_legend, down, left, line_with, right, rows_in, sample_log, service_log,
  total_in,
}

test "b marks a baseline, and w goes between it and the whole run" {
  var screen = Screen.of(sample_log())
  marked = screen.after("b")
  expect marked.contains("All places, since the baseline")
  expect line_with(marked, "remember_user") == "bedrock remember_user 3.0 kB -"
  expect total_in(marked) == "9,000"

  for time in 300..310 { screen.append("{time}.5 alloc {time}01 1 new_leak\n") }
  expect line_with(screen.after(""), "new_leak").starts_with("leak new_leak 10 B")

  whole = screen.after("w")
  expect whole.contains("All places, whole run") and whole.contains("baseline┊")
  expect line_with(whole, "remember_user").starts_with("leak")
  expect screen.after("w").contains("All places, since the baseline")
}

test "the chart's layers are those of the span that its title names" {
  var screen = Screen.of(sample_log())
  expect bedrock_in_legend(screen.after("")) == "5,300"
  expect bedrock_in_legend(screen.after("b")) == "9,000"
  expect bedrock_in_legend(screen.after("w")) == "5,300"
}

test "a baseline replaces the one before, and later lines with its time are bedrock too" {
  var screen = Screen.of("0 start\n100 alloc 0x1 100 p\n")
  _ = screen.after("b")
  screen.append("200 alloc 0x2 20 p\n")
  expect bedrock_in_legend(screen.after("")) == "100" and total_in(screen.after("")) == "120"
  expect bedrock_in_legend(screen.after("b")) == "120" and total_in(screen.after("")) == "120"

  screen.append("200 alloc 0x3 3 p\n201 alloc 0x4 4 p\n")
  expect bedrock_in_legend(screen.after("")) == "123" and total_in(screen.after("")) == "127"
  expect bedrock_in_legend(screen.after("w")) == "0" and total_in(screen.after("")) == "127"
}

test "a baseline leaves the path open, and a new run goes back to the top" {
  var screen = Screen.of_stacks(service_log())
  marked = screen.after("{right}b")
  expect total_in(marked) == "9,320,000" and bedrock_in_legend(marked) == "9,320,000"

  for time in 259_260..=262_800 by 60 {
    screen.append("{time} alloc {time}b 500 main;serve;parse;strdup\n")
  }

  grown = screen.after("")
  expect rows_in(grown) == ["leak parse 30.0 kB", "bedrock load 5.0 MB", "bedrock audit 4.3 MB"]
  expect total_in(grown) == "9,350,000"
  expect rows_in(screen.after("w"))[0] == "leak audit 4.3 MB"

  screen.append("@@start\n5 alloc 0x1 9 main;x\n")
  expect rows_in(screen.after("")) == ["bedrock x 9 B"] and screen.after("").contains("All places")
}

test "an open row that holds nothing at the baseline has an empty table, until it allocates" {
  var screen = Screen.of_stacks("1 alloc 1 9 a;f\n1 alloc 2 5 g\n40 free 1 f\n")
  empty = screen.after("{right}b")
  expect rows_in(empty).is_empty() and total_in(empty) == "0"
  expect screen.after(right) == empty and total_in(screen.after("\r")) == "0"
  expect rows_in(screen.after("w")) == ["healthy a 0 B"]

  screen.append("41 alloc 1 3 b;f\n")
  expect rows_in(screen.after("w")) == ["learning b 3 B"] and total_in(screen.after("")) == "3"
}

test "Left selects the top row if its own has left the table since a baseline" {
  var screen = Screen.of_stacks("1 alloc 0x1 90 g\n1 alloc 0x2 50 a;f\n1 alloc 0x3 10 h\n")
  expect screen.after("{down}{right}").contains(" f, whole run")

  screen.append("40 free 0x2 a\n")
  expect rows_in(screen.after("b{left}")) == ["bedrock g 90 B", "bedrock h 10 B"]
  expect screen.highlighted().words().get(1) == "g"
  expect screen.after("\r").contains(" g, since the baseline")
}
