// What a new run clears from the screen.
import ./screens {
  Screen, bedrock_in_legend, down, line_with, right, rows_in, sample_log, total_in,
}

test "a service that's killed mid-line every hour holds only its last run's memory" {
  runs = List.filled_by(24, run => {
    time = run * 3600
    "@@start\n{time + 1} alloc {run}a 50000000 config.c:31\n{time + 3599} alloc {run}b 64 sess"
  })

  var screen = Screen.of("{runs.join("")}\n")
  text = screen.after("")
  expect total_in(text) == "50,000,064"
  expect line_with(text, "config.c:31").starts_with("bedrock")
  expect line_with(text, "bad line") == "23 bad lines"
}

test "after a start mark the clock begins at the first event, and a place may end in start" {
  var screen = Screen.of(
    "1799000000 alloc 0x10 500 a.c:1\n17@@start\n5 alloc 0x20 700 b.c:2\n65 alloc 0x30 100 worker.c:88 start\n"
  )
  text = screen.after("")
  expect line_with(text, "sediment").ends_with("800 B in 2 blocks after 1m")
  expect bedrock_in_legend(text) == "700"
  expect text.contains("worker.c:88 start") and not text.contains("a.c:1")
  expect line_with(text, "bad line") == "1 bad line"
}

test "a new run drops the baseline and a selection that's gone" {
  var screen = Screen.of(sample_log())
  _ = screen.after("b{down}\r")
  screen.append("0 start\n")
  expect screen.after("").contains("All places, whole run")
}

test "a new run goes back to the top, even if it has the same stacks" {
  var screen = Screen.of_stacks("1 alloc 1 5 a;f\n")
  _ = screen.after("{right}\r")
  screen.append("{each("@@start", "0 start")}\n1 alloc 1 5 a;f\n")
  expect rows_in(screen.after("")) == ["bedrock f 5 B"] and screen.after("").contains("All places")
}
