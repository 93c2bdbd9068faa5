// How the trouble in a log is reported.
import ./screens { Screen, line_with, sample_log, total_in, words_of }

test "unmatched releases are reported apart from the ranking" {
  var screen = Screen.of(sample_log())
  expect screen.after("").contains("No unmatched releases")

  screen.append("300 free beef rare\n300 free dead often\n301 free cafe often\n305 alloc 9 0 a\n")
  chart = screen.after("")
  expect chart.contains("3 unmatched releases") and not chart.contains("often")
  expect total_in(chart) == "9,000"

  page = screen.after("u")
  expect screen.highlighted().words().list() == ["2", "often", "0xcafe", "4s"]
  expect line_with(page, "rare") == "1 rare 0xbeef 5s"
  expect screen.after("u").contains("All places")
}

test "releases of null don't bury a real unmatched one, and a failed allocation isn't held" {
  var screen = Screen.of("0 start\n")
  screen.append(List.filled_by(1000, nth => "{nth + 1} free 0x0 util.c:9\n").join(""))
  screen.append("1001 free (nil) util.c:9\n1002 free 0x20 util.c:9\n")
  screen.append("1003 alloc 0x0 8000000000 big.c:4\n")
  text = screen.after("")
  expect line_with(text, "sediment").ends_with(" 0 B in 0 blocks after 16m43s")
  expect screen.app.findings.is_empty() and not text.contains("big.c:4")
  expect line_with(text, "unmatched release") == "1 unmatched release"
}

test "missed releases, bad lines and late lines are reported" {
  var screen = Screen.of("9 alloc 1 5 a\n1 alloc 1 5 a\n9 alloc 2 many a\n")
  expect screen.after("").contains("1 missed release, 1 bad line, 1 late line")
  expect screen.after("u").contains("line 3: the size isn't a number of bytes")
}

test "every kind of trouble at once fits on the screen" {
  var screen = Screen.of("9 alloc 1 5 a\n{"1 alloc 1 5 a\n9999999 free 2 b\nbad\n".repeat(1000)}")
  expect words_of(screen.after("")).contains(
    "1,000 unmatched releases, 1,000 missed releases, 1,000 bad lines, 1,000 late lines, 1,000 early lines"
  )

  page = screen.after("u")
  for text in ["0x2", "A missed release", "latest bad line", "A late line", "really jumped."] {
    expect page.contains(text)
  }
}

test "a log with nothing wrong has no trouble on its page" {
  var screen = Screen.of(sample_log())
  page = screen.after("u")
  for trouble in ["missed release", "bad line", "late line", "early line"] {
    expect not page.contains(trouble)
  }
}
