// Lines that are stamped far ahead. The rules of the clock itself are tested in replay.tests.
import ./screens { Screen, line_with, total_in }

// 1,000 bytes a minute, for these minutes of a run.
fn steady_leak(first: Int, last: Int, leap: Int = 0) -> Text {
  var log = ""
  for nth in first..=last {
    log.add("{60 * nth + leap} alloc {nth}0 1000 session.c:77\n")
  }

  log
}

test "one line that's stamped far ahead doesn't hide a leak" {
  var screen = Screen.of(
    "0 start\n{steady_leak(1, 2160)}99999999 alloc f 8 other.c:5\n{steady_leak(2161, 4320)}"
  )
  text = screen.after("")
  expect line_with(text, "sediment").ends_with("after 3d")
  expect total_in(text) == "4,320,008"
  expect line_with(text, "session.c:77") == "leak session.c:77 4.3 MB ▇▇▇▇▇▇▇▇ +60.0 kB/h -"
  expect line_with(text, "early line") == "1 early line"
  expect screen.after("u").contains("An early line is")
}

test "a leap of the clock is believed at its second line" {
  var screen =
    Screen.of("0 start\n{steady_leak(1, 2160)}{steady_leak(2161, 4320, leap: 2_592_000)}")
  text = screen.after("")
  expect line_with(text, "sediment").ends_with("after 33d")
  expect total_in(text) == "4,320,000"
  expect line_with(text, "early line") == "1 early line"
}

test "a line is early only if it's over a week ahead, and its release still counts" {
  var screen = Screen.of("0 start\n604800 alloc 0x10 5 a.c:1\n")
  expect line_with(screen.after(""), "sediment").ends_with("5 B in 1 block after 7d")
  expect screen.after("").contains("No unmatched releases")

  screen.append("1209600.000001 free 0x10 a.c:1\n")
  expect line_with(screen.after(""), "sediment").ends_with("0 B in 0 blocks after 7d")
  expect line_with(screen.after(""), "early line") == "1 early line"
}
