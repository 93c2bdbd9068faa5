// The page that ? opens.
import ./screens { Screen, end_key, line_with, words_of }

test "? explains the verdicts" {
  var screen = Screen.of("")
  expect line_with(screen.after("?"), "healthy") == "healthy gives its memory back"
  expect screen.after("\x1b").contains("All places")
}

test "? teaches stacks, and can be scrolled to the verdicts" {
  var screen = Screen.of_stacks("")
  page = words_of(screen.after("?"))
  for text in ["Right opens", "Left", "Enter", "(no caller)", "--skip"] {
    expect page.contains(text)
  }

  expect screen.after(end_key).contains("took all that it holds")

  var plain = Screen.of("")
  expect plain.after("?").contains("--stacks")
}
