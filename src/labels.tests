test "a frame that's too long loses its middle" {
  expect without_middle("Session::open session.cc:77", 27) == "Session::open session.cc:77"
  expect without_middle("Session::open session.cc:77", 16) == "Session:…n.cc:77"
  expect without_middle("打开一个新的会话\ta.c:7", 15) == "打开一个… a.c:7"
}

test "any frame fits, and keeps its line number if there's room" (name: Text, columns: u8) {
  fitted = without_middle("{name}:77", columns)
  expect display_width(fitted) <= columns
  expect columns < 7 or fitted.ends_with(":77")
}

test "a title loses its earliest steps, then its ending, and last the middle of its latest step" {
  steps: List<Text> = ["strdup", "audit", "serve.c:12"]
  expect [38, 37, 32, 18, 14, 7].map(columns => fit_title(steps, ", whole run", columns)) == [
    "strdup ← audit ← serve.c:12, whole run",
    "… ← audit ← serve.c:12, whole run",
    "… ← serve.c:12, whole run",
    "… ← serve.c:12, w…",
    "serve.c:12",
    "ser…:12",
  ]
}

test "a path of short steps is whole if it fits" {
  expect fit_title(["f", "g", "h"], "!", 10) == "f ← g ← h!"
}
