import ./event { second }

// Five minutes of a program with a startup table, healthy requests and a small leak.
fn sample_log() -> Text {
  var log = "0 alloc 1 5000 load_table\n"
  for time in 1..=300 {
    if time > 1 { log.add("{time} free 2 finish_request\n") }
    log.add("{time} alloc 2 1000 begin_request\n{time} alloc {time}00 10 remember_user\n")
  }

  log
}

// The view, with no terminal.
type Screen {
  app: App = App.new("log", 30 * second),
  session: ui.Session = ui.Session.new((80, 24)),
}

fn Screen.of(log: Str) -> Screen {
  var screen = Screen {}
  screen.app.reading = :caught_up
  screen.append(log)
  screen
}

fn Screen.append(edit self, log: Str) {
  @app.update((edit replay) => {
    replay.push(log)
    true
  })
}

fn Screen.frame(edit self) -> tui.Frame {
  @session.render((edit provider) => with ui.View = edit provider { show(edit @app) })
}

fn Screen.after(edit self, keys: Str) -> Text {
  @session.send_keys(keys)
  @frame().text()
}

// The words of the first line that has this text.
fn line_with(screen: Str, text: Str) -> Text {
  line = screen.lines().first_where(each => each.contains(text)) else return ""
  line.words().list().join(" ")
}

test "the leak is at the top, with the reason" {
  var screen = Screen.of(sample_log())
  text = screen.after("")
  expect line_with(text, "sediment") == "sediment following log 9.0 kB in 302 blocks after 5m"
  expect line_with(text, "remember_user") == "leak remember_user 3.0 kB ▆▇▇▇▇▇▇▇ +36.0 kB/h -"
  expect line_with(text, "load_table") == "bedrock load_table 5.0 kB ········ -"
  expect ui.highlighted_text(screen.frame()).contains("remember_user")
  expect text.contains("It still holds memory from every period")
}

test "the selection stays on its place when another overtakes it" {
  var screen = Screen.of(sample_log())
  expect screen.after("\x1b[B").contains("It gives its memory back")
  screen.append("300 alloc 3 99999 newcomer\n")
  expect ui.highlighted_text(screen.frame()).contains("begin_request")
}

test "the header says when the log is behind or can't be read" {
  var screen = Screen.of("")
  screen.app.reading = :behind(0.256)
  expect screen.after("").contains("has read 25% of log")
  screen.app.reading = :failing("log: denied")
  expect screen.after("").contains("can't read log: denied")
}
