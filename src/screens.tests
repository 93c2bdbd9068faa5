// The view with no terminal, for tests to press keys on and read.
import extra/term_ui as ui
import extra/tui
import ./app { App, Turn }
import ./event { hour, second }
import ./programs { Taken, job_log }
import ./stacks { Stacks }
import ./verdict { Verdict }
import ./view

pub const down = "\x1b[B"
pub const right = "\x1b[C"
pub const left = "\x1b[D"
pub const end_key = "\x1b[F"

pub data Screen {
  app: App = App.new(["log"], 30 * second),
  session: ui.Session = ui.Session.new((80, 24)),
}

pub fn Screen.of(log: [u8]) -> Screen {
  var screen = Screen {}
  screen.append(log)
  screen
}

pub fn Screen.of_stacks(log: [u8], skips: [Str] = []) -> Screen {
  stacks = Stacks { skips: skips.map(skip => copy skip.bytes) }
  var screen = Screen { app: App.new(["log"], 30 * second, stacks) }
  screen.append(log)
  screen
}

pub fn Screen.append(edit self, log: [u8]) {
  @app.update((edit replay) => {
    replay.push(log)
    Turn { has_changed: true, reading: :caught_up }
  })
}

pub fn Screen.frame(edit self) -> tui.Frame {
  @session.render((edit provider) => with ui.View = edit provider { view.show(edit @app) })
}

pub fn Screen.after(edit self, keys: Str) -> Text {
  @session.send_keys(keys)
  @frame().text()
}

// The text of the row that's selected.
pub fn Screen.highlighted(edit self) -> Text { ui.highlighted_text(@frame()) }

// All the words, with one blank between them, even where a line ends.
pub fn words_of(shown: Str) -> Text { shown.words().list().join(" ") }

// The words of the first line that has this text.
pub fn line_with(shown: Str, text: Str) -> Text {
  words_of(shown.lines().first_where(line => line.contains(text)) else "")
}

// Each row of the table, as far as what it holds, as in "leak audit 4.3 MB".
pub fn rows_in(shown: Str) -> List<Text> {
  shown.lines().filter_map(line => {
    words = line.words().list()
    _ = try Verdict.from_name(try words.first())
    unit = words.find_where(word => word.ends_with("B")) else panic("a row has a size")
    words[..unit + 1].join(" ")
  })
}

pub fn total_in(shown: Str) -> Text { line_with(shown, " total ").cut_last(' ').1 else "" }

pub fn bedrock_in_legend(shown: Str) -> Text {
  line_with(shown, "█ bedrock").cut_last(' ').1 else ""
}

// Five minutes of a program with a startup table, healthy requests and a small leak.
pub fn sample_log() -> Text {
  var log = "0 alloc 1 5000 load_table\n"
  for time in 1..=300 {
    if time > 1 { log.add("{time} free 2 finish_request\n") }
    log.add("{time} alloc 2 1000 begin_request\n{time} alloc {time}00 10 remember_user\n")
  }

  log
}

// Three days of a service that leaks behind strdup.
pub fn service_log() -> Text {
  var log = "0 start\n1 alloc 1 5000000 main;load;strdup\n2 alloc 2 700 main;init\n"
  for time in 60..=259_200 by 60 {
    log.add("{time} alloc {time}a 1000 main;serve;audit;strdup\n")
    log.add("{time} alloc {time}b 500 main;serve;parse;strdup\n{time + 1} free {time}b main;free\n")
  }

  log
}

pub fn job_screen(blocks: [Taken], hours: Int) -> Screen {
  Screen.of(job_log(blocks, hours * hour))
}

pub fn job_verdict(blocks: [Taken], hours: Int) -> Text {
  var screen = job_screen(blocks, hours)
  line_with(screen.after(""), "job.c:9").cut(' ').0
}

// All that the screen says, with its lines joined.
pub fn job_words(blocks: [Taken], hours: Int) -> Text {
  var screen = job_screen(blocks, hours)
  words_of(screen.after(""))
}
