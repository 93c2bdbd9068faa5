// The header, the selection and the keys. The screen's other subjects have a file of tests each.
import ./app { Reading, Turn }
import ./event { second }
import ./ranking { rank }
import ./screens { Screen, down, line_with, right, sample_log, total_in }

// A turn that finds nothing new.
fn Screen.report(edit self, reading: Reading) {
  @app.update(_ => Turn { has_changed: false, reading })
}

test "the selection stays on its place when another overtakes it" {
  var screen = Screen.of(sample_log())
  expect screen.after(down).contains("It gives its memory back")
  screen.append("300 alloc 3 99999 newcomer\n")
  expect screen.highlighted().contains("begin_request")
}

test "the header says when the log is behind or can't be read" {
  var screen = Screen.of("")
  screen.report(:behind(0.256))
  expect screen.after("").contains("has read 25% of log")
  screen.report(:failing("log: denied"))
  expect screen.after("").contains("can't read log: denied")
}

fn Screen.next_log(edit self) {
  @app.update((edit replay) => {
    replay.next_log()
    Turn { has_changed: true, reading: :caught_up }
  })
}

test "with several logs, the header names the one that's being read, and a bad line its own" {
  var screen = Screen { app: App.new(["a.log.2", "old/a.log.1", "a.log"], 30 * second) }
  expect screen.after("").contains("has read 0% of a.log.2 ")

  screen.append("1 alloc 1 5 a\n")
  screen.next_log()
  screen.append("2 alloc 2 5 a\nnonsense\n")
  screen.report(:behind(0.5))
  expect screen.after("").contains("has read 50% of old/a.log.1 ")

  screen.next_log()
  screen.report(:caught_up)
  page = screen.after("u")
  expect page.contains("following a.log ") and page.contains("was line 2 of old/a.log.1: it")
}

test "a long name in the header loses its middle if there are several logs, and else its end" {
  name = "/var/log/my-service/allocations/alloc.log"
  var several = Screen { app: App.new(["{name}.2", name], 0) }
  expect line_with(several.after(""), "sediment")
    == "sediment has read 0% of /var/log/my-se…s/alloc.log.2 0 B in 0 blocks after 0s"

  var one = Screen { app: App.new(["{name}.2"], 0) }
  expect line_with(one.after(""), "sediment")
    == "sediment has read 0% of /var/log/my-service/allocat… 0 B in 0 blocks after 0s"

  for columns in 0..80 {
    several.session.resize((columns, 24))
    _ = several.frame()
  }
}

test "the chart of one place stays on it when another overtakes it" {
  var screen = Screen.of(sample_log())
  expect screen.after("\r").contains("remember_user, whole run")
  for time in 301..600 { screen.append("{time} alloc {time}00 10 newcomer\n") }
  text = screen.after("")
  expect screen.app.row_label(screen.app.findings[0]) == "newcomer"
  expect text.contains("remember_user, whole run")
}

test "Enter charts the selected place alone" {
  var screen = Screen.of(sample_log())
  alone = screen.after("\r")
  expect alone.contains("remember_user, whole run")
  expect total_in(alone) == "3,000"
  expect screen.after(down).contains("begin_request, whole run")
  expect total_in(screen.after("\r")) == "9,000"
}

test "every key is listed on a screen of 80 columns" {
  var screen = Screen.of(sample_log())
  expect line_with(screen.after("bw"), "quit")
    == "b baseline w since baseline enter one place u unmatched ? help q quit"
}

test "Right and Left are listed while they do something, and no other key is crowded out" {
  var screen = Screen.of_stacks("1 alloc 1 5 main;serve;strdup\n")
  expect line_with(screen.after(""), "right") == "right list its callers"
  both = screen.after("bw{right}")
  expect line_with(both, "right") == "right list its callers left back"
  expect line_with(both, "quit")
    == "b baseline w since baseline enter one place u unmatched ? help q quit"
  expect line_with(screen.after(right), "left") == "left back"
}

type Move = key(u8) | resize(u8, u8) | allocate(u8, u16) | release(u8) | wait(u16) | restart

// `place_for` gives a line's PLACE from its address and its size, which is none for a release.
fn Screen.play(edit self, moves: [Move], place_for: fn(u8, u16?) -> Text, check: fn(App)) {
  var time = 0
  for move in moves.first_items(40) {
    _ = @frame()
    match move {
      :key(choice) => {
        events = @session.active_events()
        if not events.is_empty() { @session.send_event(events[choice % events.size]) }
      }
      :resize(columns, rows) => @session.resize((columns, rows % 50))
      :allocate(address, size) =>
        @append("{time} alloc {address} {size} {place_for(address, size)}\n")
      :release(address) => @append("{time} free {address} {place_for(address, none)}\n")
      :wait(seconds) => time += seconds
      :restart => @append("{time} start\n")
    }

    check(@app)
  }

  _ = @frame()
}

test "any keys work at any size, as the log goes on" (moves: List<Move>) {
  var screen = Screen {}
  screen.play(
    moves,
    (address, _) => "p{address % 5}",
    app => { expect app.findings == rank(app.replay.ledger, app.span) },
  )

  expect screen.app.findings.sum(finding => finding.evidence.bytes)
    == screen.app.replay.ledger.bytes
}

fn stack_for(size: u16?) -> Text {
  stacks: List<Text> = ["f", "a;f", "main;a;f", "main;b;f", "f;f;f", "{"long_name".repeat(9)};g"]
  if size is some(bytes) { stacks[bytes % stacks.size] } else { "main;free" }
}

test "with stacks, any keys work at any size, and the rows sum to the row that's open" (
  moves: List<Move>,
) {
  var screen = Screen.of_stacks("")
  screen.play(
    moves,
    (_, size) => stack_for(size),
    app => {
      ledger = app.replay.ledger
      expect app.findings.sum(finding => finding.evidence.bytes)
        == ledger.blocks.values().sum(block => {
          if ledger.places.key_at(block.place).starts_with(app.open_path) { block.size } else { 0 }
        })
    },
  )
}
