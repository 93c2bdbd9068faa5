// The header, the selection and the keys. The screen's other subjects have a file of tests each.
import ./app { Reading, Turn }
import ./event { hour, minute, second }
import ./programs { Taken, job_log }
import ./ranking { rank }
import ./screens { Screen, down, end_key, line_with, right, sample_log, total_in, words_of }

// A turn that finds nothing new.
fn Screen.report(edit self, reading: Reading) {
  @app.update(_ => Turn { has_changed: false, reading })
}

test "the leak is at the top, with the reason" {
  var screen = Screen.of(sample_log())
  text = screen.after("")
  expect line_with(text, "sediment") == "sediment following log 9.0 kB in 302 blocks after 5m"
  expect line_with(text, "remember_user") == "leak remember_user 3.0 kB ▆▇▇▇▇▇▇▇ +36.0 kB/h -"
  expect line_with(text, "load_table") == "bedrock load_table 5.0 kB ········ -"
  expect screen.highlighted().contains("remember_user")
  expect text.contains("It still holds memory from every period")
}

test "the selection stays on its place when another overtakes it" {
  var screen = Screen.of(sample_log())
  expect screen.after(down).contains("It gives its memory back")
  screen.append("300 alloc 3 99999 newcomer\n")
  expect screen.highlighted().contains("begin_request")
}

test "the header says when the log is behind or can't be read" {
  var screen = Screen.of("")
  screen.report(:behind(0.256))
  expect screen.after("").contains("has read 25% of log")
  screen.report(:failing("log: denied"))
  expect screen.after("").contains("can't read log: denied")
}

fn Screen.next_log(edit self) {
  @app.update((edit replay) => {
    replay.next_log()
    Turn { has_changed: true, reading: :caught_up }
  })
}

test "with several logs, the header names the one that's being read, and a bad line its own" {
  var screen = Screen { app: App.new(["a.log.2", "old/a.log.1", "a.log"], 30 * second) }
  expect screen.after("").contains("has read 0% of a.log.2 ")

  screen.append("1 alloc 1 5 a\n")
  screen.next_log()
  screen.append("2 alloc 2 5 a\nnonsense\n")
  screen.report(:behind(0.5))
  expect screen.after("").contains("has read 50% of old/a.log.1 ")

  screen.next_log()
  screen.report(:caught_up)
  page = screen.after("u")
  expect page.contains("following a.log ") and page.contains("was line 2 of old/a.log.1: it")
}

test "a long name in the header loses its middle if there are several logs, and else its end" {
  name = "/var/log/my-service/allocations/alloc.log"
  var several = Screen { app: App.new(["{name}.2", name], 0) }
  expect line_with(several.after(""), "sediment")
    == "sediment has read 0% of /var/log/my-se…s/alloc.log.2 0 B in 0 blocks after 0s"

  var one = Screen { app: App.new(["{name}.2"], 0) }
  expect line_with(one.after(""), "sediment")
    == "sediment has read 0% of /var/log/my-service/allocat… 0 B in 0 blocks after 0s"

  for columns in 0..80 {
    several.session.resize((columns, 24))
    _ = several.frame()
  }
}

test "the chart of one place stays on it when another overtakes it" {
  var screen = Screen.of(sample_log())
  expect screen.after("\r").contains("remember_user, whole run")
  for time in 301..600 { screen.append("{time} alloc {time}00 10 newcomer\n") }
  text = screen.after("")
  expect screen.app.row_label(screen.app.findings[0]) == "newcomer"
  expect text.contains("remember_user, whole run")
}

test "Enter charts the selected place alone" {
  var screen = Screen.of(sample_log())
  alone = screen.after("\r")
  expect alone.contains("remember_user, whole run")
  expect total_in(alone) == "3,000"
  expect screen.after(down).contains("begin_request, whole run")
  expect total_in(screen.after("\r")) == "9,000"
}

test "? explains the verdicts" {
  var screen = Screen.of("")
  expect line_with(screen.after("?"), "healthy") == "healthy gives its memory back"
  expect screen.after("\x1b").contains("All places")
}

test "every key is listed on a screen of 80 columns" {
  var screen = Screen.of(sample_log())
  expect line_with(screen.after("bw"), "quit")
    == "b baseline w since baseline enter one place u unmatched ? help q quit"
}

// A block at 2 o'clock on each of the first few nights.
fn nights(count: Int, size: Int = 60_000_000, life: Int? = none) -> List<Taken> {
  List.filled_by(count, night => Taken { at: (2 + 24 * night) * hour, size, life })
}

const startup_table = Taken { at: second, size: 100_000_000 }

fn job_screen(blocks: [Taken], hours: Int) -> Screen { Screen.of(job_log(blocks, hours * hour)) }

fn job_verdict(blocks: [Taken], hours: Int) -> Text {
  var screen = job_screen(blocks, hours)
  line_with(screen.after(""), "job.c:9").cut(' ').0
}

test "a job that leaks every night is growing, and the screen says how fast and how often" {
  var screen = job_screen(nights(4), 96)
  text = screen.after("")
  expect line_with(text, "job.c:9") == "growing job.c:9 240.0 MB ▇·▇·▇·▇· +2.5 MB/h -"
  expect text.contains("It keeps memory again and again, about 60.0 MB every 1d.")

  expect line_with(screen.after("b"), "job.c:9").starts_with("bedrock")
  expect line_with(screen.after("w"), "job.c:9").starts_with("growing")
}

test "a nightly leak is gaining at every hour, wherever its nights fall among the periods" {
  for hours in 52..=240 { expect job_verdict(nights(10), hours) is "growing" | "leak" }
}

test "a nightly leak isn't hidden by its place's traffic or startup table" {
  traffic = List.filled_by(96 * 60, nth => Taken { at: nth * minute, size: 1000, life: second })
  expect job_verdict(nights(4) + traffic, 96) == "growing"
  expect job_verdict(nights(4, 1_000_000) + [startup_table], 96) == "growing"
}

test "a nightly leak that has stopped is settled two days later" {
  expect [110, 121, 125, 130, 240].map(hours => job_verdict(nights(4), hours))
    == ["growing", "growing", "settled", "settled", "settled"]
}

test "a nightly job that releases its memory isn't growing" {
  expect job_verdict(nights(4, life: hour), 96) == "burst"
  expect job_verdict(nights(4, life: 24 * hour), 96) == "healthy"
}

test "a place that has never released a byte isn't healthy, however little it has added" {
  var screen = job_screen(nights(1, 1_000_000) + [startup_table], 96)
  expect line_with(screen.after(""), "job.c:9").starts_with("settled job.c:9 101.0 MB")
  expect not screen.after("").contains("gives its memory back")
  expect job_verdict([startup_table], 96) == "bedrock"
}

test "a place that has released nothing is settled even before what it added is a residue" {
  var screen = job_screen(nights(1, 1_000_000) + [startup_table], 2)
  expect line_with(screen.after(""), "job.c:9").starts_with("settled")
  expect screen.after("").contains("It has released none of its 101.0 MB")
}

// All that the screen says, with its lines joined.
fn job_words(blocks: [Taken], hours: Int) -> Text {
  var screen = job_screen(blocks, hours)
  words_of(screen.after(""))
}

// A block in each of these hours.
fn hourly(first: Int, end: Int, size: fn(Int) -> Int, life: fn(Int) -> Int?) -> List<Taken> {
  List.filled_by(end - first, nth => {
    Taken { at: (first + nth) * hour, size: size(nth), life: life(nth) }
  })
}

test "a pool, a backlog and a leak that began late are each given their own reason" {
  expect job_words(hourly(1, 96, nth => 1000 * (96 - nth), _ => none), 96)
    .contains("from 8 of 8 periods, but keeps less and less")
  expect job_words(hourly(1, 96, _ => 1000, nth => (nth + 1) * hour), 96)
    .contains("What it holds keeps rising")
  expect job_words(hourly(62, 96, _ => 1000, _ => none), 96)
    .contains("It's still gaining, and holds 34.0 kB from 3 of 8 periods.")
}

test "a table that's replaced by a nightly job is settled, and the screen says why" {
  old_parts = List.filled_by(4, night => Taken {
    at: second,
    size: 60_000_000,
    life: (2 + 24 * night) * hour - second,
  })

  blocks = old_parts + nights(4)
  expect job_verdict(blocks, 96) == "settled"
  expect job_words(blocks, 96).contains("but gives back old memory as fast as it keeps new.")
}

test "the reason gives the age at which memory is residue, once that has been learned" {
  expect job_words(hourly(1, 96, _ => 1000, _ => 10 * minute), 96)
    .contains("It gives its memory back. Its memory counts as residue after 10m")
  expect not job_words(nights(4), 96).contains("counts as residue")
}

test "a backlog's growth and reason aren't those of a few bytes that its place has kept" {
  backlog = List.filled_by(96 * 6, nth => Taken {
    at: nth * 10 * minute,
    size: 11_000_000,
    life: nth * minute,
  })

  kept = each<List<Int>>([80], [70, 80], [26, 50, 74]).map(at => Taken { at: at * hour, size: 8 })
  words = job_words(backlog + kept, 96)
  expect words.contains("+6.0 MB/h") and words.contains("What it holds keeps rising")
}

test "Right and Left are listed while they do something, and no other key is crowded out" {
  var screen = Screen.of_stacks("1 alloc 1 5 main;serve;strdup\n")
  expect line_with(screen.after(""), "right") == "right list its callers"
  both = screen.after("bw{right}")
  expect line_with(both, "right") == "right list its callers left back"
  expect line_with(both, "quit")
    == "b baseline w since baseline enter one place u unmatched ? help q quit"
  expect line_with(screen.after(right), "left") == "left back"
}

test "? teaches stacks, and can be scrolled to the verdicts" {
  var screen = Screen.of_stacks("")
  page = words_of(screen.after("?"))
  for text in ["Right opens", "Left", "Enter", "(no caller)", "--skip"] {
    expect page.contains(text)
  }

  expect screen.after(end_key).contains("took all that it holds")

  var plain = Screen.of("")
  expect plain.after("?").contains("--stacks")
}

type Move = key(u8) | resize(u8, u8) | allocate(u8, u16) | release(u8) | wait(u16) | restart

// `place_for` gives a line's PLACE from its address and its size, which is none for a release.
fn Screen.play(edit self, moves: [Move], place_for: fn(u8, u16?) -> Text, check: fn(App)) {
  var time = 0
  for move in moves.first_items(40) {
    _ = @frame()
    match move {
      :key(choice) => {
        events = @session.active_events()
        if not events.is_empty() { @session.send_event(events[choice % events.size]) }
      }
      :resize(columns, rows) => @session.resize((columns, rows % 50))
      :allocate(address, size) =>
        @append("{time} alloc {address} {size} {place_for(address, size)}\n")
      :release(address) => @append("{time} free {address} {place_for(address, none)}\n")
      :wait(seconds) => time += seconds
      :restart => @append("{time} start\n")
    }

    check(@app)
  }

  _ = @frame()
}

test "any keys work at any size, as the log goes on" (moves: List<Move>) {
  var screen = Screen {}
  screen.play(
    moves,
    (address, _) => "p{address % 5}",
    app => { expect app.findings == rank(app.replay.ledger, app.span) },
  )

  expect screen.app.findings.sum(finding => finding.evidence.bytes)
    == screen.app.replay.ledger.bytes
}

fn stack_for(size: u16?) -> Text {
  stacks: List<Text> = ["f", "a;f", "main;a;f", "main;b;f", "f;f;f", "{"long_name".repeat(9)};g"]
  if size is some(bytes) { stacks[bytes % stacks.size] } else { "main;free" }
}

test "with stacks, any keys work at any size, and the rows sum to the row that's open" (
  moves: List<Move>,
) {
  var screen = Screen.of_stacks("")
  screen.play(
    moves,
    (_, size) => stack_for(size),
    app => {
      ledger = app.replay.ledger
      expect app.findings.sum(finding => finding.evidence.bytes)
        == ledger.blocks.values().sum(block => {
          if ledger.places.key_at(block.place).starts_with(app.open_path) { block.size } else { 0 }
        })
    },
  )
}
