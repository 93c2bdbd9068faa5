import io
import random
import system { FakeDisk }
import tasks
import ./event { second }
import ./ledger { Ledger }
import ./ranking { rank }
import ./replay { Skipped }
import ./screens { service_log }
import ./stacks { Stacks }

with Fs, Disk, FileInfo, FileControl = FakeDisk.new()

// An app, and the logs that are read into it.
type Watcher { source: Source, app: App }

fn Watcher.open(take names: List<Text>, startup: Int = 0, take stacks: Stacks? = none) -> Watcher {
  paths: List<Path> = names.map(name => "./{name}")
  Watcher { source: :log(Follower.open(paths)), app: App.new(names, startup, stacks) }
}

// One turn.
fn Watcher.read(edit self) { @source.read_into(edit @app) }

fn Watcher.catch_up(edit self) {
  _ = tasks.sleep(400ms)
  @read()
  expect @app.reading == :caught_up
}

fn Watcher.ledger(self) -> read Ledger { @app.replay.ledger }

fn Watcher.is_ranked(self) -> Bool { @app.findings == rank(@ledger(), @app.span) }

test "each line counts once, even if the disk fails while the log is read and rotated" {
  io.save("log", "0 alloc 1 1 a\n1 alloc 2 20 a\n".repeat(5000))
  var watcher = Watcher.open(["log"])
  simulate(() => watcher.read())
  expect watcher.is_ranked()

  io.rename("log", "log.1")
  io.save("log", "2 alloc 3 300 a\n")
  simulate(() => watcher.read())
  expect watcher.is_ranked()

  watcher.read()
  expect watcher.app.reading == :caught_up and watcher.app.replay.skipped is none
  expect watcher.ledger().bytes == 321 and watcher.ledger().missed_releases == 9998
  expect watcher.app.findings.map(finding => finding.evidence.bytes) == [321]
}

test "a long log is read in turns, with the share read after each, and a table after the first" {
  run_as_written()
  line = "0 alloc 1 1 {"a".repeat(1011)}\n"
  io.save("log", line.repeat(10 * 1024))
  var watcher = Watcher.open(["log"])
  watcher.read()
  expect watcher.app.reading == :behind(0.8) and watcher.ledger().missed_releases == 8 * 1024 - 1
  expect watcher.app.findings.size == 1

  watcher.read()
  expect watcher.app.reading == :caught_up and watcher.ledger().missed_releases == 10 * 1024 - 1
}

test "a log of stacks is read in shorter turns" {
  run_as_written()
  io.save("log", "0 alloc 1 1 {"a".repeat(1011)}\n".repeat(4 * 1024))
  var watcher = Watcher.open(["log"], stacks: Stacks {})
  watcher.read()
  expect watcher.app.reading == :behind(0.5)
}

test "half a line at the end of a rotated log is reported, and isn't joined to the next" {
  run_as_written()
  io.save("log", "0 alloc 1 5")
  var watcher = Watcher.open(["log"])
  io.rename("log", "log.1")
  io.save("log", "1 alloc 2 7 a\n")
  watcher.read()
  expect watcher.app.replay.skipped?.problem == :cut_off and watcher.ledger().bytes == 7
}

test "no line is lost when the log is emptied under a writer that keeps its position" {
  run_as_written()
  first = "0 alloc 1 5 a\n"
  io.save("log", first)
  var watcher = Watcher.open(["log"])
  watcher.read()

  writer = io.open_to_write("log")
  writer.resize(0)
  writer.write_at(first.size, "1 free 1 a\n")
  watcher.read()
  expect watcher.app.replay.skipped is none and watcher.ledger().bytes == 0
}

// A writer that appends goes back to the start of a file that was emptied. Any other carries on
// from where it was, and leaves a hole.
type Upkeep = nothing | rename | empty(writer_appends: Bool)

test "each line counts once, however the log is rotated or emptied" (upkeeps: List<Upkeep>) {
  run_as_written()
  io.save("log", "")
  var watcher = Watcher.open(["log"]), position = 0
  for nth, upkeep in upkeeps.first_items(20) {
    match upkeep {
      :nothing => {}
      :rename => {
        io.rename("log", "log.1")
        position = 0
      }
      :empty(writer_appends) => {
        io.open_to_write("log").resize(0)
        if writer_appends { position = 0 }
      }
    }

    line = "{nth} alloc {nth + 1} 1 a\n"
    io.open_to_write("log").write_at(position, line)
    position += line.size
    watcher.read()
    expect watcher.app.replay.skipped is none and watcher.ledger().missed_releases == 0
    expect watcher.ledger().bytes == nth + 1
  }
}

test "a row has its whole history when it's opened, though its log has gone" {
  run_as_written()
  io.save("log", service_log())
  var watcher = Watcher.open(["log"], 30 * second, Stacks {})
  watcher.read()
  io.remove("log")
  io.save("log", "259201 alloc 3 8 main;load;strdup\n")
  watcher.read()

  watcher.app.open_row()
  audit = watcher.app.findings[0]
  expect watcher.app.row_label(audit) == "audit" and audit.verdict == :leak
  expect audit.evidence.bytes == 4_320_000 and (audit.growth * 36.0).round() == 600.0
  expect watcher.app.findings.sum(finding => finding.evidence.bytes) == 9_320_008
}

test "the share that's been read is that of the log that's being read" {
  run_as_written()
  line = "0 alloc 1 1 {"a".repeat(1011)}\n"
  io.save("older", line.repeat(10 * 1024))
  io.save("log", line.repeat(94 * 128))
  var watcher = Watcher.open(["older", "log"])
  watcher.read()
  expect watcher.app.log_name() == "older" and watcher.app.reading == :behind(0.8)

  // Of this turn's 64 steps, 16 finish the older log and one goes on to the next.
  watcher.read()
  expect watcher.app.log_name() == "log" and watcher.app.reading == :behind(0.5)

  watcher.read()
  expect watcher.app.log_name() == "log" and watcher.app.reading == :caught_up
}

test "each line of several logs counts once, even if the disk fails between them" {
  io.save("one", "0 alloc 1 1 a\n1 alloc 2 20 a\n".repeat(5000))
  io.save("two", "")
  io.save("three", "2 alloc 3 300 a\n3 alloc 4 4")
  io.save("four", "4 free 1 a\n")
  var watcher = Watcher.open(["one", "two", "three", "four"])
  simulate(() => watcher.read())
  expect watcher.is_ranked()

  watcher.read()
  expect watcher.app.reading == :caught_up and watcher.app.log_name() == "four"
  expect watcher.app.replay.skipped
    == Skipped { count: 1, log_index: 2, line_number: 2, problem: :cut_off }
  expect watcher.ledger().bytes == 320 and watcher.ledger().missed_releases == 9998
}

// The writer adds part of a line, or finishes its line and goes on to the next log. If it's
// `unannounced`, that log's empty file has been replaced since it was opened.
type Move = write(u8) | next_log(unannounced: Bool) | look
type Moves = List<Move> where it.size <= 40

test "each line counts once, whichever of the logs its writer has got to" (moves: Moves) {
  run_as_written()
  names: List<Text> = ["3", "2", "1", "0"]
  for name in names { io.save("./{name}", "") }
  var watcher = Watcher.open(names)
  watcher.read()

  // While they're all empty, the header names the last.
  var writing = 0, latest_written = 3, lines_begun = 0, rest = ""
  for move in moves + [:look] {
    match move {
      :write(count) => {
        if rest.is_empty() {
          lines_begun += 1
          rest = "{lines_begun} alloc {lines_begun} 1 a\n"
        }

        size = min(1 + count % 20, rest.size)
        io.open_to_write("./{names[writing]}").add(rest[..size])
        (rest, latest_written) = (copy rest[size..], writing)
      }
      :next_log(unannounced) => if writing < 3 {
        io.open_to_write("./{names[writing]}").add(rest)
        (writing, rest) = (writing + 1, "")
        if unannounced { io.save("./{names[writing]}", "") }
      }
      :look => {
        watcher.read()
        expect watcher.ledger().bytes == lines_begun - if rest.is_empty() { 0 } else { 1 }
        expect watcher.app.replay.skipped is none and watcher.ledger().missed_releases == 0
        expect watcher.app.reading == :caught_up and watcher.app.log_name() == names[latest_written]
      }
    }
  }
}

// How a fresh copy arrives. One that's written in place is seen as each of its pieces comes.
type Fetch = renamed | over_the_old(pieces: Pieces) | after_removing(pieces: Pieces)
type Pieces = Int where 1 <= it <= 4
type Fetches = List<Fetch> where it.size <= 5

fn fetch_log(fetch: Fetch, contents: [u8], look: fn()) {
  pieces = match fetch {
    :renamed => {
      io.save("log", contents)
      return
    }
    :over_the_old(count) => count
    :after_removing(count) => {
      io.remove("log")
      count
    }
  }

  file = io.open_to_write("log")
  file.resize(0)
  for nth in 0..pieces {
    look()
    file.add(contents[contents.size * nth / pieces..contents.size * (nth + 1) / pieces])
  }
}

// Each copy has all of the one before, and may end partway through a line.
test "each line counts once, however often and in whatever way its log is fetched again" (
  fetches: Fetches,
  seed: u32,
) {
  run_as_written()
  var rng = random.new(seed), size = 0
  whole = List.filled_by(600, nth => "{nth} alloc {nth + 1} 1 {"a".repeat(1000)}\n").join("")
  names: List<Text> = if rng.chance(0.5) { ["log"] } else { ["log", "later"] }
  for name in names { io.save("./{name}", "") }
  var watcher = Watcher.open(names)
  watcher.catch_up()
  for fetch in fetches {
    size = min(size + rng.below(1 << rng.between(1, 19)), whole.size)
    fetch_log(fetch, whole.bytes[..size], () => watcher.catch_up())
    watcher.catch_up()
    expect watcher.ledger().bytes == whole.bytes[..size].count(byte => byte == '\n')
    expect watcher.app.replay.skipped is none and watcher.ledger().missed_releases == 0
  }
}

test "each line counts once, even if the disk fails while a fresh copy is compared" {
  log = "0 alloc 1 1 a\n1 alloc 2 20 a\n".repeat(5000)
  io.save("log", log)
  var watcher = Watcher.open(["log"])
  watcher.read()

  io.save("log", "{log}2 alloc 3 300 a\n")
  simulate(() => watcher.read())
  watcher.read()
  expect watcher.app.reading == :caught_up and watcher.app.replay.skipped is none
  expect watcher.ledger().bytes == 321 and watcher.ledger().missed_releases == 9998
}
