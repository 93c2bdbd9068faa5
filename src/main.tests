// These tests run the real main on a fake terminal. Time is simulated, so waiting takes no time.
import file_details
import sockets { FakeSignals }
import system { FakeDisk, FakeEnv, FakeLog, FakeStdin, FakeStdout }
import tasks
import unix { FakeTerminal }
import extra/tui
import ./screens { right, rows_in, words_of }

with Env = FakeEnv { vars: Map(), arguments: ["log"] },
  Fs, Disk, FileInfo, FileControl = disk_with_log(),
  Log = FakeLog.new(),
  Signals = FakeSignals.new(),
  Stdin = FakeStdin { input: [], stays_open: true },
  Stdout, Console = FakeStdout.new(),
  Terminal = FakeTerminal.new()

fn disk_with_log() -> FakeDisk {
  var disk = FakeDisk.new()
  disk.files["log"] = copy "0 alloc a 100 first_place\n".bytes
  disk
}

test "q quits, and the terminal is put back" {
  // If the q were lost, the program would rightly keep running.
  run_as_written()
  Stdin.after(2s, "q")
  expect main() == 0 and Terminal.mode is :normal
  expect Stdout.out.contains("first_place")
}

test "Ctrl-C isn't a success" {
  run_as_written()
  Stdin.after(1s, "\x03")
  expect main() == 130
}

test "the terminal is put back after SIGTERM" {
  run_as_written()  // If the signal were lost, the program would rightly keep running.
  Signals.after(1s, :term)
  _ = main()
  expect Terminal.mode is :normal and Signals.exit_signal == :term
}

test "it says so if there's no terminal" {
  Terminal.attached = false
  expect main() == 1 and Log.lines.any(line => line.contains("can't use the terminal"))
}

test "lines that are added later appear" {
  run_as_written()
  Stdin.after(5s, "q")
  (code, _) = tasks.all(main, () => {
    _ = tasks.sleep(2s)
    io.append_lines("log", "1 alloc b 7 second_place\n")
  })

  expect code == 0 and Stdout.out.contains("second_place")
}

test "it says so if the log is missing" {
  Env.arguments = ["elsewhere"]
  expect main() == 1 and Log.lines.any(line => line.contains("no such file"))
}

test "a startup that's out of range is refused" {
  Env.arguments = ["log", "--startup={each("-1s", "300000000h", "9999999999h")}"]
  expect main() == 2
}

test "--startup says what's bedrock" {
  run_as_written()
  io.append_lines("log", "10 alloc b 7 first_place\n")
  (startup, is_bedrock) = each(("0s", false), ("9s", false), ("10s", true))
  Env.arguments = ["log", "--startup={startup}"]
  Stdin.after(1s, "q")
  expect main() == 0 and Stdout.out.contains("taken at startup") == is_bedrock
}

test "the demo needs no log" {
  run_as_written()
  Env.arguments = ["--demo"]
  Stdin.after(1s, "q")
  expect main() == 0 and Stdout.out.contains("open_session")
}

test "the demo has a wrapper if it's run with --stacks" {
  run_as_written()
  Env.arguments = ["--demo", "--stacks"]
  Stdin.after(1s, "q")
  expect main() == 0 and Stdout.out.contains("xmalloc") and not Stdout.out.contains("open_session")
}

test "it takes a log or the demo, and not both" {
  Env.arguments = if each(true, false) { [] } else { ["--demo", "log"] }
  expect main() == 2 and Log.lines.any(line => line.contains("either a LOG or --demo"))
}

test "--stacks lists innermost frames, and each --skip drops some" {
  run_as_written()
  io.save("log", "0 alloc a 100 outer;kept;my_new;xmalloc\n")
  Env.arguments = ["log", "--stacks", "--skip", "xm", "--skip", "my_"]
  Stdin.after(1s, "q")
  expect main() == 0 and Stdout.out.contains("kept")
  for frame in ["outer", "my_new", "xmalloc"] { expect not Stdout.out.contains(frame) }
}

test "a text to skip may begin with a dash" {
  io.save("log", "1 alloc 0x1 10 main;load;-wrap\n")
  watch("--stacks --skip=-wr log", () => { expect rows_in(screen()) == ["bedrock load 10 B"] })
}

test "--skip needs --stacks, and some text" {
  Env.arguments = if each(true, false) {
    ["log", "--skip", "str"]
  } else {
    ["log", "--stacks", "--skip", ""]
  }

  expect main() == 2 and Log.lines.any(line => line.contains("--skip"))
}

// Runs the program while `look` does, and then quits.
fn watch(arguments: Str, look: fn()) {
  run_as_written()
  Env.arguments = arguments.words().map(word => copy word)
  (code, _) = tasks.all(main, () => {
    look()
    Stdin.after(0s, "q")
  })

  expect code == 0
}

// What's on the terminal a second from now, with one blank between the words of each line.
fn screen() -> Text {
  _ = tasks.sleep(1s)
  var pane = tui.Pane.new(80, 24, 0)
  _ = pane.push(Stdout.out)
  pane.frame(0).text().lines().map(line => "{words_of(line)}\n").join("")
}

fn screen_after(keys: Str) -> Text {
  Stdin.after(0s, keys)
  screen()
}

// Three days of a service, a day to a file. `audit` leaks, and a session lasts just over an hour.
fn save_three_days() {
  var logs: List<Text> = ["0 start\n1 alloc 1 5000000 load\n", "", ""]
  for time in 60..=259_200 by 30 {
    edit log = logs[(time - 1) / 86_400]
    if time % 60 == 0 {
      log.add("{time} alloc {time}a 1000 audit\n{time} alloc {time}b 500 session\n")
    } else if time > 3630 {
      log.add("{time} free {time - 3630}b session\n")
    }
  }

  for day, name in ["a.log.2", "a.log.1", "a.log"] { io.save("./{name}", logs[day]) }
}

test "memory from the older logs keeps its age and place, and the latest with lines is followed" {
  save_three_days()
  watch("a.log.2 a.log.1 a.log", () => {
    shown = screen()
    expect shown.starts_with("sediment following a.log 9.4 MB in 4,382 blocks after 3d\n")
    expect rows_in(shown) == ["leak audit 4.3 MB", "healthy session 30.5 kB", "bedrock load 5.0 MB"]
    for text in ["+60.0 kB/h", "total 9,350,500\n", "bedrock 5,000,000\n", "No unmatched"] {
      expect shown.contains(text)
    }

    io.append_lines("a.log", "259260 alloc c 1000 audit\n")
    expect screen().contains("total 9,351,500\n")

    io.remove("a.log")
    io.save("a.log", "259320 alloc d 1000 audit\n")
    expect screen().contains("total 9,352,500\n") and screen().contains("following a.log ")
  })
}

test "an older log is followed while the later one is empty" {
  save_three_days()
  third_day = io.read("a.log")
  io.save("a.log", "")
  io.open_to_write("a.log.1").add(third_day[..10])
  watch("a.log.2 a.log.1 a.log", () => {
    expect screen().contains("following a.log.1 7.9 MB")

    io.open_to_write("a.log.1").add(third_day[10..])
    for text in ["following a.log.1 ", "total 9,350,500\n", "\nNo unmatched releases\n"] {
      expect screen().contains(text)
    }

    io.append_lines("a.log", "259260 alloc c 1000 audit\n")
    expect screen().contains("following a.log ") and screen().contains("total 9,351,500\n")
  })
}

test "a fresh copy of the last log is read on from where the old one ended" {
  save_three_days()
  watch("a.log.2 a.log.1 a.log", () => {
    expect screen().contains("total 9,350,500\n")

    io.save("fetched", concat([io.read("a.log"), "259260 alloc c 1000 audit\n"]))
    io.rename("fetched", "a.log")
    for text in ["total 9,351,500\n", "\nleak audit ", "\nNo unmatched releases\n"] {
      expect screen().contains(text)
    }

    io.save("fetched", "259320 alloc d 1000 audit\n")
    io.rename("fetched", "a.log")
    expect screen().contains("total 9,352,500\n")
  })
}

test "the last log alone has only its own day" {
  save_three_days()
  watch("a.log", () => {
    expect screen().contains("total 1,470,500\n") and screen().contains("\n61 unmatched releases\n")
  })
}

test "logs are read in the order given, whatever their times" {
  io.save("x", "10 alloc 0x1 100 p\n")
  io.save("y", "20 free 0x1 q\n")
  (logs, total, trouble) =
    each(("x y", 0, "No unmatched releases"), ("y x", 100, "1 unmatched release, 1 late line"))
  watch(logs, () => {
    expect screen().contains("total {total}\n") and screen().contains("\n{trouble}\n")
  })
}

test "a new run in one log goes on past an empty one" {
  io.save("one", "1 alloc 0x1 100 old\n")
  io.save("two", "2 alloc 0x2 200 old\n@@start\n5 alloc 0x3 7 new\n")
  io.save("three", "")
  io.save("four", "6 alloc 0x4 8 new\n")
  watch("one two three four", () => {
    expect rows_in(screen()) == ["bedrock new 15 B"]
    expect screen().contains("following four 15 B in 2 blocks after 1s\n")
  })
}

test "a bad line's log is named as it was given, if there are several" {
  io.save("one", "1 alloc 0x1 10 p\n2 alloc 0x2 10 p\n")
  io.save("two", "3 alloc 0x3 10 p\nnonsense\n")
  io.save("three", "4 alloc 0x4 10 p\n")
  (logs, total, line) = each(
    ("one two three", 40, "line 2 of two"),
    ("one ./two", 30, "line 2 of ./two"),
    ("two", 10, "line 2"),
  )

  watch(logs, () => {
    expect screen().contains("total {total}\n") and screen().contains("\n1 bad line\n")
    expect screen_after("u")
      .replace("\n", " ")
      .contains("The latest bad line was {line}: it doesn't begin with a time in seconds.")
  })
}

test "a bad line in a file that has replaced the last log is counted from that file's start" {
  io.save("older", "0 alloc b 1 p\n")
  watch("older log", () => {
    expect screen().contains("total 101\n")
    io.rename("log", "older")
    io.save("log", "nonsense\n")
    expect screen_after("u").contains("line 1 of log:")
  })
}

test "half a line in a log that's emptied is reported once the log has something else in it" {
  io.save("log", "1 alloc 0x1 10 p\n2 alloc 0x2 5")
  watch("log", () => {
    expect screen().contains("total 10\n")

    io.open_to_write("log").resize(0)
    _ = tasks.sleep(1s)
    emptied = screen()
    expect emptied.contains("total 10\n") and not emptied.contains("bad line")

    io.append_lines("log", "3 alloc 0x3 7 p\n")
    expect screen().contains("total 17\n") and screen().contains("\n1 bad line\n")
    expect screen_after("u")
      .contains("The latest bad line was line 2: its file ended before it did.")
  })
}

test "stacks from several logs share a row" {
  io.save("one", "1 alloc 0x1 10 a;f\n")
  io.save("two", "2 alloc 0x2 20 b;f\n")
  watch("--stacks one two", () => {
    expect rows_in(screen()) == ["bedrock f 30 B"]
    expect rows_in(screen_after(right)) == ["bedrock b 20 B", "bedrock a 10 B"]
  })
}

test "the first log that can't be used is named" {
  run_as_written()
  for name in ["one", "two", "secret"] { io.save("./{name}", "") }
  io.make_folders("dir")
  Fs.denied = ["secret"]
  (logs, first) = each(
    ("one gone lost two", "gone"),
    ("dir two", "dir"),
    ("one secret gone", "secret"),
    ("one dir gone", "dir"),
    ("one two lost", "lost"),
  )

  Env.arguments = logs.words().map(word => copy word)
  expect main() == 1 and Log.lines.size == 1 and Log.lines[0].contains("\"{first}\": ")
}

fn save_one_log_under_many_names() {
  run_as_written()
  for name in ["one", "twin"] { io.save("./{name}", "1 alloc 0x1 10 p\n") }
  io.save("two", "")
  file_details.make_symlink("one", "link")
  file_details.make_hard_link("one", "hard")
}

test "a file that's given twice is refused, under the later of its names" {
  save_one_log_under_many_names()
  (logs, later) = each(
    ("one one", "one"),
    ("one two link", "link"),
    ("one hard", "hard"),
    ("two hard link ./one", "link"),
    ("two ./two gone", "./two"),
  )

  Env.arguments = logs.words().map(word => copy word)
  Stdin.after(1s, "q")
  expect main() == 1
  expect Log.lines == ["sediment: \"{later}\": it's the same file as an earlier log"]
}

test "a copy of a log is another file" {
  save_one_log_under_many_names()
  watch("one twin", () => {
    expect screen().contains("total 10\n") and screen().contains("\n1 missed release\n")
  })
}

test "the demo takes no logs, however many" {
  Env.arguments = ["--demo", "log", "log"]
  expect main() == 2 and Log.lines.any(line => line.contains("either a LOG or --demo"))
}
