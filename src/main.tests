// These tests run the real main on a fake terminal. Time is simulated, so waiting takes no time.
import sockets { FakeSignals }
import system { FakeDisk, FakeEnv, FakeLog, FakeStdin, FakeStdout }
import tasks
import unix { FakeTerminal }

with Env = FakeEnv { vars: Map(), arguments: ["log"] },
  Fs, Disk, FileInfo, FileControl = disk_with_log(),
  Log = FakeLog.new(),
  Signals = FakeSignals.new(),
  Stdin = FakeStdin { input: [], stays_open: true },
  Stdout, Console = FakeStdout.new(),
  Terminal = FakeTerminal.new()

fn disk_with_log() -> FakeDisk {
  var disk = FakeDisk.new()
  disk.files["log"] = copy "0 alloc a 100 first_place\n".bytes
  disk
}

test "q quits, and the terminal is put back" {
  // If the q were lost, the program would rightly keep running.
  run_as_written()
  Stdin.after(2s, "q")
  expect main() == 0 and Terminal.mode is :normal
  expect Stdout.out.contains("first_place")
}

test "Ctrl-C isn't a success" {
  run_as_written()
  Stdin.after(1s, "\x03")
  expect main() == 130
}

test "the terminal is put back after SIGTERM" {
  run_as_written()  // If the signal were lost, the program would rightly keep running.
  Signals.after(1s, :term)
  _ = main()
  expect Terminal.mode is :normal and Signals.exit_signal == :term
}

test "it says so if there's no terminal" {
  Terminal.attached = false
  expect main() == 1 and Log.lines.any(line => line.contains("can't use the terminal"))
}

test "lines that are added later appear" {
  run_as_written()
  Stdin.after(5s, "q")
  (code, _) = tasks.all(main, () => {
    _ = tasks.sleep(2s)
    io.append_lines("log", "1 alloc b 7 second_place\n")
  })

  expect code == 0 and Stdout.out.contains("second_place")
}

test "it says so if the log is missing" {
  Env.arguments = ["elsewhere"]
  expect main() == 1 and Log.lines.any(line => line.contains("no such file"))
}

test "a startup that's out of range is refused" {
  Env.arguments = ["log", "--startup={each("-1s", "300000000h", "9999999999h")}"]
  expect main() == 2
}

test "--startup says what's bedrock" {
  run_as_written()
  io.append_lines("log", "10 alloc b 7 first_place\n")
  (startup, is_bedrock) = each(("0s", false), ("9s", false), ("10s", true))
  Env.arguments = ["log", "--startup={startup}"]
  Stdin.after(1s, "q")
  expect main() == 0 and Stdout.out.contains("taken at startup") == is_bedrock
}

test "the demo needs no log" {
  run_as_written()
  Env.arguments = ["--demo"]
  Stdin.after(1s, "q")
  expect main() == 0 and Stdout.out.contains("open_session")
}

test "the demo has a wrapper if it's run with --stacks" {
  run_as_written()
  Env.arguments = ["--demo", "--stacks"]
  Stdin.after(1s, "q")
  expect main() == 0 and Stdout.out.contains("xmalloc") and not Stdout.out.contains("open_session")
}

test "it takes a log or the demo, and not both" {
  Env.arguments = if each(true, false) { [] } else { ["--demo", "log"] }
  expect main() == 2 and Log.lines.any(line => line.contains("either a LOG or --demo"))
}

test "--stacks lists innermost frames, and each --skip drops some" {
  run_as_written()
  io.save("log", "0 alloc a 100 outer;kept;my_new;xmalloc\n")
  Env.arguments = ["log", "--stacks", "--skip", "xm", "--skip", "my_"]
  Stdin.after(1s, "q")
  expect main() == 0 and Stdout.out.contains("kept")
  for frame in ["outer", "my_new", "xmalloc"] { expect not Stdout.out.contains(frame) }
}

test "--skip needs --stacks, and some text" {
  Env.arguments = if each(true, false) {
    ["log", "--skip", "str"]
  } else {
    ["log", "--stacks", "--skip", ""]
  }

  expect main() == 2 and Log.lines.any(line => line.contains("--skip"))
}
