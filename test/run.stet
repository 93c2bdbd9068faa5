// Types into the built program, PROGRAM, on a terminal of its own, and checks what it draws.
// It follows a log of four days on a real disk, as that grows, is rotated and begins a new run.
// Then it starts again from the older log too.
import exec
import io
import net
import settings
import tasks
import extra/tui

// Plays the program's output on `screen`, which is a terminal emulator, until that shows `text`.
fn wait_for(terminal: net.Conn, edit screen: tui.Pane, text: Str) {
  while not screen.frame(0).text().contains(text) {
    output = tasks.limit_waits(60s, () => terminal.next()) catch _ { none }
    _ = screen.push(output else panic("it didn't show {text}, but {screen.frame(0).text()}"))
  }
}

// Two million lines, which leak 100 bytes a second beside some healthy traffic.
fn write_long_log() {
  io.save_with("log", add => {
    add("1800000000 alloc 1 1000000 load_table\n")
    for second in 1..=4 * 86_400 {
      time = 1_800_000_000 + second
      add("{time} alloc {second}00 100 remember_user\n")
      add("{time}.1 alloc 2 {second} begin_request\n{time}.2 alloc 3 64 parse_request\n")
      add("{time}.3 free 3 finish_request\n{time}.4 free 2 finish_request\n{time}.5 free 2 again\n")
    }
  })
}

// Starts the program, and quits it when `look` has returned.
fn watch<E>(has_older_log: Bool, look: fn(net.Conn, edit tui.Pane) fails E) {
  program = settings.program("PROGRAM") else panic("PROGRAM isn't set")
  options = exec.Start {
    input: :terminal,
    output: :terminal,
    rows: 24,
    columns: 80,
    input_permit: exec.any_input(),
  }

  started = if has_older_log {
    exec.start("{program} log.1 log", options)
  } else {
    exec.start("{program} log", options)
  }

  :started(child) = started else panic("it didn't start")
  terminal = Exec.stream(child, :input) else panic("it has no terminal")
  var screen = tui.Pane.new(80, 24, 0)
  look(terminal, edit screen)
  terminal.add("q".bytes)

  // Read to the end, since it can't end while the terminal's buffer is full.
  while tasks.limit_waits(60s, () => terminal.next()) is not none {}
  if not exec.wait_for_end(child) is :exited(0) { panic("it didn't end cleanly") }
}

fn follow_one_log(terminal: net.Conn, edit screen: tui.Pane) {
  wait_for(terminal, edit screen, "345,600 unmatched releases")
  wait_for(terminal, edit screen, "35,560,000")
  wait_for(terminal, edit screen, "leak     remember_user")

  terminal.add("b".bytes)
  wait_for(terminal, edit screen, "bedrock  remember_user")

  io.append_lines("log", "1800345601 alloc 4 7 appended\n")
  wait_for(terminal, edit screen, "35,560,007")

  io.rename("log", "log.1")
  io.save("log", "1800345602 free 1 rotated\n")
  wait_for(terminal, edit screen, "34,560,007")

  // It's killed mid-line, and the next run has a null, a wrong time and a place in Latin-1.
  io.append_lines("log", "1800345603 alloc 5 64 sess@@start\n1 alloc (nil) 8000000000 failed\n")
  io.append_lines("log", concat(["99999999 alloc 1 4321 caf", [0xe9], "\n"]))
  wait_for(terminal, edit screen, "4.3 kB in 1 block after 0s")
  wait_for(terminal, edit screen, `bedrock  caf\xE9`)
  wait_for(terminal, edit screen, "1 bad line, 1 early line")
}

// The logs are rotated as soon as it has drawn anything, while it's still reading the older one.
fn catch_up_through_a_rotation(terminal: net.Conn, edit screen: tui.Pane) {
  wait_for(terminal, edit screen, "sediment")
  io.rename("log", "log.1")
  io.save("log", "1800345603 alloc 5 20 newest\n")
  wait_for(terminal, edit screen, "34,560,027")
  wait_for(terminal, edit screen, "following log ")
  wait_for(terminal, edit screen, "leak     remember_user")
  wait_for(terminal, edit screen, "345,600 unmatched releases")
}

fn main() {
  write_long_log()
  watch(has_older_log: false, follow_one_log)

  io.save("log", "1800345602 free 1 rotated\n")
  watch(has_older_log: true, catch_up_through_a_rotation)
}
