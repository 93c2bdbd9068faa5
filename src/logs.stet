// The open logs, and which file is to be read when the current one has ended.
import io
import system

// `opened` tells which file it is, whatever becomes of its name.
pub type Log { path: Path, file: io.File, opened: io.Stat }

fn Log.open(path: Path) -> Log {
  file = io.open(path)
  opened = file.stat()
  if opened.kind is not :file { fail file.error(:not_file) }
  Log { path, file, opened }
}

pub fn Log.size(self) -> Size { @file.size() }

// Returns fewer bytes only at the end of the file.
pub fn Log.read(self, at: Size, size: Size) -> List<u8> {
  var buffer = List.filled(size, u8(0))
  buffer.truncate(@file.read_at(at, edit buffer))
  buffer
}

pub data GivenTwice { name: Text }

GivenTwice is Shown {
  fn text(self) -> LogLine {
    "\"{system.unquoted_line(@name)}\": it's the same file as an earlier log"
  }
}

pub type Logs {
  // The one that's being read, and then those that are still to be, oldest first.
  unfinished: List<Log>,
  // The reading has once come to the end of all that there was.
  has_caught_up: Bool = false,
}

// All the logs are opened now, since a rotation could give their names to other files before their
// turns come.
pub fn Logs.open(paths: [Path]) -> Logs {
  require not paths.is_empty()

  var unfinished = List<Log>()
  for path in paths {
    later = Log.open(path)
    if unfinished.any(earlier => earlier.opened.is_same_file(later.opened)) {
      fail GivenTwice { name: later.file.name }
    }

    unfinished.push(later)
  }

  Logs { unfinished }
}

pub fn Logs.current(self) -> read Log { @unfinished[0] }

// What comes after the current file: a `replacement` that has taken its name, or the `next_log`.
pub type Successor = replacement | next_log

// Returns none while the writer may still be at the current file.
pub fn Logs.successor(self) -> Successor? {
  later = @unfinished[1..]

  // While the older logs are being caught up with, their names may pass to files of any age.
  is_followed = later.is_empty() or @has_caught_up
  is_replaced = is_followed and @has_new_file_at(@current().path)
  has_later_lines = later.any(log => log.size() > 0 or @has_new_file_at(log.path))
  if is_replaced { :replacement } else if has_later_lines { :next_log } else { none }
}

// A writer goes on with a renamed file for a while, so a new one only counts once it has something
// in it. A rotation can also give the name to any of the open logs, which has its own turn.
fn Logs.has_new_file_at(self, path: Path) -> Bool {
  io.stat(path) is some(named)
    and named.size > 0
    and not @unfinished.any(log => named.is_same_file(log.opened))
}

// The current file has been read to its end. It's left for its successor, if it has one.
pub fn Logs.reach_end(edit self, successor: Successor?) {
  match successor {
    some(:replacement) => @unfinished[0] = Log.open(@current().path)
    some(:next_log) => _ = @unfinished.remove(0)
    none => @has_caught_up = true
  }
}
