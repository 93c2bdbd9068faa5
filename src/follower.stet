// Reads the logs in turn, up to the latest that has anything in it. Then follows that as it grows,
// and on into the next file of its name when it's rotated.
import io
import system

const chunk_bytes = 1 << 17

// How many of the bytes that were last read are read again, to see that they're still there. The
// size alone would miss a file that was emptied and has since grown past where it was.
const overlap_bytes = 256

pub type Next = bytes(List<u8>) | new_file | next_log | caught_up

// `opened` tells which file it is, whatever becomes of its name.
type Log { path: Path, file: io.File, opened: io.Stat }

fn Log.open(path: Path) -> Log {
  file = io.open(path)
  opened = file.stat()
  if opened.kind is not :file { fail file.error(:not_file) }
  Log { path, file, opened }
}

pub data GivenTwice { name: Text }

GivenTwice is Shown {
  fn text(self) -> LogLine {
    "\"{system.unquoted_line(@name)}\": it's the same file as an earlier log"
  }
}

pub type Follower {
  log: Log,
  // The logs that are still to be read, oldest first.
  waiting: List<Log>,
  at: Size = 0,
  overlap: List<u8> = [],
  has_caught_up: Bool = false,
}

// All the logs are opened now, since a rotation could give their names to other files before their
// turns come.
pub fn Follower.open(paths: [Path]) -> Follower {
  require not paths.is_empty()

  var waiting = List<Log>()
  for path in paths {
    later = Log.open(path)
    if waiting.any(earlier => earlier.opened.is_same_file(later.opened)) {
      fail GivenTwice { name: later.file.name }
    }

    waiting.push(later)
  }

  log = waiting.remove(0)
  Follower { log, waiting }
}

// Nothing is lost if this fails, so it can be called again.
pub fn Follower.next(edit self) -> Next {
  // These are asked before the read, so that the read sees all that was written to the old file.
  // While the older logs are being caught up with, their names may pass to files of any age.
  has_successor = (@waiting.is_empty() or @has_caught_up) and @is_replaced(@log)
  has_later_lines = @waiting.any(later => later.file.size() > 0 or @is_replaced(later))

  var buffer = List.filled(@overlap.size + chunk_bytes, u8(0))
  buffer.truncate(@log.file.read_at(@at - @overlap.size, edit buffer))
  fresh = buffer.strip_prefix(@overlap) else return @start_over(:new_file)
  if fresh.is_empty() {
    if has_successor {
      @log = Log.open(@log.path)
      return @start_over(:new_file)
    }

    if has_later_lines {
      @log = @waiting.remove(0)
      return @start_over(:next_log)
    }

    @has_caught_up = true
    return :caught_up
  }

  @at += fresh.size
  @overlap = copy buffer.last_items(overlap_bytes)
  :bytes(copy fresh)
}

// The share of the file that has been read, from 0 to 1.
pub fn Follower.progress(self) -> F64 {
  size = @log.file.size()
  if @at >= size { 1.0 } else { F64(@at) / F64(size) }
}

// A writer goes on with a renamed file for a while, so a new one only counts once it has something
// in it. A rotation can also give the name to another of the logs, which has its own turn.
fn Follower.is_replaced(self, log: Log) -> Bool {
  io.stat(log.path) is some(named)
    and named.size > 0
    and not named.is_same_file(@log.opened)
    and not @waiting.any(later => named.is_same_file(later.opened))
}

fn Follower.start_over(edit self, take reason: Next) -> Next {
  (@at, @overlap) = (0, [])
  reason
}
