// Reads the logs in turn, up to the latest that has anything in it. Then follows that as it grows,
// and on into the next file of its name when it's rotated. If that file begins with all that has
// been read, it's a fresh copy, and is read on from there.
import io
import system
import ./fingerprint { Fingerprint, block_bytes }

const chunk_bytes = 1 << 17

// How long a file may stand still, short of what has been read, and yet be a copy on its way.
const copy_pause = 1s

pub type Next = bytes(List<u8>) | comparing | new_file | next_log | caught_up

// `opened` tells which file it is, whatever becomes of its name.
type Log { path: Path, file: io.File, opened: io.Stat }

fn Log.open(path: Path) -> Log {
  file = io.open(path)
  opened = file.stat()
  if opened.kind is not :file { fail file.error(:not_file) }
  Log { path, file, opened }
}

// Returns fewer bytes only at the end of the file.
fn Log.read(self, at: Size, size: Size) -> List<u8> {
  var buffer = List.filled(size, u8(0))
  buffer.truncate(@file.read_at(at, edit buffer))
  buffer
}

pub data GivenTwice { name: Text }

GivenTwice is Shown {
  fn text(self) -> LogLine {
    "\"{system.unquoted_line(@name)}\": it's the same file as an earlier log"
  }
}

// How far a file has been found to match what was read before it took the log's place.
data Comparison {
  blocks: Size = 0,
  // Where the file ended when it was last too short, and since when.
  stalled: (Size, MonotonicTime)? = none,
}

pub type Follower {
  log: Log,
  // The logs that are still to be read, oldest first.
  waiting: List<Log>,
  seen: Fingerprint = Fingerprint.new(),
  comparison: Comparison? = none,
  has_caught_up: Bool = false,
}

// All the logs are opened now, since a rotation could give their names to other files before their
// turns come.
pub fn Follower.open(paths: [Path]) -> Follower {
  require not paths.is_empty()

  var waiting = List<Log>()
  for path in paths {
    later = Log.open(path)
    if waiting.any(earlier => earlier.opened.is_same_file(later.opened)) {
      fail GivenTwice { name: later.file.name }
    }

    waiting.push(later)
  }

  log = waiting.remove(0)
  Follower { log, waiting }
}

// Nothing is lost if this fails, so it can be called again.
pub fn Follower.next(edit self) -> Next {
  // These are asked before the read, so that the read sees all that was written to the old file.
  // While the older logs are being caught up with, their names may pass to files of any age.
  has_successor = (@waiting.is_empty() or @has_caught_up) and @is_replaced(@log)
  has_later_lines = @waiting.any(later => later.file.size() > 0 or @is_replaced(later))

  step = if @comparison is some(so_far) { @compare_on(so_far) } else { @read_on() }
  if step is some(next) { return next }

  if has_successor {
    @log = Log.open(@log.path)
    return @begin_comparing()
  }

  if has_later_lines {
    @log = @waiting.remove(0)
    return @start_over(:next_log)
  }

  @has_caught_up = true
  :caught_up
}

// Returns none at the end of the file.
fn Follower.read_on(edit self) -> Next? {
  buffer = @log.read(@seen.size - @seen.tail.size, @seen.tail.size + chunk_bytes)
  fresh = buffer.strip_prefix(@seen.tail) else return @begin_comparing()
  if fresh.is_empty() { return none }

  @seen.add(fresh)
  :bytes(copy fresh)
}

fn Follower.begin_comparing(edit self) -> Next {
  @comparison = Comparison {}
  :comparing
}

// Returns none while the file is empty, since there's nothing to tell it by.
fn Follower.compare_on(edit self, so_far: Comparison) -> Next? {
  at = so_far.blocks * block_bytes
  block = @log.read(at, block_bytes)
  match @seen.compare(so_far.blocks, block) {
    :differs => return @start_over(:new_file)
    :matches_so_far => @comparison = Comparison { blocks: so_far.blocks + 1 }
    :has_all => @comparison = none
    :ends_early => {
      end = at + block.size
      if end == 0 { return none }

      now = Clock.monotonic()
      since = if so_far.stalled is some((size, time)) and size == end { time } else { now }
      if now - since >= copy_pause { return @start_over(:new_file) }
      @comparison = Comparison { ..so_far, stalled: (end, since) }
      return :caught_up
    }
  }

  :comparing
}

// The share of the file that has been read, from 0 to 1.
pub fn Follower.progress(self) -> F64 {
  at = if @comparison is some(so_far) { so_far.blocks * block_bytes } else { @seen.size }
  size = @log.file.size()
  if at >= size { 1.0 } else { F64(at) / F64(size) }
}

// A writer goes on with a renamed file for a while, so a new one only counts once it has something
// in it. A rotation can also give the name to another of the logs, which has its own turn.
fn Follower.is_replaced(self, log: Log) -> Bool {
  io.stat(log.path) is some(named)
    and named.size > 0
    and not named.is_same_file(@log.opened)
    and not @waiting.any(later => named.is_same_file(later.opened))
}

fn Follower.start_over(edit self, take reason: Next) -> Next {
  (@seen, @comparison) = (Fingerprint.new(), none)
  reason
}
