// Reads the older logs in turn. Then follows the last as it grows, and on into the next file of
// that name when it's rotated.
import io

const chunk_bytes = 1 << 17

// How many of the bytes that were last read are read again, to see that they're still there. The
// size alone would miss a file that was emptied and has since grown past where it was.
const overlap_bytes = 256

pub type Next = bytes(List<u8>) | new_file | next_log | caught_up

pub type Follower {
  last_path: Path,
  file: io.File,
  // The logs that are still to be read, oldest first.
  waiting: List<io.File>,
  at: Size = 0,
  overlap: List<u8> = [],
}

// All the logs are opened now, since a rotation could give their names to other files before their
// turns come.
pub fn Follower.open(paths: [Path]) -> Follower {
  require not paths.is_empty()

  var waiting = paths.map(open_regular_file)
  file = waiting.remove(0)
  Follower { last_path: paths[paths.size - 1], file, waiting }
}

fn open_regular_file(path: Path) -> io.File {
  file = io.open(path)
  if file.stat().kind is not :file { fail file.error(:not_file) }
  file
}

// Nothing is lost if this fails, so it can be called again.
pub fn Follower.next(edit self) -> Next {
  // This is asked before the read, so that the read sees all that was written to the old file.
  has_successor = @waiting.is_empty() and @has_successor()

  var buffer = List.filled(@overlap.size + chunk_bytes, u8(0))
  buffer.truncate(@file.read_at(@at - @overlap.size, edit buffer))
  fresh = buffer.strip_prefix(@overlap) else return @start_over(:new_file)
  if fresh.is_empty() {
    if not @waiting.is_empty() {
      @file = @waiting.remove(0)
      return @start_over(:next_log)
    }

    if not has_successor { return :caught_up }
    @file = open_regular_file(@last_path)
    return @start_over(:new_file)
  }

  @at += fresh.size
  @overlap = copy buffer.last_items(overlap_bytes)
  :bytes(copy fresh)
}

// The share of the file that has been read, from 0 to 1.
pub fn Follower.progress(self) -> F64 {
  size = @file.size()
  if @at >= size { 1.0 } else { F64(@at) / F64(size) }
}

// A writer goes on with a renamed file for a while, so a new one only counts once it has something
// in it.
fn Follower.has_successor(self) -> Bool {
  io.stat(@last_path) is some(named) and named.size > 0 and not named.is_same_file(@file.stat())
}

fn Follower.start_over(edit self, take reason: Next) -> Next {
  (@at, @overlap) = (0, [])
  reason
}
