// Follows a log file as it grows, and on into the next when it's rotated.
import io

const chunk_bytes = 1 << 17

// How many of the bytes that were last read are read again, to see that they're still there. The
// size alone would miss a file that was emptied and has since grown past where it was.
const overlap_bytes = 256

pub type Next = bytes(List<u8>) | new_file | caught_up

pub type Follower { path: Path, file: io.File, at: Size = 0, overlap: List<u8> = [] }

pub fn Follower.open(path: Path) -> Follower { Follower { path, file: open_regular_file(path) } }

fn open_regular_file(path: Path) -> io.File {
  file = io.open(path)
  if file.stat().kind is not :file { fail file.error(:not_file) }
  file
}

// Nothing is lost if this fails, so it can be called again.
pub fn Follower.next(edit self) -> Next {
  // This is asked before the read, so that the read sees all that was written to the old file.
  has_successor = @has_successor()

  var buffer = List.filled(@overlap.size + chunk_bytes, u8(0))
  buffer.truncate(@file.read_at(@at - @overlap.size, edit buffer))
  fresh = buffer.strip_prefix(@overlap) else return @start_over()
  if fresh.is_empty() {
    if not has_successor { return :caught_up }
    @file = open_regular_file(@path)
    return @start_over()
  }

  @at += fresh.size
  @overlap = copy buffer.last_items(overlap_bytes)
  :bytes(copy fresh)
}

// The share of the file that has been read, from 0 to 1.
pub fn Follower.progress(self) -> F64 {
  size = @file.size()
  if @at >= size { 1.0 } else { F64(@at) / F64(size) }
}

// A writer goes on with a renamed file for a while, so a new one only counts once it has something
// in it.
fn Follower.has_successor(self) -> Bool {
  io.stat(@path) is some(named) and named.size > 0 and not named.is_same_file(@file.stat())
}

fn Follower.start_over(edit self) -> Next {
  (@at, @overlap) = (0, [])
  :new_file
}
