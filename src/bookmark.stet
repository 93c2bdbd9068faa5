// Keeps the place in one log, even if its file is emptied or replaced. A file that begins with all
// that has been read is a fresh copy, and is read on from there. Any other is read from its start.
import ./fingerprint { Fingerprint, block_bytes }
import ./logs { Log }

const chunk_bytes = 1 << 17

// How long a file may stand still, short of what has been read, and yet be a copy on its way.
const copy_pause = 1s

pub type Step =
  | bytes(List<u8>)
  // There's more to do at once, though there's nothing new yet.
  | comparing
  // The file isn't a copy, so the next bytes will be its first.
  | started_over
  // It may be a copy that's on its way. If it isn't, what it has so far is still to be read, so it
  // can't be left yet.
  | awaiting_copy
  // The file has nothing that's still to be read.
  | at_end

// How far a file has been found to match what was read before it took the log's place.
data Comparison {
  blocks: Size = 0,
  // Where the file ended when it was last too short, and since when.
  stalled: (Size, MonotonicTime)? = none,
}

pub type Bookmark {
  seen: Fingerprint = Fingerprint.new(),
  // This is none while the file is taken to begin with all that has been seen.
  comparison: Comparison? = none,
}

pub fn Bookmark.new() -> Bookmark { Bookmark {} }

// Nothing changes if this fails.
pub fn Bookmark.step(edit self, log: Log) -> Step {
  if @comparison is some(so_far) { @compare_on(log, so_far) } else { @read_on(log) }
}

// How far into the file the reading, or the comparing, has got.
pub fn Bookmark.position(self) -> Size {
  if @comparison is some(so_far) { so_far.blocks * block_bytes } else { @seen.size }
}

pub fn Bookmark.begin_comparing(edit self) { @comparison = Comparison {} }

fn Bookmark.read_on(edit self, log: Log) -> Step {
  buffer = log.read(@seen.size - @seen.tail.size, @seen.tail.size + chunk_bytes)
  fresh = buffer.strip_prefix(@seen.tail) else {
    @begin_comparing()
    return :comparing
  }

  if fresh.is_empty() { return :at_end }

  @seen.add(fresh)
  :bytes(copy fresh)
}

fn Bookmark.compare_on(edit self, log: Log, so_far: Comparison) -> Step {
  at = so_far.blocks * block_bytes
  block = log.read(at, block_bytes)
  match @seen.compare(so_far.blocks, block) {
    :matches_so_far => @comparison = Comparison { blocks: so_far.blocks + 1 }
    :has_all => @comparison = none
    :differs => return @start_over()
    :ends_early => return @await_copy(so_far, at + block.size)
  }

  :comparing
}

fn Bookmark.await_copy(edit self, so_far: Comparison, file_size: Size) -> Step {
  // An empty file has nothing to lose, and nothing to be told by, so it may stay so for any time.
  if file_size == 0 { return :at_end }

  now = Clock.monotonic()
  since = if so_far.stalled is some((size, time)) and size == file_size { time } else { now }
  if now - since >= copy_pause { return @start_over() }

  @comparison = Comparison { ..so_far, stalled: (file_size, since) }
  :awaiting_copy
}

fn Bookmark.start_over(edit self) -> Step {
  self = Bookmark.new()
  :started_over
}
