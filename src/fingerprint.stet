// Remembers enough of the bytes that have been read to tell whether a file still begins with them.
//
// There's a quick check and a full one. Each read goes back over the `tail`, and while that's still
// there, the file is taken to be unchanged. If it's gone, or the log is now another file, the file
// is compared from its start with the `hashes`. A hash can't judge part of a block, so
// `first_block` lets a file that has only just been begun be told at once from a copy that's on its
// way.
import xxh

// Bytes are hashed in blocks, so that a file that differs is told at once, however long the log.
pub const block_bytes = 1 << 17

// The size alone would miss a file that was emptied and has since grown past where it was.
const tail_bytes = 256

pub type Fingerprint {
  pub readonly size: Size = 0,
  // The last of the bytes, and the first block of them, as they were.
  pub readonly tail: List<u8> = [],
  first_block: List<u8> = [],
  // The hash of each whole block, and that of the bytes after those.
  hashes: List<u64> = [],
  rest: xxh.Xxh64 = xxh.Xxh64.new(),
}

pub fn Fingerprint.new() -> Fingerprint { Fingerprint {} }

pub fn Fingerprint.add(edit self, bytes: [u8]) {
  @first_block.extend(bytes.first_items(block_bytes - @first_block.size))
  @tail.extend(bytes.last_items(tail_bytes))
  @tail = copy @tail.last_items(tail_bytes)

  var left = bytes
  while not left.is_empty() {
    piece = left.first_items(block_bytes - @size % block_bytes)
    left = left[piece.size..]
    @rest.add(piece)
    @size += piece.size
    if @size % block_bytes == 0 { @hashes.push(replace(edit @rest, xxh.Xxh64.new()).digest()) }
  }
}

// A file that `ends_early` is too short to have all the bytes, but may have them once it has grown.
pub type Likeness = differs | ends_early | matches_so_far | has_all

// `block` is the nth block of a file whose earlier ones have matched, or all that it has of that.
pub fn Fingerprint.compare(self, nth: Size, block: [u8]) -> Likeness {
  require nth <= @hashes.size

  size = min(@size - nth * block_bytes, block_bytes)
  if block.size < size {
    return if nth > 0 or @first_block.starts_with(block) { :ends_early } else { :differs }
  }

  hash = xxh.xxh64(block[..size])
  if nth < @hashes.size {
    if hash == @hashes[nth] { :matches_so_far } else { :differs }
  } else {
    if hash == @rest.digest() { :has_all } else { :differs }
  }
}
