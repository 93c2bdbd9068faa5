// Remembers enough of the bytes that have been read to tell whether a file begins with them.
import xxh

// Bytes are hashed in blocks, so that a file that differs is told at once, however long the log.
pub const block_bytes = 1 << 17

pub type Fingerprint {
  pub readonly size: Size = 0,
  // The hash of each whole block, and that of the bytes after those.
  hashes: List<u64> = [],
  rest: xxh.Xxh64 = xxh.Xxh64.new(),
  // This is kept as it was, since a file that has only just been begun has no whole block.
  first_block: List<u8> = [],
}

pub fn Fingerprint.new() -> Fingerprint { Fingerprint {} }

pub fn Fingerprint.add(edit self, bytes: [u8]) {
  @first_block.extend(bytes.first_items(block_bytes - @first_block.size))

  var left = bytes
  while not left.is_empty() {
    piece = left.first_items(block_bytes - @size % block_bytes)
    left = left[piece.size..]
    @rest.add(piece)
    @size += piece.size
    if @size % block_bytes == 0 { @hashes.push(replace(edit @rest, xxh.Xxh64.new()).digest()) }
  }
}

// A file that `ends_early` is too short to have all the bytes, but may have them once it has grown.
pub type Likeness = differs | ends_early | matches_so_far | has_all

// `block` is the nth block of a file whose earlier ones have matched, or all that it has of that.
pub fn Fingerprint.compare(self, nth: Size, block: [u8]) -> Likeness {
  require nth <= @hashes.size

  size = min(@size - nth * block_bytes, block_bytes)
  if block.size < size {
    return if nth > 0 or @first_block.starts_with(block) { :ends_early } else { :differs }
  }

  hash = xxh.xxh64(block[..size])
  if nth < @hashes.size {
    if hash == @hashes[nth] { :matches_so_far } else { :differs }
  } else {
    if hash == @rest.digest() { :has_all } else { :differs }
  }
}
