import random

fn Fingerprint.likeness_of(self, file: [u8]) -> Likeness {
  var nth = 0
  loop {
    likeness = @compare(nth, file[nth * block_bytes..].first_items(block_bytes))
    if likeness is not :matches_so_far { return likeness }
    nth += 1
  }
}

// Most are at the end of a block, or a byte from it.
fn draw_size(edit rng: random.Rng) -> Int {
  offset = if rng.chance(0.7) { rng.between(-1, 1) } else { rng.below(block_bytes) }
  max(rng.below(3) * block_bytes + offset, 0)
}

test "a file has all that was read just if it begins with it, however that arrived" (seed: u32) {
  var rng = random.new(seed), fingerprint = Fingerprint.new()
  log = "0123456789\n".repeat(block_bytes / 3).into_bytes()
  seen = log[..draw_size(edit rng)]
  cut = min(draw_size(edit rng), seen.size)
  fingerprint.add(seen[..cut])
  fingerprint.add(seen[cut..])
  expect fingerprint.size == seen.size and fingerprint.tail == seen.last_items(256)

  var file = copy log[..draw_size(edit rng)]
  if edit file.get(draw_size(edit rng)) is some(byte) { byte = 'x' }

  likeness = fingerprint.likeness_of(file)
  expect (likeness is :has_all) == file.starts_with(seen)
  if file.size < seen.size and seen.starts_with(file) { expect likeness == :ends_early }
  if file.size <= block_bytes and likeness is :ends_early { expect seen.starts_with(file) }
}
