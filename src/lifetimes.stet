// Learns how long a place's memory lives, from what it has released.
import math
import ./event { ByteCount, Micros }

// Ages are sorted into buckets, each a tenth wider than the last. Bucket n ends just before the nth
// of these.
const bucket_ends = make_bucket_ends()

fn make_bucket_ends() -> List<Int> {
  var end = 100, ends: List<Int> = [end]
  while Micros.of(end) is not none {
    end += end / 10
    ends.push(end)
  }

  ends
}

fn bucket_start(bucket: Size) -> Int {
  if bucket == 0 { 0 } else { bucket_ends[bucket - 1] }
}

// The bytes that were released at each age. They add up without limit over a run, so they're
// floats.
pub type Lifetimes { released: List<F64> = [] }

pub fn Lifetimes.new() -> Lifetimes {
  claim not result.has_released()

  Lifetimes {}
}

pub fn Lifetimes.has_released(self) -> Bool { not @released.is_empty() }

pub fn Lifetimes.learn(edit self, age: Micros, size: ByteCount) {
  claim @has_released() == ((old self).has_released() or size > 0)
  claim if size == 0 { identical(self, old self) }

  if size == 0 { return }

  bucket = bucket_ends.partition_point(end => end <= age)
  @released.grow_to(bucket + 1, 0.0)
  @released[bucket] += F64(size)
}

// The age by which half of the released bytes had been released, or none if none have been.
pub fn Lifetimes.usual(self) -> Int? {
  half = math.sum(@released) / 2.0
  var so_far = 0.0
  for bucket, bytes in @released {
    so_far += bytes
    if so_far >= half { return (bucket_start(bucket) + bucket_ends[bucket]) / 2 }
  }

  none
}

// Every block that was released was younger than this.
pub fn Lifetimes.limit(self) -> Int { bucket_start(@released.size) }

pub const held_for_each_released = 4.0

// The age past which this place's memory is seldom given back: of the bytes that ever reached it,
// four fifths or more are still held.
//
// A fixed percentile wouldn't do. A low one takes a cache for a leak if it shares a place with busy
// short-lived traffic, and a high one lets a single late release hide a real leak.
pub fn Lifetimes.overdue_age(self, held_longer_than: fn(Int) -> Int) -> Int {
  claim @has_released() or result == 0

  var overdue = @limit(), released_later = 0.0
  for bucket, bytes in reverse @released {
    released_later += bytes
    age = bucket_start(bucket)
    if F64(held_longer_than(age)) >= held_for_each_released * released_later { overdue = age }
  }

  overdue
}
