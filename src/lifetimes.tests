import ./event { second }

fn learned(releases: [(Micros, ByteCount)]) -> Lifetimes {
  var lifetimes = Lifetimes.new()
  for (age, size) in releases { lifetimes.learn(age, size) }
  lifetimes
}

test "a place that has released nothing has no usual life, and all that it holds is overdue" {
  expect learned([(second, 0)]).usual() is none
  expect learned([]).overdue_age(_ => 500) == 0
}

test "a usual life is learned to within a tenth" (age: Micros) {
  usual = learned([(age, 1)]).usual() else panic("something was released")
  expect (usual - age).abs() <= max(age / 10, 50)
}

test "the usual life ignores a few stragglers" {
  usual = learned([(second, 1000), (600 * second, 10)]).usual() else panic("something was released")
  expect usual < 2 * second
}

test "a cache that shares a place with busy traffic isn't overdue until its own time is up" {
  lifetimes = learned([(1000, 1_000_000_000), (600 * second, 500)])
  expect lifetimes.overdue_age(age => if age < 600 * second { 500 } else { 0 }) > 600 * second
}

test "one late release doesn't hide a leak" {
  lifetimes = learned([(second, 1_000_000), (36_000 * second, 10)])
  expect second < lifetimes.overdue_age(_ => 500) < 2 * second
}

test "memory is overdue at an age once four fifths of what reached it is still held" {
  lifetimes = learned([(second, 1_000_000), (600 * second, 100)])
  expect lifetimes.overdue_age(_ => 400) < 2 * second
  expect lifetimes.overdue_age(_ => 399) > 600 * second
}

test "the usual life is the one by which half of the bytes were released" {
  expect learned([(second, 51), (600 * second, 49)]).usual() is some(short) and short < 2 * second
  expect learned([(second, 49), (600 * second, 51)]).usual() is some(long) and long > 500 * second
}
