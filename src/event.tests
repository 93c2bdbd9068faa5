test "each kind of line is read" {
  expect parse("1.5 alloc 0x1f 64 cache.c:10")
    == Event { time: 1_500_000, action: :alloc(31, 64, "cache.c:10") }
  expect parse("2 free 1F cache.c:20") == Event { time: 2_000_000, action: :free(31, "cache.c:20") }
  expect parse("0 start") == Event { time: 0, action: :start }
}

test "a place is the rest of the line, and any blanks separate the fields" {
  expect parse(" 1\talloc  ffffffffffffffff 0  Pool::grow(int, int) é\r")
    == Event { time: 1_000_000, action: :alloc(u64.max_value(), 0, "Pool::grow(int, int) é") }
}

test "null is read however it's written, and whatever size was asked for" {
  null = each("0", "0x0", "0X0000000000000000", "(nil)")
  deed = each("free {null}", "alloc {null} 8", "alloc {null} {u64.max_value()}")
  expect parse("1 {deed} a") == Event { time: 1_000_000, action: :null }
  expect parse("1 {deed}") fails :no_place
  expect parse("1 alloc {null}{each("", " a", " -1 a")}") fails :bad_size
}

test "blank lines and comments are passed over" { expect parse(each("", " \r", "# hi")) is none }

test "a Unix time keeps its microseconds" {
  expect parse("1799455701.123456789 start")?.time == 1_799_455_701_123_456
}

test "a bad line says what's wrong with it" {
  time = each("x", "-1", "1.", ".5", "1.2.3", "1.0000001x", "1e3", "9223372036854.999999")
  expect parse("{time} start") fails :bad_time
  expect parse(each("1", "1 malloc 1 1 a", "1 start now")) fails :bad_action
  expect parse("1 free {each("0x", "g", "10000000000000000")} a") fails :bad_address
  expect parse("1 alloc 1 {each("-1", "1k", "1152921504606846977")} a") fails :bad_size
  expect parse(each("1 alloc 1 1", "1 free 1 ")) fails :no_place
}

test "a stack with no frame names no place, even for null" {
  line = "1 {each("alloc 1 8", "free 1", "alloc 0 8", "free 0")} ; ;"
  expect parse(line, has_stacks: true) fails :no_place
  expect parse(line) is not none and parse("{line}f", has_stacks: true) is not none
}

test "each byte of a place that isn't UTF-8 is shown by its number" {
  expect place_text(concat([
    "é",
    [0xe9],
    "€",
    [0xe2, 0x82],
    "a",
    [0xed, 0xa0, 0x80, 0xc0, 0xaf, 0xc3],
  ])) == `é\xE9€\xE2\x82a\xED\xA0\x80\xC0\xAF\xC3`
}

test "a place that's UTF-8 is shown as it is" (place: Text) { expect place_text(place) == place }

test "what's written reads back" (time: Micros, address: Address, size: ByteCount) {
  line = "{time / second}.{(time % second).zero_pad(6)} alloc 0x{address.hex(1)} {size} a b"
  action = if address == 0 { Action.null } else { :alloc(address, size, "a b") }
  expect parse(line) == Event { time, action }
}

test "no line causes a panic" (line: [u8]) {
  _ = parse(line) catch _ { none }
}
