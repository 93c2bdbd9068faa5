// One line of the log:
//
//     TIME alloc ADDRESS SIZE PLACE
//     TIME free ADDRESS PLACE
//     TIME start
//     @@start
import ./stacks { has_frame }

pub const second = 1_000_000
pub const minute = 60 * second
pub const hour = 60 * minute
pub const day = 24 * hour

// A time or an age in microseconds. The limit is some 30,000 years.
pub type Micros = Int where 0 <= it <= 1_000_000_000_000_000_000

// An exbibyte, which no machine holds. Staying below it keeps every sum of bytes exact.
pub const max_bytes = 1 << 60
pub type ByteCount = Int where 0 <= it <= max_bytes

pub type Address = u64

pub type Action =
  | alloc(address: Address, size: ByteCount, place: [u8])
  | free(address: Address, place: [u8])
  // A failed allocation, or a release of null. Address 0 is no memory.
  | null
  | start

pub data Event { time: Micros, action: Action }

// Why a line wasn't used.
pub table Problem | message: Str {
  bad_time        | "it doesn't begin with a time in seconds"
  bad_action      | "expected alloc, free or start after the time"
  bad_address     | "the address isn't a 64-bit hexadecimal number"
  bad_size        | "the size isn't a number of bytes"
  no_place        | "it names no place"
  too_much        | "it would bring the total above an exbibyte"
  cut_off         | "its file ended before it did"
  cut_by_start    | "a new run began before it ended"
}

// Returns the text before the mark, if the line ends in one. A program that's killed can leave half
// a line, which the next run's mark is then joined to.
pub fn before_start_mark(line: [u8]) -> [u8]? { line.trim().strip_suffix("@@start") }

// Returns none for a blank line or a comment. With `has_stacks`, a place needs a frame.
pub fn parse(line: [u8], has_stacks: Bool = false) -> Event? {
  text = line.trim()
  if text.is_empty() or text.starts_with("#") { return none }

  (time_word, after_time) = first_word(text)
  time = parse_time(time_word) else fail Problem.bad_time
  (verb, operands) = first_word(after_time)
  if verb == "start" and operands.is_empty() { return Event { time, action: :start } }
  if verb != "alloc" and verb != "free" { fail Problem.bad_action }

  (address_word, after_address) = first_word(operands)
  address = parse_address(address_word) else fail Problem.bad_address
  if verb == "free" {
    place = parse_place(after_address, has_stacks)
    return Event { time, action: if address == 0 { :null } else { :free(address, place) } }
  }

  (size_word, after_size) = first_word(after_address)
  if address == 0 {
    // An allocation often fails because its size is absurd, so this one has no limit.
    if size_word.is_empty() or not is_digits(size_word) { fail Problem.bad_size }
    _ = parse_place(after_size, has_stacks)
    return Event { time, action: :null }
  }

  size = parse_size(size_word) else fail Problem.bad_size
  Event { time, action: :alloc(address, size, parse_place(after_size, has_stacks)) }
}

const blanks = ascii_set(" \t")

fn first_word(text: [u8]) -> ([u8], [u8]) {
  end = text.find_in(blanks) else text.size
  (text[..end], text[text.skip(end, blanks)..])
}

fn is_digits(word: [u8]) -> Bool { word.all(byte => byte.is_digit()) }

// Digits that are finer than a microsecond are dropped.
fn parse_time(word: [u8]) -> Micros? {
  (whole, after_point) = word.cut('.')
  micros = try (try whole.parse_digits(10)).checked_mul(second)
  fraction = after_point else return Micros.of(micros)
  if not is_digits(fraction) { return none }

  digits = fraction.first_items(6)
  Micros.of(try micros.checked_add((try digits.parse_digits(10)) * 10.pow(6 - digits.size)))
}

fn parse_address(word: [u8]) -> Address? {
  if word == "(nil)" { return 0 }

  digits = word.strip_prefix("0x") else word.strip_prefix("0X") else word
  if digits.is_empty() or digits.size > 16 { return none }

  var address: Address = 0
  for digit in digits { address = (address << 4) | u64(try digit.to_digit(16)) }
  address
}

fn parse_size(word: [u8]) -> ByteCount? { ByteCount.of(try word.parse_digits(10)) }

fn parse_place(rest: [u8], has_stacks: Bool) -> [u8] {
  if rest.is_empty() or (has_stacks and not has_frame(rest)) { fail Problem.no_place }
  rest
}

// Each byte that isn't UTF-8 is shown as \xE9 is. A place could really have that name, so this is
// only for the screen, and places are told apart by their bytes.
pub fn place_text(place: [u8]) -> Text {
  var text = "", at = 0
  while at < place.size {
    if place.decode_char(at) is some((char, size)) {
      text.push_char(char)
      at += size
    } else {
      text.add("\\x{place[at].hex(2).upper_ascii()}")
      at += 1
    }
  }

  text
}
