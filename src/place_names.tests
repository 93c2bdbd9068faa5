// Places whose names aren't UTF-8.
import ./screens { Screen, line_with, total_in }

test "lines from a place that isn't UTF-8 count, so they make no false leak" {
  acute = concat(["caf", [0xe9], ".c:8\n"])
  grave = concat(["caf", [0xe8], ".c:8\n"])
  var screen = Screen.of("0 start\n")
  for time in 60..=3600 by 60 {
    screen.append(concat(["{time} alloc {time} 1000 req.c:3\n{time + 1} free {time} ", acute]))
  }

  screen.append(concat(["3601 alloc a 10 ", acute, "3601 alloc b 20 ", grave]))
  text = screen.after("")
  expect line_with(text, "req.c:3").starts_with("healthy req.c:3 0 B")
  expect total_in(text) == "30" and not text.contains("bad line")
  expect line_with(text, `caf\xE9.c:8`).contains(" 10 B")
  expect line_with(text, `caf\xE8.c:8`).contains(" 20 B")

  screen.append("3602 free 0x10\n")
  expect line_with(screen.after(""), "bad line") == "1 bad line"
}

test "a place that isn't UTF-8 is named in the chart's title and among the unmatched" {
  var screen = Screen {}
  screen.append(concat(["0 alloc 1 5 a", [0xff], "\n0 free 2 b", [0x80], "\n"]))
  expect screen.after("\r").contains(`a\xFF, whole run`)
  expect line_with(screen.after("u"), "0x2") == `1 b\x80 0x2 0s`
}

// A piece of a place's name. An escape is the four characters that its byte would be shown as.
type Piece = byte(u8) | escape(u8) | letter(Char)

fn name_of(pieces: [Piece]) -> List<u8> {
  middle = pieces.flat_map(piece => match piece {
    :byte(byte) => concat([[byte]])
    :escape(byte) => concat(["\\x{byte.hex(2).upper_ascii()}"])
    :letter(letter) => concat(["{letter}"])
  })

  concat(["<", middle.filter(byte => byte != '\n'), ">"])
}

test "a line counts whatever bytes its place has, and different places stay apart" (
  places: List<List<Piece>>,
) {
  var names = Set.of([name_of([:byte(0xe9)]), name_of([:escape(0xe9)])])
  names.extend(places.map(name_of))
  var log = List<u8>()
  for nth, name in names.keys() {
    for deed in ["alloc {nth}a {nth + 1}", "alloc {nth}b 5", "free {nth}b", "free {nth}c"] {
      log.extend(concat(["0 {deed} ", name, "\n"]))
    }
  }

  var screen = Screen {}
  screen.append(log)
  expect screen.app.replay.skipped is none and screen.app.replay.ledger.unmatched.size == names.size
  expect screen.app.findings.map(finding => finding.evidence.bytes).sorted()
    == List.filled_by(names.size, nth => nth + 1)

  for row in 0..names.size {
    screen.app.select_row(row)
    expect screen.app.selected_row == row
  }
}
