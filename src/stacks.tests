fn path(stack: Str, skips: [Str] = []) -> Text {
  Stacks { skips: skips.map(skip => copy skip.bytes) }.path_of(stack).utf8_lossy()
}

test "a path goes from the innermost frame outward, without blanks or empty frames" {
  expect path("main;load") == "load;main;;"
  expect path("; g;\tf ;; operator new ;") == "operator new;f;g;;"
}

test "a frame is dropped if it begins with a skipped text, wherever it is" {
  expect path("main; strdup;my_str;strlen;load;str", ["str", "main"]) == "load;my_str;;"
}

test "the innermost frame stays if all would be dropped" {
  expect path("main;init; ;", ["init", "main"]) == "init;;"
}

test "blanks and semicolons alone are no frame" {
  expect not has_frame(each("", ";;", "; \t;")) and has_frame(";f;")
}

type Piece = a | ab | b | blank | semicolon

test "any stack is read as the plain rule says" (
  pieces: List<Piece>,
  skips_a: Bool,
  skips_b: Bool,
) {
  stack = pieces
    .map(piece => match piece {
      :blank => " "
      :semicolon => ";"
      else => piece.name
    })
    .join("")
  frames = stack.split(';').map(frame => frame.trim()).filter(frame => not frame.is_empty())
  expect has_frame(stack) == not frames.is_empty()
  if frames.is_empty() { return }

  var skips = List<Str>()
  if skips_a { skips.push("a") }
  if skips_b { skips.push("b") }
  var kept = frames.filter(frame => not skips.any(skip => frame.starts_with(skip)))
  if kept.is_empty() { kept.push(frames[frames.size - 1]) }

  expect path(stack, skips) == kept.reversed().join(";") + ";;"
  expect Stacks { skips: skips.map(skip => copy skip.bytes) }.innermost(stack)
    == kept[kept.size - 1].bytes
}
