// Call stacks in the folded form: frames parted by semicolons, outermost first.
//
// A *path* is a run of steps from an innermost frame outward, each followed by a semicolon. That of
// a whole stack ends with an empty step, which stands for having no caller. So `main;load` has the
// path `load;main;;`, and a row stands for the stacks whose paths begin with its own.

// How stacks are read. A frame that begins with one of `skips` is dropped.
pub data Stacks { skips: List<List<u8>> = [] }

pub fn has_frame(stack: [u8]) -> Bool { stack.split(';').any(frame => not frame.trim().is_empty()) }

pub fn Stacks.path_of(self, stack: [u8]) -> List<u8> {
  var path = List<u8>(), rest = stack
  path.reserve(stack.size + 2)
  while @last_kept(rest) is some((outer, frame)) {
    push_step(edit path, frame)
    rest = outer
  }

  if path.is_empty() { push_step(edit path, @innermost(stack)) }
  push_step(edit path, "")
  path
}

// If every frame would be dropped, the innermost stays.
pub fn Stacks.innermost(self, stack: [u8]) -> [u8] {
  from stack

  (_, frame) = @last_kept(stack) else last_frame(stack) else panic("the line has a frame")
  frame
}

// The innermost frame that isn't dropped, after all that comes before it.
fn Stacks.last_kept(self, stack: [u8]) -> ([u8], [u8])? {
  from stack

  var rest = stack
  loop {
    (outer, frame) = try last_frame(rest)
    if not @skips.any(skip => frame.starts_with(skip)) { return (outer, frame) }
    rest = outer
  }
}

// The innermost frame that isn't empty, after all that comes before it.
fn last_frame(stack: [u8]) -> ([u8], [u8])? {
  var rest = stack
  while not rest.is_empty() {
    start = last_step_start(rest)
    frame = rest[start..].trim()
    rest = rest[..max(start - 1, 0)]
    if not frame.is_empty() { return (rest, frame) }
  }

  none
}

// Where the text after the last semicolon begins.
fn last_step_start(text: [u8]) -> Size {
  if text.find_last(';') is some(at) { at + 1 } else { 0 }
}

fn push_step(edit path: List<u8>, step: [u8]) {
  path.extend(step)
  path.push(';')
}

// The path up to the end of the step that comes after its first `size` bytes.
pub fn one_step_on(path: [u8], size: Size) -> [u8] {
  path[..size + path[size..].find_or_end(';') + 1]
}

pub fn one_step_back(path: [u8]) -> [u8] { path[..last_step_start(path[..path.size - 1])] }

pub fn steps(path: [u8]) -> List<[u8]> {
  if path.is_empty() { [] } else { path[..path.size - 1].split(';').list() }
}

// The steps that both paths begin with.
pub fn shared_steps(one: [u8], other: [u8]) -> [u8] {
  one[..last_step_start(one.common_prefix(other))]
}
