// Plays the log's bytes into a ledger, and keeps count of the lines that it couldn't take as they
// were.
import ./event { Address, Event, Micros, Problem, max_bytes, second }
import ./ledger { Ledger, TooMuchMemory }

// Threads log slightly out of order as a matter of course, so only a longer delay is reported.
const usual_disorder = second

// How many lines were skipped, and the latest of them.
pub data Skipped { count: Int, line_number: Int, problem: Problem }

pub type Replay {
  pub readonly ledger: Ledger,
  pub readonly skipped: Skipped? = none,
  pub readonly late_lines: Int = 0,
  // The log's own time for the run's first event.
  pub readonly started_at: Micros? = none,
  line_number: Int = 0,
  unfinished_line: List<u8> = [],
}
  // Every run in the log has the startup that was asked for, so its startup memory is bedrock too.
  claim every method { @ledger.startup == old @ledger.startup }

pub fn Replay.new(startup: Micros) -> Replay {
  claim result.ledger.startup == startup

  Replay { ledger: Ledger.new(startup) }
}

// A line only counts once its newline has come, since the writer may be partway through it.
pub fn Replay.push(edit self, bytes: [u8]) {
  (finished, some(rest)) = bytes.cut_last('\n') else return @hold(bytes)

  var lines = replace(edit @unfinished_line, [])
  lines.extend(finished)
  for line in lines.split('\n') {
    @line_number += 1
    @play_line(without_hole(line)) catch problem { @skip(problem) }
  }

  @hold(rest)
}

fn Replay.hold(edit self, bytes: [u8]) {
  @unfinished_line.extend(if @unfinished_line.is_empty() { without_hole(bytes) } else { bytes })
}

const zero = ascii_set("\x00")

// If a log is emptied while its writer keeps its position, the next line comes after as many zero
// bytes as the log had.
fn without_hole(line: [u8]) -> [u8] { line[line.skip(0, zero)..] }

// The log goes on in a new file, so a line that the old one left unfinished never will be.
pub fn Replay.change_file(edit self) {
  if not @unfinished_line.is_empty() {
    @line_number += 1
    @skip(:cut_off)
  }

  (@line_number, @unfinished_line) = (0, [])
}

pub fn Replay.mark_baseline(edit self) {
  claim identical(self, Replay { ..old self, ledger: @ledger })
  claim identical(@ledger.blocks, old @ledger.blocks)
  claim identical(@ledger.whole_run, old @ledger.whole_run)

  // All that's allocated becomes bedrock.
  claim @ledger.since_baseline is some(fresh)
    and every block in @ledger.blocks.values() { block.born <= fresh.scale.bedrock_until }

  @ledger.mark_baseline()
}

fn Replay.play_line(edit self, line: [u8]) {
  // A line that's skipped, a blank one and a comment change nothing.
  claim if fails { identical(self, old self) }
  claim if event.parse(line) returns none { succeeds and identical(self, old self) }

  // A line is skipped if it can't be read, or else only if the total would be impossible.
  claim if event.parse(line) fails { fails }
  claim if event.parse(line) returns some(played) {
    if played.action is :alloc(_, size, _) and old @ledger.bytes + size > max_bytes {
      fails
    } else {
      succeeds and has_played(old self, self, played)
    }
  }

  Event { time, action } = event.parse(line) else return
  match action {
    :start => {
      (@ledger, @started_at, @late_lines) = (Ledger.new(@ledger.startup), time, 0)
    }
    :alloc(address, size, place) => {
      // This comes first, since a line that's skipped mustn't move the clock.
      if not @ledger.has_room_for(size) { fail Problem.too_much }
      @advance(time)
      @ledger.allocate(address, size, place) catch TooMuchMemory(_) { panic("there's room") }
    }
    :free(address, place) => {
      @advance(time)
      @ledger.release(address, place)
    }
  }
}

// The ledger got the line's own time, address, size and place.
spec fn has_played(before: Replay, after: Replay, played: Event) -> Bool {
  (was, ledger) = (before.ledger, after.ledger)
  start = before.started_at else played.time
  is_timed = after.started_at == start and ledger.now == max(was.now, played.time - start)
  match played.action {
    :start => after.started_at == played.time and ledger.now == 0 and ledger.blocks.is_empty()
    :alloc(address, size, place) => is_timed
      and has_same_other_blocks(was, ledger, address)
      and ledger.blocks.get(address) is some(block)
      and block.size == size
      and block.born == ledger.now
      and ledger.places.position(place) == block.place
      and identical(ledger.unmatched, was.unmatched)
    :free(address, place) => is_timed
      and has_same_other_blocks(was, ledger, address)
      and not ledger.blocks.has(address)
      and ledger.unmatched_from(place)
        == was.unmatched_from(place) + if was.blocks.has(address) { 0 } else { 1 }
  }
}

spec fn has_same_other_blocks(one: Ledger, another: Ledger, address: Address) -> Bool {
  every other: Address {
    other == address or one.blocks.get(other) == another.blocks.get(other)
  }
}

fn Replay.advance(edit self, time: Micros) {
  start = @started_at else time
  @started_at = start
  if time - start < @ledger.now - usual_disorder { @late_lines += 1 }
  if time > start { @ledger.advance(time - start) }
}

fn Replay.skip(edit self, problem: Problem) {
  @skipped = Skipped { count: (@skipped?.count else 0) + 1, line_number: @line_number, problem }
}
