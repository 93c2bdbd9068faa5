// Plays the log's bytes into a ledger, and keeps count of the lines that it couldn't take as they
// were.
import ./event { Event, Micros, Problem, second }
import ./ledger { Ledger, TooMuchMemory }

// Threads log slightly out of order as a matter of course, so only a longer delay is reported.
const usual_disorder = second

// How many lines were skipped, and the latest of them.
pub data Skipped { count: Int, line_number: Int, problem: Problem }

pub type Replay {
  pub readonly ledger: Ledger,
  pub readonly skipped: Skipped? = none,
  pub readonly late_lines: Int = 0,
  // The log's own time for the run's first event.
  pub readonly started_at: Micros? = none,
  line_number: Int = 0,
  unfinished_line: List<u8> = [],
}

pub fn Replay.new(startup: Micros) -> Replay { Replay { ledger: Ledger.new(startup) } }

// A line only counts once its newline has come, since the writer may be partway through it.
pub fn Replay.push(edit self, bytes: [u8]) {
  (finished, some(rest)) = bytes.cut_last('\n') else return @unfinished_line.extend(bytes)

  var lines = replace(edit @unfinished_line, copy rest)
  lines.extend(finished)
  for line in lines.split('\n') {
    @line_number += 1
    @play_line(line) catch problem { @skip(problem) }
  }
}

// The log goes on in a new file, so a line that the old one left unfinished never will be.
pub fn Replay.change_file(edit self) {
  if not @unfinished_line.is_empty() {
    @line_number += 1
    @skip(:cut_off)
  }

  (@line_number, @unfinished_line) = (0, [])
}

pub fn Replay.mark_baseline(edit self) { @ledger.mark_baseline() }

fn Replay.play_line(edit self, line: [u8]) {
  Event { time, action } = event.parse(line) else return
  match action {
    :start => {
      (@ledger, @started_at, @late_lines) = (Ledger.new(@ledger.startup), time, 0)
    }
    :alloc(address, size, place) => {
      @advance(time)
      @ledger.allocate(address, size, place) catch TooMuchMemory(_) { fail Problem.too_much }
    }
    :free(address, place) => {
      @advance(time)
      @ledger.release(address, place)
    }
  }
}

fn Replay.advance(edit self, time: Micros) {
  start = @started_at else time
  @started_at = start
  if time - start < @ledger.now - usual_disorder { @late_lines += 1 }
  if time > start { @ledger.advance(time - start) }
}

fn Replay.skip(edit self, problem: Problem) {
  @skipped = Skipped { count: (@skipped?.count else 0) + 1, line_number: @line_number, problem }
}
