// Plays the log's bytes into a ledger, and keeps count of the lines that it couldn't take as they
// were.
import ./event { Address, ByteCount, Event, Micros, Problem, max_bytes, second }
import ./ledger { Ledger, TooMuchMemory }
import ./stacks { Stacks }

// Threads log slightly out of order as a matter of course, so only a longer delay is reported.
const usual_disorder = second

// A leap of the clock that's longer than this isn't believed on the word of one line.
const week = 7 * 24 * 3600 * second

// How many lines were skipped, and the latest of them. Its number is counted within its own file.
pub data Skipped { count: Int, log_index: Size = 0, line_number: Int, problem: Problem }

pub type Replay {
  pub readonly ledger: Ledger,
  // This is none if places are plain names.
  pub readonly stacks: Stacks? = none,
  pub readonly skipped: Skipped? = none,
  pub readonly late_lines: Int = 0,
  pub readonly early_lines: Int = 0,
  // How often a new run has begun.
  pub readonly runs: Int = 0,
  // The log's own time for the run's first event.
  pub readonly started_at: Micros? = none,
  // Which of the logs is being played. The oldest is 0.
  pub readonly log_index: Size = 0,
  // Whether the latest event was early.
  was_early: Bool = false,
  line_number: Int = 0,
  unfinished_line: List<u8> = [],
}
  // Every run in the log has the startup that was asked for, so its startup memory is bedrock too.
  claim every method { @ledger.startup == old @ledger.startup }
  claim every method { identical(@stacks, old @stacks) }

  // Places with plain names are never grouped, so each has just its own blocks.
  claim if @stacks is none { @ledger.tree.nodes.is_empty() }

  // Null never holds bytes, and is never an unmatched release.
  claim not @ledger.blocks.has(0)
  claim every _, unmatched in @ledger.unmatched { unmatched.last_address != 0 }

pub fn Replay.new(startup: Micros, take stacks: Stacks? = none) -> Replay {
  claim result.ledger.startup == startup

  Replay { ledger: Ledger.new(startup), stacks }
}

pub fn Replay.has_stacks(self) -> Bool { @stacks is not none }

pub fn Replay.is_at_start_of_file(self) -> Bool {
  @line_number == 0 and @unfinished_line.is_empty()
}

// A line only counts once its newline has come, since the writer may be partway through it.
pub fn Replay.push(edit self, bytes: [u8]) {
  (finished, some(rest)) = bytes.cut_last('\n') else return @hold(bytes)

  var lines = replace(edit @unfinished_line, [])
  lines.extend(finished)
  for line in lines.split('\n') {
    @line_number += 1
    @read_line(without_hole(line))
  }

  @hold(rest)
}

fn Replay.hold(edit self, bytes: [u8]) {
  @unfinished_line.extend(if @unfinished_line.is_empty() { without_hole(bytes) } else { bytes })
}

const zero = ascii_set("\x00")

// If a log is emptied while its writer keeps its position, the next line comes after as many zero
// bytes as the log had.
fn without_hole(line: [u8]) -> [u8] { line[line.skip(0, zero)..] }

// The log goes on in a new file, so a line that the old one left unfinished never will be.
pub fn Replay.change_file(edit self) {
  if not @unfinished_line.is_empty() {
    @line_number += 1
    @skip(:cut_off)
  }

  (@line_number, @unfinished_line) = (0, [])
}

// The run goes on in the next of the logs, as it does when one is rotated.
pub fn Replay.next_log(edit self) {
  // Each block keeps its age and place, and the clock and the startup are still the run's.
  claim identical(@ledger, old @ledger)
  claim @started_at == old @started_at and @was_early == old @was_early

  // Half a line is a bad line of the log that it's in, and isn't joined to the next.
  claim @unfinished_line.is_empty() and @line_number == 0 and @log_index == old @log_index + 1
  claim if (old @unfinished_line).is_empty() {
    @skipped == old @skipped
  } else {
    @bad_lines() == (old self).bad_lines() + 1 and @skipped?.log_index == old @log_index
  }

  @change_file()
  @log_index += 1
}

pub fn Replay.mark_baseline(edit self) {
  claim identical(self, Replay { ..old self, ledger: @ledger })
  claim identical(@ledger.blocks, old @ledger.blocks)
  claim identical(@ledger.whole_run, old @ledger.whole_run)

  // All that's allocated becomes bedrock.
  claim @ledger.since_baseline is some(fresh)
    and every block in @ledger.blocks.values() { block.born <= fresh.scale.bedrock_until }

  @ledger.mark_baseline()
}

fn Replay.read_line(edit self, line: [u8]) {
  // Whatever comes before a start mark, it counts only as one bad line, and the old run is gone.
  claim if line.trim().ends_with("@@start") {
    @is_new_run()
      and @started_at is none
      and @bad_lines() == (old self).bad_lines() + if line.trim() == "@@start" { 0 } else { 1 }
  }

  // Any other line is played, if it can be.
  claim if not line.trim().ends_with("@@start") {
    if event.parse(line, @has_stacks()) returns some(played) and (old self).has_room_for(played) {
      has_played(old self, self, played) and @bad_lines() == (old self).bad_lines()
    } else {
      identical(self, Replay { ..old self, skipped: @skipped })
    }
  }

  // It takes two events in a row to move the clock on by over a week.
  claim if @ledger.now > old @ledger.now + 604_800 * second { old @was_early }

  if event.before_start_mark(line) is some(half_line) {
    if not half_line.is_empty() { @skip(:cut_by_start) }
    @begin_run(none)
  } else {
    @play_line(line) catch problem { @skip(problem) }
  }
}

fn Replay.begin_run(edit self, time: Micros?) {
  (@ledger, @started_at) = (Ledger.new(@ledger.startup), time)
  (@late_lines, @early_lines, @was_early) = (0, 0, false)
  @runs += 1
}

// Nothing is left of an earlier run, but its count of bad lines.
spec fn Replay.is_new_run(self) -> Bool {
  @ledger.now == 0
    and @ledger.blocks.is_empty()
    and @ledger.places.is_empty()
    and @ledger.tree.nodes.is_empty()
    and @ledger.since_baseline is none
    and @ledger.unmatched.is_empty()
    and @ledger.missed_releases == 0
    and @late_lines == 0
    and @early_lines == 0
    and not @was_early
}

spec fn Replay.has_room_for(self, played: Event) -> Bool {
  not (played.action is :alloc(_, size, _) and @ledger.bytes + size > max_bytes)
}

fn Replay.play_line(edit self, line: [u8]) {
  // A line that's skipped, a blank one and a comment change nothing.
  claim if fails { identical(self, old self) }
  claim if event.parse(line, @has_stacks()) returns none { succeeds and identical(self, old self) }

  // A line is skipped if it can't be read, or else only if the total would be impossible.
  claim if event.parse(line, @has_stacks()) fails { fails }
  claim if event.parse(line, @has_stacks()) returns some(played) {
    if (old self).has_room_for(played) {
      succeeds and has_played(old self, self, played)
    } else {
      fails
    }
  }

  Event { time, action } = event.parse(line, @has_stacks()) else return
  match action {
    :start => @begin_run(time)
    :null => @advance(time)
    :alloc(address, size, place) => {
      // This comes first, since a line that's skipped mustn't move the clock.
      if not @ledger.has_room_for(size) { fail Problem.too_much }
      @advance(time)
      @allocate(address, size, place) catch TooMuchMemory(_) { panic("there's room") }
    }
    :free(address, place) => {
      @advance(time)
      @ledger.release(address, @releaser(place))
    }
  }
}

fn Replay.allocate(edit self, address: Address, size: ByteCount, place: [u8]) {
  proved require address != 0

  stacks = @stacks else return @ledger.allocate(address, size, place)
  path = stacks.path_of(place)
  @ledger.add_stack(path)
  @ledger.allocate(address, size, path)
}

// The name that a release is listed under, if it's unmatched.
fn Replay.releaser(self, place: [u8]) -> [u8] {
  from place

  if @stacks is some(stacks) { stacks.innermost(place) } else { place }
}

// The ledger got the line's own time, address, size and place.
spec fn has_played(before: Replay, after: Replay, played: Event) -> Bool {
  (was, ledger) = (before.ledger, after.ledger)
  is_timed = has_timed(before, after, played.time)
  match played.action {
    :start => after.started_at == played.time and after.is_new_run()
    :null => is_timed
      and identical(ledger.blocks, was.blocks)
      and identical(ledger.places, was.places)
      and identical(ledger.unmatched, was.unmatched)
      and ledger.missed_releases == was.missed_releases
    :alloc(address, size, place) => is_timed
      and has_same_other_blocks(was, ledger, address)
      and ledger.blocks.get(address) is some(block)
      and block.size == size
      and block.born == ledger.now
      and before.filed_under(place, ledger) == block.place
      and identical(ledger.unmatched, was.unmatched)
    :free(address, place) => is_timed
      and has_same_other_blocks(was, ledger, address)
      and not ledger.blocks.has(address)
      and ledger.unmatched_from(before.releaser(place))
        == was.unmatched_from(before.releaser(place)) + if was.blocks.has(address) { 0 } else { 1 }
  }
}

// The ledger's place for an allocation whose line gives this PLACE.
spec fn Replay.filed_under(self, place: [u8], ledger: Ledger) -> Size? {
  stacks = @stacks else return ledger.places.position(place)
  ledger.places.position(stacks.path_of(place))
}

// The clock goes to an event's own time, unless that's late or early.
spec fn has_timed(before: Replay, after: Replay, time: Micros) -> Bool {
  start = before.started_at else time
  latest = start + before.ledger.now
  is_early = time > latest + week and not before.was_early
  after.started_at == start
    and start + after.ledger.now == if is_early { latest } else { max(latest, time) }
    and after.was_early == is_early
    and after.early_lines == before.early_lines + if is_early { 1 } else { 0 }
}

spec fn has_same_other_blocks(one: Ledger, another: Ledger, address: Address) -> Bool {
  every other: Address {
    other == address or one.blocks.get(other) == another.blocks.get(other)
  }
}

fn Replay.advance(edit self, time: Micros) {
  start = @started_at else time
  @started_at = start
  lead = time - start - @ledger.now
  if lead < -usual_disorder { @late_lines += 1 }

  // After an early event, another that's as far ahead shows that the clock has really jumped.
  @was_early = lead > week and not @was_early
  if @was_early { @early_lines += 1 } else if time > start { @ledger.advance(time - start) }
}

pub fn Replay.bad_lines(self) -> Int { @skipped?.count else 0 }

fn Replay.skip(edit self, problem: Problem) {
  @skipped = Skipped {
    count: @bad_lines() + 1,
    log_index: @log_index,
    line_number: @line_number,
    problem,
  }
}
