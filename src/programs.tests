// Made-up programs, for tests to play into a ledger. Times and lives are in microseconds.
import math
import random
import ./event { Address, day, hour, minute, place_text, second }
import ./ledger { Ledger, Span }
import ./ranking { Finding, rank }
import ./verdict { Verdict }

type Change = allocate(Address, size: Int, place: Text) | release(Address) | baseline

pub type Program {
  pub ledger: Ledger,
  // It's played a `step` at a time, and has got to this `time`.
  step: Int,
  pub readonly time: Int = 0,
  last_address: Address = 0,
  // What's still to happen at each time, in order.
  planned: Map<Int, List<Change>> = Map(),
  // The blocks that are waiting for their turn to be released, oldest first.
  queue: Deque<Address> = Deque(),
}

pub fn Program.new(step: Int = minute, startup: Int = 30 * second) -> Program {
  Program { ledger: Ledger.new(startup), step }
}

pub fn Program.seconds(self) -> Int { @time / second }

pub fn Program.minutes(self) -> Int { @time / minute }

fn Program.new_address(edit self) -> Address {
  @last_address += 1
  @last_address
}

pub fn Program.allocate(edit self, place: Str, size: Int) -> Address {
  address = @new_address()
  @ledger.allocate(address, size, place)
  address
}

pub fn Program.release(edit self, address: Address) { @ledger.release(address, "release") }

pub fn Program.keep(edit self, place: Str, size: Int) { _ = @allocate(place, size) }

// `life` is a whole number of steps.
pub fn Program.borrow(edit self, place: Str, size: Int, life: Int) {
  address = @allocate(place, size)
  @plan(@time + life, :release(address))
}

pub fn Program.enqueue(edit self, place: Str, size: Int) {
  @queue.push_back(@allocate(place, size))
}

pub fn Program.release_oldest(edit self) {
  if @queue.pop_front() is some(address) { @release(address) }
}

// A minute of traffic that follows the time of day. Each block lives ten and a half minutes.
pub fn Program.serve_traffic(edit self, place: Str) {
  size = 100_000.0 + 90_000.0 * (math.tau * F64(@time) / F64(day)).sin()
  @enqueue(place, size.round().to_int() else panic("it's finite"))
  if @time >= 10 * minute {
    @ledger.advance(@time + 30 * second)
    @release_oldest()
  }
}

fn Program.plan(edit self, time: Int, take change: Change) {
  @planned.get_or_insert(time, []).push(change)
}

// Moves the clock, and does what was planned for just that time.
pub fn Program.go_to(edit self, time: Int) {
  @time = time
  @ledger.advance(time)
  for change in @planned.swap_remove(time) else [] {
    match change {
      :allocate(address, size, place) => @ledger.allocate(address, size, place)
      :release(address) => @release(address)
      :baseline => @ledger.mark_baseline()
    }
  }
}

// The step at `last` is played too.
pub fn Program.play_through(edit self, last: Int, each_step: fn(edit Program)) {
  while @time <= last {
    @go_to(@time)
    each_step(edit self)
    @time += @step
  }
}

// The clock gets to `end`, but the step there isn't played.
pub fn Program.play_until(edit self, end: Int, each_step: fn(edit Program)) {
  @play_through(end - @step, each_step)
  @go_to(end)
}

// These are since the baseline, if there is one.
pub fn Program.findings(self) -> List<Finding> { rank(@ledger, :since_baseline) }

pub fn Program.name_of(self, finding: Finding) -> Text {
  place_text(@ledger.places.key_at(finding.place))
}

pub fn Program.finding(self, place: Str) -> Finding {
  @findings().first_where(each => @name_of(each) == place) else panic("it has allocated")
}

pub fn Program.verdicts(self, span: Span = :whole_run) -> List<(Text, Verdict)> {
  rank(@ledger, span).map(finding => (@name_of(finding), finding.verdict))
}

// A whole number of minutes, from `low` to `high`.
pub fn draw_time(edit rng: random.Rng, low: Int, high: Int) -> Int {
  rng.between(low / minute, high / minute) * minute
}

// Something that a job allocates. It's never released if `life` is none.
pub data Taken { at: Int, size: Int, life: Int? = none }

// A block at 2 o'clock on each of the first few nights.
pub fn nights(count: Int, size: Int = 60_000_000, life: Int? = none) -> List<Taken> {
  List.filled_by(count, night => Taken { at: (2 + 24 * night) * hour, size, life })
}

pub const startup_table = Taken { at: second, size: 100_000_000 }

const job_place = "job.c:9"

// A program with one place, and all its blocks planned.
fn planned_job(blocks: [Taken], baseline: Int? = none) -> Program {
  var job = Program.new()
  if baseline is some(at) { job.plan(at, :baseline) }
  for block in blocks {
    address = job.new_address()
    job.plan(block.at, :allocate(address, block.size, job_place))
    if block.life is some(life) { job.plan(block.at + life, :release(address)) }
  }

  job
}

fn Program.planned_times(self, last: Int) -> List<Int> {
  @planned.keys().filter(time => time <= last).sorted()
}

// Ranks the job at the time `end`, since the baseline if there is one.
pub fn job_finding(blocks: [Taken], end: Int, baseline: Int? = none) -> Finding {
  var job = planned_job(blocks, baseline)
  for time in job.planned_times(end) + [end] { job.go_to(time) }
  job.findings()[0]
}

// The log of the job up to the time `end`.
pub fn job_log(blocks: [Taken], end: Int) -> Text {
  job = planned_job(blocks)
  var log = "0 start\n"
  for time in job.planned_times(end) {
    for change in job.planned[time] {
      log.add(match change {
        :allocate(address, size, place) =>
          "{exact_stamp(time)} alloc {address.hex(8)} {size} {place}\n"
        :release(address) => "{exact_stamp(time)} free {address.hex(8)} {job_place}\n"
        :baseline => panic("a log has no baseline")
      })
    }
  }

  log + "{exact_stamp(end)} alloc ffffffff 0 clock\n"
}

pub fn exact_stamp(time: Int) -> Text { "{time / second}.{(time % second).zero_pad(6)}" }
