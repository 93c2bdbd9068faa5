// Verdicts on runs of a week, under a load that's noisy, or follows the day and the night.
import math
import random
import ./event { day, hour, minute }
import ./programs { Program }
import ./ranking { Finding }

// `midnight` is the load then, as a share of that at noon. At -1, half of each day is idle. About
// once an hour, the load jumps, and is then off by up to `noise` of itself.
table Load      | midnight: F64 | noise: F64 {
  noisy         | 1.0           | 0.9
  day_and_night | 0.1           | 0.0
  both          | 0.1           | 0.9
  idle_nights   | -1.0          | 0.5
}

const leaks = ["registry", "handler"]
const givers = ["request", "session", "cache", "daily"]

// A program whose requests come at random, under a load.
type Service {
  load: Load,
  rng: random.Rng,
  // The time of day at which it started.
  started_at: Int,
  program: Program = Program.new(),
  // How many requests came in each minute so far.
  requests: List<Int> = [],
  surge: F64 = 1.0,
  pool_size: Int = 0,
}

fn Service.new(load: Load, seed: u32) -> Service {
  var rng = random.new(seed)
  started_at = rng.below(day / minute) * minute
  var service = Service { load, rng, started_at }
  service.program.keep("table", 1 << 30)
  service
}

fn Service.time_of_day(self) -> Int { (@started_at + @program.time) % day }

fn Service.serve(edit self) {
  @program.keep("registry", 64)
  if @rng.chance(0.1) {
    @program.keep("handler", 16_000)
  } else {
    @program.borrow("handler", 16_000, 20 * minute)
  }

  @program.borrow("request", @rng.between(1000, 60_000), @rng.between(1, 3) * minute)
  stay = (-30.0 * (1.0 - @rng.float()).ln()).to_int() else panic("it's finite")
  @program.borrow("session", 16_000, (1 + stay) * minute)
  @program.borrow("cache", @rng.between(1000, 60_000), 6 * hour)
  @program.borrow("daily", 1000, day - @time_of_day())

  if @rng.chance(F64(50 - @pool_size) / 400.0) {
    @program.keep("pool", 64_000)
    @pool_size += 1
  }
}

// At noon, four requests come in a minute on average.
fn Service.draw_requests(edit self) -> Int {
  if @rng.chance(1.0 / 60.0) { @surge = 1.0 + @load.noise * (2.0 * @rng.float() - 1.0) }
  sun = (1.0 - (math.tau * F64(@time_of_day()) / F64(day)).cos()) / 2.0
  load = max(@load.midnight + (1.0 - @load.midnight) * sun, 0.0) * @surge
  List.filled_by(16, _ => @rng.chance(load / 4.0)).count(has_come => has_come)
}

fn Service.run_for(edit self, length: Int) {
  for _ in 0..length / minute {
    count = @draw_requests()
    @requests.push(count)
    @program.go_to(@program.time + minute)
    for _ in 0..count { @serve() }
  }
}

fn Service.findings(self) -> Map<Text, Finding> {
  Map.of(@program.findings(), each => (@program.name_of(each), each))
}

// Passes the findings at each hour of days four to seven.
fn watch_week(load: Load, seed: u32, look: fn(Service, Map<Text, Finding>)) {
  var service = Service.new(load, seed)
  service.run_for(3 * day)
  while service.program.time < 7 * day {
    service.run_for(hour)
    look(service, service.findings())
  }
}

test "after three days of any load, the leaks are gaining, and nothing else is called one" (
  load: Load,
  seed: u32,
) {
  set_time_limit(120s)
  watch_week(load, seed, (_, findings) => {
    for place in leaks {
      expect findings[place].verdict is :leak | :growing | :warming and findings[place].growth > 0.0
    }

    for place in givers { expect findings[place].verdict is not :leak | :warming }
    expect findings["pool"].verdict != :leak and findings["table"].verdict == :bedrock
  })
}

// The rest of the time they're warming, since the load has happened to fall in each quarter.
test "under a load that never stops, leaks are called leaks in over nineteen hours out of twenty" {
  load = each(Load.noisy, :day_and_night, :both)
  var are_called = List<Bool>()
  for seed in 0..8 {
    watch_week(load, u32(seed), (_, findings) => {
      for place in leaks { are_called.push(findings[place].verdict is :leak) }
      expect findings["pool"].verdict == :settled
    })
  }

  expect 20 * are_called.count(is_called => is_called) > 19 * are_called.size
}

test "a leak's growth is what it has kept in the latest quarter of the run, to within a fifth" {
  watch_week(each(Load.noisy, :day_and_night, :both), u32(each(0..4)), (service, findings) => {
    lately = service.requests.last_items(service.requests.size / 4)
    pace = 64.0 * F64(lately.sum()) / F64(60 * lately.size)
    expect 0.8 * pace < findings["registry"].growth < 1.2 * pace
  })
}

test "a baseline on the fourth day shows the leaks within a day, and not the full pool" {
  var service = Service.new(each(Load.noisy, :day_and_night, :both), u32(each(0..4)))
  service.run_for(3 * day)
  service.program.ledger.mark_baseline()
  service.run_for(day)

  findings = service.findings()
  for place in leaks { expect findings[place].verdict is :leak | :warming }
  for place in givers { expect findings[place].verdict != :leak }
  expect findings["pool"].verdict == :bedrock
}

test "a place that gives all its memory back each night isn't growing as the day begins" (
  seed: u32,
) {
  set_time_limit(120s)
  watch_week(:idle_nights, seed, (_, findings) => {
    for place in givers { expect findings[place].verdict != :growing }
  })
}
