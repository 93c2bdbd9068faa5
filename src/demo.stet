// The log of a made-up service, with one of each kind of place that the ranking tells apart.
import random

const kilobyte = 1000

// A place that allocates or releases, and the whole call stack that it's in.
table Site | place: Str                  | stack: Str {
  config   | "config.c:31 load_tables"   | "main.c:12 main;config.c:31 load_tables;util.c:8 xmalloc"
  request  | "http.c:118 read_request"   | "http.c:40 serve;http.c:118 read_request;util.c:8 xmalloc"
  session  | "session.c:77 open_session" | "http.c:44 serve;session.c:77 open_session;util.c:8 xmalloc"
  pool     | "pool.c:52 add_connection"  | "http.c:47 serve;pool.c:52 add_connection"
  cache    | "cache.c:203 store_page"    | "http.c:51 serve;cache.c:203 store_page"
  report   | "report.c:9 build_report"   | "timer.c:25 run_jobs;report.c:9 build_report"
  release  | "memory.c:40 release"       | "http.c:60 serve;memory.c:40 release"
  plugin   | "plugin.c:66 unload"        | "timer.c:25 run_jobs;plugin.c:66 unload"
}

pub type Service {
  has_stacks: Bool,
  rng: random.Rng = random.new(1),
  seconds: Int = 0,
  pool_size: Int = 0,
  addresses_made: Int = 0,
  spare_addresses: List<Int> = [],
  // The addresses to release, by the second in which they're due.
  due: Map<Int, List<Int>> = Map(),
  log: Text = "",
}

pub fn Service.new(has_stacks: Bool = false) -> Service { Service { has_stacks } }

// Returns the lines that it logs in this many more seconds.
pub fn Service.run(edit self, seconds: Size) -> Text {
  for _ in 0..seconds {
    for address in @due.swap_remove(@seconds) else [] {
      @log.add("{@seconds} free {address.hex(8)} {@place(:release)}\n")
      @spare_addresses.push(address)
    }

    @work()
    @seconds += 1
  }

  replace(edit @log, "")
}

fn Service.work(edit self) {
  if @seconds < 20 { @allocate(:config, 600 * kilobyte, none) }
  for _ in 0..@rng.between(10, 30) {
    @allocate(:request, @rng.between(4, 64) * kilobyte, @rng.between(1, 3))
  }

  // The leak: one session in four is never closed.
  for _ in 0..4 {
    @allocate(:session, 16 * kilobyte, if @rng.chance(0.25) { none } else { 20 })
  }

  while F64(@pool_size) < 300.0 * (1.0 - (-F64(@seconds) / 300.0).exp()) - 0.5 {
    @allocate(:pool, 64 * kilobyte, none)
    @pool_size += 1
  }

  @allocate(:cache, @rng.between(20, 60) * kilobyte, @rng.between(100, 140))

  // A report is built for half a minute in every twenty, and dropped all at once.
  into_report = @seconds % 1200 - 900
  if 0 <= into_report < 30 { @allocate(:report, 900 * kilobyte, 90 - into_report) }

  if @seconds % 400 == 399 { @log.add("{@seconds} free deadbeef {@place(:plugin)}\n") }
}

// It's never released if `life` is none. As a real allocator does, this reuses addresses.
fn Service.allocate(edit self, site: Site, size: Int, life: Int?) {
  address = @spare_addresses.pop() else {
    @addresses_made += 1
    @addresses_made << 20
  }

  @log.add("{@seconds} alloc {address.hex(8)} {size} {@place(site)}\n")
  if life is some(seconds) { @due.get_or_insert(@seconds + seconds, []).push(address) }
}

fn Service.place(self, site: Site) -> Str {
  from constants

  if @has_stacks { site.stack } else { site.place }
}
