// The state of the screen, and what the user and the log can do to it.
import ./event { Micros, place_text }
import ./ledger { Span }
import ./ranking { Finding, rank }
import ./replay { Replay }
import ./sediment { PlaceId }
import ./stacks { Stacks, one_step_back, one_step_on, steps }

// How the reading of the log is going.
pub type Reading = behind(share_read: F64) | caught_up | failing(reason: Text)

// What came of one turn at reading the log.
pub data Turn { has_changed: Bool, reading: Reading }

pub type Page = chart | anomalies | help

// While it's behind, it reads for this many times as long as the last ranking took, before the
// next.
const reading_for_each_ranking = 10

pub type App {
  // These are as they were given, oldest first.
  pub readonly log_names: List<Text>,
  pub readonly replay: Replay,
  // The path of the row that's open, whose callers are the findings. It's empty at the top.
  pub readonly open_path: List<u8> = [],
  pub readonly findings: List<Finding> = [],
  pub readonly span: Span = :whole_run,
  pub readonly charts_one_place: Bool = false,
  pub page: Page = :chart,
  pub unmatched_row: Size = 0,
  pub readonly reading: Reading = :behind(0.0),
  // Where the selection is among the findings.
  pub readonly selected_row: Size = 0,
  // The selection stays with this row as the ranking changes. Until the user moves it, it has no
  // key, and stays at the top.
  selected_key: List<u8>? = none,
  // Lines have been played since the findings were made.
  is_stale: Bool = false,
  ranking_due: MonotonicTime = MonotonicTime.distant_past(),
}

pub fn App.new(take log_names: List<Text>, startup: Micros, take stacks: Stacks? = none) -> App {
  App { log_names, replay: Replay.new(startup, stacks) }
}

// The name of the log that's being read or followed. While they're all empty, it's the last.
pub fn App.log_name(self) -> Str {
  @log_names[if @are_all_logs_empty() { @log_names.size - 1 } else { @replay.log_index }]
}

// A file is only left for a later one once there's something to read there or beyond. So a reading
// that has caught up, with nothing read of its file, has found nothing in any of them.
fn App.are_all_logs_empty(self) -> Bool { @reading is :caught_up and @replay.is_at_start_of_file() }

// Ranking costs far more than a line does, so `play` should play all the lines that it has.
pub fn App.update(edit self, play: fn(edit Replay) -> Turn) {
  runs = @replay.runs
  turn = play(edit @replay)
  (@reading, @is_stale) = (turn.reading, @is_stale or turn.has_changed)

  // The findings can lag behind their run, but mustn't outlive it.
  is_new_run = @replay.runs != runs
  if is_new_run and not @open_path.is_empty() {
    @go_to([], none)
  } else if is_new_run or @is_ranking_due() {
    @refresh()
  }
}

// A table of many rows takes longer to rank than a turn's lines do to read, so it may lag until the
// reading has caught up.
fn App.is_ranking_due(self) -> Bool {
  @is_stale and (@reading is not :behind(_) or Clock.monotonic() >= @ranking_due)
}

pub fn App.mark_baseline(edit self) {
  @replay.mark_baseline()
  @span = :since_baseline
  @refresh()
}

pub fn App.switch_span(edit self) {
  @span = if @span is :whole_run { :since_baseline } else { :whole_run }
  @refresh()
}

fn App.refresh(edit self) {
  // A new run has no baseline.
  if @replay.ledger.since_baseline is none { @span = :whole_run }

  began = Clock.monotonic()
  @findings = rank(@replay.ledger, @span, @replay.ledger.tree.follow(@open_path).listing)
  ended = Clock.monotonic()
  (@is_stale, @ranking_due) = (false, ended + (ended - began) * reading_for_each_ranking)

  selected = if @selected_key is some(key) { @place_for(key) } else { none }
  @selected_row = @findings.find_where(finding => selected == finding.place) else 0
}

// A row's *key* is its plain name, or with stacks its path. Unlike the place that stands for the
// row, that doesn't change as its stacks part.
fn App.row_key(self, finding: Finding) -> [u8] {
  name = @replay.ledger.places.key_at(finding.place)
  if @replay.has_stacks() { one_step_on(name, @open_path.size) } else { name }
}

// The place that now stands for the row with this key.
fn App.place_for(self, key: [u8]) -> PlaceId? {
  ledger = @replay.ledger
  if @replay.has_stacks() { ledger.tree.place_at(key) } else { ledger.places.position(key) }
}

// What the screen calls a row. Two rows can have the same label.
pub fn App.row_label(self, finding: Finding) -> Text {
  key = @row_key(finding)
  if not @replay.has_stacks() { return place_text(key) }

  [frame] = steps(key[@open_path.size..]) else panic("a row is one step on")
  if frame.is_empty() { "(no caller)" } else { place_text(frame) }
}

pub fn App.open_frames(self) -> List<Text> { steps(@open_path).map(place_text) }

pub fn App.select_row(edit self, row: Size) {
  if row != @selected_row {
    (@selected_key, @selected_row) = (copy @row_key(@findings[row]), row)
  }
}

pub fn App.toggle_one_place(edit self) {
  @charts_one_place = not @charts_one_place

  // The chart shouldn't jump to another place when the top of the ranking changes.
  if @findings.get(@selected_row) is some(finding) { @selected_key = copy @row_key(finding) }
}

// Returns none if the chart is of the whole table.
pub fn App.charted_finding(self) -> read Finding? {
  if @charts_one_place { @findings.get(@selected_row) } else { none }
}

// Returns none if the chart is of the whole program.
pub fn App.charted_place(self) -> PlaceId? {
  finding = @charted_finding() else return @replay.ledger.tree.place_at(@open_path)

  // If the row's stacks have parted since it was ranked, another place now stands for it.
  @place_for(@row_key(finding))
}

pub fn App.can_open_row(self) -> Bool {
  @replay.has_stacks()
    and @findings.get(@selected_row) is some(finding)
    and @replay.ledger.tree.has_callers(@row_key(finding))
}

// Lists the callers of the selected row, if it has any.
pub fn App.open_row(edit self) {
  if @can_open_row() { @go_to(copy @row_key(@findings[@selected_row]), none) }
}

pub fn App.close_row(edit self) {
  if not @open_path.is_empty() { @go_to(copy one_step_back(@open_path), copy @open_path) }
}

fn App.go_to(edit self, take path: List<u8>, take selected: List<u8>?) {
  (@open_path, @selected_key, @charts_one_place) = (path, selected, false)
  @refresh()
}
