// The state of the screen, and what the user and the log can do to it.
import ./event { Micros, place_text }
import ./ledger { Span }
import ./ranking { Finding, rank }
import ./replay { Replay }

// How the reading of the log is going.
pub type Reading = behind(share_read: F64) | caught_up | failing(reason: Text)

pub type Page = chart | anomalies | help

pub type App {
  pub readonly log_name: Text,
  pub readonly replay: Replay,
  pub readonly findings: List<Finding> = [],
  pub readonly span: Span = :whole_run,
  pub readonly charts_one_place: Bool = false,
  pub page: Page = :chart,
  pub unmatched_row: Size = 0,
  pub reading: Reading = :behind(0.0),
  // The selection stays on its place as the ranking changes. Until the user moves it, it stays at
  // the top.
  chosen_place: List<u8>? = none,
}

pub fn App.new(log_name: Str, startup: Micros) -> App {
  App { log_name, replay: Replay.new(startup) }
}

// `play` returns whether it changed anything. Ranking costs far more than a line does, so it should
// play all the lines that it has.
pub fn App.update(edit self, play: fn(edit Replay) -> Bool) {
  if play(edit @replay) { @refresh() }
}

pub fn App.mark_baseline(edit self) {
  @replay.mark_baseline()
  @span = :since_baseline
  @refresh()
}

pub fn App.switch_span(edit self) {
  @span = if @span is :whole_run { :since_baseline } else { :whole_run }
  @refresh()
}

fn App.refresh(edit self) {
  // A new run has no baseline.
  if @replay.ledger.since_baseline is none { @span = :whole_run }
  @findings = rank(@replay.ledger, @span)
}

fn App.place_of(self, finding: Finding) -> [u8] { @replay.ledger.places.key_at(finding.place) }

pub fn App.place_name(self, finding: Finding) -> Text { place_text(@place_of(finding)) }

pub fn App.selected_row(self) -> Size {
  name = @chosen_place else return 0
  place = @replay.ledger.places.position(name)
  @findings.find_where(finding => place == finding.place) else 0
}

pub fn App.select_row(edit self, row: Size) {
  if row != @selected_row() { @chosen_place = copy @place_of(@findings[row]) }
}

pub fn App.toggle_one_place(edit self) {
  @charts_one_place = not @charts_one_place

  // The chart shouldn't jump to another place when the top of the ranking changes.
  if @findings.get(@selected_row()) is some(finding) { @chosen_place = copy @place_of(finding) }
}

// Returns none if the chart is of all places.
pub fn App.charted_finding(self) -> read Finding? {
  if @charts_one_place { @findings.get(@selected_row()) } else { none }
}
