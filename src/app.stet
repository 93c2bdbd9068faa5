// The state of the screen, and what the user and the log can do to it.
import ./event { Micros }
import ./ranking { Finding, rank }
import ./replay { Replay }

// How the reading of the log is going.
pub type Reading = behind(share_read: F64) | caught_up | failing(reason: Text)

pub type App {
  pub readonly log_name: Text,
  pub readonly replay: Replay,
  pub readonly findings: List<Finding> = [],
  pub reading: Reading = :behind(0.0),
  // The selection stays on its place as the ranking changes. Until the user moves it, it stays at
  // the top.
  chosen_place: Text? = none,
}

pub fn App.new(log_name: Str, startup: Micros) -> App {
  App { log_name, replay: Replay.new(startup) }
}

// `play` returns whether it changed anything. Ranking costs far more than a line does, so it should
// play all the lines that it has.
pub fn App.update(edit self, play: fn(edit Replay) -> Bool) {
  if play(edit @replay) { @refresh() }
}

fn App.refresh(edit self) { @findings = rank(@replay.ledger, :whole_run) }

pub fn App.place_name(self, finding: Finding) -> Str { @replay.ledger.places.key_at(finding.place) }

pub fn App.selected_row(self) -> Size {
  name = @chosen_place else return 0
  place = @replay.ledger.places.position(name)
  @findings.find_where(finding => place == finding.place) else 0
}

pub fn App.select_row(edit self, row: Size) {
  if row != @selected_row() { @chosen_place = copy @place_name(@findings[row]) }
}
