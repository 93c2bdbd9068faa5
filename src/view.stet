// What the screen shows, and what each key does.
import extra/term_ui as ui
import extra/tui { Frame, Run, Style }
import ./anomalies
import ./app { App }
import ./chart { Chart }
import ./help
import ./labels { called_by, without_middle }
import ./place_table
import ./strata { Strata }
import ./units

// This runs several times for each key or timer, so the state only changes inside a handler.
pub fn show(edit app: App) {
  ui.column(height: :fill, padding: (1, 0), () => {
    header(app)
    match app.page {
      :chart => chart_page(edit app)
      :anomalies => {
        anomalies.show_page(app.replay, app.log_names, edit app.unmatched_row)
        back_key(edit app, 'u')
      }
      :help => {
        help.show_page(app.replay.has_stacks())
        back_key(edit app, '?')
      }
    }

    anomalies.show_summary(app.replay)
    if app.page is :chart and app.replay.has_stacks() { arrow_hints(app) }
    ui.key_help()
  })

  if ui.is_pressed(:char('q'), help: "quit") { ui.quit() }
}

// These have a line of their own, since the other keys can fill 80 columns.
fn arrow_hints(app: App) {
  ui.row(height: :fixed(1), gap: 2, () => {
    if app.can_open_row() { hint("right", "list its callers") }
    if not app.open_path.is_empty() { hint("left", "back") }
  })
}

fn hint(key: Str, effect: Str) {
  ui.styled_text(
    [Run { text: "{key} " }, Run { text: effect, style: Style { dim: true } }],
    wraps: false,
  )
}

// The key that opened a page also closes it.
fn back_key(edit app: App, opener: Char) {
  if ui.is_pressed(:escape, help: "back") or ui.is_pressed(:char(opener)) { app.page = :chart }
}

fn chart_page(edit app: App) {
  ui.with_size((_, rows) => {
    ui.canvas((edit frame) => draw_chart(app, edit frame))
    place_table.show(edit app, max_rows: rows / 3)
  })

  if ui.is_pressed(:char('b'), help: "baseline") { app.mark_baseline() }

  other_span = if app.span is :whole_run { "since baseline" } else { "whole run" }
  if app.replay.ledger.since_baseline is not none and ui.is_pressed(:char('w'), help: other_span) {
    app.switch_span()
  }

  if ui.is_pressed(:enter, help: if app.charts_one_place { "all" } else { "one place" }) {
    app.toggle_one_place()
  }

  if ui.is_pressed(:right) { app.open_row() }
  if ui.is_pressed(:left) { app.close_row() }

  if ui.is_pressed(:char('u'), help: "unmatched") { app.page = :anomalies }
  if ui.is_pressed(:char('?'), help: "help") { app.page = :help }
}

fn header(app: App) {
  ledger = app.replay.ledger
  ui.row(gap: 2, () => {
    ui.with_size(width: :fill, height: :fixed(1), (columns, _) => {
      title = Run { text: "sediment ", style: Style { bold: true } }
      ui.styled_text([title, reading_status(app, columns - title.text.size)], wraps: false)
    })

    ui.label(
      "{units.size(ledger.bytes)} in {ledger.blocks.size.with_commas()} {if ledger.blocks.size == 1 { "block" } else { "blocks" }} after {units.span(ledger.now)}",
      style: Style { bold: true },
    )
  })
}

fn reading_status(app: App, columns: Int) -> Run {
  match app.reading {
    :caught_up => Run {
      text: with_log_name("following ", app, columns),
      style: Style { dim: true },
    }
    :behind(share) => Run {
      text: with_log_name("has read {(100.0 * share).floor()}% of ", app, columns),
      style: Style { color: :yellow },
    }
    :failing(reason) => Run { text: "can't read {reason}", style: Style { color: :red } }
  }
}

// The names of several logs often differ only at their ends, so one that's too long keeps its end.
fn with_log_name(words: Str, app: App, columns: Int) -> Text {
  room = columns - words.size
  name = app.log_name()
  if app.log_names.size > 1 and room > 0 {
    words + without_middle(name, room)
  } else {
    words + name
  }
}

fn draw_chart(app: App, edit frame: Frame) {
  ledger = app.replay.ledger
  sediment = ledger.sediment(app.span)
  (path, subject) = chart_subject(app)

  // Since a baseline, the open row may have no layers at all.
  empty = Strata.new()
  Chart {
    path,
    title: if app.span is :whole_run {
      "{subject}, whole run"
    } else {
      "{subject}, since the baseline"
    },
    strata: if app.charted_place() is some(place) {
      sediment.places.get(place) else empty
    } else {
      sediment.total
    },
    scale: sediment.scale,
    now: ledger.now,
    baseline: if app.span is :whole_run { ledger.since_baseline?.scale.origin } else { none },
  }.draw(edit frame)
}

// The frames that the title begins with, and what it says after them.
fn chart_subject(app: App) -> (List<Text>, Text) {
  open = app.open_frames()
  one = app.charted_finding() else return (open, if open.is_empty() { "All places" } else { "" })
  name = app.row_label(one)
  if not open.is_empty() { return (open, "{called_by}{name} alone") }
  if app.replay.has_stacks() { ([name], "") } else { ([], name) }
}
