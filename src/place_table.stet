// The ranked places, and the reason for the selected one's verdict.
import extra/term_ui as ui
import extra/tui { Style }
import ./app { App }
import ./labels { show_name }
import ./ranking { Finding }
import ./units
import ./verdict { Period, Verdict, period_count, residue_per_slice }

const columns = [
  ui.TableColumn { title: "Verdict", width: :fixed(8) },
  ui.TableColumn { title: "Place" },
  ui.TableColumn { title: "Holds", width: :fixed(8), align: :right },
  ui.TableColumn { title: "Residue", width: :fixed(period_count) },
  ui.TableColumn { title: "Growth", width: :fixed(11), align: :right },
  ui.TableColumn { title: "Lives", width: :fixed(7), align: :right },
]

pub table verdict_style(verdict: Verdict) -> Style {
  :leak                 => Style { color: :red, bold: true }
  :growing              => Style { color: :magenta }
  :warming              => Style { color: :yellow }
  :burst                => Style { color: :cyan }
  :settled              => Style { color: :blue }
  :healthy              => Style { color: :green }
  :learning or :bedrock => Style { dim: true }
}

pub fn show(edit app: App, max_rows: Size) {
  height = ui.Length.fixed(min(app.findings.size + 1, max_rows))
  row = ui.table_list(
    "places",
    columns,
    app.findings.size,
    app.selected_row,
    height: height,
    (at, column) => cell(app, app.findings[at], column),
  )
  app.select_row(row)

  ui.column(height: :fixed(2), () => {
    if app.findings.get(row) is some(finding) {
      ui.text(explanation(finding), style: Style { italic: true })
    }
  })
}

fn cell(app: App, finding: Finding, column: Size) {
  style = verdict_style(finding.verdict)
  match column {
    0 => ui.label(finding.verdict.name, style: style)
    1 => show_name(app.row_label(finding), app.replay.has_stacks())
    2 => ui.label(units.size(finding.evidence.bytes), align: :right)
    3 => ui.label(residue_bars(finding.evidence.signs.periods), style: style)
    4 => ui.label(
      if finding.growth > 0.0 { units.hourly_growth(finding.growth) } else { "" },
      align: :right,
    )
    else => ui.label(usual_life(app, finding), align: :right)
  }
}

// A bar for each period, oldest first. The least residue still gets a bar, and none gets a dot.
fn residue_bars(periods: [Period]) -> Text {
  bars = ["▁", "▂", "▃", "▄", "▅", "▆", "▇"]
  rates = periods.map(period => residue_per_slice([period]))
  highest = rates.max_by(rate => rate) else return ""
  rates
    .map(rate => if rate == 0.0 {
      "·"
    } else {
      bars[(6.0 * rate / highest).round().to_int_clamped(0, 6)]
    })
    .join("")
}

fn usual_life(app: App, finding: Finding) -> Text {
  life = app.replay.ledger.places.value_at(finding.place).lifetimes.usual() else return "-"
  "~{units.span(life)}"
}

fn explanation(finding: Finding) -> Text {
  evidence = finding.evidence
  residue = units.size(evidence.signs.residue())
  periods = "{evidence.signs.periods_with_residue()} of {period_count} periods"
  reason = match finding.verdict {
    :leak => "It still holds memory from every period, {residue} in all."
    :growing if finding.is_by_peaks =>
      "What it holds keeps rising, like a backlog or an array that's reallocated."
    :growing if evidence.signs.rhythm is some(rhythm) => "It keeps memory again and again, about {units.size(rhythm.size)} every {units.rough_span(rhythm.spacing)}."
    :growing => "It's still gaining, and holds {residue} from {periods}. A new baseline will tell sooner whether that's a leak."
    :warming =>
      "It holds {residue} from {periods}, but keeps less and less, like a pool that's filling."
    :burst => "It rose far above its usual level lately, but not steadily. Its highest so far is {units.size(finding.peak)}."
    :settled if evidence.is_gain_offset and not evidence.keeps_everything =>
      "It holds {residue} from {periods}, but gives back old memory as fast as it keeps new."
    :settled if evidence.signs.residue() == 0 =>
      "It has released none of its {units.size(evidence.bytes)}, but isn't adding to that steadily."
    :settled => "It holds {residue} from {periods}, but isn't adding to that steadily."
    :learning => return "Too little of its memory is old enough to judge yet."
    :healthy => "It gives its memory back."
    :bedrock => return "All that it holds was taken at startup or before the baseline."
  }

  if finding.overdue_age == 0 { return reason }
  "{reason} Its memory counts as residue after {units.span(finding.overdue_age)}."
}
