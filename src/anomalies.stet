// What didn't add up in the log: a line that sums it up, and a page with the details.
import extra/term_ui as ui
import extra/tui { Style }
import ./event { place_text }
import ./labels { show_name }
import ./replay { Replay }
import ./units

const columns = [
  ui.TableColumn { title: "Unmatched", width: :fixed(13), align: :right },
  ui.TableColumn { title: "Released by" },
  ui.TableColumn { title: "Latest address", width: :fixed(18), align: :right },
  ui.TableColumn { title: "Ago", width: :fixed(7), align: :right },
]

pub fn show_summary(replay: Replay) {
  unmatched = replay.ledger.unmatched.values().sum(each => each.count)
  counts = [
    (unmatched, "unmatched release"),
    (replay.ledger.missed_releases, "missed release"),
    (replay.bad_lines(), "bad line"),
    (replay.late_lines, "late line"),
    (replay.early_lines, "early line"),
  ]

  parts = counts
    .filter(((count, _)) => count > 0)
    .map(((count, noun)) => count.with_noun(noun, "{noun}s"))
  if parts.is_empty() {
    return ui.label("No unmatched releases", style: Style { dim: true })
  }

  ui.text(parts.join(", "), style: Style { color: :yellow })
}

pub fn show_page(replay: Replay, log_names: [Text], edit selected: Size) {
  ledger = replay.ledger
  ui.text(
    "An unmatched release names an address that isn't allocated. It may be a double release, or its allocation may be from before the log began. It changes no layer.",
    style: Style { italic: true },
  )

  // The commonest come first.
  var order = List.filled_by(ledger.unmatched.size, position => position)
  order.sort_by_int(position => -ledger.unmatched.value_at(position).count)
  selected = ui.table_list("unmatched", columns, order.size, selected, (row, column) => {
    unmatched = ledger.unmatched.value_at(order[row])
    match column {
      0 => ui.label(unmatched.count.with_commas(), align: :right)
      1 => show_name(place_text(ledger.unmatched.key_at(order[row])), replay.has_stacks())
      2 => ui.label("0x{unmatched.last_address.hex(1)}", align: :right)
      else => ui.label(units.span(ledger.now - unmatched.last_time), align: :right)
    }
  })

  if ledger.missed_releases > 0 {
    ui.text(
      "A missed release is an address that was allocated again while still in use. Its old block was dropped."
    )
  }

  if replay.skipped is some(skipped) {
    of_log = if log_names.size > 1 { " of {log_names[skipped.log_index]}" } else { "" }
    ui.text(
      "The latest bad line was line {skipped.line_number}{of_log}: {skipped.problem.message}."
    )
  }

  if replay.late_lines > 0 {
    ui.text(
      "A late line is over a second older than one before it. It counts at the latest time seen. If the program was restarted, log a start line."
    )
  }

  if replay.early_lines > 0 {
    ui.text(
      "An early line is over a week ahead of the latest time seen, and counts at that time. If the next event is as far ahead, the clock has really jumped."
    )
  }
}
