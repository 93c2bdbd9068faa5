// Fits frames and paths into the columns that they have.
import unicode
import extra/term_ui as ui
import extra/tui { display_width, truncate }

pub const called_by = " ← "
const lost_steps = "…{called_by}"

// A frame that's too long loses its middle, and a plain name its end.
pub fn show_name(name: Str, is_frame: Bool) {
  if not is_frame { return ui.label(name) }
  ui.with_size(height: :fixed(1), (columns, _) => ui.label(without_middle(name, columns)))
}

// The end of a frame often has its line number, and the end of a rotated log's name has its age.
pub fn without_middle(name: Str, columns: Size) -> Text {
  // A tab's width depends on where it falls.
  text = name.replace("\t", " ")
  if display_width(text) <= columns { return text }

  var start = text.size
  while start > 0 {
    earlier = unicode.grapheme_start(text, start - 1)
    if 2 * display_width(text[earlier..]) >= columns { break }
    start = earlier
  }

  truncate(text, columns - display_width(text[start..])) + text[start..]
}

// The steps of a path, and then `ending`. If that's too long, the earliest steps go first and then
// the ending, so that the latest step still shows.
pub fn fit_title(steps: [Text], ending: Str, columns: Size) -> Text {
  latest = steps.last() else return truncate(ending, columns)

  var first = steps.size - 1
  while first > 0 and display_width(steps_from(steps, first - 1) + ending) <= columns { first -= 1 }

  path = steps_from(steps, first)
  if display_width(path) < columns {
    truncate(path + ending, columns)
  } else {
    without_middle(latest, columns)
  }
}

fn steps_from(steps: [Text], first: Size) -> Text {
  "{if first > 0 { lost_steps } else { "" }}{steps[first..].join(called_by)}"
}
