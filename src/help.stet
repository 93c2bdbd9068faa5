// A page on how to read the screen.
import extra/term_ui as ui
import ./place_table { verdict_style }
import ./verdict { Verdict }

table meaning(verdict: Verdict) -> Str {
  :leak     => "left a residue from every period, and isn't tapering off"
  :growing  => "is gaining, but began lately, skips periods or has a backlog"
  :warming  => "leaves less and less, like a pool that's filling"
  :burst    => "rose far above its usual level lately"
  :settled  => "kept some memory, but isn't adding to it steadily"
  :learning => "has too little that's old enough to judge"
  :healthy  => "gives its memory back"
  :bedrock  => "took all that it holds at startup or before the baseline"
}

const about_chart = "Each column of the chart is the memory that was allocated at one moment, oldest at the bottom. A leak lays down a band from every period, a pool lays down thinner and thinner ones, and a burst washes away."

const about_table = "Residue is memory that has outlived the age by which its place gives memory back. Its eight bars are the periods of the run, oldest first. Lives is how long the place's released memory usually lived."

const about_stacks = "Each row is a frame, and all the call stacks that lead to it are judged as one place. The table begins with the innermost frames. Right opens a row and lists its callers, and Left goes back. Stacks that end there share the row (no caller). The chart is of the open row, and Enter goes between that and the selected caller alone. To see past a wrapper, start with --skip TEXT, which drops each frame that begins with TEXT."

const about_option = "If your log has call stacks, --stacks follows a leak to its callers."

pub fn show_page(has_stacks: Bool) {
  ui.scroll("help", () => ui.column(gap: 1, padding: (0, 1), () => {
    if has_stacks { ui.text(about_stacks) }
    ui.text(about_chart)
    ui.text(about_table)
    ui.column(
      () => for verdict in Verdict.all {
        ui.row(() => {
          ui.label(verdict.name, style: verdict_style(verdict), width: :fixed(10))
          ui.text(meaning(verdict), width: :fill)
        })
      }
    )
    if not has_stacks { ui.text(about_option) }
  }))
}
