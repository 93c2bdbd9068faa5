// Draws the layers over time. Each column is the memory that was allocated at one moment, stacked
// from oldest to youngest.
import extra/tui { Color, Frame, Style }
import ./bands { Bands, max_age_bands }
import ./event { Micros }
import ./labels { fit_title }
import ./sediment { Scale }
import ./strata { Strata, bedrock, layer_born_in }
import ./units

const bedrock_color = Color.numbered(241)
const age_colors: [u8; max_age_bands] = [55, 91, 126, 161, 202, 208, 220, 229]
const muted = Style { dim: true }

// A cell can be split at any eighth of its height.
const eighths = [" ", "▁", "▂", "▃", "▄", "▅", "▆", "▇", "█"]

const axis_width = 10
const legend_label_width = 13
const legend_height = max_age_bands + 3
const min_plot_width = 30

pub data Chart {
  // The frames that come before the title, innermost first.
  path: [Text] = [],
  title: Str,
  strata: read Strata,
  scale: Scale,
  now: Micros,
  baseline: Micros? = none,
}

// The bytes at the bottom and the top of the plot.
data Range { low: Int, high: Int } where low < high

pub fn Chart.draw(self, edit frame: Frame) {
  legend = @legend(frame)
  frame.put(0, 0, fit_title(@path, @title, frame.columns - legend.columns), Style { bold: true })
  width = frame.columns - axis_width - legend.columns
  height = frame.rows - 3
  if width < 1 or height < 1 { return }

  current = @bands().current
  past = @strata.past_layers(current)
  peaks = @strata.peaks(current)
  range = @range(past, peaks)

  var plot = Frame.new((width, height))
  if @baseline is some(time) {
    draw_baseline(edit plot, @scale.slice_at(time) * width / (current + 1))
  }

  for column in 0..width {
    (first, last) = slices_in_column(column, width, current + 1)
    peak = peaks[first..last + 1].max() else panic("each column has a slice")
    @draw_column(
      edit plot,
      column,
      range.tops(@bands().totals(past[last]), height),
      range.height_of(peak, height),
    )

    // The time axis has the color of what was born at each time.
    frame.put(axis_width + column, height + 1, "━", Style { color: @birth_color(last) })
  }

  frame.put_frame(axis_width, 1, plot)
  frame.put_frame(axis_width + width, 0, legend)
  range.draw_axis(edit frame, height)
  @draw_time_labels(edit frame, width, height + 2)
}

fn Chart.bands(self) -> Bands { Bands { current: @scale.slice_at(@now) } }

fn Chart.color(self, band: Size) -> Color {
  if band == 0 { return bedrock_color }
  :numbered(age_colors[max_age_bands - 1 - (@bands().youngest() - band)])
}

// The color of what was born in this slice.
fn Chart.birth_color(self, slice: Int) -> Color {
  is_bedrock = slice < @scale.slice_at(@scale.bedrock_until)
  @color(if is_bedrock { 0 } else { @bands().of_layer(layer_born_in(slice)) })
}

// The first and the last. The last column always shows the present.
fn slices_in_column(column: Int, width: Int, slice_count: Int) -> (Int, Int) {
  (column * slice_count / width, ((column + 1) * slice_count - 1) / width)
}

// Thick bedrock would squeeze the other layers flat, so if it fills over half of the plot, only its
// top is shown.
fn Chart.range(self, past: [List<Int>], peaks: [Int]) -> Range {
  peak = peaks.max() else panic("there's always a current slice")
  since_bedrock = past.last_items(max(past.size - @scale.slice_at(@scale.bedrock_until), 0))
  if since_bedrock.map(layers => layers[bedrock]).min() is some(thinnest)
      and peak / 2 < thinnest < peak {
    low = thinnest - (peak - thinnest) / 8
    return Range { low, high: low + round_up(peak - low) }
  }

  Range { low: 0, high: round_up(peak) }
}

// A round number, so that the plot isn't rescaled at every frame.
fn round_up(bytes: Int) -> Int {
  var unit = 1
  loop {
    for step in [10, 12, 16, 20, 24, 30, 40, 50, 60, 80] {
      if step * unit >= bytes { return step * unit }
    }

    unit *= 10
  }
}

// How high these bytes reach in a plot of this many rows, in eighths of a row.
fn Range.height_of(self, bytes: Int, rows: Int) -> Int {
  (F64(bytes - @low) / F64(@high - @low) * F64(8 * rows)).ceil().to_int_clamped(0, 8 * rows)
}

// The height of each band's top. Rounding the running total keeps the errors from adding up.
fn Range.tops(self, totals: [Int], rows: Int) -> List<Int> {
  List.filled_by(totals.size, band => @height_of(totals[..band + 1].sum(), rows))
}

fn Chart.draw_column(self, edit plot: Frame, column: Int, tops: [Int], peak: Int) {
  surface = tops[tops.size - 1]
  for row in 0..plot.rows {
    floor = 8 * (plot.rows - 1 - row)
    if floor >= surface {
      if peak > floor + 4 { plot.put(column, row, "░", muted) }
    } else if floor + 8 > surface {
      plot.put(column, row, eighths[surface - floor], Style {
        color: @color(band_at(tops, (floor + surface) / 2)),
      })
    } else {
      // A cell has two colors, which go to the bands near its bottom and its top.
      (lower, upper) = (band_at(tops, floor + 1), band_at(tops, floor + 6))
      split = if lower == upper { 8 } else { (tops[lower] + tops[upper - 1]) / 2 - floor }
      plot.put(column, row, eighths[split], Style {
        color: @color(lower),
        background: @color(upper),
      })
    }
  }
}

// The label goes on whichever side has more room.
fn draw_baseline(edit plot: Frame, column: Int) {
  label = "baseline"
  style = Style { color: :cyan }
  for row in 0..plot.rows { plot.put(column, row, "┊", style) }
  plot.put(
    if column > plot.columns / 2 { column - label.size } else { column + 1 },
    0,
    label,
    style,
  )
}

fn band_at(tops: [Int], height: Int) -> Size { tops.partition_point(top => top <= height) }

// Where the bedrock is cut off, the upper marks count from the bottom one.
fn Range.draw_axis(self, edit frame: Frame, height: Int) {
  sign = if @low > 0 { "+" } else { "" }
  for row in 1..=height { frame.put(axis_width - 1, row, "│", muted) }
  put_mark(edit frame, 1, "{sign}{units.size(@high - @low)}", "┐")
  put_mark(edit frame, height + 1, units.size(@low), "┕")
}

fn put_mark(edit frame: Frame, row: Int, label: Str, corner: Str) {
  frame.put(0, row, label.pad_start(axis_width - 1) + corner, muted)
}

fn Chart.draw_time_labels(self, edit frame: Frame, width: Int, row: Int) {
  length = @now - @scale.origin
  frame.put(axis_width, row, "{units.span(length)} ago", muted)
  if width >= min_plot_width {
    frame.put(axis_width + width / 2 - 2, row, "{units.span(length / 2)} ago", muted)
  }

  frame.put(axis_width + width - 3, row, "now", muted)
}

// The exact bytes of each band, and their total. It's left out if the frame has no room for it.
fn Chart.legend(self, frame: Frame) -> Frame {
  total = @strata.bytes.with_commas()
  width = legend_label_width + max(total.size, "999,999,999".size)
  if frame.rows < legend_height or frame.columns < axis_width + min_plot_width + width {
    return Frame.new((0, 0))
  }

  var legend = Frame.new((width, frame.rows))
  put_entry(edit legend, 0, "Age", "Bytes", muted)
  totals = @bands().totals(@strata.layers)
  for band, bytes in totals {
    row = totals.size - band
    legend.put(2, row, "█", Style { color: @color(band) })
    put_entry(edit legend, row, @age_label(band), bytes.with_commas(), Style {})
  }

  put_entry(edit legend, totals.size + 1, "total", total, Style { bold: true })
  legend.put(2, totals.size + 2, "░ brief peak", muted)
  legend
}

fn put_entry(edit legend: Frame, row: Int, label: Str, bytes: Str, style: Style) {
  legend.put(4, row, label, style)
  legend.put(legend.columns - bytes.size, row, bytes, style)
}

fn Chart.age_label(self, band: Size) -> Text {
  if band == 0 { return "bedrock" }
  "≤ {units.span(@bands().max_age(band, @scale, @now))}"
}
