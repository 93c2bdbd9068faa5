import ./event { ByteCount, second }
import ./ledger { Ledger, Span }

fn drawn(ledger: Ledger, span: Span, size: (Int, Int)) -> Frame {
  sediment = ledger.sediment(span)
  var frame = Frame.new(size)
  Chart { title: "Title", strata: sediment.total, scale: sediment.scale, now: ledger.now }.draw(
    edit frame
  )
  frame
}

// 20 bytes of bedrock, then 20 more in each second, and a brief spike in the second second.
fn staircase() -> Ledger {
  var ledger = Ledger.new(0)
  ledger.allocate(0, 20, "a")
  for step in 1..=3 {
    ledger.advance(step * second)
    ledger.allocate(u64(step), 20, "a")
    if step == 1 {
      ledger.allocate(9, 40, "a")
      ledger.release(9, "a")
    }
  }

  ledger
}

test "each column is as tall as the memory at its time, with any brief peak above it" {
  expect drawn(staircase(), :whole_run, (22, 7)).text().lines().map(line => line.trim_end()) == [
    "Title",
    "     80 B┐   ░░░   ███",
    "         │   ░░░██████",
    "         │   █████████",
    "         │████████████",
    "      0 B┕━━━━━━━━━━━━",
    "          3s ago   now",
  ]
}

test "the present is stacked from bedrock up to the youngest" {
  rows = drawn(staircase(), :whole_run, (22, 7)).runs()[1..5]
  expect rows.map(runs => runs.last()?.style.color)
    == [:numbered(229), :numbered(220), :numbered(208), :numbered(241)]
}

test "the legend gives each band's exact bytes, and their total" {
  text = drawn(staircase(), :whole_run, (80, 12)).text().words().list().join(" ")
  for entry in ["≤ 0s 20", "≤ 1s 20", "≤ 2s 20", "≤ 3s 0", "bedrock 20", "total 80"] {
    expect text.contains(entry)
  }
}

test "the legend gives the bytes of each age, after slices have merged and since a baseline" {
  var ledger = Ledger.new(30 * second)
  for minute in 0..=60 {
    ledger.advance(minute * 60 * second)
    ledger.allocate(u64(minute), 100 + minute, "a")
    if minute == 50 { ledger.mark_baseline() }
  }

  ledger.release(59, "a")
  expect legend_of(drawn(ledger, :whole_run, (80, 12))) == [
    "≤ 4m 631",     // minutes 56 to 60, less 59
    "≤ 12m 1,212",  // 48 to 55
    "≤ 20m 1,148",
    "≤ 28m 1,084",
    "≤ 36m 1,020",
    "≤ 44m 956",
    "≤ 52m 892",
    "≤ 1h 728",  // 1 to 7
    "bedrock 100",
    "total 7,771",
  ]
  expect legend_of(drawn(ledger, :since_baseline, (80, 12))) == [
    "≤ 40s 160",
    "≤ 2m 158",
    "≤ 3m20s 157",
    "≤ 4m40s 156",
    "≤ 6m 309",
    "≤ 7m20s 153",
    "≤ 8m40s 152",
    "≤ 10m 151",
    "bedrock 6,375",
    "total 7,771",
  ]
}

// Each band's row, from the youngest down, and then the total.
fn legend_of(frame: Frame) -> List<Text> {
  frame.text().lines()[1..11].map(line => {
    line.char_list().last_items(20).map(char => "{char}").join("").words().list().join(" ")
  })
}

test "thick bedrock is cut off, so that a little new memory can be seen" {
  var ledger = Ledger.new(0)
  ledger.allocate(0, 10_000_000_000, "a")
  ledger.mark_baseline()
  ledger.advance(second)
  ledger.allocate(1, 64, "a")
  lines = drawn(ledger, :since_baseline, (22, 7)).text().lines().map(line => copy line)
  expect lines[1].starts_with("    +80 B┐") and lines[5].starts_with("  10.0 GB┕")
  expect lines[2].ends_with("      ██████")
}

type Few = Int where 0 <= it < 4
type Step = allocate(Few, ByteCount) | release(Few) | wait(u32) | leap(Micros) | baseline

test "any ledger can be drawn at any size" (
  startup: u32,
  steps: List<Step>,
  columns: u8,
  rows: u8,
) {
  var ledger = Ledger.new(startup)
  for step in steps {
    match step {
      :allocate(address, size) => ledger.allocate(u64(address), size, "a") catch _ {}
      :release(address) => ledger.release(u64(address), "a")
      :wait(micros) => if Micros.of(ledger.now + micros) is some(time) { ledger.advance(time) }
      :leap(time) => ledger.advance(time)
      :baseline => ledger.mark_baseline()
    }
  }

  for span in Span.all { _ = drawn(ledger, span, (columns, rows % 40)) }
}
