// A slow model of rows: the log is played again, with each row's stacks under one plain name.
import random
import ./event { second }
import ./strata { Strata }

// Its frames are outermost first.
type Deed = alloc(address: Int, size: Int, frames: List<Text>) | free(Int) | wait(Int) | baseline

// `place` gives a line's PLACE for each stack.
fn App.play(edit self, deeds: [Deed], place: fn([Text]) -> Text) {
  var time = 0
  @replay.push("0 start\n")
  for deed in deeds {
    match deed {
      :alloc(address, size, frames) =>
        @replay.push("{time} alloc {address} {size} {place(frames)}\n")
      :free(address) => @replay.push("{time} free {address} drop\n")
      :wait(seconds) => time += seconds
      :baseline => @mark_baseline()
    }
  }

  @refresh()
}

const elsewhere = "elsewhere"

// The row that a stack is in while these frames are open, innermost first.
fn plain_name(frames: [Text], open: [Text]) -> Text {
  outward = frames.reversed()
  if outward.first_items(open.size) != open { return elsewhere }
  outward.get(open.size) else "(no caller)"
}

// All that the screen can show of each row, in the table's order.
fn App.rows(self) -> List<(Text, Finding, Strata, Int?)> {
  ledger = @replay.ledger
  @findings.map(
    finding => (
      @row_label(finding),
      Finding { ..finding, place: 0 },
      ledger.sediment(@span).places[finding.place],
      ledger.places.value_at(finding.place).lifetimes.usual(),
    )
  )
}

// Checks the table that's open, and then each that can be reached from it.
fn App.expect_plain_rows(edit self, deeds: [Deed], open: [Text]) {
  var plain = App.new(["log"], @replay.ledger.startup)
  plain.play(deeds, frames => plain_name(frames, open))
  if plain.span != @span { plain.switch_span() }
  rows = @rows()
  expect rows == plain.rows().filter(row => row.0 != elsewhere)

  sediment = @replay.ledger.sediment(@span)
  whole = if @charted_place() is some(place) { sediment.places[place] } else { sediment.total }
  expect whole.layers == List.filled_by(129, layer => rows.sum(row => row.2.layers[layer]))

  for at, (name, _, _, _) in rows {
    path = copy open + [name]
    has_callers = deeds.any(deed => {
      deed is :alloc(_, _, frames) and plain_name(frames, path) is not "elsewhere" | "(no caller)"
    })

    @select_row(at)
    expect @can_open_row() == has_callers
    if has_callers {
      @open_row()
      expect @selected_row == 0
      @expect_plain_rows(deeds, path)
      @close_row()
      expect @selected_row == at
    }
  }
}

fn expect_plain_rows_at_every_depth(deeds: [Deed]) {
  var app = App.new(["log"], 2 * second, Stacks {})
  app.play(deeds, frames => frames.join(";"))
  app.expect_plain_rows(deeds, [])
  app.switch_span()
  app.expect_plain_rows(deeds, [])
}

// One name begins with another, so that stacks can share part of a frame.
type Name = f | ff | g
type Frames = List<Name> where 1 <= it.size <= 4
type Few = Int where 0 <= it < 4
type Step = alloc(address: Few, size: Few, Frames) | free(Few) | wait(u8) | baseline
type Steps = List<Step> where it.size <= 40

test "at every depth, the rows are those of a log that gave them plain names" (steps: Steps) {
  expect_plain_rows_at_every_depth(steps.map(step => match step {
    :alloc(address, size, frames) =>
      Deed.alloc(address + 1, size, frames.map(name => copy name.name))
    :free(address) => :free(address + 1)
    :wait(seconds) => :wait(seconds)
    :baseline => :baseline
  }))
}

// Each stack begins at its own time, and has its own lifetime and share of blocks that it keeps.
fn long_run(seed: u32) -> List<Deed> {
  var rng = random.new(seed), deeds = List<Deed>(), due = Map<Int, List<Int>>()
  stacks =
    List.filled_by(6, _ => List.filled_by(rng.between(1, 3), _ => copy Name.all[rng.below(3)].name))
  habits = stacks.map(_ => (rng.below(200), rng.between(1, 30), rng.below(3)))
  baseline = rng.below(400)
  for time in 0..300 {
    for address in due.swap_remove(time) else [] { deeds.push(:free(address)) }
    nth = rng.below(stacks.size)
    (begins, life, kept) = habits[nth]
    if time >= begins {
      deeds.push(:alloc(time + 1, rng.between(1, 1000), stacks[nth]))
      if rng.below(2) >= kept { due.get_or_insert(time + life, []).push(time + 1) }
    }

    if time == baseline { deeds.push(:baseline) }
    deeds.push(:wait(7))
  }

  deeds
}

test "the rows are those of plain names in a run that's long enough for every verdict too" (
  seed: u32,
) {
  expect_plain_rows_at_every_depth(long_run(seed))
}

test "a tie goes to the row that came first, even if its stacks parted later" {
  expect_plain_rows_at_every_depth([
    :alloc(1, 5, ["a", "f"]),
    :alloc(2, 5, ["g"]),
    :alloc(3, 0, ["b", "f"]),
  ])
}

test "10,000 stacks of 20 frames take hardly more than a place each" {
  var rng = random.new(1), app = App.new(["log"], 0, Stacks {})
  for nth in 1..=10_000 {
    frames = List.filled_by(19, _ => "frame{rng.below(300)};")
    app.replay.push("0 alloc {nth} 100 {frames.join("")}malloc\n")
  }

  app.refresh()
  expect app.findings.map(finding => app.row_label(finding)) == ["malloc"]
  expect app.replay.ledger.places.size < 11_000

  app.open_row()
  expect app.findings.size == 300
  expect app.findings.sum(finding => finding.evidence.bytes) == 1_000_000
}

// As if the last ranking had taken very long.
fn App.play_unranked(edit self, lines: Str) {
  @ranking_due = MonotonicTime.distant_future()
  @update((edit replay) => {
    replay.push(lines)
    Turn { has_changed: true, reading: :behind(0.0) }
  })
}

// A turn that finds nothing new.
fn App.report(edit self, reading: Reading) { @update(_ => Turn { has_changed: false, reading }) }

test "the table may lag while the reading is behind, and only then" {
  var app = App.new(["log"], 0)
  app.play_unranked("0 alloc 1 5 a\n")
  app.report(:behind(0.5))
  expect app.findings.is_empty()

  app.report(each(Reading.caught_up, :failing("denied")))
  expect app.findings.map(finding => finding.evidence.bytes) == [5]
}

type Act = alloc(Frames) | restart | select(u8) | enter | right | left | baseline
type Acts = List<Act> where it.size <= 40

test "while the table lags, keys go to the right rows, and the chart is of all their memory" (
  acts: Acts,
  has_stacks: Bool,
) {
  var app = App.new(["log"], 0, if has_stacks { Stacks {} } else { none })
  for nth, act in acts {
    match act {
      :alloc(frames) =>
        app.play_unranked("{nth} alloc {nth + 1} 1 {frames.map(name => name.name).join(";")}\n")
      :restart => app.play_unranked("@@start\n")
      :select(choice) => if not app.findings.is_empty() {
        row = choice % app.findings.size
        app.select_row(row)
        expect app.selected_row == row
      }
      :enter => app.toggle_one_place()
      :right => app.open_row()
      :left => app.close_row()
      :baseline => app.mark_baseline()
    }

    ledger = app.replay.ledger
    expect app.findings.all(finding => not app.row_label(finding).is_empty())
    if app.charted_finding() is some(finding) {
      charted = app.charted_place() else panic("it's one row")
      expect ledger.whole_run.places[charted].bytes == ledger.blocks.values().count(block => {
        name = ledger.places.key_at(block.place)
        if has_stacks {
          name.starts_with(app.row_key(finding))
        } else {
          name == app.row_key(finding)
        }
      })
    }
  }

  app.report(:caught_up)
  ledger = app.replay.ledger
  expect app.findings == rank(ledger, app.span, ledger.tree.follow(app.open_path).listing)
}
