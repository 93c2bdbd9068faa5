// Verdicts on places that keep memory at regular times, as a nightly job does.
import random
import ./event { hour, minute, second }
import ./programs { Taken, job_finding, nights, startup_table }
import ./screens { job_screen, job_verdict, job_words, line_with }

test "a job that leaks every night is growing, and the screen says how fast and how often" {
  var screen = job_screen(nights(4), 96)
  text = screen.after("")
  expect line_with(text, "job.c:9") == "growing job.c:9 240.0 MB ▇·▇·▇·▇· +2.5 MB/h -"
  expect text.contains("It keeps memory again and again, about 60.0 MB every 1d.")

  expect line_with(screen.after("b"), "job.c:9").starts_with("bedrock")
  expect line_with(screen.after("w"), "job.c:9").starts_with("growing")
}

test "a nightly leak is gaining at every hour, wherever its nights fall among the periods" {
  for hours in 52..=240 { expect job_verdict(nights(10), hours) is "growing" | "leak" }
}

test "a nightly leak isn't hidden by its place's traffic or startup table" {
  traffic = List.filled_by(96 * 60, nth => Taken { at: nth * minute, size: 1000, life: second })
  expect job_verdict(nights(4) + traffic, 96) == "growing"
  expect job_verdict(nights(4, 1_000_000) + [startup_table], 96) == "growing"
}

test "a nightly leak that has stopped is settled two days later" {
  expect [110, 121, 125, 130, 240].map(hours => job_verdict(nights(4), hours))
    == ["growing", "growing", "settled", "settled", "settled"]
}

test "a nightly job that releases its memory isn't growing" {
  expect job_verdict(nights(4, life: hour), 96) == "burst"
  expect job_verdict(nights(4, life: 24 * hour), 96) == "healthy"
}

test "a table that's replaced by a nightly job is settled, and the screen says why" {
  old_parts = List.filled_by(4, night => Taken {
    at: second,
    size: 60_000_000,
    life: (2 + 24 * night) * hour - second,
  })

  blocks = old_parts + nights(4)
  expect job_verdict(blocks, 96) == "settled"
  expect job_words(blocks, 96).contains("but gives back old memory as fast as it keeps new.")
}

// Draws a job's spacing, size and first time, and what else its place has done.
test "a place that adds memory at regular times is gaining, at the pace that it keeps it" (
  seed: u32,
) {
  var rng = random.new(seed)
  for _ in 0..10 {
    spacing = rng.between(5, 500) * minute * rng.between(1, 20)
    size = rng.between(1, 1000) * 1000
    baseline = if rng.chance(0.3) { rng.below(100 * spacing) } else { none }
    begin = (baseline else 0) + minute + rng.below(12 * spacing)
    var blocks =
      List.filled_by(30, nth => Taken { at: begin + nth * spacing + rng.below(spacing / 20), size })

    if rng.chance(0.5) { blocks.push(Taken { at: second, size: 1 << 30 }) }

    // The job is judged some time after its third block has outlived the place's traffic.
    life = if rng.chance(0.5) { rng.below(2 * spacing) } else { 0 }
    end = blocks[2].at + life * 6 / 5 + spacing / 3 + rng.below(spacing << rng.below(4))
    if life > 0 {
      for at in (baseline else 0)..end by spacing / 7 {
        blocks.push(Taken { at, size: 100 * size, life })
      }
    }

    finding = job_finding(blocks, end, baseline)
    expect finding.verdict is :leak | :growing | :warming

    pace = F64(size) * F64(second) / F64(spacing)
    if finding.verdict is :growing { expect 0.75 * pace < finding.growth < 1.25 * pace }
  }
}

test "one more block, at any hour, doesn't hide a nightly leak or set its pace" {
  for extra in 1..96 {
    blocks = [2, 26, 50, 74].map(at => Taken { at: at * hour, size: 60_000_000 })
      + [Taken { at: extra * hour, size: 1 << 30 }]

    for end in [52, 72, 96, 120] {
      finding = job_finding(blocks, end * hour)
      expect finding.verdict is :growing | :warming

      // A block at hour 66 is about evenly spaced with those at 26 and 50, so the pace can be off.
      if finding.verdict is :growing { expect 2e6 < 3600.0 * finding.growth < 3e6 }
    }
  }
}

test "memory that's kept at irregular times is settled" {
  hours =
    each<List<Int>>([2, 26], [2, 6, 70], [2, 50, 60], [2, 6, 14, 30, 62], [1, 2, 4, 8, 16, 32])
  blocks = hours.map(at => Taken { at: at * hour, size: 1000 })
  expect job_finding(blocks, 72 * hour).verdict == :settled
}

test "a job that begins late, and comes too often to tell apart, is growing within a few slices" {
  slice = 4096 * second
  spacing = each(1..=22) * slice / 10
  blocks =
    List.filled_by(400, nth => Taken { at: 90 * slice + slice / 3 + nth * spacing, size: 1000 })
  ends = List.filled_by(128, nth => nth * slice).filter(end => end >= blocks[2].at + slice)
  expect ends.count(end => job_finding(blocks, end).verdict is not :growing) <= 4
}

test "gaps of 20 and 28 hours are about even, and 12 and 24 aren't" {
  expect [[2, 22, 50], [2, 30, 50], [14, 26, 50], [14, 38, 50]].map(hours => {
    blocks = hours.map(at => Taken { at: at * hour, size: 1000 })
    job_finding(blocks, 72 * hour).evidence.signs.rhythm is not none
  }) == [true, true, false, false]
}
