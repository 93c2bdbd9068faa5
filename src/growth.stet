// Chooses the figure that's shown as a place's Growth. Each sign of gaining gives a pace of its
// own, and they can be far apart.
import ./event { second }
import ./sediment { Scale }
import ./verdict { Evidence, Verdict, residue_per_slice }

pub data Growth {
  // In bytes a second.
  pace: F64,
  // It's the pace at which the place's level rises, and not that of its residue.
  is_by_level: Bool = false,
  // It isn't if it comes from a one-off, or is the average of a rise that was far from even.
  is_sound: Bool = true,
}

pub fn growth_of(evidence: Evidence, verdict: Verdict, scale: Scale) -> Growth {
  match verdict {
    :leak | :warming => by_residue(evidence, scale)
    :growing => {
      // Each choice is the first of its figures that applies.
      kept = by_rhythm(evidence) else by_residue(evidence, scale)
      overall = by_rise(evidence, scale, kept) else kept
      by_climb(evidence, scale, overall) else overall
    }
    :burst | :settled | :learning | :healthy | :bedrock => Growth { pace: 0.0 }
  }
}

fn by_rhythm(evidence: Evidence) -> Growth? { Growth { pace: (try evidence.rhythm).growth() } }

// Goes by the latest two periods. A one-off may be just an array's own block, or some scraps beside
// a backlog.
fn by_residue(evidence: Evidence, scale: Scale) -> Growth {
  latest = evidence.periods.last_items(2)
  is_one_off = not evidence.has_fresh_residue and evidence.periods_with_residue() <= 1
  Growth {
    pace: if latest.is_empty() { 0.0 } else { per_second(residue_per_slice(latest), scale) },
    is_sound: not is_one_off,
  }
}

// A rise applies if what's `kept` tells nothing, or if it's over twice as fast in every period.
fn by_rise(evidence: Evidence, scale: Scale, kept: Growth) -> Growth? {
  rise = try evidence.rise
  outpaces = rise.slowest is some(slowest) and per_second(slowest, scale) > 2.0 * kept.pace
  if kept.is_sound and kept.pace != 0.0 and not outpaces { return none }

  Growth {
    pace: per_second(rise.pace, scale),
    is_by_level: true,
    is_sound: rise.slowest is some(slowest) and 2.0 * slowest >= rise.pace,
  }
}

// A climb is measured over less time, so it doesn't apply if the `overall` figure is sound, and is
// within a third of it.
fn by_climb(evidence: Evidence, scale: Scale, overall: Growth) -> Growth? {
  pace = per_second((try evidence.climb).pace, scale)
  if overall.is_sound and (overall.pace - pace).abs() <= pace / 3.0 { return none }
  Growth { pace, is_by_level: true }
}

fn per_second(per_slice: F64, scale: Scale) -> F64 {
  per_slice * F64(second) / F64(scale.slice_length)
}
