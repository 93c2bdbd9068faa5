// Chooses the figure that's shown as a place's Growth. Each sign of gaining gives a pace of its
// own, and they can be far apart.
import ./event { second }
import ./sediment { Scale }
import ./verdict { Signs, Verdict, residue_per_slice }

pub data Growth {
  // In bytes a second.
  pace: F64,
  // It's the pace at which the place's peaks rise, and not that of its residue.
  is_by_peaks: Bool = false,
  // It isn't if it comes from a one-off, or is the average of a rise that was far from even.
  is_sound: Bool = true,
}

pub fn growth_of(signs: Signs, verdict: Verdict, scale: Scale) -> Growth {
  match verdict {
    :leak | :warming => by_residue(signs, scale)
    :growing => {
      // Each choice is the first of its figures that applies.
      kept = by_rhythm(signs) else by_residue(signs, scale)
      overall = by_rise(signs, scale, kept) else kept
      by_climb(signs, scale, overall) else overall
    }
    :burst | :settled | :learning | :healthy | :bedrock => Growth { pace: 0.0 }
  }
}

fn by_rhythm(signs: Signs) -> Growth? { Growth { pace: (try signs.rhythm).growth() } }

// Goes by the latest two periods. A one-off may be just an array's own block, or some scraps beside
// a backlog.
fn by_residue(signs: Signs, scale: Scale) -> Growth {
  latest = signs.periods.last_items(2)
  is_one_off = not signs.has_fresh_residue and signs.periods_with_residue() <= 1
  Growth {
    pace: if latest.is_empty() { 0.0 } else { per_second(residue_per_slice(latest), scale) },
    is_sound: not is_one_off,
  }
}

// A rise applies if what's `kept` tells nothing, or if it's over twice as fast in every period.
fn by_rise(signs: Signs, scale: Scale, kept: Growth) -> Growth? {
  rise = try signs.rise
  outpaces = rise.slowest is some(slowest) and per_second(slowest, scale) > 2.0 * kept.pace
  if kept.is_sound and kept.pace != 0.0 and not outpaces { return none }

  Growth {
    pace: per_second(rise.pace, scale),
    is_by_peaks: true,
    is_sound: rise.slowest is some(slowest) and 2.0 * slowest >= rise.pace,
  }
}

// A climb is measured over less time, so it doesn't apply if the `overall` figure is sound, and is
// within a third of it.
fn by_climb(signs: Signs, scale: Scale, overall: Growth) -> Growth? {
  pace = per_second((try signs.climb).pace, scale)
  if overall.is_sound and (overall.pace - pace).abs() <= pace / 3.0 { return none }
  Growth { pace, is_by_peaks: true }
}

fn per_second(per_slice: F64, scale: Scale) -> F64 {
  per_slice * F64(second) / F64(scale.slice_length)
}
