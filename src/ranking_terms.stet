// The terms in which the ranking's claims are stated, and the lemmas that prove them. None of this
// runs.
part of ranking

// The place still holds two blocks that it took at different times, both after startup.
spec fn keeps_taking(ledger: Ledger, place: PlaceId) -> Bool {
  any one in ledger.blocks.values(), other in ledger.blocks.values() {
    one.counts_for(ledger.tree, place)
      and other.counts_for(ledger.tree, place)
      and ledger.startup < one.born < other.born
  }
}

spec fn keeps_at_regular_times(ledger: Ledger, span: Span, finding: Finding) -> Bool {
  [oldest, .., latest] = finding.evidence.signs.periods else return false
  sediment = ledger.sediment(span)
  current = (ledger.now - sediment.scale.origin) / sediment.scale.slice_length
  layers = sediment.layers_of(finding.place)
  0 <= oldest.first <= latest.end < layers.size
    and rhythm.is_regular(layers[oldest.first + 1..latest.end + 1], current - oldest.first)
}

// What the place held at the end of each slice since the bedrock.
spec fn totals_of(ledger: Ledger, span: Span, place: PlaceId) -> [Int] {
  Sediment { scale, places, .. } = ledger.sediment(span)
  own = places.get(place) else return []
  current = SliceIndex.of(scale.slice_at(ledger.now)) else return []
  totals = own.totals(current)
  totals[min(scale.slice_at(scale.bedrock_until), totals.size)..]
}

spec fn total_has_stood_still(ledger: Ledger, span: Span, finding: Finding) -> Bool {
  [oldest, .., latest] = finding.evidence.signs.periods else return false
  layers = ledger.sediment(span).layers_of(finding.place)
  0 <= oldest.first <= latest.end < layers.size
    and has_stood_still(
      totals_of(ledger, span, finding.place),
      layers[oldest.first + 1..latest.end + 1],
    )
}

spec fn gains_only_by_its_peaks(finding: Finding) -> Bool {
  finding.verdict is not :leak | :warming
    and if finding.verdict is :growing {
      finding.evidence.signs.rise is not none or finding.evidence.signs.climb is not none
    }
}

spec fn holds_only_bedrock(ledger: Ledger, span: Span, place: PlaceId) -> Bool {
  every block in ledger.blocks.values() {
    if block.counts_for(ledger.tree, place) {
      block.born <= ledger.sediment(span).scale.bedrock_until
    }
  }
}

spec fn is_empty_or_has_released(ledger: Ledger, place: PlaceId) -> Bool {
  held_by(ledger.blocks.values(), ledger.tree, place) == 0 or ledger.has_released(place)
}

spec fn has_little_residue(ledger: Ledger, span: Span, finding: Finding) -> Bool {
  (blocks, scale, place) = (ledger.blocks.values(), ledger.sediment(span).scale, finding.place)
  above_bedrock =
    held_by(blocks, ledger.tree, place) - born_in(blocks, ledger.tree, scale, place, 0)
  10 * finding.evidence.signs.periods.sum(period => period.residue) <= above_bedrock
}

// There are eight periods of about the same length, back to back from the end of the bedrock up to
// the memory that isn't overdue yet. There are none only while it's too soon to judge.
spec fn has_fair_periods(ledger: Ledger, span: Span, finding: Finding) -> Bool {
  scale = ledger.sediment(span).scale
  periods = finding.evidence.signs.periods
  until = ledger.now - finding.overdue_age
  first = (scale.bedrock_until - scale.origin) / scale.slice_length
  end = (until - scale.origin) / scale.slice_length
  is_too_soon = end - first < 8 or until < 3 * ledger.startup or until < finding.overdue_age
  if is_too_soon { periods.is_empty() } else { are_eighths(periods, first, end) }
}

spec fn are_eighths(periods: [Period], first: Int, end: Int) -> Bool {
  periods.size == 8
    and periods[0].first == first
    and periods[7].end == end
    and (every nth in 1..8 { periods[nth].first == periods[nth - 1].end })
    and every period in periods { -8 < 8 * (period.end - period.first) - (end - first) < 8 }
}

spec fn left_residue_from_every_period(ledger: Ledger, span: Span, finding: Finding) -> Bool {
  finding.evidence.signs.periods.size == 8 and every period in finding.evidence.signs.periods {
    left_residue(
      ledger.blocks.values(),
      ledger.tree,
      ledger.sediment(span).scale,
      finding.place,
      period,
    )
  }
}

// The place still holds some bytes that were born in this period.
spec fn left_residue(
  blocks: [Block],
  tree: CallTree,
  scale: Scale,
  place: PlaceId,
  period: Period,
) -> Bool {
  any block in blocks {
    block.counts_for(tree, place)
      and block.size > 0
      and block.born > scale.bedrock_until
      and period.first <= (block.born - scale.origin) / scale.slice_length < period.end
  }
}

spec fn is_residue_of(own: Strata, period: Period) -> Bool {
  0 <= period.first <= period.end < own.layers.size
    and period.residue == own.layers[period.first + 1..period.end + 1].sum()
}

proof fn residue_is_blocks(
  blocks: [Block],
  tree: CallTree,
  sediment: Sediment,
  place: PlaceId,
  period: Period,
) {
  require sediment.is_made_of(blocks, tree), sediment.places.has(place)
  require is_residue_of(sediment.places[place], period)
  claim (period.residue > 0) == left_residue(blocks, tree, sediment.scale, place, period)

  layers_add_up(sediment, blocks, tree, place, period.first + 1, period.end + 1)
  sums_a_slice(sediment.layers_of(place), period.first + 1, period.end + 1)
}

proof fn leak_has_blocks(ledger: Ledger, span: Span, place: PlaceId, periods: [Period]) {
  require ledger.sediment(span).places.has(place), periods.size == period_count
  require periods[1].first == periods[0].end
  require every period in periods {
    is_residue_of(ledger.sediment(span).places[place], period) and period.residue > 0
  }

  claim every period in periods {
    left_residue(ledger.blocks.values(), ledger.tree, ledger.sediment(span).scale, place, period)
  } by {
    residue_is_blocks(ledger.blocks.values(), ledger.tree, ledger.sediment(span), place, period)
  }

  // The first two periods don't overlap, so their blocks were born at different times.
  claim keeps_taking(ledger, place)
}
