// Proves that the rows of a table sum to the row that's open, since each block is in just one.
import ./call_tree { CallTree, Listing, is_in_one_row }
import ./ledger { Ledger, Span }
import ./ranking { Finding }
import ./sediment { Block, PlaceId, Scale, born_in, held_by, share }

// A block is in one of the findings if it counts for their whole, and otherwise in none.
spec fn is_listed_once(
  block: Block,
  tree: CallTree,
  listing: Listing,
  findings: [Finding],
) -> Bool {
  block.size == 0
    or findings.count(finding => block.counts_for(tree, finding.place))
      == if block.counts_for(tree, listing.whole()) { 1 } else { 0 }
}

pub proof fn rows_add_up(ledger: Ledger, span: Span, listing: Listing, findings: [Finding]) {
  require if listing is :inside(some(group)) { ledger.tree.is_group(group) }
  require every finding in findings {
    ledger.tree.is_row(finding.place, listing)
      and finding.evidence.bytes == held_by(ledger.blocks.values(), ledger.tree, finding.place)
  }

  require every place: PlaceId {
    if ledger.tree.is_row(place, listing)
        and held_by(ledger.blocks.values(), ledger.tree, place) > 0 {
      findings.count(finding => finding.place == place) == 1
    }
  }

  claim findings.sum(finding => finding.evidence.bytes)
    == if listing.whole() is some(open) {
      held_by(ledger.blocks.values(), ledger.tree, open)
    } else {
      ledger.bytes
    }

  claim every layer: Int {
    findings.sum(finding => ledger.sediment(span).bytes_in(finding.place, layer))
      == ledger.sediment(span).bytes_in(listing.whole(), layer)
  }

  spec (blocks, tree, sediment) = (ledger.blocks.values(), ledger.tree, ledger.sediment(span))
  prove every block in blocks { is_listed_once(block, tree, listing, findings) } by {
    block_is_listed_once(blocks, block, tree, listing, findings)
  }

  bytes_add_up(blocks, tree, listing, findings)
  prove every layer: Int {
    findings.sum(finding => sediment.bytes_in(finding.place, layer))
      == sediment.bytes_in(listing.whole(), layer)
  } by {
    layer_adds_up(blocks, tree, sediment.scale, listing, findings, layer)
  }
}

proof fn block_is_listed_once(
  blocks: [Block],
  block: Block,
  tree: CallTree,
  listing: Listing,
  findings: [Finding],
) {
  require blocks.has(block), not (listing is :inside(some(group)) and group == block.place)
  require every finding in findings { tree.is_row(finding.place, listing) }
  require every place: PlaceId {
    if tree.is_row(place, listing) and held_by(blocks, tree, place) > 0 {
      findings.count(finding => finding.place == place) == 1
    }
  }

  claim is_listed_once(block, tree, listing, findings)

  is_in_one_row(tree, block.place, listing)
  if tree.row_for(block.place, listing) is some(row) {
    prove tree.is_row(row, listing) and block.counts_for(tree, row)
  }
}

proof fn bytes_add_up(blocks: [Block], tree: CallTree, listing: Listing, findings: [Finding]) {
  require every block in blocks { is_listed_once(block, tree, listing, findings) }
  claim findings.sum(finding => held_by(blocks, tree, finding.place))
    == if listing.whole() is some(open) {
      held_by(blocks, tree, open)
    } else {
      blocks.sum(block => block.size)
    }

  if blocks.last() is some(last) {
    earlier = blocks[..blocks.size - 1]
    bytes_add_up(earlier, tree, listing, findings)
    adds_to_each(
      findings,
      last.size,
      finding => last.counts_for(tree, finding.place),
      finding => held_by(earlier, tree, finding.place),
      finding => held_by(blocks, tree, finding.place),
    )
  }
}

proof fn layer_adds_up(
  blocks: [Block],
  tree: CallTree,
  scale: Scale,
  listing: Listing,
  findings: [Finding],
  layer: Int,
) {
  require every block in blocks { is_listed_once(block, tree, listing, findings) }
  claim findings.sum(finding => born_in(blocks, tree, scale, finding.place, layer))
    == born_in(blocks, tree, scale, listing.whole(), layer)

  if blocks.last() is some(last) {
    earlier = blocks[..blocks.size - 1]
    layer_adds_up(earlier, tree, scale, listing, findings, layer)
    adds_to_each(
      findings,
      share(last, tree, scale, none, layer),
      finding => last.counts_for(tree, finding.place),
      finding => born_in(earlier, tree, scale, finding.place, layer),
      finding => born_in(blocks, tree, scale, finding.place, layer),
    )
  }
}

proof fn adds_to_each(
  findings: [Finding],
  size: Int,
  gains: fn(Finding) -> Bool,
  before: fn(Finding) -> Int,
  after: fn(Finding) -> Int,
) {
  require every finding in findings {
    after(finding) == before(finding) + if gains(finding) { size } else { 0 }
  }

  claim findings.sum(after) == findings.sum(before) + size * findings.count(gains)
}
