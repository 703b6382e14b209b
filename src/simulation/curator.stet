// A stand-in for a library's curator, who can find out what was published, as no node can.
import /src/holdings { Dispute, Repair }
import /src/names { ItemId }
import ./library { Library }
import ./publisher { published_block }

// Each block that had the bytes that were published still has them.
spec fn is_unharmed(before: Library, after: Library) -> Bool {
  after.true_editions == before.true_editions and every item, holding in before.node.holdings {
    after.node.holdings.get(item) is some(kept) and every block in 0..holding.blocks.size {
      if before.true_editions.get(item) is some(edition)
          and holding.blocks[block] == published_block(item, edition, block) {
        kept.blocks.get(block) == holding.blocks[block]
      }
    }
  }
}

// The curator of each running library reviews its new repairs, and settles its disputes.
pub fn visit_all(edit libraries: [Library], now: Moment) {
  claim every at in 0..libraries.size { is_unharmed((old libraries)[at], libraries[at]) }

  for position in 0..libraries.size {
    invariant every at in 0..libraries.size { is_unharmed((old libraries)[at], libraries[at]) }

    if not libraries[position].is_running(now) { continue }

    for item in libraries[position].node.holdings.keys() {
      reverse_wrong_repairs(edit libraries[position], item, now)
      for dispute in libraries[position].node.holdings[item].disputes.values() {
        invariant every at in 0..libraries.size { is_unharmed((old libraries)[at], libraries[at]) }

        correct_catalogs(edit libraries, item, dispute, now)
        libraries[position].node.apply_ruling(item, :close_dispute(dispute.block), now)
      }
    }

    libraries[position].reviewed_at = now
  }
}

// The newest goes first, so that a block that was repaired twice ends up with its oldest bytes.
fn reverse_wrong_repairs(edit library: Library, item: ItemId, now: Moment) {
  claim is_unharmed(old library, library)

  for index in reverse 0..library.node.holdings[item].repairs.size {
    invariant is_unharmed(old library, library)

    repair = library.node.holdings[item].repairs[index]
    if repair.at < library.reviewed_at { return }

    if should_reverse(library, item, repair) {
      library.node.apply_ruling(item, :reverse_repair(index), now)
    }
  }
}

// A wrong repair is left alone if it replaced damaged bytes, and the block has since been put
// right.
fn should_reverse(library: Library, item: ItemId, repair: Repair) -> Bool {
  if library.is_authentic(item, repair.block, repair.installed) { return false }

  held = library.node.holdings[item].blocks[repair.block]
  library.is_authentic(item, repair.block, repair.replaced)
    or not library.is_authentic(item, repair.block, held)
}

// Has each running library in the dispute check which edition it really holds.
fn correct_catalogs(edit libraries: [Library], item: ItemId, dispute: Dispute, now: Moment) {
  claim every at in 0..libraries.size { is_unharmed((old libraries)[at], libraries[at]) }

  for side in dispute.sides {
    for id in side {
      edit library = libraries[Int(id)]
      edition = library.true_editions[item]
      if library.is_running(now) and library.node.holdings[item].edition != edition {
        library.node.apply_ruling(item, :recatalog(edition), now)
      }
    }
  }
}
