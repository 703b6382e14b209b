// How a node carries out its own curator's rulings.
part of nodes

// What a library's own curator may decide about an item. No message can carry one.
pub type Ruling = close_dispute(block: Int) | reverse_repair(index: Int) | recatalog(Edition)

spec fn can_carry_out(ruling: Ruling, holding: Holding) -> Bool {
  match ruling {
    :close_dispute(block) => holding.disputes.has(block)
    :reverse_repair(index) => is_reversible(holding, index)
    :recatalog(_) => true
  }
}

spec fn is_carried_out(ruling: Ruling, before: Holding, after: Holding, now: Moment) -> Bool {
  edition = if ruling is :recatalog(corrected) { corrected } else { before.edition }
  after.edition == edition
    and after.last_audit == (if edition == before.edition { before.last_audit } else { none })
    and after.wider_sample == (if edition == before.edition { before.wider_sample } else { none })
    and every block in 0..before.blocks.size {
      is_released = edition != before.edition or after.disputes.has(block)
      after.owed.get(block) == if is_released { none } else { before.owed.get(block) }
    }
    and if ruling is :reverse_repair(index) {
      is_reversed(before, after, index, now)
    } else {
      after.blocks == before.blocks and after.reversals == before.reversals
    }
}

// Returns false if there's no such item, dispute or repair. A ruling ends the round about its item,
// so that votes from before it can't undo it.
pub fn Node.apply_ruling(edit self, item: ItemId, ruling: Ruling, now: Moment) -> ignorable Bool {
  // A ruling is carried out whenever it can be, and touches no other item.
  claim never panics
  claim result == ((old @holdings).get(item) is some(holding) and can_carry_out(ruling, holding))
  claim every held, before in old @holdings {
    @holdings.get(held) is some(after)
      and if result and held == item {
        is_carried_out(ruling, before, after, now)
      } else {
        after == before
      }
  }

  // A ruling closes the one dispute that it names, and no other, of this item or any other.
  claim every held, before in old @holdings {
    @holdings.get(held) is some(after) and every block, _ in before.disputes {
      after.disputes.has(block) == not (held == item and ruling == :close_dispute(block))
    }
  }

  // A ruling ends the poll about its own item, and leaves any other to finish.
  claim if result and (old @round)?.poll.item == item {
    @round is none
  } else {
    identical(@round, old @round)
  }

  edit holding = @holdings.get(item) else return false
  match ruling {
    :close_dispute(block) => if not holding.close_dispute(block, now) { return false }
    :reverse_repair(index) => if not holding.reverse_repair(index, now) { return false }
    :recatalog(edition) => holding.recatalog(edition)
  }

  if @round?.poll.item == item { @round = none }
  true
}
