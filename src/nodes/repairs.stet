// When the bytes that arrive replace a block, and what the node's claims say of that.
part of nodes

// Each block that differs wasn't in dispute, has the bytes that the round's poll agreed on for this
// edition, and has its old bytes on record.
spec fn changes_are_agreed(before: Holding, after: Holding, round: Round?, policy: Policy) -> Bool {
  after.blocks.size == before.blocks.size and every block in 0..before.blocks.size {
    own = digest_of(before.blocks[block])
    after.blocks[block] == before.blocks[block]
      or (round is some(open)
        and open.phase is :fetching(_)
        and open.poll.item == before.item
        and open.poll.edition == before.edition
        and is_agreed(open.poll, policy, block, own, digest_of(after.blocks[block]))
        and not before.disputes.has(block)
        and after.repairs.last() is some(repair)
        and repair.block == block
        and repair.replaced == before.blocks[block])
  }
}

// A repair has been added, and it changed this block. That says nothing about the other blocks.
spec fn is_newly_repaired(before: Holding, after: Holding, block: Int) -> Bool {
  after.repairs.get(before.repairs.size) is some(repair)
    and repair.block == block
    and after.blocks.get(block) != before.blocks.get(block)
}

// The repair has the old and the new bytes of its block, and no other block differs.
spec fn records_whole_change(repair: Repair, before: Holding, after: Holding) -> Bool {
  before.blocks.get(repair.block) == repair.replaced
    and after.blocks.size == before.blocks.size
    and every block in 0..before.blocks.size {
      after.blocks[block]
        == if block == repair.block { repair.installed } else { before.blocks[block] }
    }
}

// It doesn't matter who sent the bytes, since they're only taken if they match the winning digest.
fn Node.accept_block(edit self, query: BlockQuery, take bytes: List<u8>, now: Moment) {
  edit round = @round else return
  if query.poll != round.poll.id { return }

  if edit round.phase is :fetching(wanted) {
    edit holding = @holdings[round.poll.item]
    if holding.repair(round.poll, @config.policy, query.block, bytes, now) {
      wanted.swap_remove(query.block)
    }
  }
}
