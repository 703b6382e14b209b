// A library's copy of one item, and its history. Only this module changes a block.
import ./backers { WantedBlocks, are_majority_backers, backers_of, lists_majority_backers }
import ./block_sets { BlockSet }
import ./names { Digest, Edition, ItemId, LibraryId, PollId, digest_of }
import ./polls { Ballot, Poll }
import ./verdicts {
  Policy, Sides, is_agreed, is_divided, is_short_of_votes, is_sound, judge, sides_of,
}

pub data Repair {
  at: Moment,
  poll: PollId,
  block: Int,
  replaced: List<u8>,
  installed: List<u8>,
  backers: List<LibraryId>,
  vote_count: Size,
  sides: Sides,  // how the poll split, for the dispute that a reversal raises
}

// A reversal keeps the bytes that it takes out too.
pub data Reversal { at: Moment, displaced: List<u8> }

// A block that's waiting for a curator.
pub data Dispute { raised_at: Moment, block: Int, sides: Sides }

pub data ClosedDispute { dispute: Dispute, closed_at: Moment }

pub data Findings { is_conclusive: Bool, wanted: WantedBlocks }

pub type Holding {
  pub readonly item: ItemId,
  pub readonly edition: Edition,
  pub readonly blocks: List<List<u8>>,
  pub readonly repairs: List<Repair> = [],
  pub readonly owed: Map<Int, Moment> = Map(),  // since when each block has been owed a repair
  pub readonly reversals: Map<Int, Reversal> = Map(),  // by position in `repairs`
  pub readonly disputes: Map<Int, Dispute> = Map(),  // the open ones, by block
  pub readonly closed_disputes: List<ClosedDispute> = [],
  pub readonly last_audit: Moment? = none,
  pub readonly wider_sample: Size? = none,  // how many peers to invite, once the usual were too few
}
  claim every repair in @repairs { 0 <= repair.block < @blocks.size }
  // A repair, and the bytes that it replaced, stay on record for good.
  claim every method { is_prefix(old @repairs, @repairs) }
  // Nothing else uses up a repair's reversal, even before the repair is made.
  claim every index, _ in @reversals { 0 <= index < @repairs.size }
  claim every method except [reverse_repair] { @reversals == old @reversals }
  // Only an audit makes a copy count as audited, and only recataloging takes that away.
  claim every method except [audit, recatalog] { @last_audit == old @last_audit }
  // A block that's waiting for a curator isn't owed a repair.
  claim every block, _ in @owed { 0 <= block < @blocks.size and not @disputes.has(block) }
  // A curator names a dispute by its block.
  claim every block, dispute in @disputes { dispute.block == block and 0 <= block < @blocks.size }
  // A dispute stays open, just as it was raised, until it's closed by name.
  claim every method except [close_dispute] {
    @closed_disputes == old @closed_disputes
      and every block, dispute in old @disputes { @disputes.get(block) == dispute }
  }
  // A new dispute goes after the open ones, and only closing one changes their order. A drill's
  // history relies on that to find the disputes that a poll or a reversal has just raised.
  claim every method except [close_dispute] { is_prefix((old @disputes).keys(), @disputes.keys()) }

pub spec fn is_prefix<T: Exact + Equal>(start: [T], whole: [T]) -> Bool {
  start.size <= whole.size and whole[..start.size] == start
}

pub fn Holding.new(item: ItemId, edition: Edition, take blocks: List<List<u8>>) -> Holding {
  claim result.last_audit is none and result.owed.is_empty() and result.wider_sample is none

  Holding { item, edition, blocks }
}

// The ballot says which item and edition the copy is, what each of its blocks holds now, and which
// are in dispute.
pub spec fn describes(ballot: Ballot, holding: Holding) -> Bool {
  ballot.item == holding.item
    and ballot.edition == holding.edition
    and ballot.digests.size == holding.blocks.size
    and every block in 0..holding.blocks.size {
      ballot.digests[block] == digest_of(holding.blocks[block])
        and ballot.disputed.has(block) == holding.disputes.has(block)
    }
}

// Reads every block afresh. A stored digest would hide the very damage that polls look for.
pub fn Holding.ballot(self, poll: PollId) -> Ballot {
  claim result.poll == poll and describes(result, self)

  digests = @blocks.map(bytes => digest_of(bytes))
  disputed = BlockSet.of_keys(@disputes, @blocks.size)
  Ballot { poll, item: @item, edition: @edition, digests, disputed }
}

fn Holding.is_subject_of(self, poll: Poll) -> Bool {
  poll.item == @item and poll.edition == @edition and poll.block_count == @blocks.size
}

// Enough libraries compared this very copy, and none of its blocks was short of votes.
pub spec fn is_audit_of(holding: Holding, poll: Poll, policy: Policy) -> Bool {
  poll.item == holding.item
    and poll.edition == holding.edition
    and poll.votes.size >= policy.quorum
    and every block in 0..holding.blocks.size {
      not is_short_of_votes(poll, policy, block, digest_of(holding.blocks[block]))
    }
}

// What a finished poll does to a copy: it's an audit if it had the votes, its divided blocks, and
// no others, go to the curator, what's owed is brought up to date, and later polls may widen.
pub spec fn is_acted_on(
  before: Holding,
  after: Holding,
  poll: Poll,
  policy: Policy,
  now: Moment,
) -> Bool {
  after.last_audit
      == (if is_audit_of(before, poll, policy) { some(now) } else { before.last_audit })
    and (if poll.votes.size < policy.quorum and poll.has_heard_other_edition() {
      after.wider_sample is some(size) and size == 2 * poll.invited.size
    } else {
      after.wider_sample == before.wider_sample
    })
    and every block in 0..before.blocks.size {
      own = digest_of(before.blocks[block])
      after.disputes.has(block)
          == (before.disputes.has(block) or is_divided(poll, policy, block, own))
        and after.owed.get(block) == owed_after(before, poll, policy, block, now)
    }
}

// The poll agreed on other bytes for the block, and it isn't waiting for a curator.
pub spec fn needs_repair(holding: Holding, poll: Poll, policy: Policy, block: Int) -> Bool {
  not holding.disputes.has(block) and any other: Digest {
    is_agreed(poll, policy, block, digest_of(holding.blocks[block]), other)
  }
}

// Since when the block is owed a repair, if it is, once the poll has been acted on.
spec fn owed_after(
  before: Holding,
  poll: Poll,
  policy: Policy,
  block: Int,
  now: Moment,
) -> Moment? {
  own = digest_of(before.blocks[block])
  if is_sound(poll, policy, block, own) or is_divided(poll, policy, block, own) { return none }
  if before.owed.get(block) is some(since) { return since }
  if needs_repair(before, poll, policy, block) { now } else { none }
}

// Acts on a finished poll: raises a dispute for each divided block, and lists the outvoted ones,
// which are owed their repairs from now on.
pub fn Holding.audit(edit self, poll: Poll, policy: Policy, now: Moment) -> Findings {
  require @is_subject_of(poll)

  claim never panics
  claim @blocks == old @blocks
  claim result.is_conclusive == is_audit_of(self, poll, policy)
  claim is_acted_on(old self, self, poll, policy, now)
  claim every block in 0..@blocks.size {
    if needs_repair(old self, poll, policy, block) { result.wanted.has(block) }
  }

  claim lists_majority_backers(result.wanted, poll)
  claim every block, _ in result.wanted { @owed.has(block) }
  claim if poll.votes.size < policy.quorum { result.wanted.is_empty() }

  var findings = Findings { is_conclusive: poll.votes.size >= policy.quorum, wanted: Map() }
  for block in 0..@blocks.size {
    invariant every done in 0..@blocks.size {
      @disputes.has(done)
        == ((old @disputes).has(done)
          or (done < block and is_divided(poll, policy, done, digest_of(@blocks[done]))))
    }

    invariant findings.is_conclusive
      == (poll.votes.size >= policy.quorum and every done in 0..block {
        not is_short_of_votes(poll, policy, done, digest_of(@blocks[done]))
      })

    invariant every done in 0..block {
      if needs_repair(old self, poll, policy, done) { findings.wanted.has(done) }
    }

    invariant every done in 0..@blocks.size {
      @owed.get(done)
        == if done < block {
          owed_after(old self, poll, policy, done, now)
        } else {
          (old @owed).get(done)
        }
    }

    invariant lists_majority_backers(findings.wanted, poll)
    invariant every done, _ in findings.wanted { done < block and @owed.has(done) }
    invariant if poll.votes.size < policy.quorum { findings.wanted.is_empty() }

    own = digest_of(@blocks[block])
    match judge(poll, policy, block, own) {
      :sound => @owed.swap_remove(block)
      :too_few => findings.is_conclusive = false
      :outvoted(_) | :divided if @disputes.has(block) => {}
      :outvoted(winner) => {
        findings.wanted[block] = backers_of(poll, block, winner)
        if not @owed.has(block) { @owed[block] = now }
      }
      :divided => {
        @disputes[block] = Dispute { raised_at: now, block, sides: sides_of(poll, block, own) }
        @owed.swap_remove(block)
      }
    }
  }

  if findings.is_conclusive { @last_audit = now }
  if poll.votes.size < policy.quorum and poll.has_heard_other_edition() {
    @wider_sample = 2 * poll.invited.size
  }

  findings
}

// Replaces a block with `bytes` if they're what the poll agreed on, and returns whether it did.
pub fn Holding.repair(
  edit self,
  poll: Poll,
  policy: Policy,
  block: Int,
  take bytes: List<u8>,
  now: Moment,
) -> Bool {
  claim result
    == (poll.item == @item
      and poll.edition == @edition
      and poll.block_count == @blocks.size
      and 0 <= block < @blocks.size
      and not (old @disputes).has(block)
      and is_agreed(poll, policy, block, digest_of((old @blocks)[block]), digest_of(bytes)))
  claim if not result { self == old self }
  claim @blocks.size == (old @blocks).size
  claim every other in 0..@blocks.size {
    @blocks[other] == if result and other == block { bytes } else { (old @blocks)[other] }
  }

  claim if result {
    @repairs.size == (old @repairs).size + 1
      and @repairs.last() is some(repair)
      and repair.block == block
      and repair.replaced == (old @blocks)[block]
      and repair.installed == bytes
      and are_majority_backers(repair.backers, poll, block)
  }

  if not @is_subject_of(poll) or not 0 <= block < @blocks.size { return false }
  if @disputes.has(block) { return false }

  // Every backer may send the block, and those that come after the repair needn't be judged.
  digest = digest_of(bytes)
  own = digest_of(@blocks[block])
  if digest == own or judge(poll, policy, block, own) != :outvoted(digest) { return false }

  replaced = replace(edit @blocks[block], bytes)
  @owed.swap_remove(block)
  @repairs.push(Repair {
    at: now,
    poll: poll.id,
    block,
    replaced,
    installed: bytes,
    backers: backers_of(poll, block, digest),
    vote_count: poll.votes.size,
    sides: sides_of(poll, block, own),
  })

  true
}

pub spec fn is_reversible(holding: Holding, index: Int) -> Bool {
  0 <= index < holding.repairs.size and not holding.reversals.has(index)
}

// The repair's block has its old bytes back and is in dispute, and the bytes taken out are kept.
// The other blocks, and the other repairs' reversals, are as they were.
pub spec fn is_reversed(before: Holding, after: Holding, index: Int, now: Moment) -> Bool {
  before.repairs.get(index) is some(repair)
    and after.disputes.has(repair.block)
    and after.reversals.get(index) == Reversal { at: now, displaced: before.blocks[repair.block] }
    and every other: Int {
      other == index or after.reversals.get(other) == before.reversals.get(other)
    }
    and after.blocks.size == before.blocks.size
    and every block in 0..before.blocks.size {
      after.blocks[block]
        == if block == repair.block { repair.replaced } else { before.blocks[block] }
    }
}

// Puts back what a repair replaced. Returns false if there's no such repair, or it's already
// reversed. The block goes into dispute, or the next poll would only repeat the repair.
pub fn Holding.reverse_repair(edit self, index: Int, now: Moment) -> Bool {
  claim result == is_reversible(old self, index)
  claim if result { is_reversed(old self, self, index, now) } else { self == old self }

  repair = @repairs.get(index) else return false
  if @reversals.has(index) { return false }

  displaced = replace(edit @blocks[repair.block], repair.replaced)
  @reversals[index] = Reversal { at: now, displaced }
  @owed.swap_remove(repair.block)
  if not @disputes.has(repair.block) {
    @disputes[repair.block] = Dispute { raised_at: now, block: repair.block, sides: repair.sides }
  }

  true
}

// Hands a block back to the polls. Returns false if it wasn't in dispute.
pub fn Holding.close_dispute(edit self, block: Int, now: Moment) -> Bool {
  claim result == (old @disputes).has(block) and not @disputes.has(block)
  claim every other: Int {
    other == block or @disputes.get(other) == (old @disputes).get(other)
  }

  claim @closed_disputes
    == if (old @disputes).get(block) is some(dispute) {
      old @closed_disputes + [ClosedDispute { dispute, closed_at: now }]
    } else {
      old @closed_disputes
    }

  // This moves the last dispute into the gap, so no position from before a closing is any good.
  dispute = @disputes.swap_remove(block) else return false
  @closed_disputes.push(ClosedDispute { dispute, closed_at: now })
  true
}

// Earlier polls were about the wrong edition, so what they found no longer counts.
pub fn Holding.recatalog(edit self, edition: Edition) {
  claim @edition == edition
  claim @last_audit == if edition == old @edition { old @last_audit } else { none }

  if edition == @edition { return }

  @edition = edition
  @last_audit = none
  @owed.clear()
  @wider_sample = none
}

// Changes a block as a failing disk does, leaving no record. This is for the simulation.
pub fn Holding.decay(edit self, block: Int, take bytes: List<u8>) { @blocks[block] = bytes }
