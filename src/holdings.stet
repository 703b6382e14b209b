// A library's copy of one item, with all that it remembers about it. Only this module changes
// blocks.
import ./names { Edition, ItemId, LibraryId, PollId, digest_of }
import ./polls { Ballot, Poll }
import ./verdicts { Policy, Verdict, holders, is_agreed, judge }

pub data Repair {
  at: Moment,
  poll: PollId,
  block: Int,
  replaced: List<u8>,
  installed: List<u8>,
  backers: List<LibraryId>,
  vote_count: Size,
}

pub type Holding {
  pub readonly item: ItemId,
  pub readonly edition: Edition,
  pub readonly blocks: List<List<u8>>,
  pub readonly repairs: List<Repair> = [],
}
  claim every repair in @repairs { 0 <= repair.block < @blocks.size }
  // A repair, and the bytes that it replaced, stay on record for good.
  claim every method {
    @repairs.size >= (old @repairs).size and @repairs[..(old @repairs).size] == old @repairs
  }

pub fn Holding.new(item: ItemId, edition: Edition, take blocks: List<List<u8>>) -> Holding {
  Holding { item, edition, blocks }
}

// Reads every block afresh. A stored digest would hide the very damage that polls look for.
pub fn Holding.ballot(self, poll: PollId) -> Ballot {
  Ballot { poll, item: @item, edition: @edition, digests: @blocks.map(bytes => digest_of(bytes)) }
}

fn Holding.is_subject_of(self, poll: Poll) -> Bool {
  poll.item == @item and poll.edition == @edition and poll.block_count == @blocks.size
}

fn Holding.verdict(self, poll: Poll, policy: Policy, block: Int) -> Verdict {
  judge(poll, policy, block, digest_of(@blocks[block]))
}

// Replaces a block with `bytes` if they're what the poll agreed on, and returns whether it did.
pub fn Holding.repair(
  edit self,
  poll: Poll,
  policy: Policy,
  block: Int,
  take bytes: List<u8>,
  now: Moment,
) -> Bool {
  claim result
    == (poll.item == @item
      and poll.edition == @edition
      and poll.block_count == @blocks.size
      and 0 <= block < @blocks.size
      and digest_of(bytes) != digest_of((old @blocks)[block])
      and is_agreed(poll, policy, block, digest_of(bytes)))
  claim if not result { self == old self }
  claim @blocks.size == (old @blocks).size
  claim every other in 0..@blocks.size {
    @blocks[other] == if result and other == block { bytes } else { (old @blocks)[other] }
  }

  claim if result {
    @repairs.size == (old @repairs).size + 1
      and @repairs.last() is some(repair)
      and repair.block == block
      and repair.replaced == (old @blocks)[block]
  }

  if not @is_subject_of(poll) or not 0 <= block < @blocks.size { return false }

  digest = digest_of(bytes)
  if @verdict(poll, policy, block) != :outvoted(digest) { return false }

  replaced = replace(edit @blocks[block], bytes)
  @repairs.push(Repair {
    at: now,
    poll: poll.id,
    block,
    replaced,
    installed: bytes,
    backers: holders(poll, block, digest),
    vote_count: poll.votes.size,
  })

  true
}

// Flips bits as a failing disk does, leaving no record. This is for the simulation, and no node
// calls it.
pub fn Holding.decay(edit self, block: Int, offset: Int, flipped_bits: u8) {
  @blocks[block][offset] ^= flipped_bits
}
