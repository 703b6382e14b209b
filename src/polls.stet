// One poll about one item, and which votes count in it.
import ./block_sets { BlockSet }
import ./names { Digest, Edition, ItemId, LibraryId, PollId }

// What a voter's copy held when it was asked, as one digest for each block.
pub data Ballot {
  poll: PollId,
  item: ItemId,
  edition: Edition,
  digests: List<Digest>,
  disputed: BlockSet,  // the blocks that were waiting for a curator
}

pub data Vote { voter: LibraryId, ballot: Ballot }

// What became of a vote that arrived.
pub type Reception = counted | other_edition | repeated | stale | uninvited

pub type Poll {
  pub readonly id: PollId,
  pub readonly item: ItemId,
  pub readonly edition: Edition,
  pub readonly block_count: Size,
  pub readonly invited: List<LibraryId>,
  pub readonly answered: List<LibraryId> = [],
  pub readonly votes: List<Vote> = [],  // only those that count
}
  // No library has two votes.
  claim every later in 0..@votes.size {
    every earlier in 0..later { @votes[earlier].voter != @votes[later].voter }
  }
  // Every vote was cast in this poll, about this edition of this item.
  claim every vote in @votes {
    vote.ballot.poll == @id and vote.ballot.item == @item and vote.ballot.edition == @edition
  }
  claim every vote in @votes { vote.ballot.digests.size == @block_count }
  // Every vote comes from a peer that was asked.
  claim every vote in @votes {
    vote.voter != @id.poller and @invited.has(vote.voter) and @answered.has(vote.voter)
  }
  claim @votes.size <= @answered.size

// The vote is the first answer to this very poll from a peer that it invited.
spec fn is_first_answer(poll: Poll, vote: Vote) -> Bool {
  vote.ballot.poll == poll.id
    and vote.ballot.item == poll.item
    and vote.voter != poll.id.poller
    and poll.invited.has(vote.voter)
    and not poll.answered.has(vote.voter)
}

spec fn should_count(poll: Poll, vote: Vote) -> Bool {
  is_first_answer(poll, vote)
    and vote.ballot.edition == poll.edition
    and vote.ballot.digests.size == poll.block_count
}

// All that one vote may do to a poll: it uses up its own library's turn, and counts at most once.
pub spec fn is_recorded(before: Poll, after: Poll, vote: Vote) -> Bool {
  after.votes == (if should_count(before, vote) { before.votes + [vote] } else { before.votes })
    and after.answered
      == (if is_first_answer(before, vote) {
        before.answered + [vote.voter]
      } else {
        before.answered
      })
    and after.id == before.id
    and after.item == before.item
    and after.edition == before.edition
    and after.block_count == before.block_count
    and after.invited == before.invited
}

pub fn Poll.new(
  id: PollId,
  item: ItemId,
  edition: Edition,
  block_count: Size,
  take invited: List<LibraryId>,
) -> Poll {
  Poll { id, item, edition, block_count, invited }
}

// A library's first answer stands, even if a later one differs.
pub fn Poll.record(edit self, take vote: Vote) -> Reception {
  claim is_recorded(old self, self, vote)
  claim (result is :counted) == should_count(old self, vote)
  claim @has_heard_other_edition()
    == ((old self).has_heard_other_edition()
      or (is_first_answer(old self, vote) and not should_count(old self, vote)))

  if vote.ballot.poll != @id or vote.ballot.item != @item { return :stale }
  if vote.voter == @id.poller or not @invited.has(vote.voter) { return :uninvited }
  if @answered.has(vote.voter) { return :repeated }

  @answered.push(vote.voter)

  // Damage doesn't add or remove blocks, so a copy of another length is another edition.
  if vote.ballot.edition != @edition or vote.ballot.digests.size != @block_count {
    return :other_edition
  }

  @votes.push(vote)
  :counted
}

// The invited libraries that haven't answered yet.
pub fn Poll.awaited(self) -> List<LibraryId> { @invited.filter(peer => not @answered.has(peer)) }

// The only answers that don't count are those for another edition.
pub fn Poll.has_heard_other_edition(self) -> Bool { @answered.size > @votes.size }

// How many peers voted that the block has this digest.
pub spec fn support(poll: Poll, block: Int, digest: Digest) -> Int {
  poll.votes.count(vote => vote.ballot.digests.get(block) == digest)
}
