// Who stands behind a block's bytes in a poll. A peer backs the bytes that it voted for, unless it
// had the block in dispute. Only the names with "majority" in them say that those bytes won.
import ./names { Digest, LibraryId }
import ./polls { Poll, Vote, support }

// The outvoted blocks, each with the peers who back the bytes that won.
pub type WantedBlocks = Map<Int, List<LibraryId>>

// The voter held the bytes with this digest, and didn't have the block in dispute.
spec fn backs_digest(vote: Vote, block: Int, digest: Digest) -> Bool {
  vote.ballot.digests.get(block) == digest and not vote.ballot.disputed.has(block)
}

pub spec fn backer_count(poll: Poll, block: Int, digest: Digest) -> Int {
  poll.votes.count(vote => backs_digest(vote, block, digest))
}

// The peers who voted that the block has this digest, apart from those who had it in dispute.
pub fn backers_of(poll: Poll, block: Int, digest: Digest) -> List<LibraryId> {
  claim result.size == backer_count(poll, block, digest)
  claim every vote in poll.votes {
    if backs_digest(vote, block, digest) { result.has(vote.voter) }
  }

  claim every backer in result {
    any vote in poll.votes { vote.voter == backer and backs_digest(vote, block, digest) }
  }

  var found = List<LibraryId>()
  for vote in poll.votes {
    if vote.ballot.digests.get(block) == digest and not vote.ballot.disputed.has(block) {
      found.push(vote.voter)
    }
  }

  found
}

// The vote backs bytes that more than half of the copies hold. No others can be agreed on.
pub spec fn backs_majority(vote: Vote, poll: Poll, block: Int) -> Bool {
  vote.ballot.digests.get(block) is some(digest)
    and backs_digest(vote, block, digest)
    and support(poll, block, digest) * 2 > poll.votes.size + 1
}

pub spec fn is_majority_backer(library: LibraryId, poll: Poll, block: Int) -> Bool {
  any vote in poll.votes { vote.voter == library and backs_majority(vote, poll, block) }
}

// These are all who back the majority's bytes for the block, and nobody else.
pub spec fn are_majority_backers(libraries: [LibraryId], poll: Poll, block: Int) -> Bool {
  (every library in libraries { is_majority_backer(library, poll, block) })
    and every vote in poll.votes {
      if backs_majority(vote, poll, block) { libraries.has(vote.voter) }
    }
}

pub spec fn lists_majority_backers(wanted: WantedBlocks, poll: Poll) -> Bool {
  every block, backers in wanted { are_majority_backers(backers, poll, block) }
}
