// What the votes of a poll say about each block.
import ./names { Digest, LibraryId }
import ./polls { Poll, Vote }

// One peer's word is never enough, and a majority is more than half.
pub type Quorum = Int where it >= 2, "must be at least 2"
pub type Majority = Int where 51 <= it <= 100, "must be from 51 to 100"

pub data Policy {
  quorum: Quorum,      // how many peers it takes to audit an item, or to back a repair
  majority: Majority,  // the percentage of the copies compared that makes a strong majority
}

pub type Verdict =
  | sound             // a strong majority holds the poller's bytes, or all dissent is random damage
  | outvoted(Digest)  // a strong majority, and a quorum, holds these other bytes
  | divided           // the result is too close to call
  | too_few           // there aren't enough votes to say

// How many peers voted that the block has this digest.
pub spec fn support(poll: Poll, block: Int, digest: Digest) -> Int {
  poll.votes.count(vote => vote.ballot.digests.get(block) == digest)
}

// The spec's condition for a repair. The poller's own copy counts against it.
pub spec fn is_agreed(poll: Poll, policy: Policy, block: Int, digest: Digest) -> Bool {
  backers = support(poll, block, digest)
  backers >= policy.quorum and backers * 100 >= policy.majority * (poll.votes.size + 1)
}

// The vote is for the bytes that the poll agreed on for the block.
pub spec fn is_backing(vote: Vote, poll: Poll, policy: Policy, block: Int) -> Bool {
  vote.ballot.digests.get(block) is some(digest) and is_agreed(poll, policy, block, digest)
}

spec fn has_strong_majority(
  poll: Poll,
  policy: Policy,
  block: Int,
  own: Digest,
  digest: Digest,
) -> Bool {
  copies = support(poll, block, digest) + (if digest == own { 1 } else { 0 })
  copies * 100 >= policy.majority * (poll.votes.size + 1)
}

// Random damage differs from copy to copy, while an edition is shared. So if most copies match the
// poller's, and no two of the rest match each other, the trouble is theirs.
spec fn is_dissent_random(poll: Poll, block: Int, own: Digest) -> Bool {
  (support(poll, block, own) + 1) * 2 > poll.votes.size + 1
    and every other: Digest { other == own or support(poll, block, other) <= 1 }
}

// Enough peers voted, and they bear out the poller's bytes.
pub spec fn is_sound(poll: Poll, policy: Policy, block: Int, own: Digest) -> Bool {
  poll.votes.size >= policy.quorum
    and (has_strong_majority(poll, policy, block, own, own) or is_dissent_random(poll, block, own))
}

// The spec's condition for a dispute.
pub spec fn is_divided(poll: Poll, policy: Policy, block: Int, own: Digest) -> Bool {
  poll.votes.size >= policy.quorum
    and not is_dissent_random(poll, block, own)
    and every digest: Digest { not has_strong_majority(poll, policy, block, own, digest) }
}

// Too few peers voted, or other bytes have a strong majority but not a quorum.
pub spec fn is_short_of_votes(poll: Poll, policy: Policy, block: Int, own: Digest) -> Bool {
  poll.votes.size < policy.quorum or any other: Digest {
    other != own
      and has_strong_majority(poll, policy, block, own, other)
      and support(poll, block, other) < policy.quorum
  }
}

// The peers who voted that the block has this digest.
pub fn holders(poll: Poll, block: Int, digest: Digest) -> List<LibraryId> {
  claim result.size == support(poll, block, digest)
  claim every vote in poll.votes {
    if vote.ballot.digests.get(block) == digest { result.has(vote.voter) }
  }

  var found = List<LibraryId>()
  for vote in poll.votes {
    if vote.ballot.digests.get(block) == digest { found.push(vote.voter) }
  }

  found
}

// Groups the poller and the voters by the bytes that they hold, with the poller's group first.
pub fn camps(poll: Poll, block: Int, own: Digest) -> List<List<LibraryId>> {
  var by_digest = Map<Digest, List<LibraryId>>()
  by_digest[own] = [poll.id.poller]
  for vote in poll.votes {
    by_digest.get_or_insert(vote.ballot.digests[block], []).push(vote.voter)
  }

  by_digest.values()
}

fn Policy.is_strong(self, share: Size, copies: Size) -> Bool { share * 100 >= @majority * copies }

// Judges one block, whose digest in the poller's copy is `own`.
pub fn judge(poll: Poll, policy: Policy, block: Int, own: Digest) -> Verdict {
  require 0 <= block < poll.block_count

  claim if result is :outvoted(winner) { winner != own and is_agreed(poll, policy, block, winner) }
  claim (result is :too_few) == is_short_of_votes(poll, policy, block, own)

  // Agreement always wins, so the order in which the votes arrived can't matter.
  claim every other: Digest {
    if other != own and is_agreed(poll, policy, block, other) { result == :outvoted(other) }
  }

  claim (result is :sound) == is_sound(poll, policy, block, own)
  claim (result is :divided) == is_divided(poll, policy, block, own)

  // Whatever the policy, a tie or a minority never overrules the other copies.
  claim if result is :outvoted(winner) {
    support(poll, block, winner) > poll.votes.size + 1 - support(poll, block, winner)
  }

  // Bytes that two libraries share are never set aside as random damage.
  claim if result is :outvoted(winner)
      and not has_strong_majority(poll, policy, block, own, winner) {
    support(poll, block, own) == 0
      and every other: Digest { other == winner or support(poll, block, other) <= 1 }
  }

  if poll.votes.size < policy.quorum { return :too_few }

  copies = poll.votes.size + 1
  own_share = holders(poll, block, own).size + 1
  if policy.is_strong(own_share, copies) { return :sound }

  var has_rival = false
  for at, vote in poll.votes {
    // No vote so far is for other bytes with a strong majority, and has_rival is up to date.
    invariant every seen in 0..at {
      digest = poll.votes[seen].ballot.digests[block]
      digest == own
        or (not has_strong_majority(poll, policy, block, own, digest)
          and (has_rival or support(poll, block, digest) <= 1))
    }

    candidate = vote.ballot.digests[block]
    if candidate == own { continue }

    backers = holders(poll, block, candidate).size
    if policy.is_strong(backers, copies) {
      return if backers >= policy.quorum { :outvoted(candidate) } else { :too_few }
    }

    if backers > 1 { has_rival = true }
  }

  // Bytes that have any support were some vote's candidate, so the loop has looked at them all.
  prove every other: Digest {
    other == own
      or (not has_strong_majority(poll, policy, block, own, other)
        and (has_rival or support(poll, block, other) <= 1))
  }

  if own_share * 2 > copies and not has_rival { :sound } else { :divided }
}
