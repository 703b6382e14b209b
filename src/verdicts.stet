// What the votes of a poll say about each block.
import ./backers { backer_count, backers_of }
import ./names { Digest, LibraryId }
import ./polls { Poll, support }

// One peer's word is never enough, and a majority is more than half.
pub type Quorum = Int where it >= 2, "must be at least 2"
pub type Majority = Int where 51 <= it <= 100, "must be from 51 to 100"

pub data Policy {
  quorum: Quorum,      // how many peers it takes to audit an item, or to back a repair
  majority: Majority,  // the percentage of the copies compared that makes a strong majority
}

pub type Verdict =
  // A strong majority holds the poller's bytes, or most copies do and the rest are random damage.
  | sound
  // A quorum backs these other bytes, and they have a strong majority: of all the copies, or with
  // the odd peers set aside, if most copies hold them and the rest are random damage.
  | outvoted(Digest)
  // The result is too close to call, or its winners dispute it themselves.
  | divided
  // There aren't enough votes to say.
  | too_few

// How many of the copies compared have this digest, counting the poller's.
spec fn copy_count(poll: Poll, block: Int, own: Digest, digest: Digest) -> Int {
  support(poll, block, digest) + (if digest == own { 1 } else { 0 })
}

// The spec's condition for a repair. The poller's own copy counts against it, and so do the peers
// who differ, unless it's all random damage.
pub spec fn is_agreed(poll: Poll, policy: Policy, block: Int, own: Digest, digest: Digest) -> Bool {
  share = support(poll, block, digest)
  digest != own
    and backer_count(poll, block, digest) >= policy.quorum
    and (has_strong_majority(poll, policy, block, own, digest)
      or (is_dissent_random(poll, block, own, digest)
        and share * 100 >= policy.majority * (share + 1)))
}

spec fn has_strong_majority(
  poll: Poll,
  policy: Policy,
  block: Int,
  own: Digest,
  digest: Digest,
) -> Bool {
  copy_count(poll, block, own, digest) * 100 >= policy.majority * (poll.votes.size + 1)
}

// Random damage differs from copy to copy, while an edition is shared. So if most copies have the
// common digest, and no two of the rest match each other, the trouble is theirs.
spec fn is_dissent_random(poll: Poll, block: Int, own: Digest, common: Digest) -> Bool {
  copy_count(poll, block, own, common) * 2 > poll.votes.size + 1
    and (own == common or support(poll, block, own) == 0)
    and every other: Digest { other == common or support(poll, block, other) <= 1 }
}

// Enough peers voted, and they bear out the poller's bytes.
pub spec fn is_sound(poll: Poll, policy: Policy, block: Int, own: Digest) -> Bool {
  poll.votes.size >= policy.quorum
    and (has_strong_majority(poll, policy, block, own, own)
      or is_dissent_random(poll, block, own, own))
}

// The spec's condition for a dispute: there were enough votes, and they settle nothing.
pub spec fn is_divided(poll: Poll, policy: Policy, block: Int, own: Digest) -> Bool {
  not is_short_of_votes(poll, policy, block, own)
    and not is_sound(poll, policy, block, own)
    and every other: Digest { not is_agreed(poll, policy, block, own, other) }
}

// Too few peers voted, or other bytes have a strong majority but not a quorum.
pub spec fn is_short_of_votes(poll: Poll, policy: Policy, block: Int, own: Digest) -> Bool {
  poll.votes.size < policy.quorum or any other: Digest {
    other != own
      and has_strong_majority(poll, policy, block, own, other)
      and support(poll, block, other) < policy.quorum
  }
}

fn holder_count(poll: Poll, block: Int, digest: Digest) -> Size {
  claim result == support(poll, block, digest)

  poll.votes.count(vote => vote.ballot.digests.get(block) == digest)
}

// The poller and the voters, grouped by the bytes that they held, with the poller's side first.
pub type Sides = List<List<LibraryId>>

pub fn sides_of(poll: Poll, block: Int, own: Digest) -> Sides {
  var by_digest = Map<Digest, List<LibraryId>>()
  by_digest[own] = [poll.id.poller]
  for vote in poll.votes {
    by_digest.get_or_insert(vote.ballot.digests[block], []).push(vote.voter)
  }

  by_digest.values()
}

fn Policy.is_strong(self, share: Size, copies: Size) -> Bool { share * 100 >= @majority * copies }

// Judges one block, whose digest in the poller's copy is `own`.
pub fn judge(poll: Poll, policy: Policy, block: Int, own: Digest) -> Verdict {
  require 0 <= block < poll.block_count

  claim if result is :outvoted(winner) { is_agreed(poll, policy, block, own, winner) }
  claim (result is :too_few) == is_short_of_votes(poll, policy, block, own)

  // Agreement always wins, so the order in which the votes arrived can't matter.
  claim every other: Digest {
    if is_agreed(poll, policy, block, own, other) { result == :outvoted(other) }
  }

  claim (result is :sound) == is_sound(poll, policy, block, own)
  claim (result is :divided) == is_divided(poll, policy, block, own)

  // Whatever the policy, a tie or a minority never overrules the other copies.
  claim if result is :outvoted(winner) {
    support(poll, block, winner) > poll.votes.size + 1 - support(poll, block, winner)
  }

  // A block is never overwritten on the word of libraries that dispute it themselves.
  claim if result is :outvoted(winner) { backer_count(poll, block, winner) >= policy.quorum }

  // Bytes that two libraries share are never set aside as random damage.
  claim if result is :outvoted(winner)
      and not has_strong_majority(poll, policy, block, own, winner) {
    support(poll, block, own) == 0
      and every other: Digest { other == winner or support(poll, block, other) <= 1 }
  }

  if poll.votes.size < policy.quorum { return :too_few }

  copies = poll.votes.size + 1
  own_share = holder_count(poll, block, own) + 1
  if policy.is_strong(own_share, copies) { return :sound }
  if own_share * 2 > copies {
    return if are_odd_peers_scattered(poll, block, own) { :sound } else { :divided }
  }

  leader = leading_digest(poll, block) else return :divided
  share = holder_count(poll, block, leader)
  is_strong = policy.is_strong(share, copies)
  if share < policy.quorum {
    return if is_strong { :too_few } else { :divided }
  }

  // If no two of the losing copies match, the poller's included, they're all random damage. The odd
  // peers are then set aside, which leaves only the poller's copy to count against the leader.
  copies_without_odd_peers = share + 1
  is_own_unshared = own_share == 1
  overrules = is_strong
    or (policy.is_strong(share, copies_without_odd_peers)
      and is_own_unshared
      and are_odd_peers_scattered(poll, block, leader))
  is_backed = backers_of(poll, block, leader).size >= policy.quorum
  if overrules and is_backed { :outvoted(leader) } else { :divided }
}

// The digest that the peers voted for, if they have more than half of the copies compared. It takes
// two passes, since counting the holders of each vote's digest is too slow for a large, even split.
fn leading_digest(poll: Poll, block: Int) -> Digest? {
  require 0 <= block < poll.block_count

  claim every digest: Digest {
    (result == digest) == (support(poll, block, digest) * 2 > poll.votes.size + 1)
  }

  // Votes that differ cancel out in pairs, so a majority outlasts the rest (Boyer and Moore).
  var leader = (try poll.votes.first()).ballot.digests[block], lead = 0
  for at, vote in poll.votes {
    invariant 0 <= lead <= at and every seen: Digest {
      count = poll.votes[..at].count(earlier => earlier.ballot.digests.get(block) == seen)
      count * 2 <= if seen == leader { at + lead } else { at - lead }
    }

    digest = vote.ballot.digests[block]
    if lead == 0 { leader = digest }
    lead += if digest == leader { 1 } else { -1 }
  }

  if holder_count(poll, block, leader) * 2 > poll.votes.size + 1 { leader } else { none }
}

// The odd peers are those who lack the common digest. They're scattered if no two of them match.
fn are_odd_peers_scattered(poll: Poll, block: Int, common: Digest) -> Bool {
  require 0 <= block < poll.block_count

  poll.votes.all(vote => {
    digest = vote.ballot.digests[block]
    digest == common or holder_count(poll, block, digest) <= 1
  })
}
