import ./fixtures {
  Letter, Position, ballot_for, blocks_of, first_edition, holding_of, journal, libraries, open_poll,
  poll_id, poll_of, start, usual_policy,
}
import ./polls { Vote }

fn Holding.offer(edit self, poll: Poll, block: Int, letter: Str) -> Bool {
  @repair(poll, usual_policy, block, copy letter.bytes, start)
}

test "a repair replaces one block, and keeps what it replaced" {
  var holding = holding_of("axy")
  expect holding.offer(poll_of(["abc", "abc", "abc"]), 1, "b")
  expect holding.blocks == blocks_of("aby")
  expect holding.repairs == [
    Repair {
      at: start,
      poll: poll_id,
      block: 1,
      replaced: ['x'],
      installed: ['b'],
      backers: libraries([1, 2, 3]),
      vote_count: 3,
      sides: [libraries([0]), libraries([1, 2, 3])],
    },
  ]
}

test "only the bytes that were agreed on are taken, and only for their block" {
  var holding = holding_of("axy")
  (block, letter) = each((1, "z"), (1, ""), (2, "b"), (0, "b"), (-1, "b"), (3, "b"))
  expect not holding.offer(poll_of(["abc", "abc", "abc"]), block, letter)
  expect holding == holding_of("axy")
}

test "a block that arrives twice is one repair" {
  var holding = holding_of("x")
  poll = poll_of(["a", "a", "a"])
  expect holding.offer(poll, 0, "a")
  expect not holding.offer(poll, 0, "a")
  expect holding.repairs.size == 1
}

test "a poll about another edition or item repairs nothing" {
  (item, edition) = each((journal, Edition(2)), (ItemId(2), first_edition))
  var holding = Holding(item, edition, blocks_of("x"))
  expect not holding.offer(poll_of(["a", "a", "a"]), 0, "a")
}

test "a ballot shows decay" {
  var holding = holding_of("ab")
  holding.decay(1, ['B'])
  expect holding.ballot(poll_id) == ballot_for("aB")
}

test "an audit judges each block by itself" {
  var holding = holding_of("axc")
  findings = holding.audit(poll_of(["abc", "abC", "abC"]), usual_policy, start)
  expect findings.wanted == Map.of_pairs([(1, libraries([1, 2, 3]))])
  expect holding.disputes.values()
    == [Dispute { raised_at: start, block: 2, sides: [libraries([0, 1]), libraries([2, 3])] }]
  expect holding.last_audit == start
}

test "a poll that leaves any block short of votes isn't an audit" {
  var holding = holding_of("ax")
  poll = each(poll_of(["ab", "ab", "ab"]), poll_of(["ab", "ab", "ab", "ay"]))
  expect holding.audit(poll, Policy { quorum: 4, majority: 60 }, start)
    == Findings { is_conclusive: false, wanted: Map() }
  expect holding == holding_of("ax")
}

test "a poll that isn't an audit still settles what's owed for the blocks that had the votes" {
  policy = Policy { quorum: 4, majority: 60 }
  var holding = holding_of("abc")
  _ = holding.audit(poll_of(["ABc", "ABc", "ABc", "ABc"]), policy, start)
  expect not holding.audit(poll_of(["aBC", "aBC", "aBC", "axC"]), policy, start + 1h).is_conclusive
  expect holding.owed == Map.of_pairs([(1, start), (2, start + 1h)])
}

test "a disputed block waits for its curator, whatever later polls say" {
  var holding = holding_of("a")
  divided = poll_of(["a", "b", "b"])
  unanimous = poll_of(["b", "b", "b"])
  _ = holding.audit(divided, usual_policy, start)
  _ = holding.audit(divided, usual_policy, start + 1h)
  expect holding.disputes[0].raised_at == start

  expect holding.audit(unanimous, usual_policy, start + 2h).wanted.is_empty()
  expect not holding.offer(unanimous, 0, "b")

  expect holding.close_dispute(0, start + 3h)
  expect not holding.close_dispute(0, start + 3h)
  expect holding.closed_disputes.size == 1
  expect holding.offer(unanimous, 0, "b")
}

test "a reversed repair stays reversed until the curator closes its dispute" {
  var holding = holding_of("x")
  poll = poll_of(["a", "a", "a"])
  expect holding.offer(poll, 0, "a")
  expect holding.reverse_repair(0, start + 1h)
  expect holding.reversals[0] == Reversal { at: start + 1h, displaced: ['a'] }
  expect holding.disputes[0]
    == Dispute { raised_at: start + 1h, block: 0, sides: [libraries([0]), libraries([1, 2, 3])] }

  expect not holding.reverse_repair(each(-1, 0, 1), start + 2h)
  expect not holding.offer(poll, 0, "a")
  expect holding.blocks == blocks_of("x")

  expect holding.close_dispute(0, start + 3h)
  expect holding.offer(poll, 0, "a")
}

test "a reversal's dispute names the peers who sided with the poller too" {
  var holding = holding_of("x")
  expect holding.offer(poll_of(["a", "a", "a", "x", "a", "a", "a"]), 0, "a")
  expect holding.reverse_repair(0, start)
  expect holding.disputes[0].sides == [libraries([0, 4]), libraries([1, 2, 3, 5, 6, 7])]
}

test "reversing the repairs, newest first, goes back through every earlier copy" (
  repairs: List<(Position, Letter)>,
) {
  var holding = holding_of("ab"), earlier = List<List<List<u8>>>()
  for (block, letter) in repairs {
    before = holding.blocks
    agreed = letter.name.repeat(2)
    if holding.offer(poll_of([agreed, agreed, agreed]), block, letter.name) { earlier.push(before) }
  }

  for index, blocks in reverse earlier {
    expect holding.reverse_repair(index, start)
    expect holding.blocks == blocks
  }
}

// The peers' copies of an item of two blocks.
type Copies = List<(Letter, Letter)> where it.size >= 2

test "however a dispute arises, it groups all who took part by the bytes that they held" (
  peers: Copies,
) {
  policy = Policy { quorum: 2, majority: 51 }
  voted = peers.map(((first, second)) => "{first.name}{second.name}")
  poll = poll_of(voted.map(letters => letters[..]))

  var holding = holding_of("ab")
  for block, backers in holding.audit(poll, policy, start).wanted {
    bytes = blocks_of(voted[Int(backers[0]) - 1])[block]
    expect holding.repair(poll, policy, block, bytes, start)
    expect holding.reverse_repair(holding.repairs.size - 1, start)
  }

  copies: List<Text> = ["ab"] + voted
  everyone = List.filled_by(copies.size, number => LibraryId(number))
  for block, dispute in holding.disputes {
    expect dispute.sides == everyone.group_by(id => copies[Int(id)][block]).values()
  }
}

test "an audit doesn't carry over to another edition" {
  var holding = holding_of("a")
  _ = holding.audit(poll_of(["a", "a", "a"]), usual_policy, start)
  holding.recatalog(first_edition)
  expect holding.last_audit == start
  holding.recatalog(Edition(2))
  expect holding.last_audit is none
}

test "closing a dispute, repairing and reversing aren't audits" {
  var holding = holding_of("ax")
  _ = holding.audit(poll_of(["ab", "Ab", "Ab"]), usual_policy, start)
  expect holding.close_dispute(0, start + 1h)
  expect holding.repair(poll_of(["ab", "ab", "ab"]), usual_policy, 1, ['b'], start + 2h)
  expect holding.reverse_repair(0, start + 3h)
  expect holding.last_audit == start
}

test "closing one dispute leaves the others waiting for their own rulings" {
  var holding = holding_of("abc")
  _ = holding.audit(poll_of(["abc", "ABC", "ABC"]), usual_policy, start)
  raised = holding.disputes
  block = each(0..3)
  expect holding.close_dispute(block, start + 1h)
  expect holding.closed_disputes
    == [ClosedDispute { dispute: raised[block], closed_at: start + 1h }]

  for other in [0, 1, 2].filter(other => other != block) {
    expect holding.disputes.get(other) == raised[other]
    expect not holding.offer(poll_of(["xxx", "xxx", "xxx"]), other, "x")
  }
}

data PeerBlock { letter: Letter, is_disputed: Bool }

// A poll whose votes come from real copies, which have these blocks and disputes.
fn poll_among(peers: [[PeerBlock; 2]]) -> Poll {
  var poll = open_poll(peers.size, 2)
  for index, blocks in peers {
    letters = blocks.map(block => block.letter.name).join("")
    rival = blocks.map(block => if block.is_disputed { "z" } else { block.letter.name }).join("")
    var peer = holding_of(letters)
    _ = peer.audit(poll_of([letters, rival, rival]), usual_policy, start)
    _ = poll.record(Vote { voter: LibraryId(index + 1), ballot: peer.ballot(poll_id) })
  }

  poll
}

test "a peer's dispute takes away its backing for that block, and changes nothing else" (
  peers: List<[PeerBlock; 2]>,
) {
  policy = Policy { quorum: each(2, 3), majority: each(51, 75) }
  calm_poll = poll_among(peers.map(blocks => {
    [PeerBlock { ..blocks[0], is_disputed: false }, PeerBlock { ..blocks[1], is_disputed: false }]
  }))

  poll = poll_among(peers)
  var holding = holding_of("ab"), calm = holding_of("ab")
  calm_findings = calm.audit(calm_poll, policy, start)
  findings = holding.audit(poll, policy, start)
  expect findings.is_conclusive == calm_findings.is_conclusive

  for block in 0..2 {
    voters = calm_findings.wanted.get(block) else {
      expect not findings.wanted.has(block)
      expect holding.disputes.get(block) == calm.disputes.get(block)
      continue
    }

    undisputed = voters.filter(voter => not peers[Int(voter) - 1][block].is_disputed)
    agreed = peers[Int(voters[0]) - 1][block].letter.name
    is_repaired = holding.repair(poll, policy, block, agreed.bytes, start)
    expect is_repaired == (undisputed.size >= policy.quorum)
    if is_repaired {
      expect findings.wanted[block] == undisputed and holding.repairs.last()?.backers == undisputed
    } else {
      expect not findings.wanted.has(block) and holding.disputes[block].sides.has(voters)
    }
  }
}
