import /src/fixtures { ballot_for, first_edition, holding_of, journal, poller, start }
import /src/polls { Ballot }

// Who is invited

test "a node invites its peers, and reminds the silent ones until the poll closes" {
  var node = node_holding([holding_of("a")])
  expect recipients(node.tick_at(0h)) == [1, 2, 3, 4]
  node.hear_votes([1, 3], "a")
  expect node.tick_at(3h).is_empty()
  expect recipients(node.tick_at(4h)) == [2, 4]
  expect node.tick_at(12h).is_empty()
  expect node.holdings[journal].last_audit is none
}

test "every set of peers is invited about equally often, for each item" {
  collection: List<Holding> = [holding_of("a"), holding_of("b", ItemId(2))]
  own = each(0, 2, 5)
  var node = Node(LibraryId(own), Config { ..config, sample_size: 3 }, Roster(6), collection, start)
  var rng = random.new(each(1..=3)), polls = Map<(ItemId, List<Int>), Int>()
  for day in 0..2000 {
    invitations = node.tick(start + 24h * day, edit rng)
    :invitation(_, item) = invitations[0].message else panic("a poll begins with its invitations")
    polls.increment((item, recipients(invitations)))
  }

  // There are 10 ways to choose 3 of 5 peers, so each is due 100 times for each item, give or
  // take 10.
  expect polls.size == 20
  for (_, invited), count in polls {
    expect Set.of(invited).size == 3 and not invited.has(own)
    expect 60 <= count <= 140
  }
}

// Which votes count

test "a ballot counts under its sender's name, and no other" {
  var node = polling_node("a")
  voter = each(1..=4)
  node.hear_votes([voter], "b")
  expect node.round?.poll.votes
    == [Vote { voter: LibraryId(voter), ballot: ballot_for("b", poll_number(1)) }]
  expect recipients(node.tick_at(4h)) == [1, 2, 3, 4].filter(peer => peer != voter)
}

test "repeating a vote doesn't make a quorum" {
  var node = polling_node("a")
  node.hear_votes([1, 1, 2, 1, 2], "b")
  expect node.tick_at(12h).is_empty()
  expect node.audit_count == 0
  expect node.vote_counts[:repeated] == 3
}

test "votes for a poll that timed out or crashed don't count in the next" {
  var node = polling_node("a")
  node.hear_votes([1, 2], "b")
  if each(true, false) { node.crash() }
  expect node.tick_at(24h)[0].message == :invitation(poll_number(2), journal)

  node.hear_votes([1, 2, 3, 4], "b", poll: 1)
  node.hear_votes([3, 4], "b", poll: 2)
  expect node.tick_at(36h).is_empty()
  expect node.audit_count == 0
  expect node.vote_counts[:stale] == 4
}

test "a vote that comes after the voting has closed doesn't count" {
  var node = polling_node("x")
  node.hear_votes([1, 2, 3], "a")
  node.tick_at(12h)
  node.hear_votes([4], "x")
  expect node.vote_counts[:stale] == 1
}

// When a poll is judged

test "a poll waits for its slowest vote, which may divide it" {
  var node = polling_node("a")
  node.hear_votes([1, 2, 3], "b")
  node.tick_at(1h)
  expect node.audit_count == 0

  node.hear_votes([4], "a")
  node.tick_at(2h)
  expect node.holdings[journal].disputes.has(0)
  expect node.holdings[journal].last_audit == start + 2h
}

test "a poll with a block that's short of votes isn't counted as conclusive" {
  strict = Config { ..config, policy: Policy { quorum: 4, majority: 60 } }
  var node = Node(poller, strict, Roster(5), [holding_of("x")], start)
  node.tick_at(0h)
  node.hear_votes([1, 2, 3], "a")
  (last_vote, audits) = each(("a", 1), ("y", 0))
  node.hear_votes([4], last_vote)
  node.tick_at(1h)
  expect node.audit_count == audits
}

// Wider polls

const second_edition = Edition(2)

fn node_with_20_peers(take collection: List<Holding> = [holding_of("a")]) -> Node {
  Node(poller, config, Roster(21), collection, start)
}

fn Node.hear_answer(edit self, invitation: Envelope, edition: Edition) {
  :invitation(poll, item) = invitation.message else panic("only an invitation gets a vote")
  ballot = Ballot { ..ballot_for("a", poll), item, edition }
  _ = @receive(invitation.recipient, :vote(ballot), start)
}

// Runs a poll whose first peers answer for these editions, and returns how many it invited.
fn Node.poll_on(edit self, day: Int, editions: [Int]) -> Int {
  invitations = @tick_at(24h * day)
  for at, edition in editions { @hear_answer(invitations[at], Edition(edition)) }
  @tick_at(24h * day + 12h)
  invitations.size
}

test "a poll widens the next only if it's short of a quorum and heard of another edition" {
  var node = node_with_20_peers()
  (own, other, next) =
    each((0, 4, 8), (2, 2, 8), (2, 1, 8), (0, 1, 8), (3, 1, 4), (2, 0, 4), (0, 0, 4))
  expect node.poll_on(0, List.filled(own, 1) + List.filled(other, 2)) == 4
  expect node.poll_on(1, []) == next
}

test "an item's polls double until they invite every peer, and other items' stay as they were" {
  var node = node_with_20_peers([holding_of("a"), holding_of("a", ItemId(2))])
  for turn, invited in [4, 8, 16] + List.filled(70, 20) {
    expect node.poll_on(2 * turn, [2]) == invited
    expect node.poll_on(2 * turn + 1, []) == 4
  }
}

test "a late, repeated or uninvited vote for another edition doesn't widen a poll" {
  var node = node_with_20_peers()
  invitations = node.tick_at(0h)
  node.hear_answer(invitations[0], first_edition)
  node.hear_answer(invitations[0], second_edition)
  node.hear_answer(Envelope { ..invitations[0], recipient: LibraryId(99) }, second_edition)
  node.tick_at(12h)
  node.hear_answer(invitations[1], second_edition)
  expect node.tick_at(24h).size == 4

  node.hear_answer(invitations[2], second_edition)
  expect node.poll_on(2, []) == 4
}

test "a poll that a request cuts short doesn't widen the next, but a requested poll may" {
  var node = node_with_20_peers()
  for invitation in node.tick_at(0h) { node.hear_answer(invitation, second_edition) }
  for day, invited in [4, 8, 16] {
    expect node.request_at(journal, 24h * day)
    expect node.poll_on(day, [2]) == invited
  }
}

test "a poll that a crash or a ruling cuts short doesn't widen the next" {
  var node = node_with_20_peers()
  for invitation in node.tick_at(0h) { node.hear_answer(invitation, second_edition) }
  if each(true, false) {
    node.crash()
  } else {
    node.apply_ruling(journal, :recatalog(first_edition), start)
  }

  expect node.poll_on(1, []) == 4
}

test "polls stay wide through crashes and audits, until the copy becomes another edition" {
  var node = node_with_20_peers()
  expect node.poll_on(0, [2]) == 4
  node.crash()
  expect node.poll_on(1, [1, 1, 1]) == 8 and node.audit_count == 1
  node.apply_ruling(journal, :recatalog(first_edition), start)
  expect node.poll_on(2, []) == 8
  node.apply_ruling(journal, :recatalog(second_edition), start)
  expect node.poll_on(3, []) == 4
}
