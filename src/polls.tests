import ./fixtures { ballot_for, libraries, open_poll, poll_id, poller }

fn vote_by(voter: Int, take ballot: Ballot) -> Vote { Vote { voter: LibraryId(voter), ballot } }

test "a repeated vote counts once, and the first answer stands" {
  var poll = open_poll(3)
  expect poll.record(vote_by(1, ballot_for("a"))) == :counted
  expect poll.record(vote_by(1, ballot_for(each("a", "b")))) == :repeated
  expect poll.votes == [vote_by(1, ballot_for("a"))]
  expect poll.awaited() == libraries([2, 3])
}

test "a vote from another poll doesn't count, or use up its library's turn" {
  var poll = open_poll(3)
  other = each(PollId { ..poll_id, number: 6 }, PollId { ..poll_id, poller: LibraryId(2) })
  expect poll.record(vote_by(1, ballot_for("a", other))) == :stale
  expect poll.votes.is_empty()
  expect poll.record(vote_by(1, ballot_for("a"))) == :counted
}

test "a vote about another item doesn't count" {
  var poll = open_poll(3)
  expect poll.record(vote_by(1, Ballot { ..ballot_for("a"), item: ItemId(2) })) == :stale
}

test "another edition is an answer, but not a vote" {
  var poll = open_poll(2)
  ballot = each(Ballot { ..ballot_for("a"), edition: Edition(2) }, ballot_for("ab"), ballot_for(""))
  expect poll.record(vote_by(1, ballot)) == :other_edition
  expect poll.votes.is_empty()
  expect poll.awaited() == libraries([2])
}

test "neither a stranger nor the poller can vote" {
  var poll = Poll { ..open_poll(0), invited: [poller] }
  expect poll.record(vote_by(each(0, 9), ballot_for("a"))) == :uninvited
}
