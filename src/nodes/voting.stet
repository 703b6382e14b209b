// A poll's first phase: inviting the peers, taking their votes, and acting on the result.
part of nodes

fn Node.start_poll(edit self, item: ItemId, now: Moment, edit rng: Rng) {
  holding = @holdings[item]
  invited = @roster.draw_peers(@id, holding.wider_sample else @config.sample_size, edit rng)
  id = PollId { poller: @id, number: @poll_count + 1 }
  poll = Poll(id, holding.item, holding.edition, holding.blocks.size, invited)

  @poll_count = id.number
  @round = Round { poll, phase: :voting, ends_at: now + voting_time, send_at: now }
}

// Invites the peers who haven't answered yet.
fn Round.invitations(self) -> List<Envelope> {
  @poll.awaited().map(recipient => {
    Envelope { sender: @poll.id.poller, recipient, message: :invitation(@poll.id, @poll.item) }
  })
}

fn Node.record_vote(edit self, take vote: Vote) -> Reception {
  edit round = @round else return :stale
  if round.phase is :voting { round.poll.record(vote) } else { :stale }
}

// The round's votes are ready to be judged: all who were invited have answered, or time is up.
spec fn is_voting_over(round: Round, now: Moment) -> Bool {
  round.phase is :voting
    and (now >= round.ends_at or every peer in round.poll.invited { round.poll.answered.has(peer) })
}

fn Node.close_poll(edit self, now: Moment) {
  round = @round.take() else return
  findings = @holdings[round.poll.item].audit(round.poll, @config.policy, now)
  if findings.is_conclusive { @audit_count += 1 }
  if findings.wanted.is_empty() { return }

  @round = Round {
    poll: round.poll,
    phase: :fetching(findings.wanted),
    ends_at: now + fetching_time,
    send_at: now,
  }
}
