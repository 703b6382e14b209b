// The rules that each library's node follows. A node uses no ports: it's given the time and the
// messages that arrive, and returns the messages to send.
import random { Rng }
import ./holdings { Holding }
import ./messages { Envelope, Message }
import ./names { ItemId, LibraryId, PollId }
import ./polls { Poll, Reception, Vote }
import ./verdicts { Policy }

const voting_time = 12h
const resend_interval = 4h

pub data Config {
  policy: Policy,
  sample_size: Size,  // how many peers each poll invites
  poll_interval: Duration,
}

type Phase = voting(closes_at: Moment)

// The poll in progress, which is all that a crash loses.
type Round { poll: Poll, phase: Phase, send_at: Moment }

pub type Node {
  pub readonly id: LibraryId,
  pub readonly holdings: Map<ItemId, Holding>,
  pub readonly poll_count: Size = 0,
  pub readonly audit_count: Size = 0,
  pub readonly vote_counts: Map<Reception, Int> = Map(),
  config: Config,
  peers: List<LibraryId>,
  next_poll_at: Moment,
  round: Round? = none,
}
  // Only the newest poll is ever open.
  claim if @round is some(round) { round.poll.id == PollId { poller: @id, number: @poll_count } }
  // A poll that has ended never opens again, and its number is never used again.
  claim every method {
    @poll_count >= old @poll_count
      and (if old @round is none and @round is not none { @poll_count > old @poll_count })
  }

pub fn Node.new(
  id: LibraryId,
  config: Config,
  libraries: [LibraryId],
  take collection: List<Holding>,
  first_poll_at: Moment,
) -> Node {
  var by_item = Map<ItemId, Holding>()
  for holding in take collection { by_item.put(holding.item, holding) }
  peers = libraries.filter(library => library != id)
  Node { id, holdings: by_item, config, peers, next_poll_at: first_poll_at }
}

// Does whatever has come due.
pub fn Node.tick(edit self, now: Moment, edit rng: Rng) -> List<Envelope> {
  @close_poll_if_due(now)
  if now >= @next_poll_at and @round?.phase is not some(:voting(_)) { @start_poll(now, edit rng) }

  edit round = @round else return []
  if now < round.send_at { return [] }

  round.send_at = now + resend_interval
  round.requests()
}

// Handles one message, and returns the reply if it has one.
pub fn Node.receive(edit self, sender: LibraryId, take message: Message) -> Envelope? {
  match take message {
    :invitation(poll, item) => {
      holding = try @holdings.get(item)
      return Envelope { sender: @id, recipient: sender, message: :vote(holding.ballot(poll)) }
    }
    :vote(ballot) => {
      reception = @record_vote(Vote { voter: sender, ballot })
      @vote_counts.increment(reception)
    }
  }

  none
}

// Loses what's only in memory. The poll count has to survive, or an old vote could match a new
// poll.
pub fn Node.crash(edit self) { @round = none }

// Items take turns, so that one that can't be audited doesn't crowd out the rest.
fn Node.start_poll(edit self, now: Moment, edit rng: Rng) {
  if @holdings.is_empty() { return }

  holding = @holdings.value_at(@poll_count % @holdings.size)
  invited = rng.sample(@peers, @config.sample_size)
  id = PollId { poller: @id, number: @poll_count + 1 }
  poll = Poll(id, holding.item, holding.edition, holding.blocks.size, invited)

  @poll_count = id.number
  @next_poll_at = now + @config.poll_interval
  @round = Round { poll, phase: :voting(now + voting_time), send_at: now }
}

fn Node.record_vote(edit self, take vote: Vote) -> Reception {
  edit round = @round else return :stale
  round.poll.record(vote)
}

// Reaching the quorum doesn't close a poll, since the slower votes may be the ones that divide it.
fn Node.close_poll_if_due(edit self, now: Moment) {
  edit round = @round else return
  :voting(closes_at) = round.phase
  if now < closes_at and not round.poll.awaited().is_empty() { return }

  findings = @holdings[round.poll.item].audit(round.poll, @config.policy, now)
  if findings.is_conclusive { @audit_count += 1 }
  @round = none
}

// Asks for all that the round is still waiting for.
fn Round.requests(self) -> List<Envelope> {
  @poll.awaited().map(peer => Envelope {
    sender: @poll.id.poller,
    recipient: peer,
    message: :invitation(@poll.id, @poll.item),
  })
}
