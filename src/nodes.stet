// The rules that each library's node follows. A node uses no ports: it's given the time and the
// messages that arrive, and returns the messages to send.
//
// This file has what always holds of a node, by topic, and the steps that touch every topic: a
// tick, a message, a crash and decay. Each topic's own code is in the part that's named for it.
part nodes/repairs, nodes/voting, nodes/fetching, nodes/turns, nodes/rulings

import random { Rng }
import ./backers { WantedBlocks, backs_majority, is_majority_backer, lists_majority_backers }
import ./holdings {
  Holding, Repair, describes, is_acted_on, is_audit_of, is_prefix, is_reversed, is_reversible,
  needs_repair,
}
import ./messages { BlockQuery, Envelope, Message }
import ./names { Edition, ItemId, LibraryId, PollId, digest_of }
import ./polls { Poll, Reception, Vote, is_recorded }
import ./rosters { Roster }
import ./verdicts { Policy, is_agreed }

const voting_time = 12h
const fetching_time = 12h
const resend_interval = 4h

pub data Config {
  policy: Policy,
  sample_size: Size,  // how many peers a poll invites at first
  poll_interval: Duration,
}

type Phase = voting | fetching(WantedBlocks)

// The poll in progress, which is all that a crash loses.
type Round {
  poll: Poll,
  phase: Phase,
  ends_at: Moment,    // this phase's deadline
  send_at: Moment,    // when to ask next for whatever is unanswered
  attempt: Size = 0,  // how many times this phase has asked
}

pub type Node {
  pub readonly id: LibraryId,
  pub readonly config: Config,
  pub readonly holdings: Map<ItemId, Holding>,
  pub readonly poll_count: Size = 0,
  pub readonly audit_count: Size = 0,
  pub readonly vote_counts: Map<Reception, Int> = Map(),
  roster: Roster,
  turn_count: Size = 0,  // how many of its polls were regular ones, and not requested
  next_poll_at: Moment,  // when the next regular poll is due
  round: Round? = none,
}
  // --- Repairs ---
  // The spec's main rule: no message, timer or crash changes a block without the agreement of the
  // open poll.
  claim every pub method except [apply_ruling, decay] {
    every item, before in old @holdings {
      @holdings.get(item) is some(after)
        and changes_are_agreed(before, after, old @round, @config.policy)
    }
  }
  // Nothing that happens to a node loses the record of a repair.
  claim every pub method {
    every item, before in old @holdings {
      @holdings.get(item) is some(after) and is_prefix(before.repairs, after.repairs)
    }
  }
  // An agreed repair is never forgotten. Its block is owed while it's being fetched, and apart from
  // a poll's verdict or a ruling, only repairing it ends that.
  claim if @round is some(round) and round.phase is :fetching(wanted) {
    @holdings.get(round.poll.item) is some(holding)
      and every block, _ in wanted { holding.owed.has(block) }
  }
  claim every pub method except [tick, apply_ruling] {
    every item, before in old @holdings {
      @holdings.get(item) is some(after) and every block in 0..before.blocks.size {
        after.owed.get(block)
          == if is_newly_repaired(before, after, block) { none } else { before.owed.get(block) }
      }
    }
  }

  // --- Voting ---
  // The open poll is about a copy that the node holds, as it's cataloged now.
  claim if @round is some(round) {
    @holdings.get(round.poll.item) is some(holding)
      and holding.edition == round.poll.edition
      and holding.blocks.size == round.poll.block_count
  }
  // A poll invites as many peers as it's meant to.
  claim if @round is some(round) {
    @holdings.get(round.poll.item) is some(holding)
      and round.poll.invited.size
        == min(holding.wider_sample else @config.sample_size, @roster.size() - 1)
      and every peer in round.poll.invited { @roster.has(peer) and peer != @id }
  }
  // No message or crash changes how many that is.
  claim every pub method except [tick, apply_ruling] {
    every item, before in old @holdings {
      @holdings.get(item) is some(after) and after.wider_sample == before.wider_sample
    }
  }
  // Only the newest poll is ever open.
  claim if @round is some(round) { round.poll.id == PollId { poller: @id, number: @poll_count } }
  // A poll's number is never used again: unless the count rises, the open poll is the same one.
  claim every method { @poll_count >= old @poll_count }
  claim every method {
    if @poll_count == old @poll_count and @round is some(after) {
      old @round is some(before)
        and before.poll.item == after.poll.item
        and is_prefix(before.poll.votes, after.poll.votes)
    }
  }
  // Votes come only from messages: a poll starts with none, and nothing else changes it.
  claim every pub method except [receive] {
    if @round is some(after) {
      if @poll_count == old @poll_count {
        old @round is some(before) and after.poll == before.poll
      } else {
        after.poll.votes.is_empty() and after.poll.answered.is_empty()
      }
    }
  }
  // A message can't cut the voting short, or draw it out.
  claim every pub method except [tick, crash, apply_ruling, request_poll] {
    if old @round is some(before) {
      @round is some(after)
        and (after.phase is :voting) == (before.phase is :voting)
        and after.ends_at == before.ends_at
    }
  }
  // Whatever happens, a copy is only newly called audited if the open poll had enough votes on it.
  claim every pub method {
    every item, before in old @holdings {
      @holdings.get(item) is some(after)
        and (after.last_audit == before.last_audit
          or after.last_audit is none
          or (old @round is some(round) and is_audit_of(before, round.poll, @config.policy)))
    }
  }

  // --- Fetching ---
  // A fetch leaves out none of a block's backers, and lists nobody else.
  claim if @round is some(round) and round.phase is :fetching(wanted) {
    lists_majority_backers(wanted, round.poll)
  }
  // Only a tick counts as an attempt to ask. A requested poll starts with none.
  claim every pub method except [tick, request_poll] {
    if @round is some(after) {
      old @round is some(before) and after.attempt == before.attempt
    }
  }
  // Only a crash or a ruling ends a fetch that's missing a block before every backer is asked.
  claim every pub method except [crash, apply_ruling] {
    if old @round is some(before) and before.phase is :fetching(wanted) {
      wanted.is_empty()
        or has_asked_every_backer(before)
        or (@round is some(after) and after.poll == before.poll and after.phase is :fetching(_))
    }
  }

  // --- Turns ---
  // Nothing changes the order of the items, and only a tick uses a turn or moves the next one.
  claim every pub method { @holdings.keys() == (old @holdings).keys() }
  claim every pub method except [tick] {
    @turn_count == old @turn_count and @next_poll_at == old @next_poll_at
  }

  // --- Rulings ---
  // Only a curator closes a dispute, reverses a repair or changes the catalog.
  claim every pub method except [apply_ruling] {
    every item, before in old @holdings {
      @holdings.get(item) is some(after)
        and after.edition == before.edition
        and after.reversals == before.reversals
        and every block, _ in before.disputes { after.disputes.has(block) }
    }
  }

  // --- Who the node is ---
  claim @roster.has(@id)
  claim every item, holding in @holdings { holding.item == item }
  // Nothing changes the policy, or who the node and its peers are.
  claim every method {
    @config == old @config and @id == old @id and @roster == old @roster
  }

pub fn Node.new(
  id: LibraryId,
  config: Config,
  take roster: Roster,
  take collection: List<Holding>,
  first_poll_at: Moment,
) -> Node {
  require roster.has(id)

  claim result.round is none
  claim result.id == id and result.roster == roster
  claim every holding in collection { result.holdings.has(holding.item) }
  claim every _, holding in result.holdings { collection.has(holding) }

  var by_item = Map<ItemId, Holding>()
  for holding in take collection { by_item.put(holding.item, holding) }
  Node { id, holdings: by_item, config, roster, next_poll_at: first_poll_at }
}

// What the poll in progress is about. No tick or message changes the copy of any other item.
pub fn Node.polled_item(self) -> ItemId? { @round?.poll.item }

// The message is an invitation to this poll, or a query for one of its blocks.
spec fn asks_about(message: Message, poll: Poll) -> Bool {
  match message {
    :invitation(id, item) => id == poll.id and item == poll.item
    :block_query(query) => query.poll == poll.id and query.item == poll.item
    :vote(_) | :block_reply(_, _) => false
  }
}

// Does whatever has come due.
pub fn Node.tick(edit self, now: Moment, edit rng: Rng) -> List<Envelope> {
  // Each new poll invites a fresh sample, drawn from all of the peers.
  claim if @poll_count != old @poll_count {
    @round is some(round)
      and any Roster.draw_peers(roster, poller) returned drawn {
        roster == @roster and poller == @id and round.poll.invited == drawn
      }
  }

  // The voting stays open until it's over, and doesn't open again.
  claim if old @round is some(before) {
    (@round is some(after) and after.poll.id == before.poll.id and after.phase is :voting)
      == (before.phase is :voting and not is_voting_over(before, now))
  }

  // Each poll whose voting is over is acted on, and no copy is touched otherwise.
  claim every item, before in old @holdings {
    @holdings.get(item) is some(after)
      and if old @round is some(round) and round.poll.item == item and is_voting_over(round, now) {
        is_acted_on(before, after, round.poll, @config.policy, now)
      } else {
        identical(after, before)
      }
  }

  // When the voting is over, the node starts to fetch every block that needs repair.
  claim if old @round is some(before) and is_voting_over(before, now) {
    (old @holdings).get(before.poll.item) is some(holding)
      and every block in 0..holding.blocks.size {
        if needs_repair(holding, before.poll, @config.policy, block) {
          @round is some(after)
            and after.poll == before.poll
            and after.phase is :fetching(wanted)
            and wanted.has(block)
        }
      }
  }

  // The node asks every backer before it gives up on a block. A fetch goes on until it counts as
  // having asked them all, and from then on, any tick that moves it along does ask them all.
  claim if old @round is some(before) and before.phase is :fetching(wanted) {
    wanted.is_empty()
      or (has_asked_every_backer(before) and now >= before.ends_at)
      or (@round is some(after) and after.poll == before.poll and after.phase == before.phase)
  }

  claim if @round is some(after)
      and after.phase is :fetching(wanted)
      and has_asked_every_backer(after) {
    identical(@round, old @round)
      or every block, _ in wanted { asks_every_backer(result, after.poll, block) }
  }

  // Nobody but a backer is asked for a block.
  claim every envelope in result {
    if envelope.message is :block_query(query) {
      @round is some(round) and is_majority_backer(envelope.recipient, round.poll, query.block)
    }
  }

  // A regular poll is about the next item in order, and the one after is due an interval later.
  claim if @poll_count == old @poll_count {
    @turn_count == old @turn_count and @next_poll_at == old @next_poll_at
  } else {
    not @holdings.is_empty()
      and @round?.poll.item == @holdings.key_at(old @turn_count % @holdings.size)
      and @turn_count == old @turn_count + 1
      and @next_poll_at == now + @config.poll_interval
  }

  // It never starts early, and once it's due, it only waits for the poll in progress.
  claim if now < old @next_poll_at {
    @poll_count == old @poll_count
  } else {
    @holdings.is_empty() or @round is not none
  }

  // The node only asks in its own name, and about its open poll.
  claim every envelope in result {
    envelope.sender == @id and @round is some(round) and asks_about(envelope.message, round.poll)
  }

  @end_phase_if_due(now)
  if @round is none and now >= @next_poll_at { @start_regular_poll(now, edit rng) }

  // A round that has asked every backer is either over or untouched.
  prove if @round is some(open) and has_asked_every_backer(open) { identical(@round, old @round) }

  edit round = @round else return []
  if now < round.send_at { return [] }

  outgoing = round.outgoing()
  round.attempt += 1
  round.send_at = now + resend_interval
  outgoing
}

fn Node.end_phase_if_due(edit self, now: Moment) {
  edit round = @round else return
  if now < round.ends_at and round.is_waiting() { return }

  match round.phase {
    :voting => @close_poll(now)
    // The ticks were so far apart that only the first backer has been asked.
    :fetching(_) if round.has_unasked_backers() => round.ends_at = now + resend_interval
    :fetching(_) => @round = none
  }
}

// Reaching the quorum doesn't end the voting, since the slower votes may divide the poll.
fn Round.is_waiting(self) -> Bool {
  match @phase {
    :voting => @poll.invited.any(peer => not @poll.answered.has(peer))
    :fetching(wanted) => not wanted.is_empty()
  }
}

// Asks for all that the round is waiting for.
fn Round.outgoing(self) -> List<Envelope> {
  match @phase {
    :voting => @invitations()
    :fetching(wanted) => @queries(wanted)
  }
}

// A node answers whatever it's asked about what it holds, from its own copy, and says nothing else.
// A vote names the poll that asked for it, so that it can't count in a later one.
spec fn is_truthful_reply(
  reply: Message?,
  message: Message,
  holdings: Map<ItemId, Holding>,
) -> Bool {
  match message {
    :invitation(poll, item) if holdings.get(item) is some(holding) =>
      reply is some(:vote(ballot)) and ballot.poll == poll and describes(ballot, holding)
    :block_query(query) if holdings.get(query.item)?.blocks.get(query.block) is some(held) =>
      reply is some(:block_reply(answered, bytes)) and answered == query and bytes == held
    else => reply is none
  }
}

// Handles one message, and returns the reply if it has one.
pub fn Node.receive(edit self, sender: LibraryId, take message: Message, now: Moment) -> Message? {
  // A ballot is recorded just as it came, under its sender's name alone, while the voting is open.
  // No other message touches the poll, and none starts or ends one.
  claim (@round is none) == (old @round is none) and @poll_count == old @poll_count
  claim if old @round is some(before) and @round is some(after) {
    if before.phase is :voting and message is :vote(ballot) {
      is_recorded(before.poll, after.poll, Vote { voter: sender, ballot })
    } else {
      after.poll == before.poll
    }
  }

  // While the node is fetching, it takes the agreed bytes for any block that isn't in dispute.
  claim if old @round is some(round)
      and round.phase is :fetching(_)
      and message is :block_reply(query, bytes)
      and query.poll == round.poll.id
      and (old @holdings).get(round.poll.item)?.blocks.get(query.block) is some(own)
      and is_agreed(round.poll, @config.policy, query.block, digest_of(own), digest_of(bytes)) {
    @holdings.get(round.poll.item) is some(holding)
      and (holding.disputes.has(query.block)
        or (holding.blocks.get(query.block) is some(held) and digest_of(held) == digest_of(bytes)))
  }

  // No message makes the node stop fetching a block, unless it repairs that block.
  claim if old @round is some(before) and before.phase is :fetching(wanted) {
    item = before.poll.item
    @round is some(after) and after.phase is :fetching(left) and every block, _ in wanted {
      left.has(block)
        or @holdings[item].blocks.get(block) != (old @holdings)[item].blocks.get(block)
    }
  }

  // A message changes a copy only by a repair, whose record says exactly what changed.
  claim every item, before in old @holdings {
    @holdings.get(item) is some(after)
      and if after.repairs.get(before.repairs.size) is some(repair) {
        (old @round)?.poll.item == item and records_whole_change(repair, before, after)
      } else {
        after.blocks == before.blocks
      }
  }

  claim is_truthful_reply(result, message, old @holdings)

  // No message can stop a node, whatever a lying library puts in it.
  claim never panics

  match take message {
    :invitation(poll, item) => return :vote((try @holdings.get(item)).ballot(poll))
    :vote(ballot) => {
      reception = @record_vote(Vote { voter: sender, ballot })
      @vote_counts.increment(reception)
    }
    :block_query(query) => {
      holding = try @holdings.get(query.item)
      return :block_reply(query, try holding.blocks.get(query.block))
    }
    :block_reply(query, bytes) => @accept_block(query, bytes, now)
  }

  none
}

// Loses what's only in memory. The poll count survives, or an old vote could match a new poll.
pub fn Node.crash(edit self) { @round = none }

// Damages the node's disk, without the node knowing. This is for the simulation.
pub fn Node.decay(edit self, item: ItemId, block: Int, take bytes: List<u8>) {
  // Decay is let off the rule about agreement for this one block alone.
  claim every held, before in old @holdings {
    @holdings.get(held) is some(after)
      and after.blocks.size == before.blocks.size
      and every other in 0..before.blocks.size {
        after.blocks[other]
          == if held == item and other == block { bytes } else { before.blocks[other] }
      }
  }

  @holdings[item].decay(block, bytes)
}
