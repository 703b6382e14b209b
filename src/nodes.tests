import ./fixtures {
  Position, ballot_for, blocks_of, first_edition, holding_of, journal, libraries, poller, start,
  usual_policy,
}
import ./polls { Ballot }

const config = Config { policy: usual_policy, sample_size: 4, poll_interval: 24h }

type Hours = Int where 1 <= it <= 30

fn poll_number(number: Int) -> PollId { PollId { poller, number } }

fn query_for(block: Int, poll: Int = 1) -> BlockQuery {
  BlockQuery { poll: poll_number(poll), item: journal, block }
}

// Nodes to start from

fn node_holding(take collection: List<Holding>) -> Node {
  Node(poller, config, Roster(5), collection, start)
}

// A node whose first poll has just begun.
fn polling_node(letters: Str) -> Node {
  var node = node_holding([holding_of(letters)])
  node.tick_at(0h)
  node
}

// A node that holds "ax", whose peers have all voted for "ab".
fn outvoted_node() -> Node {
  var node = polling_node("ax")
  node.hear_votes([1, 2, 3, 4], "ab")
  node
}

// What can happen to a node

fn Node.tick_at(edit self, elapsed: Duration) -> ignorable List<Envelope> {
  var rng = random.new(1)
  @tick(start + elapsed, edit rng)
}

fn Node.request_at(edit self, item: ItemId, elapsed: Duration) -> Bool {
  var rng = random.new(1)
  @request_poll(item, start + elapsed, edit rng)
}

fn Node.hear_votes(edit self, voters: [Int], letters: Str, poll: Int = 1) {
  for voter in libraries(voters) {
    _ = @receive(voter, :vote(ballot_for(letters, poll_number(poll))), start)
  }
}

fn Node.hear_block(edit self, query: BlockQuery, letter: Str) {
  _ = @receive(LibraryId(1), :block_reply(query, copy letter.bytes), start)
}

// What it holds and sends

fn Node.holds(self, letters: Str) -> Bool { @holdings[journal].blocks == blocks_of(letters) }

// Who the messages are for, from the lowest library up.
fn recipients(sent: [Envelope]) -> List<Int> {
  sent.map(envelope => Int(envelope.recipient)).sorted()
}

// The block and the recipient of each query for a block, in the order that they were sent.
fn fetches(sent: [Envelope]) -> List<(Int, Int)> {
  sent.filter_map(envelope => {
    :block_query(query) = envelope.message else return none
    (query.block, Int(envelope.recipient))
  })
}

// The hours, from `first` up to `end`, in which the node sends anything.
fn Node.sending_hours(edit self, first: Int, end: Int) -> List<Int> {
  var hours = List<Int>()
  for minute in first * 60..end * 60 {
    if @tick_at(1m * minute).is_empty() { continue }
    expect minute % 60 == 0
    hours.push(minute / 60)
  }

  hours
}

test "a node invites its peers, and reminds the silent ones until the poll closes" {
  var node = node_holding([holding_of("a")])
  expect recipients(node.tick_at(0h)) == [1, 2, 3, 4]
  node.hear_votes([1, 3], "a")
  expect node.tick_at(3h).is_empty()
  expect recipients(node.tick_at(4h)) == [2, 4]
  expect node.tick_at(12h).is_empty()
  expect node.holdings[journal].last_audit is none
}

test "a node votes on what it holds, and on nothing else" {
  var node = node_holding([holding_of("ab")])
  poll = PollId { poller: LibraryId(2), number: 5 }
  expect node.receive(poll.poller, :invitation(poll, journal), start)
    == :vote(ballot_for("ab", poll))
  expect node.receive(poll.poller, :invitation(poll, ItemId(9)), start) is none
}

test "a poll waits for its slowest vote, which may divide it" {
  var node = polling_node("a")
  node.hear_votes([1, 2, 3], "b")
  node.tick_at(1h)
  expect node.audit_count == 0

  node.hear_votes([4], "a")
  node.tick_at(2h)
  expect node.holdings[journal].disputes.has(0)
  expect node.holdings[journal].last_audit == start + 2h
}

test "repeating a vote doesn't make a quorum" {
  var node = polling_node("a")
  node.hear_votes([1, 1, 2, 1, 2], "b")
  expect node.tick_at(12h).is_empty()
  expect node.audit_count == 0
  expect node.vote_counts[:repeated] == 3
}

test "a poll with a block that's short of votes isn't counted as conclusive" {
  strict = Config { ..config, policy: Policy { quorum: 4, majority: 60 } }
  var node = Node(poller, strict, Roster(5), [holding_of("x")], start)
  node.tick_at(0h)
  node.hear_votes([1, 2, 3], "a")
  (last_vote, audits) = each(("a", 1), ("y", 0))
  node.hear_votes([4], last_vote)
  node.tick_at(1h)
  expect node.audit_count == audits
}

test "a ballot counts under its sender's name, and no other" {
  var node = polling_node("a")
  voter = each(1..=4)
  node.hear_votes([voter], "b")
  expect node.round?.poll.votes
    == [Vote { voter: LibraryId(voter), ballot: ballot_for("b", poll_number(1)) }]
  expect recipients(node.tick_at(4h)) == [1, 2, 3, 4].filter(peer => peer != voter)
}

test "votes for a poll that timed out or crashed don't count in the next" {
  var node = polling_node("a")
  node.hear_votes([1, 2], "b")
  if each(true, false) { node.crash() }
  expect node.tick_at(24h)[0].message == :invitation(poll_number(2), journal)

  node.hear_votes([1, 2, 3, 4], "b", poll: 1)
  node.hear_votes([3, 4], "b", poll: 2)
  expect node.tick_at(36h).is_empty()
  expect node.audit_count == 0
  expect node.vote_counts[:stale] == 4
}

test "every set of peers is invited about equally often, for each item" {
  collection: List<Holding> = [holding_of("a"), holding_of("b", ItemId(2))]
  own = each(0, 2, 5)
  var node = Node(LibraryId(own), Config { ..config, sample_size: 3 }, Roster(6), collection, start)
  var rng = random.new(each(1..=3)), polls = Map<(ItemId, List<Int>), Int>()
  for day in 0..2000 {
    invitations = node.tick(start + 24h * day, edit rng)
    :invitation(_, item) = invitations[0].message else panic("a poll begins with its invitations")
    polls.increment((item, recipients(invitations)))
  }

  // There are 10 ways to choose 3 of 5 peers, so each is due 100 times for each item, give or
  // take 10.
  expect polls.size == 20
  for (_, invited), count in polls {
    expect Set.of(invited).size == 3 and not invited.has(own)
    expect 60 <= count <= 140
  }
}

test "an outvoted block is asked of one backer, and then of all, until the right bytes come" {
  var node = outvoted_node()
  expect node.tick_at(1h)
    == [Envelope { sender: poller, recipient: LibraryId(1), message: :block_query(query_for(1)) }]
  node.hear_block(query_for(1), "z")
  expect node.holds("ax")

  expect recipients(node.tick_at(5h)) == [1, 2, 3, 4]
  node.hear_block(query_for(1), "b")
  expect node.holds("ab")
  expect node.tick_at(9h).is_empty()
}

test "a block is repaired even if only the last of its backers sends it" {
  var node = outvoted_node()
  for hour in 1..=13 {
    if recipients(node.tick_at(1h * hour)).has(4) { node.hear_block(query_for(1), "b") }
  }

  expect node.holds("ab")
}

test "queries go block by block, to each block's own backers in the order that they voted" {
  var node =
    Node(poller, Config { ..config, sample_size: 7 }, Roster(8), [holding_of("xyz")], start)
  node.tick_at(0h)
  node.hear_votes([5], "abC")
  node.hear_votes([2, 7, 1, 6, 3, 4], "abc")
  expect fetches(node.tick_at(1h)) == [(0, 5), (1, 5), (2, 2)]

  node.hear_block(query_for(0), "a")
  for elapsed in [5h, 9h] {
    expect fetches(node.tick_at(elapsed))
      == [5, 2, 7, 1, 6, 3, 4].map(peer => (1, peer)) + [2, 7, 1, 6, 3, 4].map(peer => (2, peer))
  }
}

test "a node that stalls past its deadline still asks the other backers, and gives them 4 hours" {
  var node = outvoted_node()
  node.tick_at(1h)
  resumed = each(13h, 24h)
  expect fetches(node.tick_at(resumed)) == [(1, 1), (1, 2), (1, 3), (1, 4)]

  (wait, held) = each((4h - 1s, "ab"), (4h, "ax"))
  expect fetches(node.tick_at(resumed + wait)).is_empty()
  node.hear_block(query_for(1), "b")
  expect node.holds(held)
}

type Backers = Int where 3 <= it <= 12

test "a node asks every backer while it can still take the block, however seldom it ticks" (
  backers: Backers,
  turn: Size,
  gaps: List<Hours>,
) {
  wide = Config { ..config, sample_size: backers }
  var node = Node(poller, wide, Roster(backers + 1), [holding_of("x")], start)
  node.tick_at(0h)
  node.hear_votes(List.filled_by(backers, index => index + 1), "a")

  supplier = 1 + turn % backers
  var hour = 0
  for gap in gaps + [4, 4, 4] {
    hour += gap
    for envelope in node.tick_at(1h * hour) {
      if Int(envelope.recipient) == supplier and envelope.message is :block_query(query) {
        node.hear_block(query, "a")
      }
    }
  }

  expect node.holds("a")
}

test "a node asks every 4 hours for 12 hours, and then waits out its poll interval" {
  weekly = Config { ..config, poll_interval: 7 * 24h }
  var node = Node(poller, weekly, Roster(5), [holding_of("a")], start + 2h)
  expect node.sending_hours(0, 200) == [2, 6, 10, 170, 174, 178]
  expect outvoted_node().sending_hours(1, 24) == [1, 5, 9]
}

test "voting and fetching each last 12 hours" {
  var node = polling_node("x")
  node.tick_at(12h - 1s)
  node.hear_votes([1, 2, 3], "a")
  expect recipients(node.tick_at(12h)) == [1]
  expect recipients(node.tick_at(16h)) == [1, 2, 3]

  (elapsed, held) = each((24h - 1s, "a"), (24h, "x"))
  node.tick_at(elapsed)
  node.hear_block(query_for(0), "a")
  expect node.holds(held)
}

test "a node goes on asking for the blocks that haven't come" {
  var node = polling_node("xy")
  node.hear_votes([1, 2, 3, 4], "ab")
  expect node.tick_at(1h).size == 2
  node.hear_block(query_for(0), "a")
  expect node.tick_at(5h).map(envelope => envelope.message)
    == List.filled(4, Message.block_query(query_for(1)))
}

test "a block that was sent for another poll isn't taken" {
  var node = outvoted_node()
  node.tick_at(1h)
  node.hear_block(query_for(1, poll: each(0, 2)), "b")
  expect node.holds("ax")
}

test "a block isn't taken while the voting is open" {
  var node = polling_node("x")
  node.hear_votes([1, 2, 3], "a")
  node.hear_block(query_for(0), "a")
  expect node.holds("x")
}

test "a vote that comes after the voting has closed doesn't count" {
  var node = polling_node("x")
  node.hear_votes([1, 2, 3], "a")
  node.tick_at(12h)
  node.hear_votes([4], "x")
  expect node.vote_counts[:stale] == 1
}

test "an agreement doesn't outlast its round" {
  var node = outvoted_node()
  node.tick_at(1h)
  node.tick_at(5h)
  if each(true, false) { node.crash() } else { node.tick_at(each(13h, 24h)) }
  node.hear_block(query_for(1, poll: each(1, 2)), "b")
  expect node.holds("ax")
}

test "a node supplies the blocks that it has" {
  var node = node_holding([holding_of("ab")])
  expect node.receive(LibraryId(1), :block_query(query_for(1)), start)
    == :block_reply(query_for(1), ['b'])

  missing = each(query_for(-1), query_for(2), BlockQuery { ..query_for(0), item: ItemId(9) })
  expect node.receive(LibraryId(1), :block_query(missing), start) is none
}

const second_edition = Edition(2)

fn node_with_20_peers(take collection: List<Holding> = [holding_of("a")]) -> Node {
  Node(poller, config, Roster(21), collection, start)
}

fn Node.hear_answer(edit self, invitation: Envelope, edition: Edition) {
  :invitation(poll, item) = invitation.message else panic("only an invitation gets a vote")
  ballot = Ballot { ..ballot_for("a", poll), item, edition }
  _ = @receive(invitation.recipient, :vote(ballot), start)
}

// Runs a poll whose first peers answer for these editions, and returns how many it invited.
fn Node.poll_on(edit self, day: Int, editions: [Int]) -> Int {
  invitations = @tick_at(24h * day)
  for at, edition in editions { @hear_answer(invitations[at], Edition(edition)) }
  @tick_at(24h * day + 12h)
  invitations.size
}

test "a poll widens the next only if it's short of a quorum and heard of another edition" {
  var node = node_with_20_peers()
  (own, other, next) =
    each((0, 4, 8), (2, 2, 8), (2, 1, 8), (0, 1, 8), (3, 1, 4), (2, 0, 4), (0, 0, 4))
  expect node.poll_on(0, List.filled(own, 1) + List.filled(other, 2)) == 4
  expect node.poll_on(1, []) == next
}

test "an item's polls double until they invite every peer, and other items' stay as they were" {
  var node = node_with_20_peers([holding_of("a"), holding_of("a", ItemId(2))])
  for turn, invited in [4, 8, 16] + List.filled(70, 20) {
    expect node.poll_on(2 * turn, [2]) == invited
    expect node.poll_on(2 * turn + 1, []) == 4
  }
}

test "a late, repeated or uninvited vote for another edition doesn't widen a poll" {
  var node = node_with_20_peers()
  invitations = node.tick_at(0h)
  node.hear_answer(invitations[0], first_edition)
  node.hear_answer(invitations[0], second_edition)
  node.hear_answer(Envelope { ..invitations[0], recipient: LibraryId(99) }, second_edition)
  node.tick_at(12h)
  node.hear_answer(invitations[1], second_edition)
  expect node.tick_at(24h).size == 4

  node.hear_answer(invitations[2], second_edition)
  expect node.poll_on(2, []) == 4
}

test "a poll that a request cuts short doesn't widen the next, but a requested poll may" {
  var node = node_with_20_peers()
  for invitation in node.tick_at(0h) { node.hear_answer(invitation, second_edition) }
  for day, invited in [4, 8, 16] {
    expect node.request_at(journal, 24h * day)
    expect node.poll_on(day, [2]) == invited
  }
}

test "a poll that a crash or a ruling cuts short doesn't widen the next" {
  var node = node_with_20_peers()
  for invitation in node.tick_at(0h) { node.hear_answer(invitation, second_edition) }
  if each(true, false) {
    node.crash()
  } else {
    node.apply_ruling(journal, :recatalog(first_edition), start)
  }

  expect node.poll_on(1, []) == 4
}

test "polls stay wide through crashes and audits, until the copy becomes another edition" {
  var node = node_with_20_peers()
  expect node.poll_on(0, [2]) == 4
  node.crash()
  expect node.poll_on(1, [1, 1, 1]) == 8 and node.audit_count == 1
  node.apply_ruling(journal, :recatalog(first_edition), start)
  expect node.poll_on(2, []) == 8
  node.apply_ruling(journal, :recatalog(second_edition), start)
  expect node.poll_on(3, []) == 4
}

// How the peers vote on one block.
type Opinion = for_it | against_it | split

// The copy that peer 1, 2, 3 or 4 votes for.
fn voted_copy(held: Str, opinions: [Opinion], peer: Int) -> Text {
  var letters = ""
  for block, opinion in opinions {
    agrees = opinion is :for_it or (opinion is :split and peer == 1)
    letters.push(if agrees { held[block] } else { other_letter(held[block]) })
  }

  letters
}

fn other_letter(letter: u8) -> u8 {
  if letter == 'a' { 'b' } else { 'a' }
}

type Event =
  | poll([Opinion; 2], has_quorum: Bool)
  | delivery(Position)
  | crash
  | reversal
  | closing(Position)
  | recataloging(is_other_edition: Bool)

test "a repair is owed until it's made, or its block is found sound, disputed or recataloged" (
  events: List<Event>,
) {
  var node = node_holding([holding_of("aa")])
  var owed = Map<Int, Moment>(), fetching = Set<Int>()
  for day, event in [Event.poll([:against_it, :against_it], true)] + events {
    now = start + 24h * day
    before = node.holdings[journal]
    var blocks = copy before.blocks
    match event {
      :poll(opinions, has_quorum) => {
        node.tick_at(24h * day)
        held = blocks.map(bytes => bytes[0]).utf8_lossy()
        for peer in 1..=(if has_quorum { 4 } else { 2 }) {
          ballot = ballot_for(voted_copy(held, opinions, peer), poll_number(node.poll_count))
          _ = node.receive(
            LibraryId(peer),
            :vote(Ballot { ..ballot, edition: before.edition }),
            now,
          )
        }

        for hour in [12h, 16h] { node.tick_at(24h * day + hour) }
        fetching = Set()
        for block, opinion in opinions {
          if not has_quorum or before.disputes.has(block) { continue }
          if opinion is :against_it {
            fetching.add(block)
            if not owed.has(block) { owed[block] = now + 12h }
          } else {
            owed.swap_remove(block)
          }
        }
      }
      :delivery(block) => {
        bytes: List<u8> = [other_letter(blocks[block][0])]
        node.hear_block(query_for(block, node.poll_count), bytes.utf8_lossy())
        if fetching.swap_remove(block) {
          owed.swap_remove(block)
          blocks[block] = bytes
        }
      }
      :crash => {
        node.crash()
        fetching = Set()
      }
      :reversal => if node.apply_ruling(journal, :reverse_repair(before.repairs.size - 1), now) {
        repair = before.repairs[before.repairs.size - 1]
        owed.swap_remove(repair.block)
        blocks[repair.block] = repair.replaced
        fetching = Set()
      }
      :closing(block) => if node.apply_ruling(journal, :close_dispute(block), now) {
        fetching = Set()
      }
      :recataloging(is_other_edition) => {
        edition = if is_other_edition { Edition(day + 1) } else { before.edition }
        node.apply_ruling(journal, :recatalog(edition), now)
        if is_other_edition { owed.clear() }
        fetching = Set()
      }
    }

    expect node.holdings[journal].owed == owed
    expect node.holdings[journal].blocks == blocks
  }
}
