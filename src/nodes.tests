import ./fixtures {
  Position, ballot_for, blocks_of, first_edition, holding_of, journal, libraries, poller, start,
  usual_policy,
}
import ./polls { Ballot }

const config = Config { policy: usual_policy, sample_size: 4, poll_interval: 24h }

type Hours = Int where 1 <= it <= 30

fn poll_number(number: Int) -> PollId { PollId { poller, number } }

fn query_for(block: Int, poll: Int = 1) -> BlockQuery {
  BlockQuery { poll: poll_number(poll), item: journal, block }
}

// Nodes to start from

fn node_holding(take collection: List<Holding>) -> Node {
  Node(poller, config, Roster(5), collection, start)
}

// A node whose first poll has just begun.
fn polling_node(letters: Str) -> Node {
  var node = node_holding([holding_of(letters)])
  node.tick_at(0h)
  node
}

// A node that holds "ax", whose peers have all voted for "ab".
fn outvoted_node() -> Node {
  var node = polling_node("ax")
  node.hear_votes([1, 2, 3, 4], "ab")
  node
}

// What can happen to a node

fn Node.tick_at(edit self, elapsed: Duration) -> ignorable List<Envelope> {
  var rng = random.new(1)
  @tick(start + elapsed, edit rng)
}

fn Node.request_at(edit self, item: ItemId, elapsed: Duration) -> Bool {
  var rng = random.new(1)
  @request_poll(item, start + elapsed, edit rng)
}

fn Node.hear_votes(edit self, voters: [Int], letters: Str, poll: Int = 1) {
  for voter in libraries(voters) {
    _ = @receive(voter, :vote(ballot_for(letters, poll_number(poll))), start)
  }
}

fn Node.hear_block(edit self, query: BlockQuery, letter: Str) {
  _ = @receive(LibraryId(1), :block_reply(query, copy letter.bytes), start)
}

// What it holds and sends

fn Node.holds(self, letters: Str) -> Bool { @holdings[journal].blocks == blocks_of(letters) }

// Who the messages are for, from the lowest library up.
fn recipients(sent: [Envelope]) -> List<Int> {
  sent.map(envelope => Int(envelope.recipient)).sorted()
}

// The block and the recipient of each query for a block, in the order that they were sent.
fn fetches(sent: [Envelope]) -> List<(Int, Int)> {
  sent.filter_map(envelope => {
    :block_query(query) = envelope.message else return none
    (query.block, Int(envelope.recipient))
  })
}

// The hours, from `first` up to `end`, in which the node sends anything.
fn Node.sending_hours(edit self, first: Int, end: Int) -> List<Int> {
  var hours = List<Int>()
  for minute in first * 60..end * 60 {
    if @tick_at(1m * minute).is_empty() { continue }
    expect minute % 60 == 0
    hours.push(minute / 60)
  }

  hours
}

test "a node votes on what it holds, and on nothing else" {
  var node = node_holding([holding_of("ab")])
  poll = PollId { poller: LibraryId(2), number: 5 }
  expect node.receive(poll.poller, :invitation(poll, journal), start)
    == :vote(ballot_for("ab", poll))
  expect node.receive(poll.poller, :invitation(poll, ItemId(9)), start) is none
}

test "a node asks every 4 hours for 12 hours, and then waits out its poll interval" {
  weekly = Config { ..config, poll_interval: 7 * 24h }
  var node = Node(poller, weekly, Roster(5), [holding_of("a")], start + 2h)
  expect node.sending_hours(0, 200) == [2, 6, 10, 170, 174, 178]
  expect outvoted_node().sending_hours(1, 24) == [1, 5, 9]
}

test "voting and fetching each last 12 hours" {
  var node = polling_node("x")
  node.tick_at(12h - 1s)
  node.hear_votes([1, 2, 3], "a")
  expect recipients(node.tick_at(12h)) == [1]
  expect recipients(node.tick_at(16h)) == [1, 2, 3]

  (elapsed, held) = each((24h - 1s, "a"), (24h, "x"))
  node.tick_at(elapsed)
  node.hear_block(query_for(0), "a")
  expect node.holds(held)
}

test "a block that was sent for another poll isn't taken" {
  var node = outvoted_node()
  node.tick_at(1h)
  node.hear_block(query_for(1, poll: each(0, 2)), "b")
  expect node.holds("ax")
}

test "a block isn't taken while the voting is open" {
  var node = polling_node("x")
  node.hear_votes([1, 2, 3], "a")
  node.hear_block(query_for(0), "a")
  expect node.holds("x")
}

test "an agreement doesn't outlast its round" {
  var node = outvoted_node()
  node.tick_at(1h)
  node.tick_at(5h)
  if each(true, false) { node.crash() } else { node.tick_at(each(13h, 24h)) }
  node.hear_block(query_for(1, poll: each(1, 2)), "b")
  expect node.holds("ax")
}

test "a node supplies the blocks that it has" {
  var node = node_holding([holding_of("ab")])
  expect node.receive(LibraryId(1), :block_query(query_for(1)), start)
    == :block_reply(query_for(1), ['b'])

  missing = each(query_for(-1), query_for(2), BlockQuery { ..query_for(0), item: ItemId(9) })
  expect node.receive(LibraryId(1), :block_query(missing), start) is none
}

// How the peers vote on one block.
type Opinion = for_it | against_it | split

// The copy that peer 1, 2, 3 or 4 votes for.
fn voted_copy(held: Str, opinions: [Opinion], peer: Int) -> Text {
  var letters = ""
  for block, opinion in opinions {
    agrees = opinion is :for_it or (opinion is :split and peer == 1)
    letters.push(if agrees { held[block] } else { other_letter(held[block]) })
  }

  letters
}

fn other_letter(letter: u8) -> u8 {
  if letter == 'a' { 'b' } else { 'a' }
}

type Event =
  | poll([Opinion; 2], has_quorum: Bool)
  | delivery(Position)
  | crash
  | reversal
  | closing(Position)
  | recataloging(is_other_edition: Bool)

test "a repair is owed until it's made, or its block is found sound, disputed or recataloged" (
  events: List<Event>,
) {
  var node = node_holding([holding_of("aa")])
  var owed = Map<Int, Moment>(), fetching = Set<Int>()
  for day, event in [Event.poll([:against_it, :against_it], true)] + events {
    now = start + 24h * day
    before = node.holdings[journal]
    var blocks = copy before.blocks
    match event {
      :poll(opinions, has_quorum) => {
        node.tick_at(24h * day)
        held = blocks.map(bytes => bytes[0]).utf8_lossy()
        for peer in 1..=(if has_quorum { 4 } else { 2 }) {
          ballot = ballot_for(voted_copy(held, opinions, peer), poll_number(node.poll_count))
          _ = node.receive(
            LibraryId(peer),
            :vote(Ballot { ..ballot, edition: before.edition }),
            now,
          )
        }

        for hour in [12h, 16h] { node.tick_at(24h * day + hour) }
        fetching = Set()
        for block, opinion in opinions {
          if not has_quorum or before.disputes.has(block) { continue }
          if opinion is :against_it {
            fetching.add(block)
            if not owed.has(block) { owed[block] = now + 12h }
          } else {
            owed.swap_remove(block)
          }
        }
      }
      :delivery(block) => {
        bytes: List<u8> = [other_letter(blocks[block][0])]
        node.hear_block(query_for(block, node.poll_count), bytes.utf8_lossy())
        if fetching.swap_remove(block) {
          owed.swap_remove(block)
          blocks[block] = bytes
        }
      }
      :crash => {
        node.crash()
        fetching = Set()
      }
      :reversal => if node.apply_ruling(journal, :reverse_repair(before.repairs.size - 1), now) {
        repair = before.repairs[before.repairs.size - 1]
        owed.swap_remove(repair.block)
        blocks[repair.block] = repair.replaced
        fetching = Set()
      }
      :closing(block) => if node.apply_ruling(journal, :close_dispute(block), now) {
        fetching = Set()
      }
      :recataloging(is_other_edition) => {
        edition = if is_other_edition { Edition(day + 1) } else { before.edition }
        node.apply_ruling(journal, :recatalog(edition), now)
        if is_other_edition { owed.clear() }
        fetching = Set()
      }
    }

    expect node.holdings[journal].owed == owed
    expect node.holdings[journal].blocks == blocks
  }
}
