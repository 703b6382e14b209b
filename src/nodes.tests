// The helpers for all of a node's tests, and the tests of its replies and its timing. Each part in
// nodes/ has the tests of its own topic.
import ./fixtures {
  ballot_for, blocks_of, holding_of, journal, libraries, poller, start, usual_policy,
}

const config = Config { policy: usual_policy, sample_size: 4, poll_interval: 24h }

type Hours = Int where 1 <= it <= 30

fn poll_number(number: Int) -> PollId { PollId { poller, number } }

fn query_for(block: Int, poll: Int = 1) -> BlockQuery {
  BlockQuery { poll: poll_number(poll), item: journal, block }
}

// Nodes to start from

fn node_holding(take collection: List<Holding>) -> Node {
  Node(poller, config, Roster(5), collection, start)
}

// A node whose first poll has just begun.
fn polling_node(letters: Str) -> Node {
  var node = node_holding([holding_of(letters)])
  node.tick_at(0h)
  node
}

// A node that holds "ax", whose peers have all voted for "ab".
fn outvoted_node() -> Node {
  var node = polling_node("ax")
  node.hear_votes([1, 2, 3, 4], "ab")
  node
}

// What can happen to a node

fn Node.tick_at(edit self, elapsed: Duration) -> ignorable List<Envelope> {
  var rng = random.new(1)
  @tick(start + elapsed, edit rng)
}

fn Node.request_at(edit self, item: ItemId, elapsed: Duration) -> Bool {
  var rng = random.new(1)
  @request_poll(item, start + elapsed, edit rng)
}

fn Node.hear_votes(edit self, voters: [Int], letters: Str, poll: Int = 1) {
  for voter in libraries(voters) {
    _ = @receive(voter, :vote(ballot_for(letters, poll_number(poll))), start)
  }
}

fn Node.hear_block(edit self, query: BlockQuery, letter: Str) {
  _ = @receive(LibraryId(1), :block_reply(query, copy letter.bytes), start)
}

// What it holds and sends

fn Node.holds(self, letters: Str) -> Bool { @holdings[journal].blocks == blocks_of(letters) }

// Who the messages are for, from the lowest library up.
fn recipients(sent: [Envelope]) -> List<Int> {
  sent.map(envelope => Int(envelope.recipient)).sorted()
}

// The block and the recipient of each query for a block, in the order that they were sent.
fn fetches(sent: [Envelope]) -> List<(Int, Int)> {
  sent.filter_map(envelope => {
    :block_query(query) = envelope.message else return none
    (query.block, Int(envelope.recipient))
  })
}

// The hours, from `first` up to `end`, in which the node sends anything.
fn Node.sending_hours(edit self, first: Int, end: Int) -> List<Int> {
  var hours = List<Int>()
  for minute in first * 60..end * 60 {
    if @tick_at(1m * minute).is_empty() { continue }
    expect minute % 60 == 0
    hours.push(minute / 60)
  }

  hours
}

// Replies

test "a node votes on what it holds, and on nothing else" {
  var node = node_holding([holding_of("ab")])
  poll = PollId { poller: LibraryId(2), number: 5 }
  expect node.receive(poll.poller, :invitation(poll, journal), start)
    == :vote(ballot_for("ab", poll))
  expect node.receive(poll.poller, :invitation(poll, ItemId(9)), start) is none
}

test "a node supplies the blocks that it has" {
  var node = node_holding([holding_of("ab")])
  expect node.receive(LibraryId(1), :block_query(query_for(1)), start)
    == :block_reply(query_for(1), ['b'])

  missing = each(query_for(-1), query_for(2), BlockQuery { ..query_for(0), item: ItemId(9) })
  expect node.receive(LibraryId(1), :block_query(missing), start) is none
}

// Timing

test "a node asks every 4 hours for 12 hours, and then waits out its poll interval" {
  weekly = Config { ..config, poll_interval: 7 * 24h }
  var node = Node(poller, weekly, Roster(5), [holding_of("a")], start + 2h)
  expect node.sending_hours(0, 200) == [2, 6, 10, 170, 174, 178]
  expect outvoted_node().sending_hours(1, 24) == [1, 5, 9]
}

test "voting and fetching each last 12 hours" {
  var node = polling_node("x")
  node.tick_at(12h - 1s)
  node.hear_votes([1, 2, 3], "a")
  expect recipients(node.tick_at(12h)) == [1]
  expect recipients(node.tick_at(16h)) == [1, 2, 3]

  (elapsed, held) = each((24h - 1s, "a"), (24h, "x"))
  node.tick_at(elapsed)
  node.hear_block(query_for(0), "a")
  expect node.holds(held)
}
