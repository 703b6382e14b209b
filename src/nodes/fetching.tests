import /src/fixtures { holding_of, poller, start }

test "an outvoted block is asked of one backer, and then of all, until the right bytes come" {
  var node = outvoted_node()
  expect node.tick_at(1h)
    == [Envelope { sender: poller, recipient: LibraryId(1), message: :block_query(query_for(1)) }]
  node.hear_block(query_for(1), "z")
  expect node.holds("ax")

  expect recipients(node.tick_at(5h)) == [1, 2, 3, 4]
  node.hear_block(query_for(1), "b")
  expect node.holds("ab")
  expect node.tick_at(9h).is_empty()
}

test "queries go block by block, to each block's own backers in the order that they voted" {
  var node =
    Node(poller, Config { ..config, sample_size: 7 }, Roster(8), [holding_of("xyz")], start)
  node.tick_at(0h)
  node.hear_votes([5], "abC")
  node.hear_votes([2, 7, 1, 6, 3, 4], "abc")
  expect fetches(node.tick_at(1h)) == [(0, 5), (1, 5), (2, 2)]

  node.hear_block(query_for(0), "a")
  for elapsed in [5h, 9h] {
    expect fetches(node.tick_at(elapsed))
      == [5, 2, 7, 1, 6, 3, 4].map(peer => (1, peer)) + [2, 7, 1, 6, 3, 4].map(peer => (2, peer))
  }
}

test "a node goes on asking for the blocks that haven't come" {
  var node = polling_node("xy")
  node.hear_votes([1, 2, 3, 4], "ab")
  expect node.tick_at(1h).size == 2
  node.hear_block(query_for(0), "a")
  expect node.tick_at(5h).map(envelope => envelope.message)
    == List.filled(4, Message.block_query(query_for(1)))
}

test "a block is repaired even if only the last of its backers sends it" {
  var node = outvoted_node()
  for hour in 1..=13 {
    if recipients(node.tick_at(1h * hour)).has(4) { node.hear_block(query_for(1), "b") }
  }

  expect node.holds("ab")
}

test "a node that stalls past its deadline still asks the other backers, and gives them 4 hours" {
  var node = outvoted_node()
  node.tick_at(1h)
  resumed = each(13h, 24h)
  expect fetches(node.tick_at(resumed)) == [(1, 1), (1, 2), (1, 3), (1, 4)]

  (wait, held) = each((4h - 1s, "ab"), (4h, "ax"))
  expect fetches(node.tick_at(resumed + wait)).is_empty()
  node.hear_block(query_for(1), "b")
  expect node.holds(held)
}

type Backers = Int where 3 <= it <= 12

test "a node asks every backer while it can still take the block, however seldom it ticks" (
  backers: Backers,
  turn: Size,
  gaps: List<Hours>,
) {
  wide = Config { ..config, sample_size: backers }
  var node = Node(poller, wide, Roster(backers + 1), [holding_of("x")], start)
  node.tick_at(0h)
  node.hear_votes(List.filled_by(backers, index => index + 1), "a")

  supplier = 1 + turn % backers
  var hour = 0
  for gap in gaps + [4, 4, 4] {
    hour += gap
    for envelope in node.tick_at(1h * hour) {
      if Int(envelope.recipient) == supplier and envelope.message is :block_query(query) {
        node.hear_block(query, "a")
      }
    }
  }

  expect node.holds("a")
}
