import /src/fixtures { holding_of, journal, start }

test "items take turns, even if nobody answers" {
  var node = node_holding([holding_of("a"), holding_of("b", ItemId(2))])
  for day, item in [1, 2, 1, 2] {
    expect node.tick_at(24h * day)[0].message == :invitation(poll_number(day + 1), ItemId(item))
  }
}

test "a node that holds nothing doesn't poll" {
  var node = node_holding([])
  expect node.tick_at(0h).is_empty()
}

type Title = Int where 0 <= it < 3

test "regular polls keep their order whatever is requested, and only wait for a poll to end" (
  requests: List<(Title, Hours)>,
) {
  items = [2, 0, 1].map(number => ItemId(number))
  var node = node_holding(items.map(item => holding_of("a", item)))
  var hour = 0, due = 0, turn = 0
  for (title, gap) in requests {
    expect node.request_at(items[title], 1h * hour)
    var polled = items[title], ends = hour + 12  // Nobody votes, so each poll takes 12 hours.
    for _ in 0..gap {
      if hour >= max(due, ends) {
        polled = items[turn % 3]
        turn += 1
        due = hour + 24
        ends = hour + 12
      }

      node.tick_at(1h * hour)
      expect node.polled_item() == if hour < ends { some(polled) } else { none }
      hour += 1
    }
  }
}

test "a request about an item that isn't held changes nothing" {
  var node = outvoted_node()
  expect not node.request_at(ItemId(9), 1h)
  expect node == outvoted_node()
}

test "votes for a poll that a request dropped don't count in the requested one" {
  var node = polling_node("a")
  node.hear_votes([1, 2], "b")
  expect node.request_at(journal, 1h)
  expect node.tick_at(1h).map(envelope => envelope.message)
    == List.filled(4, Message.invitation(poll_number(2), journal))

  node.hear_votes([3, 4], "b", poll: 1)
  node.hear_votes([3, 4], "b", poll: 2)
  expect node.sending_hours(2, 25) == [5, 9, 24]
  expect node.audit_count == 0 and node.vote_counts[:stale] == 2
}

test "a request can't drop a fetch until every backer has been asked, and the block stays owed" {
  var node = outvoted_node()
  node.tick_at(1h)
  before = node
  resumed = each(5h, 20h)
  expect not node.request_at(journal, resumed)
  expect node == before

  expect recipients(node.tick_at(resumed)) == [1, 2, 3, 4]
  expect node.request_at(journal, resumed)
  node.hear_block(query_for(1, poll: each(1, 2)), "b")
  expect node.holds("ax") and node.holdings[journal].owed.get(1) == start + 1h
}

test "a request may drop a fetch whose first backer has sent all that was wanted" {
  var node = outvoted_node()
  node.tick_at(1h)
  node.hear_block(query_for(1), "b")
  expect node.request_at(journal, 2h)
}
