import /src/fixtures { holding_of, journal, start }

test "a ruling about nothing changes nothing" {
  var node = outvoted_node()
  expect not node.apply_ruling(
    each(journal, ItemId(9)),
    each(:close_dispute(0), :reverse_repair(0)),
    start,
  )
  expect node == outvoted_node()
}

test "a ruling about one item doesn't lose a divided poll about another" {
  var node = node_holding([holding_of("a"), holding_of("b", ItemId(2))])
  node.tick_at(0h)
  node.hear_votes([1, 2], "a")
  node.hear_votes([3, 4], "b")
  expect node.apply_ruling(ItemId(2), :recatalog(Edition(2)), start)
  node.tick_at(1h)
  expect node.holdings[journal].disputes.has(0)
}

test "votes about a copy's old edition don't count once it's recataloged" {
  var node = outvoted_node()
  expect node.apply_ruling(journal, :recatalog(Edition(2)), start)
  expect node.tick_at(1h).is_empty()
  expect node.audit_count == 0
}

test "a curator can reverse either of two repairs, and then the other" {
  var node = polling_node("xy")
  node.hear_votes([1, 2, 3, 4], "ab")
  node.tick_at(1h)
  node.hear_block(query_for(0), "a")
  node.hear_block(query_for(1), "b")

  (first, halfway) = each((0, "xb"), (1, "ay"))
  expect node.apply_ruling(journal, :reverse_repair(first), start)
  expect node.holds(halfway)
  expect node.apply_ruling(journal, :reverse_repair(1 - first), start)
  expect node.holds("xy")
}

test "a repair can be reversed after a crash" {
  var node = outvoted_node()
  node.tick_at(1h)
  node.hear_block(query_for(1), "b")
  node.crash()
  expect node.holds("ab")
  expect node.apply_ruling(journal, :reverse_repair(0), start)
  expect node.holds("ax")
}

test "a late copy of a block doesn't undo a curator's reversal" {
  var node = polling_node("xy")
  node.hear_votes([1, 2, 3, 4], "ab")
  node.tick_at(1h)
  node.hear_block(query_for(0), "a")
  expect node.holds("ay")

  expect node.apply_ruling(journal, :reverse_repair(0), start)
  expect node.apply_ruling(journal, :close_dispute(0), start)
  node.hear_block(query_for(0), "a")
  expect node.holds("xy")
}
