import /src/fixtures { Position, ballot_for, holding_of, journal, start }
import /src/polls { Ballot }

// Which blocks are taken

test "a block that was sent for another poll isn't taken" {
  var node = outvoted_node()
  node.tick_at(1h)
  node.hear_block(query_for(1, poll: each(0, 2)), "b")
  expect node.holds("ax")
}

test "a block isn't taken while the voting is open" {
  var node = polling_node("x")
  node.hear_votes([1, 2, 3], "a")
  node.hear_block(query_for(0), "a")
  expect node.holds("x")
}

test "an agreement doesn't outlast its round" {
  var node = outvoted_node()
  node.tick_at(1h)
  node.tick_at(5h)
  if each(true, false) { node.crash() } else { node.tick_at(each(13h, 24h)) }
  node.hear_block(query_for(1, poll: each(1, 2)), "b")
  expect node.holds("ax")
}

// What is owed

// How the peers vote on one block.
type Opinion = for_it | against_it | split

// The copy that peer 1, 2, 3 or 4 votes for.
fn voted_copy(held: Str, opinions: [Opinion], peer: Int) -> Text {
  var letters = ""
  for block, opinion in opinions {
    agrees = opinion is :for_it or (opinion is :split and peer == 1)
    letters.push(if agrees { held[block] } else { other_letter(held[block]) })
  }

  letters
}

fn other_letter(letter: u8) -> u8 {
  if letter == 'a' { 'b' } else { 'a' }
}

type Event =
  | poll([Opinion; 2], has_quorum: Bool)
  | delivery(Position)
  | crash
  | reversal
  | closing(Position)
  | recataloging(is_other_edition: Bool)

test "a repair is owed until it's made, or its block is found sound, disputed or recataloged" (
  events: List<Event>,
) {
  var node = node_holding([holding_of("aa")])
  var owed = Map<Int, Moment>(), fetching = Set<Int>()
  for day, event in [Event.poll([:against_it, :against_it], true)] + events {
    now = start + 24h * day
    before = node.holdings[journal]
    var blocks = copy before.blocks
    match event {
      :poll(opinions, has_quorum) => {
        node.tick_at(24h * day)
        held = blocks.map(bytes => bytes[0]).utf8_lossy()
        for peer in 1..=(if has_quorum { 4 } else { 2 }) {
          ballot = ballot_for(voted_copy(held, opinions, peer), poll_number(node.poll_count))
          _ = node.receive(
            LibraryId(peer),
            :vote(Ballot { ..ballot, edition: before.edition }),
            now,
          )
        }

        for hour in [12h, 16h] { node.tick_at(24h * day + hour) }
        fetching = Set()
        for block, opinion in opinions {
          if not has_quorum or before.disputes.has(block) { continue }
          if opinion is :against_it {
            fetching.add(block)
            if not owed.has(block) { owed[block] = now + 12h }
          } else {
            owed.swap_remove(block)
          }
        }
      }
      :delivery(block) => {
        bytes: List<u8> = [other_letter(blocks[block][0])]
        node.hear_block(query_for(block, node.poll_count), bytes.utf8_lossy())
        if fetching.swap_remove(block) {
          owed.swap_remove(block)
          blocks[block] = bytes
        }
      }
      :crash => {
        node.crash()
        fetching = Set()
      }
      :reversal => if node.apply_ruling(journal, :reverse_repair(before.repairs.size - 1), now) {
        repair = before.repairs[before.repairs.size - 1]
        owed.swap_remove(repair.block)
        blocks[repair.block] = repair.replaced
        fetching = Set()
      }
      :closing(block) => if node.apply_ruling(journal, :close_dispute(block), now) {
        fetching = Set()
      }
      :recataloging(is_other_edition) => {
        edition = if is_other_edition { Edition(day + 1) } else { before.edition }
        node.apply_ruling(journal, :recatalog(edition), now)
        if is_other_edition { owed.clear() }
        fetching = Set()
      }
    }

    expect node.holdings[journal].owed == owed
    expect node.holdings[journal].blocks == blocks
  }
}
