import random
import /src/holdings { Holding }
import /src/messages { BlockQuery }
import /src/names { LibraryId }
import /src/runs/clock { start_of_day }
import ./library { found_libraries }
import ./publisher { first_edition, published_block, second_edition }
import ./scenario { Scenario }

const item = ItemId(0)
const published = published_block(item, first_edition, 0)

// Four libraries, which each hold the first edition of one item of one block.
fn four_libraries() -> List<Library> {
  var rng = random.new(1)
  found_libraries(
    Scenario { libraries: 4, items: 1, blocks: 1, revised: 0.0 },
    start_of_day(0),
    edit rng,
  )
}

fn Library.holding(self) -> read Holding { @node.holdings[item] }

// Takes the library through a poll in which all of its peers back these bytes.
fn Library.repair_with(edit self, bytes: [u8], now: Moment) {
  var rng = random.new(1)
  invitations = @node.tick(now, edit rng)
  :invitation(poll, _) = invitations[0].message else panic("a poll begins with its invitations")
  ballot = Holding(item, first_edition, [bytes]).ballot(poll)
  for invitation in invitations { _ = @node.receive(invitation.recipient, :vote(ballot), now) }

  _ = @node.tick(now, edit rng)
  _ = @node.receive(LibraryId(1), :block_reply(BlockQuery { poll, item, block: 0 }, bytes), now)
  expect @holding().blocks[0] == bytes
}

test "a curator reverses a repair that put in the wrong bytes, and leaves a right one" {
  var libraries = four_libraries()
  libraries[0].flip_bits(item, 0, 0, 1)
  decayed = libraries[0].holding().blocks[0]
  is_right = each(true, false)
  libraries[0].repair_with(if is_right { published[..] } else { "wrong".bytes }, start_of_day(1))

  visit_all(edit libraries, start_of_day(2))
  expect libraries[0].holding().blocks[0] == if is_right { published } else { decayed }
  expect libraries[0].holding().disputes.is_empty()
}

test "a block that was wrongly repaired twice gets its oldest bytes back" {
  var libraries = four_libraries()
  libraries[0].repair_with("wrong", start_of_day(1))
  libraries[0].repair_with("worse", start_of_day(2))
  visit_all(edit libraries, start_of_day(3))
  expect libraries[0].holding().blocks[0] == published
}

test "a wrong repair isn't reversed over a later one that put the block right" {
  var libraries = four_libraries()
  libraries[0].flip_bits(item, 0, 0, 1)
  libraries[0].repair_with("wrong", start_of_day(1))
  libraries[0].repair_with(published, start_of_day(2))
  visit_all(edit libraries, start_of_day(3))
  expect libraries[0].holding().blocks[0] == published
}

type Event = decay | right_repair | wrong_repair | other_wrong_repair | visit

test "a visit never damages a block, and undoes the damage that repairs did" (
  history: List<Event>,
) {
  var libraries = four_libraries(), was_spoiled_by_repair = false
  for index, event in history + [Event.visit] {
    now = start_of_day(index + 1)
    held = libraries[0].holding().blocks[0]
    match event {
      :decay => libraries[0].flip_bits(item, 0, index % held.size, 1)
      :right_repair | :wrong_repair | :other_wrong_repair => {
        bytes = if event is :right_repair { published[..] } else { event.name.bytes }
        libraries[0].repair_with(bytes, now)
        if held == published and bytes != published { was_spoiled_by_repair = true }
      }
      :visit => {
        visit_all(edit libraries, now)
        expect (libraries[0].holding().blocks[0] == published)
          == (held == published or was_spoiled_by_repair)
        was_spoiled_by_repair = false
      }
    }
  }
}

test "a repair in the same hour as a visit is reviewed at the next" {
  var libraries = four_libraries()
  visit_all(edit libraries, start_of_day(1))
  libraries[0].repair_with("wrong", start_of_day(1))
  visit_all(edit libraries, start_of_day(2))
  expect libraries[0].holding().blocks[0] == published
}

test "the repairs of a library that's down are reviewed once it's back" {
  var libraries = four_libraries()
  libraries[0].repair_with("wrong", start_of_day(1))
  libraries[0].down_until = start_of_day(3)
  visit_all(edit libraries, start_of_day(2))
  expect libraries[0].holding().reversals.is_empty()

  visit_all(edit libraries, start_of_day(3))
  expect libraries[0].holding().blocks[0] == published
}

test "a dispute corrects the catalogs of the running libraries in it" {
  var libraries = four_libraries()
  for position in 1..=2 { libraries[position].true_editions[item] = second_edition }
  libraries[2].down_until = start_of_day(3)
  libraries[0].repair_with("wrong", start_of_day(1))

  visit_all(edit libraries, start_of_day(2))
  expect libraries.map(library => library.holding().edition)
    == [first_edition, second_edition, first_edition, first_edition]
}
