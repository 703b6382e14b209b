// Small copies and polls for tests. A copy is written as text, with one letter for each block.
import ./block_sets { BlockSet }
import ./holdings { Holding }
import ./names { Edition, ItemId, LibraryId, PollId, digest_of }
import ./polls { Ballot, Poll, Vote }
import ./verdicts { Policy }

pub const poller = LibraryId(0)
pub const journal = ItemId(1)
pub const first_edition = Edition(1)
pub const poll_id = PollId { poller, number: 7 }
pub const usual_policy = Policy { quorum: 3, majority: 75 }
pub const start = Moment.epoch()

// What a drawn block holds, and where it is in a copy. With so few values, they often coincide.
pub type Letter = a | b | c
pub type Position = Int where 0 <= it < 2

pub fn libraries(numbers: [Int]) -> List<LibraryId> { numbers.map(number => LibraryId(number)) }

pub fn blocks_of(letters: Str) -> List<List<u8>> {
  letters.bytes.map(letter => List.filled(1, letter))
}

pub fn ballot_for(letters: Str, poll: PollId = poll_id) -> Ballot {
  digests = blocks_of(letters).map(block => digest_of(block))
  Ballot { poll, item: journal, edition: first_edition, digests, disputed: BlockSet() }
}

// A poll that has invited libraries 1 to `peer_count`.
pub fn open_poll(peer_count: Size, block_count: Size = 1) -> Poll {
  invited = List.filled_by(peer_count, index => LibraryId(index + 1))
  Poll(poll_id, journal, first_edition, block_count, invited)
}

// A poll in which libraries 1, 2 and so on have voted for these copies.
pub fn poll_of(copies: [Str]) -> Poll {
  var poll = open_poll(copies.size, copies.first()?.size else 1)
  for index, letters in copies {
    _ = poll.record(Vote { voter: LibraryId(index + 1), ballot: ballot_for(letters) })
  }

  poll
}

pub fn holding_of(letters: Str, item: ItemId = journal) -> Holding {
  Holding(item, first_edition, blocks_of(letters))
}
