// The libraries that take part, and how one of them draws a sample of the others.
import random { Rng }
import ./names { LibraryId }

// Libraries are numbered from 0. Every node has a copy of the roster, so the copies share one list.
pub type Roster { ids: Frozen<List<LibraryId>> }
  claim every position in 0..@ids.size { Int(@ids[position]) == position }

pub fn Roster.new(size: Size) -> Roster {
  Roster { ids: Frozen.of(List.filled_by(size, number => LibraryId(number))) }
}

pub fn Roster.size(self) -> Size { @ids.size }

pub fn Roster.has(self, library: LibraryId) -> Bool { 0 <= Int(library) < @size() }

// Takes each library but the last to a different one of the poller's peers.
fn skip_poller(library: LibraryId, poller: LibraryId) -> LibraryId {
  if library < poller { library } else { LibraryId(Int(library) + 1) }
}

pub fn Roster.draw_peers(self, poller: LibraryId, count: Size, edit rng: Rng) -> List<LibraryId> {
  require @has(poller)

  claim result.size == min(count, @size() - 1)
  claim every peer in result { @has(peer) and peer != poller }
  claim every later in 0..result.size {
    every earlier in 0..later { result[earlier] != result[later] }
  }

  // The sample is a new draw from a pool that has one number for each peer.
  claim any Rng.sample<LibraryId>(_, pool) returned drawn {
    pool == @ids[..@size() - 1] and result.size == drawn.size and every at in 0..drawn.size {
      Int(result[at]) == Int(drawn[at]) + (if drawn[at] < poller { 0 } else { 1 })
    }
  }

  rng.sample(@ids[..@size() - 1], count).map(library => skip_poller(library, poller))
}
