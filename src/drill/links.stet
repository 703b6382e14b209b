// A network that does just what a drill says, in each direction between each two libraries.
import /src/messages { Envelope }
import /src/names { LibraryId }

const first_delays: List<Duration> = [1h]

type InFlight { due: Moment, serial: Size, envelope: Envelope }

fn InFlight.rank(self) -> (Moment, LibraryId, LibraryId, Int) {
  (@due, @envelope.recipient, @envelope.sender, @serial)
}

fn arrives_before(a: InFlight, b: InFlight) -> Bool { a.rank() < b.rank() }

pub type Links {
  ends_at: Moment,
  delays: Map<(LibraryId, LibraryId), List<Duration>> = Map(),  // by sender and recipient
  sent_count: Size = 0,
  in_flight: Heap<InFlight> = Heap(),
}

// Messages that wouldn't arrive before `ends_at` aren't kept, or a very slow link would hoard them.
pub fn Links.new(ends_at: Moment) -> Links { Links { ends_at } }

// Messages that are already on their way arrive as they would have.
pub fn Links.set_delays(
  edit self,
  sender: LibraryId,
  recipient: LibraryId,
  take delays: List<Duration>,
) {
  @delays[(sender, recipient)] = delays
}

pub fn Links.send(edit self, envelope: Envelope, now: Moment) {
  for delay in @delays.get((envelope.sender, envelope.recipient)) else first_delays {
    due = now + delay
    if due < @ends_at {
      @in_flight.push(InFlight { due, serial: @sent_count, envelope }, arrives_before)
    }
  }

  @sent_count += 1
}

// Takes the next message that has arrived by now.
pub fn Links.next_arrival(edit self, now: Moment) -> Envelope? {
  if (try @in_flight.peek()).due > now { return none }
  arrived = try @in_flight.pop(arrives_before)
  take arrived.envelope
}
