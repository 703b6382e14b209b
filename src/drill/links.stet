// A network that does just what a drill says, in each direction between each two libraries.
import /src/messages { Envelope }
import /src/names { LibraryId }
import /src/runs/transit { InFlight, Transit }

const first_delays: List<Duration> = [1h]

// A message's stamp is how many were sent before it.
fn rank(message: InFlight<Size>) -> (Moment, LibraryId, LibraryId, Int) {
  (message.due, message.envelope.recipient, message.envelope.sender, message.stamp)
}

fn arrives_before(a: InFlight<Size>, b: InFlight<Size>) -> Bool { rank(a) < rank(b) }

pub type Links {
  ends_at: Moment,
  delays: Map<(LibraryId, LibraryId), List<Duration>> = Map(),  // by sender and recipient
  sent_count: Size = 0,
  transit: Transit<Size> = Transit(),
}

// Messages that wouldn't arrive before `ends_at` aren't kept, or a very slow link would hoard them.
pub fn Links.new(ends_at: Moment) -> Links { Links { ends_at } }

// Messages that are already on their way arrive as they would have.
pub fn Links.set_delays(
  edit self,
  sender: LibraryId,
  recipient: LibraryId,
  take delays: List<Duration>,
) {
  @delays[(sender, recipient)] = delays
}

pub fn Links.send(edit self, envelope: Envelope, now: Moment) {
  for delay in @delays.get((envelope.sender, envelope.recipient)) else first_delays {
    due = now + delay
    if due < @ends_at {
      @transit.add(InFlight { due, stamp: @sent_count, envelope }, arrives_before)
    }
  }

  @sent_count += 1
}

pub fn Links.next_arrival(edit self, now: Moment) -> Envelope? {
  @transit.next_arrival(now, arrives_before)
}
