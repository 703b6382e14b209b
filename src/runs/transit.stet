// The messages that are on their way, in a drawn run's network or a drill's links.
import /src/messages { Envelope }

// A stamp is whatever else the owner needs to order the messages that are due in the same hour.
pub data InFlight<Stamp> { due: Moment, stamp: Stamp, envelope: Envelope }

// As with a Heap, every call has to pass the same `arrives_before`. It has to go by `due` first.
pub type Transit<Stamp> { in_flight: Heap<InFlight<Stamp>> = Heap() }

pub fn Transit.new() -> Transit<Stamp> { Transit {} }

pub fn Transit.add(
  edit self,
  take message: InFlight<Stamp>,
  arrives_before: fn(InFlight<Stamp>, InFlight<Stamp>) -> Bool,
) {
  @in_flight.push(message, arrives_before)
}

// Takes the next message that has arrived by now.
pub fn Transit.next_arrival(
  edit self,
  now: Moment,
  arrives_before: fn(InFlight<Stamp>, InFlight<Stamp>) -> Bool,
) -> Envelope? {
  if (try @in_flight.peek()).due > now { return none }
  arrived = try @in_flight.pop(arrives_before)
  take arrived.envelope
}
