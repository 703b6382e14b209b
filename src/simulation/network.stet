// A network that loses, repeats, delays and reorders messages.
import random { Rng }
import /src/messages { Envelope }
import /src/runs/transit { InFlight, Transit }

pub type Probability = F64 where 0.0 <= it <= 1.0, "must be from 0 to 1"

pub data Faults { loss: Probability = 0.0, repeat: Probability = 0.0, delay: Probability = 0.0 }

pub data Traffic { sent: Size = 0, lost: Size = 0, repeated: Size = 0, delayed: Size = 0 }

// Messages that are due in the same hour arrive in no particular order, so they need no stamp.
fn arrives_before(a: InFlight<()>, b: InFlight<()>) -> Bool { a.due < b.due }

pub type Network {
  pub readonly traffic: Traffic = Traffic {},
  faults: Faults,
  rng: Rng,
  transit: Transit<()> = Transit(),
}

pub fn Network.new(faults: Faults, take rng: Rng) -> Network { Network { faults, rng } }

pub fn Network.send(edit self, take envelope: Envelope, now: Moment) {
  @traffic.sent += 1
  if @rng.chance(@faults.loss) {
    @traffic.lost += 1
    return
  }

  if @rng.chance(@faults.repeat) {
    @traffic.repeated += 1
    @carry(envelope, now)
  }

  @carry(envelope, now)
}

// A delayed message takes days, so that it can turn up in the middle of a later poll.
fn Network.carry(edit self, take envelope: Envelope, now: Moment) {
  is_delayed = @rng.chance(@faults.delay)
  if is_delayed { @traffic.delayed += 1 }

  hours = if is_delayed { @rng.between(24, 30 * 24) } else { @rng.between(1, 2) }
  @transit.add(InFlight { due: now + 1h * hours, stamp: (), envelope }, arrives_before)
}

pub fn Network.next_arrival(edit self, now: Moment) -> Envelope? {
  @transit.next_arrival(now, arrives_before)
}
