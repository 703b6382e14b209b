// Runs the libraries an hour at a time, while their disks decay and their machines crash.
import random { Rng }
import /src/holdings { Holding }
import /src/messages { Envelope }
import /src/names { ItemId }
import /src/nodes { Node }
import /src/runs/clock { day_of, start }
import ./curator
import ./library { Library, are_set_up_for, found_libraries }
import ./network { Faults, Network }
import ./scenario { Scenario }

const max_outage_hours = 72

pub type World {
  pub readonly scenario: Scenario,
  pub readonly now: Moment = start,
  pub readonly libraries: List<Library>,
  pub readonly network: Network,
  pub readonly decay_count: Size = 0,
  pub readonly crash_count: Size = 0,
  rng: Rng,
}
  claim are_set_up_for(@libraries, @scenario)
  claim every method { identical(@scenario, old @scenario) }

pub fn run(scenario: Scenario) -> World {
  claim identical(result.scenario, scenario)

  // Nodes trust the network to say who sent a message, so they must hear only what it delivers.
  claim before Node.receive(node, sender, message, _) {
    last Network.next_arrival returned some(arrived)
      and arrived == Envelope { sender, recipient: node.id, message }
  }

  // The curators never visit after the run's last day.
  claim before curator.visit_all(_, moment) { moment < start + 24h * scenario.days }

  var world = World(scenario)
  for day in 0..scenario.days {
    invariant world.now == start + 24h * day

    world.run_day()
  }

  world
}

fn World.new(scenario: Scenario) -> World {
  var rng = random.stream(scenario.seed, 0)
  libraries = found_libraries(scenario, start, edit rng)
  faults = Faults { loss: scenario.loss, repeat: scenario.repeat, delay: scenario.delay }
  World { scenario, libraries, network: Network(faults, random.stream(scenario.seed, 1)), rng }
}

fn World.run_day(edit self) {
  claim @now == old @now + 24h

  day = day_of(@now)
  if day > 0 and day % @scenario.curator_days == 0 { curator.visit_all(edit @libraries, @now) }

  @decay_disks()
  for hour in 0..24 {
    invariant @now == old @now + 1h * hour

    @run_hour()
  }
}

fn World.run_hour(edit self) {
  @crash_machines()
  @deliver_messages()
  for edit library in @libraries {
    if not library.is_running(@now) { continue }
    for envelope in library.node.tick(@now, edit @rng) { @network.send(envelope, @now) }
  }

  @now += 1h
}

// A disk decays whether or not its machine is running.
fn World.decay_disks(edit self) {
  for edit library in @libraries {
    for number in 0..@scenario.items {
      for block in 0..@scenario.blocks {
        if not @rng.chance(@scenario.decay) { continue }

        item = ItemId(number)
        offset = @rng.below(library.node.holdings[item].blocks[block].size)
        library.flip_bits(item, block, offset, u8(@rng.between(1, 255)))
        @decay_count += 1
      }
    }
  }
}

fn World.crash_machines(edit self) {
  for edit library in @libraries {
    if library.is_running(@now) and @rng.chance(@scenario.crash / 24.0) {
      library.node.crash()
      library.down_until = @now + 1h * @rng.between(1, max_outage_hours)
      @crash_count += 1
    }
  }
}

// A message that reaches a library that's down is gone.
fn World.deliver_messages(edit self) {
  // A reply goes back to the library that asked, under the name of the one that answered.
  claim before Network.send(_, envelope, _) {
    last Node.receive(node, asker, _, _) returned some(reply)
      and envelope == Envelope { sender: node.id, recipient: asker, message: reply }
  }

  while @network.next_arrival(@now) is some(arrived) {
    edit library = @libraries[Int(arrived.recipient)]
    if not library.is_running(@now) { continue }

    reply = library.node.receive(arrived.sender, arrived.message, @now) else continue
    @network.send(
      Envelope { sender: arrived.recipient, recipient: arrived.sender, message: reply },
      @now,
    )
  }
}

// Adds up a number from every library's copy of every item.
pub fn World.total(self, count: fn(Holding) -> Int) -> Int {
  @libraries.sum(library => library.node.holdings.values().sum(holding => count(holding)))
}

pub fn World.damaged_block_count(self) -> Int {
  @libraries.sum(library => library.damaged_block_count())
}
