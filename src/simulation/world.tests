import sim
import ./publisher { second_edition }

// Few items, so that each is polled often and late votes meet later polls about the same item.
const small = Scenario { days: 60, libraries: 9, items: 2, blocks: 4, revised: 0.0, decay: 0.01 }
const stormy = Scenario { ..small, crash: 0.1, loss: 0.2, repeat: 0.5, delay: 0.1 }

test "without decay, no fault of the network or crash causes a repair or a dispute" (seed: Int) {
  world = run(Scenario { ..stormy, seed, days: 20, decay: 0.0, revised: 1.0, miscataloged: 0.0 })
  expect world.total(
    holding => holding.repairs.size + holding.disputes.size + holding.closed_disputes.size
  ) == 0
  expect world.damaged_block_count() == 0
}

test "decay is repaired through a storm, and no repair spreads damage or mixes editions" {
  world = run(Scenario { ..stormy, seed: each(0..20), revised: 0.5, miscataloged: 0.0 })
  expect world.total(holding => holding.repairs.size) > 0
  for library in world.libraries {
    for item, holding in library.node.holdings {
      for repair in holding.repairs {
        expect library.is_authentic(item, repair.block, repair.installed)
        expect not library.is_authentic(item, repair.block, repair.replaced)
        expect Set.of(repair.backers).size == repair.backers.size and repair.backers.size >= 3
        expect repair.backers.all(
          backer => world.libraries[Int(backer)].true_editions[item] == holding.edition
        )
      }
    }
  }
}

test "libraries rebuild an item even though none of them has a whole copy" {
  var world =
    World(Scenario { ..small, seed: each(0..20), items: 1, blocks: 9, decay: 0.0, loss: 0.0 })
  for block, edit library in world.libraries { library.flip_bits(ItemId(0), block, 0, 1) }
  expect world.damaged_block_count() == 9

  world.run_days(10)
  expect world.damaged_block_count() == 0
  expect world.total(holding => holding.repairs.size) == 9
}

test "in time, each library's repairs are backed by all of its peers, though a poll asks few" {
  world = run(Scenario { ..calm, days: 200, sample: 3, blocks: 20, decay: 0.01 })
  for library in world.libraries {
    backers = library.node.holdings[ItemId(0)].repairs.flat_map(repair => repair.backers)
    expect Set.of(backers).size == 8
  }
}

test "too few libraries audit nothing, however often their votes are repeated" {
  world = run(Scenario { ..stormy, libraries: each(1, 2, 3), items: 1, repeat: 1.0, decay: 0.1 })
  expect world.damaged_block_count() > 0
  expect world.total(holding => holding.repairs.size) == 0
  expect world.libraries.all(library => library.node.audit_count == 0)
}

test "votes that all come too late audit nothing" {
  world = run(Scenario { ..small, items: 1, delay: 1.0 })
  for library in world.libraries {
    expect library.node.vote_counts.keys() == [:stale]
    expect library.node.audit_count == 0
  }
}

const calm = Scenario { ..small, items: 1, decay: 0.0, crash: 0.0, loss: 0.0, delay: 0.0 }

// A world where this many of the nine libraries hold a second edition, cataloged as the first.
fn world_with_miscataloged(copies: Int) -> World {
  for seed in 0..1000 {
    world = World(Scenario { ..calm, seed, revised: 1.0, miscataloged: 1.0, curator_days: 5 })
    if world.libraries.count(library => library.true_editions[ItemId(0)] == second_edition)
        == copies {
      return world
    }
  }

  panic("one of these seeds gives each number of copies")
}

fn World.run_days(edit self, days: Int) {
  for _ in 0..days { @run_day() }
}

test "a common miscataloged edition divides every poll, until the curators correct it" {
  var world = world_with_miscataloged(4)
  world.run_days(4)
  expect world.total(holding => holding.disputes.size) == 9

  world.run_days(10)
  expect world.total(holding => holding.disputes.size) == 0
  expect world.total(holding => holding.closed_disputes.size) == 9
  expect world.total(holding => holding.repairs.size) == 0
}

test "a lone miscataloged edition is taken for damage, and its curator gets it back for good" {
  var world = world_with_miscataloged(1)
  world.run_days(4)
  expect world.damaged_block_count() == 1

  world.run_days(10)
  expect world.damaged_block_count() == 0
  expect world.total(holding => holding.repairs.size) == 1
  expect world.total(holding => holding.reversals.size) == 1
}

test "the curators visit on their day, if the run includes it" {
  var world = world_with_miscataloged(4)
  (days, closed) = each((5, 0), (6, 9))
  world.run_days(days)
  disputes = world.libraries.flat_map(library => library.node.holdings[ItemId(0)].closed_disputes)
  expect disputes.map(dispute => dispute.closed_at) == List.filled(closed, start + 5 * 24h)
}

test "the scenario's quorum decides whether a block is repaired" {
  (quorum, repairs) = each((2, 1), (5, 1), (6, 0))
  var world = World(Scenario { ..calm, libraries: 6, quorum })
  world.libraries[0].flip_bits(ItemId(0), 0, 0, 1)
  world.run_days(3)
  expect world.total(holding => holding.repairs.size) == repairs
  expect world.libraries.all(library => (library.node.audit_count > 0) == (quorum <= 5))
}

test "the scenario's majority decides between a repair and a dispute" {
  // Six of the nine copies agree, which is 66.7%.
  (majority, repairs, disputes) = each((66, 3, 0), (67, 0, 9))
  var world = World(Scenario { ..calm, majority })
  for position in 0..3 { world.libraries[position].flip_bits(ItemId(0), 0, 0, 1) }
  world.run_days(3)
  expect world.total(holding => holding.repairs.size) == repairs
  expect world.total(holding => holding.disputes.size) == disputes
}

// Whether a count of chance events is within four standard deviations of what's due.
fn is_about(count: Int, due: F64) -> Bool { (F64(count) - due).abs() <= 4.0 * due.sqrt() }

test "each fault strikes at the scenario's rate" {
  rates = Scenario {
    ..small,
    days: 200,
    decay: 0.2,
    crash: 0.1,
    loss: 0.3,
    repeat: 0.2,
    delay: 0.1,
  }

  var world = World(rates), running_hours = 0
  for _ in 0..rates.days {
    world.decay_disks()
    for _ in 0..24 {
      running_hours += world.libraries.count(library => library.is_running(world.now))
      world.run_hour()
    }
  }

  expect is_about(world.decay_count, 0.2 * F64(200 * 9 * 2 * 4))
  expect is_about(world.crash_count, 0.1 * F64(running_hours) / 24.0)

  traffic = world.network.traffic
  carried = traffic.sent - traffic.lost
  expect is_about(traffic.lost, 0.3 * F64(traffic.sent))
  expect is_about(traffic.repeated, 0.2 * F64(carried))
  expect is_about(traffic.delayed, 0.1 * F64(carried + traffic.repeated))
}

test "decay always changes the block that it strikes" {
  world = run(Scenario { ..calm, days: 1, libraries: 1, blocks: 5000, decay: 1.0 })
  expect world.decay_count == 5000 and world.damaged_block_count() == 5000
}

test "a crash loses the poll in progress, and takes the library down for up to three days" {
  // No message arrives, so a poll that survived would go on sending reminders.
  var world = World(Scenario { ..calm, libraries: 500, crash: 1.0, loss: 1.0 })
  world.now += 24h
  for edit library in world.libraries { _ = library.node.tick(world.now, edit world.rng) }
  for _ in 0..200 { world.crash_machines() }
  expect world.crash_count == 500

  outages = world.libraries.map(library => library.down_until - world.now)
  expect outages.min() == 1h and outages.max() == 72h
  for edit library in world.libraries {
    expect library.node.tick(world.now + 4h, edit world.rng).is_empty()
  }
}

test "a library that's down neither polls nor votes, and takes part again once it's back" {
  var world = World(Scenario { ..calm, libraries: 4 })
  world.libraries[0].down_until = start + 5 * 24h
  world.run_days(4)
  expect world.libraries[0].node.poll_count == 0
  expect world.libraries.all(library => library.node.audit_count == 0)

  world.run_days(3)
  expect world.libraries.all(library => library.node.audit_count > 0)
}

fn bytes_to_run(scenario: Scenario) -> Int {
  sim.bytes_allocated(() => { expect run(scenario).libraries.size == scenario.libraries })
}

// Few polls start, so nearly all of the memory is for the libraries and their copies.
const idle = Scenario { ..calm, days: 1, poll_days: 1000, blocks: 1 }

test "a library takes a few kilobytes, however many peers it has" {
  expect bytes_to_run(Scenario { ..idle, libraries: 2000 }) < 2000 * 5000
}

test "a scenario that's ten times as large in any one way takes about ten times the memory" {
  base = Scenario { ..calm, days: 2, blocks: 1, decay: 0.01 }
  (smaller, larger) = each(
    (Scenario { ..base, libraries: 400 }, Scenario { ..base, libraries: 4000 }),
    (Scenario { ..base, items: 400 }, Scenario { ..base, items: 4000 }),
    (Scenario { ..base, blocks: 400 }, Scenario { ..base, blocks: 4000 }),
    (Scenario { ..base, days: 100 }, Scenario { ..base, days: 1000 }),
    (
      Scenario { ..base, libraries: 101, sample: 10 },
      Scenario { ..base, libraries: 101, sample: 100 },
    ),
  )
  expect bytes_to_run(larger) <= 13 * bytes_to_run(smaller)
}
