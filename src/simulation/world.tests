import /src/holdings { Holding }

// Few items, so that each is polled often and late votes meet later polls about the same item.
const small = Scenario { days: 60, libraries: 9, items: 2, blocks: 4, revised: 0.0, decay: 0.01 }
const stormy = Scenario { ..small, crash: 0.1, loss: 0.2, repeat: 0.5, delay: 0.1 }

fn World.total(self, count: fn(Holding) -> Int) -> Int {
  @libraries.sum(library => library.node.holdings.values().sum(holding => count(holding)))
}

fn World.damaged_block_count(self) -> Int {
  @libraries.sum(library => library.damaged_block_count())
}

test "without decay, no fault of the network or crash causes a repair or a dispute" (seed: Int) {
  world = run(Scenario { ..stormy, seed, days: 20, decay: 0.0, revised: 1.0, miscataloged: 0.0 })
  expect world.total(
    holding => holding.repairs.size + holding.disputes.size + holding.closed_disputes.size
  ) == 0
  expect world.damaged_block_count() == 0
}

test "decay is repaired through a storm, and no repair spreads damage or mixes editions" {
  world = run(Scenario { ..stormy, seed: each(0..20), revised: 0.5, miscataloged: 0.0 })
  expect world.total(holding => holding.repairs.size) > 0
  for library in world.libraries {
    for item, holding in library.node.holdings {
      for repair in holding.repairs {
        expect library.is_authentic(item, repair.block, repair.installed)
        expect not library.is_authentic(item, repair.block, repair.replaced)
        expect Set.of(repair.backers).size == repair.backers.size and repair.backers.size >= 3
        expect repair.backers.all(
          backer => world.libraries[Int(backer)].true_editions[item] == holding.edition
        )
      }
    }
  }
}

test "libraries rebuild an item even though none of them has a whole copy" {
  var world =
    World(Scenario { ..small, seed: each(0..20), items: 1, blocks: 9, decay: 0.0, loss: 0.0 })
  for block, edit library in world.libraries { library.node.decay(ItemId(0), block, 0, 1) }
  expect world.damaged_block_count() == 9

  for _ in 0..10 { world.run_day() }
  expect world.damaged_block_count() == 0
  expect world.total(holding => holding.repairs.size) == 9
}

test "too few libraries audit nothing, however often their votes are repeated" {
  world = run(Scenario { ..stormy, libraries: each(1, 2, 3), items: 1, repeat: 1.0, decay: 0.1 })
  expect world.damaged_block_count() > 0
  expect world.total(holding => holding.repairs.size) == 0
  expect world.libraries.all(library => library.node.audit_count == 0)
}

test "votes that all come too late audit nothing" {
  world = run(Scenario { ..small, items: 1, delay: 1.0 })
  for library in world.libraries {
    expect library.node.vote_counts.keys() == [:stale]
    expect library.node.audit_count == 0
  }
}
