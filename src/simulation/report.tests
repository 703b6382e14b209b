import /src/polls { Reception }
import ./scenario { Scenario }
import ./world { run }

// This has reversed and standing repairs, open and closed disputes, and copies never audited.
const eventful = Scenario { days: 55, items: 10, revised: 0.7, decay: 0.005 }

// The words of each line of a list, below its title and headings.
fn rows_of(list: Str) -> List<List<Text>> {
  list.lines()[2..].map(line => line.words().map(word => "{word}"))
}

fn number(word: Str) -> Int { word.to_int() else panic("this column holds numbers") }

fn World.holding_at(self, library: Str, item: Str) -> read Holding {
  @libraries[number(library)].node.holdings[ItemId(number(item))]
}

test "the summary adds up what happened at each library" {
  world = run(eventful)
  nodes = world.libraries.map(library => library.node)
  holdings = nodes.flat_map(node => node.holdings.values())
  traffic = world.network.traffic
  open = holdings.sum(holding => holding.disputes.size)

  counts = summary(world)
    .lines()
    .map(line => line.replace(",", "").words().filter_map(word => word.to_int()))
  expected: List<List<Int>> = [
    [world.crash_count],
    [traffic.sent, traffic.lost, traffic.repeated, traffic.delayed],
    [Reception.counted, :other_edition, :repeated, :stale, :uninvited].map(reception => {
      nodes.sum(node => node.vote_counts.get(reception) else 0)
    }),
    [nodes.sum(node => node.poll_count), nodes.sum(node => node.audit_count)],
    [world.decay_count, world.damaged_block_count()],
    [
      holdings.sum(holding => holding.repairs.size),
      holdings.sum(holding => holding.reversals.size),
    ],
    [open + holdings.sum(holding => holding.closed_disputes.size), open],
  ]
  expect counts == expected
}

test "every repair is listed, reversed and then newest first" {
  world = run(eventful)
  rows = rows_of(repair_list(world, 1000))
  expect rows.size == world.total(holding => holding.repairs.size)
  expect 0
    < rows.count(row => row[7] == "reversed")
    == world.total(holding => holding.reversals.size)
  expect rows.map(row => (row[7] == "stands", -number(row[0]))).is_sorted()
  for row in rows {
    expect world.holding_at(row[1], row[2]).repairs.any(repair => {
      [day_of(repair.at), repair.block, repair.backers.size, repair.vote_count]
        == [number(row[0]), number(row[3]), number(row[4]), number(row[6])]
    })
  }
}

test "every owed repair is listed, by its day and then its library, item and block" {
  world = run(Scenario { days: 40, items: 12, blocks: 12, decay: 0.005, loss: 0.6 })
  rows = rows_of(owed_list(world, 1000))
  expect 10 < rows.size == world.total(holding => holding.owed.size)
  expect Set.of(rows).size == rows.size
  expect rows.map(row => row.map(word => number(word))).is_sorted()
  for row in rows {
    expect day_of(world.holding_at(row[1], row[2]).owed[number(row[3])]) == number(row[0])
  }
}

test "every dispute is listed, open and then newest first" {
  world = run(eventful)
  rows = rows_of(dispute_list(world, 1000))
  open = rows.filter(row => row[5] == "open")
  expect 0 < open.size == world.total(holding => holding.disputes.size)
  expect 0 < rows.size - open.size == world.total(holding => holding.closed_disputes.size)
  expect rows.map(row => (row[5] == "closed", -number(row[0]))).is_sorted()
  expect open.all(row => world.holding_at(row[1], row[2]).disputes.has(number(row[3])))
}

test "each item is listed by the copy that has waited longest for an audit" {
  world = run(eventful)
  rows = rows_of(neglect_list(world, 1000))
  expect rows.map(row => number(row[0])).sorted() == List.filled_by(10, item => item)
  expect rows.map(row => -number(row[1])).is_sorted()
  expect rows[0][1] == "55" and rows[0][4] == "never"
  for row in rows {
    waits = world.libraries.map(library => {
      whole_days(world.now - (library.node.holdings[ItemId(number(row[0]))].last_audit else start))
    })

    expect waits.max() == number(row[1]) and waits[number(row[2])] == number(row[1])
  }
}

test "a list that's cut keeps its top, and says how long it was" {
  world = run(eventful)
  short = neglect_list(world, 3)
  expect short.starts_with("Items longest without an audit (3 of 10)\n")
  expect rows_of(short) == rows_of(neglect_list(world, 10))[..3]
}

type FewDays = Int where 1 <= it <= 4

// Each day that the report names, in a list's first column or after the word "day".
fn days_named(text: Str) -> List<Int> {
  dated = text.split_text("\n\n").filter(list => list.contains("\nday "))
  words = text.words().list()
  var days = dated.flat_map(list => rows_of(list).map(row => number(row[0])))
  for at in 1..words.size {
    if words[at - 1] == "day" and words[at].to_int() is some(day) { days.push(day) }
  }

  days
}

test "a report names no day after the run's last" (
  seed: Int,
  days: FewDays,
  curator_days: FewDays,
) {
  world = run(Scenario { ..eventful, seed, days, curator_days, items: 2, decay: 0.1 })
  expect days_named(report(world, 1000)).all(day => day < days)
}

// `place` is the library, the item and the block.
data Happening { is_in_first_group: Bool, at: Moment, place: [Int; 3] }

// The day and place of each, found by winding the clock back an hour at a time for each group.
fn newest_first(happenings: [Happening], days: Int) -> List<List<Int>> {
  var rows = List<List<Int>>()
  for is_first in [true, false] {
    group = happenings.filter(one => one.is_in_first_group == is_first)
    for hour in reverse 0..24 * days {
      places = group.filter(one => one.at == start + 1h * hour).map(one => one.place)
      for place in places.sorted() { rows.push([hour / 24, place[0], place[1], place[2]]) }
    }
  }

  rows
}

fn days_and_places(list: Str) -> List<List<Int>> {
  if list.ends_with(": none\n") { return [] }
  rows_of(list).map(row => row[..4].map(word => number(word)))
}

test "repairs and disputes go by group, newest hour, library, item and block" (seed: Int) {
  world = run(Scenario { ..eventful, seed, days: 6, curator_days: 3, items: 3, decay: 0.05 })
  var repairs = List<Happening>(), disputes = List<Happening>()
  for id, library in world.libraries {
    for item, holding in library.node.holdings {
      for index, repair in holding.repairs {
        place = [id, Int(item), repair.block]
        is_in_first_group = holding.reversals.has(index)
        repairs.push(Happening { is_in_first_group, at: repair.at, place })
      }

      open = holding.disputes.values()
      for index, dispute in open + holding.closed_disputes.map(closed => closed.dispute) {
        place = [id, Int(item), dispute.block]
        is_in_first_group = index < open.size
        disputes.push(Happening { is_in_first_group, at: dispute.raised_at, place })
      }
    }
  }

  for rows in [3, 1000] {
    expect days_and_places(repair_list(world, rows)) == newest_first(repairs, 6).first_items(rows)
    expect days_and_places(dispute_list(world, rows)) == newest_first(disputes, 6).first_items(rows)
  }
}
