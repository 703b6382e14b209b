// Tells what happened in a simulation.
import unicode
import /src/holdings { Dispute, Holding }
import /src/names { ItemId, LibraryId }
import /src/runs/clock { day_of, start, whole_days }
import /src/runs/wording { last_audit_text, poll_rows, summary_row }
import ./world { World }

// Each list is cut to `max_rows`.
pub fn report(world: World, max_rows: Size) -> Text {
  scenario = world.scenario
  libraries = scenario.libraries.with_noun("library", "libraries")
  items = "{scenario.items.with_noun("item")} of {scenario.blocks.with_noun("block")}"
  heading = "{libraries}, {items}, {scenario.days.with_noun("day")}, seed {scenario.seed}\n"
  [
    heading,
    summary(world),
    repair_list(world, max_rows),
    owed_list(world, max_rows),
    dispute_list(world, max_rows),
    neglect_list(world, max_rows),
  ].join("\n")
}

fn summary(world: World) -> Text {
  traffic = world.network.traffic
  (votes, polls) = poll_rows(world.libraries, library => library.node)
  repairs = world.total(holding => holding.repairs.size)
  reversals = world.total(holding => holding.reversals.size)
  open = world.total(holding => holding.disputes.size)
  closed = world.total(holding => holding.closed_disputes.size)

  rows = [
    summary_row("Crashes", [(world.crash_count, "in all")]),
    summary_row("Messages", [
      (traffic.sent, "sent"),
      (traffic.lost, "lost"),
      (traffic.repeated, "repeated"),
      (traffic.delayed, "delayed"),
    ]),
    votes,
    polls,
    summary_row("Blocks", [
      (world.decay_count, "struck by decay"),
      (world.damaged_block_count(), "damaged at the end"),
    ]),
    summary_row("Repairs", [(repairs, "made"), (reversals, "reversed")]),
    summary_row("Disputes", [(open + closed, "raised"), (open, "still open")]),
  ]
  unicode.format_table(rows, [])
}

// A line of a list. Those with the lowest ranks are shown.
type Row<Rank> { rank: Rank, cells: List<Text> }

fn format_list<Rank: Ordered + Plain>(
  title: Str,
  headings: List<Text>,
  take rows: List<Row<Rank>>,
  max_rows: Size,
) -> Text {
  if rows.is_empty() { return "{title}: none\n" }

  rows.sort_by(row => row.rank)
  shown = rows.first_items(max_rows).map(row => row.cells)
  "{title} ({shown.size.with_commas()} of {rows.size.with_commas()})\n"
    + unicode.format_table([headings] + shown, [])
}

// Ranks a repair or a dispute by its group, then newest first, and then by where it happened.
fn rank_of(
  is_in_first_group: Bool,
  at: Moment,
  library: LibraryId,
  item: ItemId,
  block: Int,
) -> [Int; 5] {
  [if is_in_first_group { 0 } else { 1 }, -at.seconds(), Int(library), Int(item), block]
}

fn repair_list(world: World, max_rows: Size) -> Text {
  var rows = List<Row<[Int; 5]>>()
  for library in world.libraries {
    for item, holding in library.node.holdings {
      for index, repair in holding.repairs {
        day = day_of(repair.at)
        votes = "{repair.backers.size} of {repair.vote_count}"
        status = if holding.reversals.get(index) is some(reversal) {
          "reversed on day {day_of(reversal.at)}"
        } else {
          "stands"
        }

        cells: List<Text> = [
          "{day}",
          "{library.node.id}",
          "{item}",
          "{repair.block}",
          votes,
          status,
        ]
        rank = rank_of(holding.reversals.has(index), repair.at, library.node.id, item, repair.block)
        rows.push(Row { rank, cells })
      }
    }
  }

  format_list(
    "Repairs, reversed and then newest first",
    ["day", "library", "item", "block", "votes", "status"],
    rows,
    max_rows,
  )
}

fn owed_list(world: World, max_rows: Size) -> Text {
  var rows = List<Row<[Int; 4]>>()
  for library in world.libraries {
    for item, holding in library.node.holdings {
      for block, since in holding.owed {
        numbers = [day_of(since), Int(library.node.id), Int(item), block]
        rows.push(Row { rank: numbers, cells: numbers.map(number => "{number}") })
      }
    }
  }

  format_list(
    "Repairs still owed, oldest first",
    ["day", "library", "item", "block"],
    rows,
    max_rows,
  )
}

fn dispute_list(world: World, max_rows: Size) -> Text {
  var rows = List<Row<[Int; 5]>>()
  for library in world.libraries {
    id = library.node.id
    for item, holding in library.node.holdings {
      for _, dispute in holding.disputes { rows.push(dispute_row(id, item, dispute, none)) }
      for closed in holding.closed_disputes {
        rows.push(dispute_row(id, item, closed.dispute, closed.closed_at))
      }
    }
  }

  format_list(
    "Disputes, open and then newest first",
    ["day", "library", "item", "block", "split", "status"],
    rows,
    max_rows,
  )
}

fn dispute_row(
  library: LibraryId,
  item: ItemId,
  dispute: Dispute,
  closed_at: Moment?,
) -> Row<[Int; 5]> {
  day = day_of(dispute.raised_at)
  split = dispute.sides.map(side => "{side.size}").join("-")
  status = if closed_at is some(moment) { "closed on day {day_of(moment)}" } else { "open" }
  Row {
    rank: rank_of(closed_at is none, dispute.raised_at, library, item, dispute.block),
    cells: ["{day}", "{library}", "{item}", "{dispute.block}", split, status],
  }
}

fn unaudited_since(holding: Holding) -> Moment { holding.last_audit else start }

// An audit only checks the poller's copy, so an item has waited as long as its most neglected copy.
fn neglect_list(world: World, max_rows: Size) -> Text {
  rows = List.filled_by(world.scenario.items, number => {
    item = ItemId(number)
    worst = world.libraries.min_by(library => unaudited_since(library.node.holdings[item]))
      else panic("a scenario has at least one library")
    holding = worst.node.holdings[item]
    wait = world.now - unaudited_since(holding)
    last_audit = last_audit_text(holding)
    Row {
      rank: (-wait.seconds(), number),
      cells: ["{item}", "{whole_days(wait)}", "{worst.node.id}", "{holding.edition}", last_audit],
    }
  })

  format_list(
    "Items longest without an audit",
    ["item", "days", "library", "edition", "last audit"],
    rows,
    max_rows,
  )
}
