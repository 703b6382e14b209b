// Tells what happened in a simulation.
import unicode
import /src/polls { Reception }
import ./world { World }

pub fn report(world: World) -> Text {
  scenario = world.scenario
  libraries = scenario.libraries.with_noun("library", "libraries")
  items = "{scenario.items.with_noun("item")} of {scenario.blocks.with_noun("block")}"
  heading = "{libraries}, {items}, {scenario.days.with_noun("day")}, seed {scenario.seed}\n"
  [heading, summary(world)].join("\n")
}

table describe(reception: Reception) -> Str {
  :counted       => "counted"
  :other_edition => "for other editions"
  :repeated      => "repeated"
  :stale         => "too late"
  :uninvited     => "uninvited"
}

fn summary(world: World) -> Text {
  traffic = world.network.traffic
  polls = world.libraries.sum(library => library.node.poll_count)
  audits = world.libraries.sum(library => library.node.audit_count)
  votes = Reception.all.map(reception => {
    (
      world.libraries.sum(library => library.node.vote_counts.get(reception) else 0),
      describe(reception),
    )
  })

  repairs = world.total(holding => holding.repairs.size)
  reversals = world.total(holding => holding.reversals.size)
  open = world.total(holding => holding.disputes.size)
  closed = world.total(holding => holding.closed_disputes.size)

  rows = [
    summary_row("Crashes", [(world.crash_count, "in all")]),
    summary_row("Messages", [
      (traffic.sent, "sent"),
      (traffic.lost, "lost"),
      (traffic.repeated, "repeated"),
      (traffic.delayed, "delayed"),
    ]),
    summary_row("Votes", votes),
    summary_row("Polls", [(polls, "started"), (audits, "conclusive")]),
    summary_row("Blocks", [
      (world.decay_count, "struck by decay"),
      (world.damaged_block_count(), "damaged at the end"),
    ]),
    summary_row("Repairs", [(repairs, "made"), (reversals, "reversed")]),
    summary_row("Disputes", [(open + closed, "raised"), (open, "still open")]),
  ]
  unicode.format_table(rows, [])
}

fn summary_row(title: Str, counts: [(Int, Str)]) -> List<Text> {
  [title, counts.map(((count, label)) => "{count.with_commas()} {label}").join(", ")]
}
