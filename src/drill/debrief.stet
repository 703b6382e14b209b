// Tells what happened in a drill.
import unicode
import /src/names { LibraryId }
import /src/runs/clock { day_of, hour_of, start }
import /src/runs/wording { last_audit_text, poll_rows }
import ./consortium { Consortium }
import ./history { Entry, Outcome }
import ./plans { Plan }

pub fn report(plan: Plan, consortium: Consortium) -> Text {
  (votes, polls) = poll_rows(consortium.nodes, node => node)
  [
    format_rows([votes, polls]),
    history_list(plan, consortium.history),
    copy_list(plan, consortium),
  ].join("\n")
}

// unicode.format_table replaces or drops some characters, so different words could print alike.
fn format_rows(rows: [List<Text>]) -> Text {
  var widths = List.filled(rows[0].size - 1, 0)
  for row in rows {
    for column, edit width in widths { width = max(width, unicode.display_width(row[column])) }
  }

  var text = ""
  for row in rows {
    for column, width in widths { text.add(unicode.pad_end(row[column], width + 2)) }
    text.add("{row[widths.size]}\n")
  }

  text
}

fn history_list(plan: Plan, history: [Entry]) -> Text {
  if history.is_empty() { return "History: none\n" }

  var rows: List<List<Text>> = [["day", "hour", "library", "item", "block", "event"]]
  for entry in history {
    rows.push([
      "{day_of(entry.at)}",
      "{hour_of(entry.at)}",
      plan.library_name(entry.id.library),
      plan.item_name(entry.id.item),
      if entry.outcome.block() is some(block) { "{block}" } else { "-" },
      describe(plan, entry.outcome),
    ])
  }

  "History\n" + format_rows(rows)
}

fn describe(plan: Plan, outcome: Outcome) -> Text {
  match outcome {
    :rewritten(_, before, after, cause) => {
      change = "{before.utf8_lossy()} -> {after.utf8_lossy()}"
      match cause {
        :damage => "damaged: {change}"
        :repair(backers) => "repaired: {change}, backed by {names(plan, backers)}"
        :reversal => "reversed: {change}"
      }
    }
    :disputed(_, sides) => "disputed: {sides.map(side => names(plan, side)).join(" / ")}"
    :closed(_) => "closed"
    :recataloged(before, after) => "recataloged: {before} -> {after}"
    :poll_requested => "poll requested"
    :refused(_, line) => "refused: line {line}"
  }
}

fn names(plan: Plan, libraries: [LibraryId]) -> Text {
  libraries.map(library => plan.library_name(library)).join(" ")
}

fn copy_list(plan: Plan, consortium: Consortium) -> Text {
  ids = plan.holds.keys().sorted_by(id => {
    if consortium.holding(id).last_audit is some(moment) { (1, moment) } else { (0, start) }
  })

  var rows: List<List<Text>> = [
    ["library", "item", "edition", "last audit", "owed", "disputed", "words"],
  ]
  for id in ids {
    holding = consortium.holding(id)
    rows.push([
      plan.library_name(id.library),
      plan.item_name(id.item),
      "{holding.edition}",
      last_audit_text(holding),
      block_numbers(holding.owed.keys()),
      block_numbers(holding.disputes.keys()),
      holding.blocks.map(word => word.utf8_lossy()).join(" "),
    ])
  }

  "Copies, longest without an audit first\n" + format_rows(rows)
}

fn block_numbers(blocks: [Int]) -> Text {
  if blocks.is_empty() { "-" } else { blocks.sorted().map(block => "{block}").join(",") }
}
