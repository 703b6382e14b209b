// What the reports of both kinds of run say in the same words.
import /src/holdings { Holding }
import /src/nodes { Node }
import /src/polls { Reception }
import ./clock { day_of }

pub fn summary_row(title: Str, counts: [(Int, Str)]) -> List<Text> {
  [title, counts.map(((count, label)) => "{count.with_commas()} {label}").join(", ")]
}

table describe(reception: Reception) -> Str {
  :counted       => "counted"
  :other_edition => "for other editions"
  :repeated      => "repeated"
  :stale         => "too late"
  :uninvited     => "uninvited"
}

// The summary's rows for votes and for polls.
pub fn poll_rows<T>(libraries: [T], node_of: fn(T) -> read Node) -> (List<Text>, List<Text>) {
  polls = libraries.sum(library => node_of(library).poll_count)
  audits = libraries.sum(library => node_of(library).audit_count)
  votes = Reception.all.map(reception => {
    (
      libraries.sum(library => node_of(library).vote_counts.get(reception) else 0),
      describe(reception),
    )
  })

  (summary_row("Votes", votes), summary_row("Polls", [(polls, "started"), (audits, "conclusive")]))
}

pub fn last_audit_text(holding: Holding) -> Text {
  if holding.last_audit is some(moment) { "day {day_of(moment)}" } else { "never" }
}
