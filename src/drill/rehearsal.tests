import /src/fixtures { libraries }
import /src/names { Edition, ItemId }
import ./history { Outcome }
import ./plans { CopyId, parse }

const oaks_copy = CopyId { library: LibraryId(0), item: ItemId(0) }

// Left alone, oak has its votes at hour 2, and its repair at hour 4. Other lines begin at line 5.
const smudged = """
  hold oak gazette 1 smudge
  hold elm gazette 1 news
  hold ash gazette 1 news
  hold yew gazette 1 news
  """

fn run_smudged(lines: Str, days: Days = 1) -> Consortium {
  run(parse("{smudged}\n{lines}"), Settings { days })
}

// What happened to oak's copy, by the hour.
fn Consortium.oaks_history(self) -> List<(Int, Outcome)> {
  @history
    .filter(entry => entry.id == oaks_copy)
    .map(entry => ((entry.at - start) / 1h, entry.outcome))
}

fn repair_by(backers: [Int]) -> Outcome {
  :rewritten(0, "smudge".bytes, "news".bytes, :repair(libraries(backers)))
}

test "a repair names its backers in the order that their votes arrived" {
  expect run_smudged("").oaks_history() == [(4, repair_by([1, 2, 3]))]
  expect run_smudged("at 0 0 link elm oak 2").oaks_history() == [(5, repair_by([2, 3, 1]))]
}

test "a poll invites every other library, and waits out one that hasn't the item" {
  others = List.filled_by(20, number => "hold library{number} gazette 1 news").join("\n")
  expect run_smudged("{others}\nhold fir atlas 1 north").oaks_history()
    == [(14, repair_by(List.filled_by(23, number => number + 1)))]
}

test "a library's items take turns in the order of its own holds" {
  text = "hold a x 1 w\nhold a y 1 w\nhold b y 1 w\nhold b x 1 w\nhold c x 1 w\nhold c y 1 w"
  plan = parse(text)
  consortium = run(plan, Settings { days: 1, quorum: 2 })
  expect plan.holds.keys().map(id => consortium.holding(id).last_audit is not none)
    == [true, false, true, false, true, false]
}

test "a crash loses the fetch, and a later crash may lengthen an outage but not shorten it" {
  (second_outage, repaired_at) = each((1, 37), (29, 37), (30, 38))
  expect run_smudged("at 0 3 crash oak 30\nat 0 4 crash oak {second_outage}", 2).oaks_history()
    == [(repaired_at, repair_by([1, 2, 3]))]

  brief = run_smudged("at 0 3 crash oak 1")
  expect brief.history.is_empty() and brief.holding(oaks_copy).owed.has(0)
}

test "a message is lost if its recipient is down, but not if its sender is" {
  (crashed_at, repaired_at) = each((3, 8), (4, 4))
  expect run_smudged("at 0 {crashed_at} crash elm 1").oaks_history()
    == [(repaired_at, repair_by([1, 2, 3]))]
}

test "rulings are refused until the hour that an outage ends" {
  lines = """
    at 0 5 crash oak 2
    at 0 6 reverse oak gazette 0
    at 0 7 reverse oak gazette 0
    at 0 7 crash oak 1
    at 0 7 close oak gazette 0
    at 0 7 recatalog oak gazette 2
    at 0 8 close oak gazette 0
    """
  expected: List<(Int, Outcome)> = [
    (4, repair_by([1, 2, 3])),
    (6, :refused(0, 6)),
    (7, :rewritten(0, "news".bytes, "smudge".bytes, :reversal)),
    (7, :disputed(0, [libraries([0]), libraries([1, 2, 3])])),
    (7, :refused(0, 9)),
    (7, :refused(none, 10)),
    (8, :closed(0)),
  ]
  expect run_smudged(lines).oaks_history() == expected
}

test "a dispute that's raised again is the only one listed, wherever it was among the open ones" {
  block = each(0..3)
  divided = "hold oak a 1 x x x\nhold elm a 1 x x x\nhold ash a 1 y y y\nhold yew a 1 y y y"
  consortium = run(parse("{divided}\nat 0 9 close oak a {block}"), Settings { days: 2 })
  expect consortium.oaks_history().map(((hour, outcome)) => (hour, outcome.block() else -1))
    == [(2, 0), (2, 1), (2, 2), (9, block), (26, block)]
}

test "a recatalog as the same edition ends the poll, and keeps the audit and what's owed" {
  consortium = run_smudged("at 0 3 recatalog oak gazette 1")
  expect consortium.oaks_history() == [(3, Outcome.recataloged(Edition(1), Edition(1)))]
  expect consortium.holding(oaks_copy).last_audit == start + 2h
  expect consortium.holding(oaks_copy).owed.has(0)
}

test "a block that arrives again is only listed as one repair" {
  expect run_smudged("at 0 3 link elm oak 1 1 2").oaks_history() == [(4, repair_by([1, 2, 3]))]
}

test "an event happens in the run's last hour, but no later" {
  consortium = run_smudged("at 1 0 close oak gazette 0\nat 0 23 close oak gazette 0")
  expect consortium.oaks_history()[1..] == [(23, Outcome.refused(0, 6))]
}

test "a block that's damaged again during its fetch gets that word back from a reversal" {
  lines = "at 0 3 damage oak gazette 0 torn\nat 0 5 reverse oak gazette 0"
  expected: List<(Int, Outcome)> = [
    (3, :rewritten(0, "smudge".bytes, "torn".bytes, :damage)),
    (4, :rewritten(0, "torn".bytes, "news".bytes, :repair(libraries([1, 2, 3])))),
    (5, :rewritten(0, "news".bytes, "torn".bytes, :reversal)),
    (5, :disputed(0, [libraries([0]), libraries([1, 2, 3])])),
  ]
  expect run_smudged(lines).oaks_history() == expected
}

test "an odd peer counts against a repair again if the poller's block comes to match it" {
  (word, is_repaired) = each(("torn", true), ("blot", false))
  consortium = run_smudged("hold fir gazette 1 blot\nat 0 3 damage oak gazette 0 {word}")
  expect consortium.holding(oaks_copy).repairs.size == if is_repaired { 1 } else { 0 }
  expect consortium.holding(oaks_copy).owed.has(0) == not is_repaired
}

test "a request is refused while a fetch has asked only its first backer" {
  early = each(3, 4)
  expected: List<(Int, Outcome)> = [
    (early, :refused(none, 5)),
    (4, repair_by([1, 2, 3])),
    (5, :poll_requested),
  ]
  expect run_smudged("at 0 {early} poll oak gazette\nat 0 5 poll oak gazette").oaks_history()
    == expected
}

test "a request drops a fetch that has asked every backer, and its block stays owed" {
  lines =
    "hold oak atlas 1 north\nat 0 3 link elm oak\nat 0 6 poll oak atlas\nat 0 7 poll oak atlas"
  consortium = run_smudged(lines)
  expect consortium.history.map(entry => entry.outcome)
    == [Outcome.refused(none, 7), :poll_requested]
  expect consortium.holding(oaks_copy).owed.get(0) == start + 2h
}

test "a poll that a request drops finds nothing, even in the hour of its deadline" {
  (hour, is_judged) = each((3, false), (12, false), (13, true))
  lines = """
    hold oak atlas 1 north
    hold fir atlas 1 north
    at 0 0 damage elm gazette 0 smudge
    at 0 {hour} poll oak atlas
    """
  consortium = run_smudged(lines)
  expect consortium.holding(oaks_copy).disputes.has(0) == is_judged
  expect (consortium.holding(oaks_copy).last_audit is not none) == is_judged
}

test "a request in the first hour puts off the first turn until it ends, however it ends" {
  (ending, ends_at) = each(("", 12), ("at 0 3 crash oak 2", 5), ("at 0 3 recatalog oak atlas 1", 3))
  consortium = run_smudged("hold oak atlas 1 north\nat 0 0 poll oak atlas\n{ending}")
  expect consortium.oaks_history() == [(ends_at + 4, repair_by([1, 2, 3]))]
  expect consortium.nodes[0].poll_count == 2
}

test "a request isn't a ruling, so its poll leaves a disputed block alone" {
  consortium = run_smudged("at 0 5 reverse oak gazette 0\nat 0 5 poll oak gazette")
  expect consortium.oaks_history().last() == (5, Outcome.poll_requested)
  expect consortium.holding(oaks_copy).last_audit == start + 7h
  expect consortium.holding(oaks_copy).disputes.has(0)
}
