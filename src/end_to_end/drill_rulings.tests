// Drills in which curators close disputes, reverse repairs and correct catalogs.
import server/scenarios { CommandResult }
import ./drills { holds, run_drill }

with scenarios

// If this run changes, so must README.md, which shows it.
test "a drill reverses a repair, recatalogs the copy, and closes its dispute once" {
  drill = """
    # Fir holds the second edition, cataloged as the first.
    hold oak gazette 1 cover news
    hold elm gazette 1 cover news
    hold ash gazette 1 cover news
    hold fir gazette 1 cover erratum
    hold yew gazette 2 cover erratum
    at 0 9 reverse fir gazette 1
    at 1 9 recatalog fir gazette 2
    at 1 9 close fir gazette 1
    at 1 9 close fir gazette 1

    """
  expected = """
    Votes  32 counted, 28 for other editions, 0 repeated, 0 too late, 0 uninvited
    Polls  15 started, 8 conclusive

    History
    day  hour  library  item     block  event
    0    4     fir      gazette  1      repaired: erratum -> news, backed by oak elm ash
    0    9     fir      gazette  1      reversed: news -> erratum
    0    9     fir      gazette  1      disputed: fir / oak elm ash
    1    9     fir      gazette  -      recataloged: 1 -> 2
    1    9     fir      gazette  1      closed
    1    9     fir      gazette  1      refused: line 10

    Copies, longest without an audit first
    library  item     edition  last audit  owed  disputed  words
    fir      gazette  2        never       -     -         cover erratum
    yew      gazette  2        never       -     -         cover erratum
    oak      gazette  1        day 1       -     -         cover news
    elm      gazette  1        day 1       -     -         cover news
    ash      gazette  1        day 1       -     -         cover news

    """
  expect run_drill(drill, "--days 3") == CommandResult { stdout: expected }
}

test "a drill's disputes list their sides as the votes arrived, and one that's closed opens again" {
  drill = """
    {holds("oak elm", "gazette 1 cover news")}
    {holds("ash yew", "gazette 1 jacket views")}
    at 0 0 link ash oak 3
    at 0 0 link oak yew
    at 1 0 close elm gazette 1

    """
  expected = """
    Votes  20 counted, 0 for other editions, 0 repeated, 0 too late, 0 uninvited
    Polls  8 started, 4 conclusive

    History
    day  hour  library  item     block  event
    0    2     elm      gazette  0      disputed: elm oak / ash yew
    0    2     elm      gazette  1      disputed: elm oak / ash yew
    0    4     ash      gazette  0      disputed: ash yew / elm oak
    0    4     ash      gazette  1      disputed: ash yew / elm oak
    1    0     elm      gazette  1      closed
    2    2     elm      gazette  1      disputed: elm oak / ash yew

    Copies, longest without an audit first
    library  item     edition  last audit  owed  disputed  words
    oak      gazette  1        never       -     -         cover news
    yew      gazette  1        never       -     -         jacket views
    elm      gazette  1        day 2       -     0,1       cover news
    ash      gazette  1        day 2       -     0,1       jacket views

    """
  expect run_drill(drill, "--days 3 --poll-days 2") == CommandResult { stdout: expected }
}

test "a drill's events happen by the clock, and its reversals go from the newest repair back" {
  drill = """
    {holds("oak elm ash", "gazette 1 news")}
    at 1 9 damage oak gazette 0 torn
    at 1 9 reverse oak gazette 0
    at 1 9 reverse oak gazette 0
    at 1 9 reverse oak gazette 0
    at 1 0 damage oak gazette 0 smudge
    \tat 0 0\tdamage  oak gazette 0 blot
    at 0 3 close oak gazette 0

    """
  expected = """
    Votes  12 counted, 0 for other editions, 0 repeated, 0 too late, 0 uninvited
    Polls  6 started, 6 conclusive

    History
    day  hour  library  item     block  event
    0    0     oak      gazette  0      damaged: news -> blot
    0    3     oak      gazette  0      refused: line 10
    0    4     oak      gazette  0      repaired: blot -> news, backed by elm ash
    1    0     oak      gazette  0      damaged: news -> smudge
    1    4     oak      gazette  0      repaired: smudge -> news, backed by elm ash
    1    9     oak      gazette  0      damaged: news -> torn
    1    9     oak      gazette  0      reversed: torn -> smudge
    1    9     oak      gazette  0      disputed: oak / elm ash
    1    9     oak      gazette  0      reversed: smudge -> blot
    1    9     oak      gazette  0      refused: line 7

    Copies, longest without an audit first
    library  item     edition  last audit  owed  disputed  words
    oak      gazette  1        day 1       -     0         blot
    elm      gazette  1        day 1       -     -         news
    ash      gazette  1        day 1       -     -         news

    """
  expect run_drill(drill, "--days 2 --quorum 2 --majority 66") == CommandResult { stdout: expected }
}

test "any recatalog ends a fetch, but only another edition loses its audit and what's owed" {
  drill = """
    # Both rulings end a fetch. Only another edition takes away the audit and what's owed.
    hold oak gazette 1 blot news
    hold elm gazette 1 cover smudge
    {holds("ash yew", "gazette 1 cover news")}
    at 0 3 recatalog oak gazette 1
    at 0 3 recatalog elm gazette 2
    at 0 5 damage ash gazette 0 cover

    """
  expected = """
    Votes  12 counted, 0 for other editions, 0 repeated, 0 too late, 0 uninvited
    Polls  4 started, 4 conclusive

    History
    day  hour  library  item     block  event
    0    3     oak      gazette  -      recataloged: 1 -> 1
    0    3     elm      gazette  -      recataloged: 1 -> 2
    0    5     ash      gazette  0      damaged: cover -> cover

    Copies, longest without an audit first
    library  item     edition  last audit  owed  disputed  words
    elm      gazette  2        never       -     -         cover smudge
    oak      gazette  1        day 0       0     -         blot news
    ash      gazette  1        day 0       -     -         cover news
    yew      gazette  1        day 0       -     -         cover news

    """
  expect run_drill(drill, "--days 1") == CommandResult { stdout: expected }
}
