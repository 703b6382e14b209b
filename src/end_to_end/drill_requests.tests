// Drills in which an operator requests a poll, and what that does to the regular turns.
import server/scenarios { CommandResult }
import ./drills { holds, run_drill }

with scenarios

// Each of these is four lines of a drill.
const gazettes = holds("oak elm ash yew", "gazette 1 cover news")
const atlases = holds("oak elm ash yew", "atlas 1 north south")
const reviews = holds("oak elm ash yew", "review 1 essay")

test "a requested poll repairs a copy whose turn hasn't come" {
  drill = """
    {gazettes}
    {atlases}
    {reviews}
    at 0 8 damage elm review 0 smudge
    at 0 9 poll elm review

    """
  expected = """
    Votes  27 counted, 0 for other editions, 0 repeated, 0 too late, 0 uninvited
    Polls  9 started, 9 conclusive

    History
    day  hour  library  item    block  event
    0    8     elm      review  0      damaged: essay -> smudge
    0    9     elm      review  -      poll requested
    0    13    elm      review  0      repaired: smudge -> essay, backed by oak ash yew

    Copies, longest without an audit first
    library  item     edition  last audit  owed  disputed  words
    oak      review   1        never       -     -         essay
    ash      review   1        never       -     -         essay
    yew      review   1        never       -     -         essay
    oak      gazette  1        day 0       -     -         cover news
    elm      gazette  1        day 0       -     -         cover news
    ash      gazette  1        day 0       -     -         cover news
    yew      gazette  1        day 0       -     -         cover news
    elm      review   1        day 0       -     -         essay
    oak      atlas    1        day 1       -     -         north south
    elm      atlas    1        day 1       -     -         north south
    ash      atlas    1        day 1       -     -         north south
    yew      atlas    1        day 1       -     -         north south

    """
  expect run_drill(drill, "--days 2") == CommandResult { stdout: expected }
}

test "a requested poll may follow a recatalog, or end in a dispute" {
  drill = """
    {gazettes}
    hold fir gazette 2 cover blot
    at 1 9 recatalog fir gazette 1
    at 1 9 poll fir gazette
    at 2 0 damage oak gazette 0 stain
    at 2 0 damage elm gazette 0 stain
    at 2 6 poll ash gazette

    """
  expected = """
    Votes  20 counted, 8 for other editions, 0 repeated, 0 too late, 0 uninvited
    Polls  7 started, 6 conclusive

    History
    day  hour  library  item     block  event
    1    9     fir      gazette  -      recataloged: 2 -> 1
    1    9     fir      gazette  -      poll requested
    1    13    fir      gazette  1      repaired: blot -> news, backed by oak elm ash yew
    2    0     oak      gazette  0      damaged: cover -> stain
    2    0     elm      gazette  0      damaged: cover -> stain
    2    6     ash      gazette  -      poll requested
    2    8     ash      gazette  0      disputed: ash yew fir / oak elm

    Copies, longest without an audit first
    library  item     edition  last audit  owed  disputed  words
    oak      gazette  1        day 0       -     -         stain news
    elm      gazette  1        day 0       -     -         stain news
    yew      gazette  1        day 0       -     -         cover news
    fir      gazette  1        day 1       -     -         cover news
    ash      gazette  1        day 2       -     0         cover news

    """
  expect run_drill(drill, "--days 3 --poll-days 30") == CommandResult { stdout: expected }
}

test "a request is refused while its library is down" {
  drill = """
    {gazettes}
    at 0 5 crash oak 4
    at 0 6 damage oak gazette 1 smudge
    at 0 8 poll oak gazette
    at 0 9 poll oak gazette
    at 1 0 poll elm gazette

    """
  expected = """
    Votes  15 counted, 0 for other editions, 0 repeated, 0 too late, 0 uninvited
    Polls  5 started, 5 conclusive

    History
    day  hour  library  item     block  event
    0    6     oak      gazette  1      damaged: news -> smudge
    0    8     oak      gazette  -      refused: line 7
    0    9     oak      gazette  -      poll requested
    0    13    oak      gazette  1      repaired: smudge -> news, backed by elm ash yew

    Copies, longest without an audit first
    library  item     edition  last audit  owed  disputed  words
    elm      gazette  1        day 0       -     -         cover news
    ash      gazette  1        day 0       -     -         cover news
    yew      gazette  1        day 0       -     -         cover news
    oak      gazette  1        day 0       -     -         cover news

    """
  expect run_drill(drill, "--days 1") == CommandResult { stdout: expected }
}

test "a regular poll that a request drops has had its turn" {
  drill = """
    {gazettes}
    {atlases}
    {reviews}
    at 0 1 poll oak review

    """
  expected = """
    Votes  24 counted, 0 for other editions, 0 repeated, 3 too late, 0 uninvited
    Polls  9 started, 8 conclusive

    History
    day  hour  library  item    block  event
    0    1     oak      review  -      poll requested

    Copies, longest without an audit first
    library  item     edition  last audit  owed  disputed  words
    oak      gazette  1        never       -     -         cover news
    elm      review   1        never       -     -         essay
    ash      review   1        never       -     -         essay
    yew      review   1        never       -     -         essay
    elm      gazette  1        day 0       -     -         cover news
    ash      gazette  1        day 0       -     -         cover news
    yew      gazette  1        day 0       -     -         cover news
    oak      review   1        day 0       -     -         essay
    oak      atlas    1        day 1       -     -         north south
    elm      atlas    1        day 1       -     -         north south
    ash      atlas    1        day 1       -     -         north south
    yew      atlas    1        day 1       -     -         north south

    """
  expect run_drill(drill, "--days 2") == CommandResult { stdout: expected }
}

test "a regular poll waits for a requested one, and the next is due from then" {
  drill = """
    {gazettes}
    {atlases}
    at 0 20 damage oak atlas 0 tear
    at 0 23 poll oak gazette
    at 1 20 damage oak gazette 1 smudge

    """
  expected = """
    Votes  39 counted, 0 for other editions, 0 repeated, 0 too late, 0 uninvited
    Polls  13 started, 13 conclusive

    History
    day  hour  library  item     block  event
    0    20    oak      atlas    0      damaged: north -> tear
    0    23    oak      gazette  -      poll requested
    1    5     oak      atlas    0      repaired: tear -> north, backed by elm ash yew
    1    20    oak      gazette  1      damaged: news -> smudge
    2    5     oak      gazette  1      repaired: smudge -> news, backed by elm ash yew

    Copies, longest without an audit first
    library  item     edition  last audit  owed  disputed  words
    elm      atlas    1        day 1       -     -         north south
    ash      atlas    1        day 1       -     -         north south
    yew      atlas    1        day 1       -     -         north south
    oak      atlas    1        day 1       -     -         north south
    elm      gazette  1        day 2       -     -         cover news
    ash      gazette  1        day 2       -     -         cover news
    yew      gazette  1        day 2       -     -         cover news
    oak      gazette  1        day 2       -     -         cover news

    """
  expect run_drill(drill, "--days 3") == CommandResult { stdout: expected }
}

test "a second request in the same hour drops the first, and both are counted" {
  drill = """
    {gazettes}
    {atlases}
    {reviews}
    at 0 9 poll yew atlas
    at 0 9 poll yew review

    """
  expected = """
    Votes  15 counted, 0 for other editions, 0 repeated, 0 too late, 0 uninvited
    Polls  6 started, 5 conclusive

    History
    day  hour  library  item    block  event
    0    9     yew      atlas   -      poll requested
    0    9     yew      review  -      poll requested

    Copies, longest without an audit first
    library  item     edition  last audit  owed  disputed  words
    oak      atlas    1        never       -     -         north south
    elm      atlas    1        never       -     -         north south
    ash      atlas    1        never       -     -         north south
    yew      atlas    1        never       -     -         north south
    oak      review   1        never       -     -         essay
    elm      review   1        never       -     -         essay
    ash      review   1        never       -     -         essay
    oak      gazette  1        day 0       -     -         cover news
    elm      gazette  1        day 0       -     -         cover news
    ash      gazette  1        day 0       -     -         cover news
    yew      gazette  1        day 0       -     -         cover news
    yew      review   1        day 0       -     -         essay

    """
  expect run_drill(drill, "--days 1") == CommandResult { stdout: expected }
}

test "a request waits until every backer has been asked, but not for their answers" {
  drill = """
    # Elm, the first backer, can't answer. Oak asks the others at hour 6.
    hold oak gazette 1 smudge
    {holds("elm ash yew", "gazette 1 news")}
    {holds("oak elm ash yew", "atlas 1 north")}
    at 0 3 link elm oak
    at 0 6 poll oak atlas
    at 0 7 poll oak atlas
    at 0 8 link elm oak 1

    """
  expected = """
    Votes  15 counted, 0 for other editions, 0 repeated, 0 too late, 0 uninvited
    Polls  5 started, 5 conclusive

    History
    day  hour  library  item   block  event
    0    6     oak      atlas  -      refused: line 11
    0    7     oak      atlas  -      poll requested

    Copies, longest without an audit first
    library  item     edition  last audit  owed  disputed  words
    elm      atlas    1        never       -     -         north
    ash      atlas    1        never       -     -         north
    yew      atlas    1        never       -     -         north
    oak      gazette  1        day 0       0     -         smudge
    elm      gazette  1        day 0       -     -         news
    ash      gazette  1        day 0       -     -         news
    yew      gazette  1        day 0       -     -         news
    oak      atlas    1        day 0       -     -         north

    """
  expect run_drill(drill, "--days 1") == CommandResult { stdout: expected }
}
