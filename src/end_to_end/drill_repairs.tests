// Drills in which blocks are damaged, fetched and repaired.
import server/scenarios { CommandResult }
import ./drills { holds, run_drill }

with scenarios

test "a drill's damage is repaired, and an item that few hold is never audited" {
  drill = """
    # Four libraries hold the gazette, and only two the atlas.
    {holds("oak elm ash yew", "gazette 1 cover news index")}
    {holds("elm oak", "atlas 1 north south")}

    at 1 9 damage elm gazette 1 smudge

    """
  expected = """
    Votes  32 counted, 0 for other editions, 0 repeated, 0 too late, 0 uninvited
    Polls  12 started, 10 conclusive

    History
    day  hour  library  item     block  event
    1    9     elm      gazette  1      damaged: news -> smudge
    2    4     elm      gazette  1      repaired: smudge -> news, backed by oak ash yew

    Copies, longest without an audit first
    library  item     edition  last audit  owed  disputed  words
    elm      atlas    1        never       -     -         north south
    oak      atlas    1        never       -     -         north south
    oak      gazette  1        day 2       -     -         cover news index
    elm      gazette  1        day 2       -     -         cover news index
    ash      gazette  1        day 2       -     -         cover news index
    yew      gazette  1        day 2       -     -         cover news index

    """
  expect run_drill(drill, "--days 3") == CommandResult { stdout: expected }
}

test "a drill's forged block isn't taken, and an outage stops rulings but not damage" {
  drill = """
    # Elm votes, and is damaged before it sends the block.
    hold oak gazette 1 blot smudge
    {holds("elm ash yew", "gazette 1 cover news")}
    at 0 3 damage elm gazette 0 forged
    at 1 3 crash elm 30
    at 1 4 crash elm 1
    at 1 9 recatalog elm gazette 2
    at 1 10 damage elm gazette 1 torn
    at 2 0 damage oak gazette 0 unseen

    """
  expected = """
    Votes  24 counted, 0 for other editions, 0 repeated, 0 too late, 0 uninvited
    Polls  8 started, 8 conclusive

    History
    day  hour  library  item     block  event
    0    3     elm      gazette  0      damaged: cover -> forged
    0    4     oak      gazette  1      repaired: smudge -> news, backed by elm ash yew
    0    8     oak      gazette  0      repaired: blot -> cover, backed by elm ash yew
    1    9     elm      gazette  -      refused: line 9
    1    10    elm      gazette  1      damaged: news -> torn

    Copies, longest without an audit first
    library  item     edition  last audit  owed  disputed  words
    oak      gazette  1        day 1       -     -         cover news
    elm      gazette  1        day 1       0     -         forged torn
    ash      gazette  1        day 1       -     -         cover news
    yew      gazette  1        day 1       -     -         cover news

    """
  expect run_drill(drill, "--days 2") == CommandResult { stdout: expected }
}

test "a block that's damaged during its fetch to match an odd peer's stays owed" {
  drill = """
    # During the fetch, oak's block 0 comes to match fir's, and its block 1 doesn't.
    hold oak gazette 1 smudge smudge
    {holds("elm ash yew", "gazette 1 cover news")}
    hold fir gazette 1 blot blot
    at 0 3 damage oak gazette 0 blot
    at 0 3 damage oak gazette 1 torn

    """
  expected = """
    Votes  20 counted, 0 for other editions, 0 repeated, 0 too late, 0 uninvited
    Polls  5 started, 5 conclusive

    History
    day  hour  library  item     block  event
    0    3     oak      gazette  0      damaged: smudge -> blot
    0    3     oak      gazette  1      damaged: smudge -> torn
    0    4     oak      gazette  1      repaired: torn -> news, backed by elm ash yew
    0    4     fir      gazette  0      repaired: blot -> cover, backed by elm ash yew
    0    4     fir      gazette  1      repaired: blot -> news, backed by elm ash yew

    Copies, longest without an audit first
    library  item     edition  last audit  owed  disputed  words
    oak      gazette  1        day 0       0     -         blot news
    elm      gazette  1        day 0       -     -         cover news
    ash      gazette  1        day 0       -     -         cover news
    yew      gazette  1        day 0       -     -         cover news
    fir      gazette  1        day 0       -     -         cover news

    """
  expect run_drill(drill, "--days 1") == CommandResult { stdout: expected }
}
