// Drills about which votes count, and whether they make a repair or a dispute.
import server/scenarios { CommandResult }
import ./drills { holds, run_drill }

with scenarios

test "in a drill, repeated and late votes don't make a quorum" {
  drill = """
    # Elm's votes reach oak three times, and yew's arrive in its next poll.
    hold oak gazette 1 smudge
    {holds("elm ash yew", "gazette 1 news")}
    at 0 0 link elm oak 1 1 2
    at 0 0 link yew oak 25

    """
  expected = """
    Votes  20 counted, 0 for other editions, 6 repeated, 8 too late, 0 uninvited
    Polls  8 started, 4 conclusive

    History: none

    Copies, longest without an audit first
    library  item     edition  last audit  owed  disputed  words
    oak      gazette  1        never       -     -         smudge
    yew      gazette  1        never       -     -         news
    elm      gazette  1        day 1       -     -         news
    ash      gazette  1        day 1       -     -         news

    """
  expect run_drill(drill, "--days 2") == CommandResult { stdout: expected }
}

test "no sample caps a drill's quorum" {
  drill = """
    {holds("oak elm ash yew", "gazette 1 news")}

    """
  expected = """
    Votes  4,380 counted, 0 for other editions, 0 repeated, 0 too late, 0 uninvited
    Polls  1,460 started, 0 conclusive

    History: none

    Copies, longest without an audit first
    library  item     edition  last audit  owed  disputed  words
    oak      gazette  1        never       -     -         news
    elm      gazette  1        never       -     -         news
    ash      gazette  1        never       -     -         news
    yew      gazette  1        never       -     -         news

    """
  expect run_drill(drill, "--quorum 9") == CommandResult { stdout: expected }
}

test "other libraries' random damage doesn't stop a repair" {
  drill = """
    # The blocks split 4-1-1, 3-1-1-1 and 4-2.
    {holds("oak elm ash", "gazette 1 news cover index")}
    hold fir gazette 1 news w index
    hold yew gazette 1 x x extra
    hold box gazette 1 y y extra

    """
  expected = """
    Votes  30 counted, 0 for other editions, 0 repeated, 0 too late, 0 uninvited
    Polls  6 started, 6 conclusive

    History
    day  hour  library  item     block  event
    0    2     oak      gazette  1      disputed: oak elm ash / fir / yew / box
    0    2     oak      gazette  2      disputed: oak elm ash fir / yew box
    0    2     elm      gazette  1      disputed: elm oak ash / fir / yew / box
    0    2     elm      gazette  2      disputed: elm oak ash fir / yew box
    0    2     ash      gazette  1      disputed: ash oak elm / fir / yew / box
    0    2     ash      gazette  2      disputed: ash oak elm fir / yew box
    0    2     fir      gazette  1      disputed: fir / oak elm ash / yew / box
    0    2     fir      gazette  2      disputed: fir oak elm ash / yew box
    0    2     yew      gazette  1      disputed: yew / oak elm ash / fir / box
    0    2     yew      gazette  2      disputed: yew box / oak elm ash fir
    0    2     box      gazette  1      disputed: box / oak elm ash / fir / yew
    0    2     box      gazette  2      disputed: box yew / oak elm ash fir
    0    4     yew      gazette  0      repaired: x -> news, backed by oak elm ash fir
    0    4     box      gazette  0      repaired: y -> news, backed by oak elm ash fir

    Copies, longest without an audit first
    library  item     edition  last audit  owed  disputed  words
    oak      gazette  1        day 0       -     1,2       news cover index
    elm      gazette  1        day 0       -     1,2       news cover index
    ash      gazette  1        day 0       -     1,2       news cover index
    fir      gazette  1        day 0       -     1,2       news w index
    yew      gazette  1        day 0       -     1,2       news x extra
    box      gazette  1        day 0       -     1,2       news y extra

    """
  expect run_drill(drill, "--days 1") == CommandResult { stdout: expected }
}

test "with random damage set aside, the poller's copy still counts against a repair" {
  drill = """
    # The blocks split 6-1-1-1, 5-1-1-1-1 and 6-2-1. 6 of 7 is over 85%, and 5 of 6 is not.
    {holds("oak elm ash fir yew", "gazette 1 news cover index")}
    hold box gazette 1 news w index
    hold bay gazette 1 x x extra
    hold fig gazette 1 y y extra
    hold ivy gazette 1 z z z

    """
  expected = """
    Votes  72 counted, 0 for other editions, 0 repeated, 0 too late, 0 uninvited
    Polls  9 started, 9 conclusive

    History
    day  hour  library  item     block  event
    0    2     oak      gazette  2      disputed: oak elm ash fir yew box / bay fig / ivy
    0    2     elm      gazette  2      disputed: elm oak ash fir yew box / bay fig / ivy
    0    2     ash      gazette  2      disputed: ash oak elm fir yew box / bay fig / ivy
    0    2     fir      gazette  2      disputed: fir oak elm ash yew box / bay fig / ivy
    0    2     yew      gazette  2      disputed: yew oak elm ash fir box / bay fig / ivy
    0    2     box      gazette  1      disputed: box / oak elm ash fir yew / bay / fig / ivy
    0    2     box      gazette  2      disputed: box oak elm ash fir yew / bay fig / ivy
    0    2     bay      gazette  1      disputed: bay / oak elm ash fir yew / box / fig / ivy
    0    2     bay      gazette  2      disputed: bay fig / oak elm ash fir yew box / ivy
    0    2     fig      gazette  1      disputed: fig / oak elm ash fir yew / box / bay / ivy
    0    2     fig      gazette  2      disputed: fig bay / oak elm ash fir yew box / ivy
    0    2     ivy      gazette  1      disputed: ivy / oak elm ash fir yew / box / bay / fig
    0    2     ivy      gazette  2      disputed: ivy / oak elm ash fir yew box / bay fig
    0    4     bay      gazette  0      repaired: x -> news, backed by oak elm ash fir yew box
    0    4     fig      gazette  0      repaired: y -> news, backed by oak elm ash fir yew box
    0    4     ivy      gazette  0      repaired: z -> news, backed by oak elm ash fir yew box

    Copies, longest without an audit first
    library  item     edition  last audit  owed  disputed  words
    oak      gazette  1        day 0       -     2         news cover index
    elm      gazette  1        day 0       -     2         news cover index
    ash      gazette  1        day 0       -     2         news cover index
    fir      gazette  1        day 0       -     2         news cover index
    yew      gazette  1        day 0       -     2         news cover index
    box      gazette  1        day 0       -     1,2       news w index
    bay      gazette  1        day 0       -     1,2       news x extra
    fig      gazette  1        day 0       -     1,2       news y extra
    ivy      gazette  1        day 0       -     1,2       news z z

    """
  expect run_drill(drill, "--days 1 --majority 85") == CommandResult { stdout: expected }
}

test "with random damage set aside, a repair still takes a quorum" {
  drill = """
    # 3 of 4 is a strong majority, but three backers are no quorum. # Still a comment.
    {holds("oak elm ash", "gazette 1 no#5")}
    hold fir gazette 1 \tx
    hold yew gazette 1 y

    """
  expected = """
    Votes  20 counted, 0 for other editions, 0 repeated, 0 too late, 0 uninvited
    Polls  5 started, 5 conclusive

    History
    day  hour  library  item     block  event
    0    2     fir      gazette  0      disputed: fir / oak elm ash / yew
    0    2     yew      gazette  0      disputed: yew / oak elm ash / fir

    Copies, longest without an audit first
    library  item     edition  last audit  owed  disputed  words
    oak      gazette  1        day 0       -     -         no#5
    elm      gazette  1        day 0       -     -         no#5
    ash      gazette  1        day 0       -     -         no#5
    fir      gazette  1        day 0       -     0         x
    yew      gazette  1        day 0       -     0         y

    """
  expect run_drill(drill.replace("\n", "\r\n"), "--days 1 --quorum 4")
    == CommandResult { stdout: expected }
}

test "a block isn't overwritten on the word of libraries that dispute it" {
  drill = """
    {holds("oak elm ash fir", "gazette 1 cover news")}
    {holds("yew box bay", "gazette 1 cover x")}
    at 0 0 crash bay 24
    at 1 0 crash yew 24
    at 1 0 crash box 24

    """
  expected = """
    Votes  50 counted, 0 for other editions, 0 repeated, 0 too late, 0 uninvited
    Polls  11 started, 11 conclusive

    History
    day  hour  library  item     block  event
    0    12    oak      gazette  1      disputed: oak elm ash fir / yew box
    0    12    elm      gazette  1      disputed: elm oak ash fir / yew box
    0    12    ash      gazette  1      disputed: ash oak elm fir / yew box
    0    12    fir      gazette  1      disputed: fir oak elm ash / yew box
    0    12    yew      gazette  1      disputed: yew box / oak elm ash fir
    0    12    box      gazette  1      disputed: box yew / oak elm ash fir
    1    12    bay      gazette  1      disputed: bay / oak elm ash fir

    Copies, longest without an audit first
    library  item     edition  last audit  owed  disputed  words
    yew      gazette  1        day 0       -     1         cover x
    box      gazette  1        day 0       -     1         cover x
    oak      gazette  1        day 1       -     1         cover news
    elm      gazette  1        day 1       -     1         cover news
    ash      gazette  1        day 1       -     1         cover news
    fir      gazette  1        day 1       -     1         cover news
    bay      gazette  1        day 1       -     1         cover x

    """
  expect run_drill(drill, "--days 2") == CommandResult { stdout: expected }
}

test "a library backs only the blocks that it didn't dispute when it voted" {
  drill = """
    # On day 1 oak votes with block 1 in dispute, so it backs only block 0, and elm is asked first for block 1.
    hold oak gazette 1 cover x
    {holds("elm ash fir yew", "gazette 1 cover news")}
    at 0 9 reverse oak gazette 1
    at 0 10 damage oak gazette 1 news
    at 1 0 damage yew gazette 0 y
    at 1 0 damage yew gazette 1 y
    at 1 2 close oak gazette 1
    at 1 2 link yew oak

    """
  expected = """
    Votes  36 counted, 0 for other editions, 0 repeated, 4 too late, 0 uninvited
    Polls  10 started, 9 conclusive

    History
    day  hour  library  item     block  event
    0    4     oak      gazette  1      repaired: x -> news, backed by elm ash fir yew
    0    9     oak      gazette  1      reversed: news -> x
    0    9     oak      gazette  1      disputed: oak / elm ash fir yew
    0    10    oak      gazette  1      damaged: x -> news
    1    0     yew      gazette  0      damaged: cover -> y
    1    0     yew      gazette  1      damaged: news -> y
    1    2     oak      gazette  1      closed
    1    4     yew      gazette  1      repaired: y -> news, backed by elm ash fir
    1    8     yew      gazette  0      repaired: y -> cover, backed by oak elm ash fir

    Copies, longest without an audit first
    library  item     edition  last audit  owed  disputed  words
    oak      gazette  1        day 0       -     -         cover news
    elm      gazette  1        day 1       -     -         cover news
    ash      gazette  1        day 1       -     -         cover news
    fir      gazette  1        day 1       -     -         cover news
    yew      gazette  1        day 1       -     -         cover news

    """
  expect run_drill(drill, "--days 2") == CommandResult { stdout: expected }
}

test "a copy with a block too few or too many is another edition" {
  drill = """
    \u{feff}# After a byte-order mark: one copy is cut short, and one has a block too many.
    {holds("oak elm ash", "gazette 1 cover news")}
    hold 国会図書館 gazette 1 cover smudge
    hold café gazette 1 cover
    hold fir gazette 1 cover news index

    """
  expected = """
    Votes  12 counted, 18 for other editions, 0 repeated, 0 too late, 0 uninvited
    Polls  6 started, 4 conclusive

    History
    day  hour  library     item     block  event
    0    4     国会図書館  gazette  1      repaired: smudge -> news, backed by oak elm ash

    Copies, longest without an audit first
    library     item     edition  last audit  owed  disputed  words
    café        gazette  1        never       -     -         cover
    fir         gazette  1        never       -     -         cover news index
    oak         gazette  1        day 0       -     -         cover news
    elm         gazette  1        day 0       -     -         cover news
    ash         gazette  1        day 0       -     -         cover news
    国会図書館  gazette  1        day 0       -     -         cover news

    """
  expect run_drill(drill, "--days 1") == CommandResult { stdout: expected }
}

test "a block that's short of votes spoils the audit, but not another block's repair" {
  drill = """
    # For fir and yew, block 0 has a strong majority but no quorum. Block 1 has both.
    {holds("oak elm ash", "gazette 1 cover news")}
    hold fir gazette 1 x news
    hold yew gazette 1 y smudge

    """
  expected = """
    Votes  20 counted, 0 for other editions, 0 repeated, 0 too late, 0 uninvited
    Polls  5 started, 3 conclusive

    History
    day  hour  library  item     block  event
    0    4     yew      gazette  1      repaired: smudge -> news, backed by oak elm ash fir

    Copies, longest without an audit first
    library  item     edition  last audit  owed  disputed  words
    fir      gazette  1        never       -     -         x news
    yew      gazette  1        never       -     -         y news
    oak      gazette  1        day 0       -     -         cover news
    elm      gazette  1        day 0       -     -         cover news
    ash      gazette  1        day 0       -     -         cover news

    """
  expect run_drill(drill, "--days 1 --quorum 4 --majority 60") == CommandResult { stdout: expected }
}

test "a majority of 100 turns a repair into a dispute" {
  drill = """
    {holds("oak elm ash fir", "gazette 1 cover news")}
    hold yew gazette 1 cover smudge

    """
  expected = """
    Votes  20 counted, 0 for other editions, 0 repeated, 0 too late, 0 uninvited
    Polls  5 started, 5 conclusive

    History
    day  hour  library  item     block  event
    0    2     yew      gazette  1      disputed: yew / oak elm ash fir

    Copies, longest without an audit first
    library  item     edition  last audit  owed  disputed  words
    oak      gazette  1        day 0       -     -         cover news
    elm      gazette  1        day 0       -     -         cover news
    ash      gazette  1        day 0       -     -         cover news
    fir      gazette  1        day 0       -     -         cover news
    yew      gazette  1        day 0       -     1         cover smudge

    """
  expect run_drill(drill, "--days 1 --majority 100") == CommandResult { stdout: expected }
}
