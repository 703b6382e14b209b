// What the command says of a drill with a mistake. drill/plans.tests tries each kind of mistake.
import server/scenarios
import /src/main { refusal }
import ./drills { holds, run_drill }

with scenarios

test "a drill with a mistake prints only the first, even if it's past the run's end" {
  drill = """
    # The gazette has no block 2.
    {holds("oak elm", "gazette 1 cover news")}

    at 0 0 damage oak gazette 1 smudge
    at 9 0 damage oak gazette 2 smudge
    at 0 24 crash elm 1

    """
  expect run_drill(drill, "--days 1")
    == refusal("line 6: the copy has no block 2, as its last is 1")
}

test "a request about a copy that isn't held is a mistake" {
  drill = """
    hold oak gazette 1 cover news
    hold elm atlas 1 north south
    at 0 9 poll oak gazette
    at 5 0 poll oak atlas

    """
  expect run_drill(drill, "--days 1")
    == refusal("line 4: no earlier line has library oak hold atlas")
}

test "a request with an extra field is a mistake" {
  drill = """
    hold oak gazette 1 cover news
    at 0 20 poll oak gazette
    at 1 20 poll oak gazette 1

    """
  expect run_drill(drill, "--days 2") == refusal("line 3: expected \"poll LIBRARY ITEM\"")
}

test "a remark at the end of a hold is a mistake, and not more words" {
  drill = """
    {holds("oak elm ash fir", "gazette 1 cover news")}
    hold yew gazette 1 cover smudge # suspect

    """
  expect run_drill(drill, "--days 1")
    == refusal("line 5: a field can't begin with #, as a comment needs a line of its own")
}

test "a lone CR is a mistake, even in a comment" {
  drill = """
    {holds("oak elm ash fir", "gazette 1 cover news")}
    # A lone CR would hide this event.\rat 0 0 damage fir gazette 1 x

    """
  expect run_drill(drill, "--days 1")
    == refusal("line 5: a line can't have a control character, apart from tabs and its LF or CRLF")
}
