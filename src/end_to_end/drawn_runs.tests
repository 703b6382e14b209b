// The whole reports of runs that are drawn by chance.
import server/scenarios { CommandResult }
import /src/main { run_tool }

with scenarios

// Runs with no second editions and no faults, apart from those that the options name.
fn run_calm(options: Str) -> CommandResult {
  var arguments: Text = options
  for chance in ["--revised", "--decay", "--crash", "--loss", "--repeat", "--delay"] {
    if not options.contains(chance) { arguments.add(" {chance} 0") }
  }

  run_tool(arguments)
}

// If this run changes, so must README.md, which shows it and explains its lines.
test "the defaults give the report in README.md" {
  expected = """
    12 libraries, 20 items of 8 blocks, 365 days, seed 1

    Crashes   48 in all
    Messages  86,809 sent, 8,701 lost, 3,994 repeated, 1,655 delayed
    Votes     32,362 counted, 1,602 for other editions, 3,010 repeated, 1,655 too late, 0 uninvited
    Polls     4,322 started, 4,261 conclusive
    Blocks    142 struck by decay, 7 damaged at the end
    Repairs   136 made, 2 reversed
    Disputes  2 raised, 0 still open

    Repairs, reversed and then newest first (3 of 136)
    day  library  item  block  votes   status
    10   5        15    4      5 of 5  reversed on day 30
    10   5        15    0      4 of 5  reversed on day 30
    358  8        5     6      8 of 8  stands

    Repairs still owed, oldest first: none

    Disputes, open and then newest first (2 of 2)
    day  library  item  block  split  status
    30   5        15    0      1-1-4  closed on day 30
    30   5        15    4      1-5    closed on day 30

    Items longest without an audit (3 of 20)
    item  days  library  edition  last audit
    5     365   1        2        never
    16    365   7        2        never
    7     29    2        1        day 335

    """
  expect run_tool("--rows 3") == CommandResult { stdout: expected }
}

test "a library with no peers polls, but audits nothing" {
  expected = """
    1 library, 1 item of 8 blocks, 3 days, seed 1

    Crashes   0 in all
    Messages  0 sent, 0 lost, 0 repeated, 0 delayed
    Votes     0 counted, 0 for other editions, 0 repeated, 0 too late, 0 uninvited
    Polls     3 started, 0 conclusive
    Blocks    0 struck by decay, 0 damaged at the end
    Repairs   0 made, 0 reversed
    Disputes  0 raised, 0 still open

    Repairs, reversed and then newest first: none

    Repairs still owed, oldest first: none

    Disputes, open and then newest first: none

    Items longest without an audit (1 of 1)
    item  days  library  edition  last audit
    0     3     0        1        never

    """
  expect run_calm("--libraries 1 --items 1 --days 3") == CommandResult { stdout: expected }
}

test "a seed repeats its run, and another seed gives another" {
  first = run_tool("--days 20 --seed 5")
  expect run_tool("--days 20 --seed 5") == first
  expect run_tool("--days 20 --seed 6").stdout.replace("seed 6", "seed 5") != first.stdout
}

// Repairs, and those that are still owed

test "a repair is made though its first three backers can't be reached" {
  expected = """
    6 libraries, 2 items of 1 block, 2 days, seed 238

    Crashes   0 in all
    Messages  200 sent, 71 lost, 0 repeated, 0 delayed
    Votes     44 counted, 0 for other editions, 0 repeated, 0 too late, 0 uninvited
    Polls     12 started, 10 conclusive
    Blocks    1 struck by decay, 0 damaged at the end
    Repairs   1 made, 0 reversed
    Disputes  0 raised, 0 still open

    Repairs, reversed and then newest first (1 of 1)
    day  library  item  block  votes   status
    0    1        1     0      5 of 5  stands

    Repairs still owed, oldest first: none

    Disputes, open and then newest first: none

    Items longest without an audit (2 of 2)
    item  days  library  edition  last audit
    0     2     4        1        never
    1     1     0        1        day 0

    """
  expect run_calm("--seed 238 --libraries 6 --items 2 --blocks 1 --days 2 --decay 0.05 --loss 0.4")
    == CommandResult { stdout: expected }
}

test "a block that comes at the first query is only asked for once" {
  expected = """
    6 libraries, 1 item of 2 blocks, 3 days, seed 4

    Crashes   0 in all
    Messages  184 sent, 0 lost, 0 repeated, 0 delayed
    Votes     87 counted, 0 for other editions, 0 repeated, 0 too late, 0 uninvited
    Polls     18 started, 17 conclusive
    Blocks    2 struck by decay, 0 damaged at the end
    Repairs   2 made, 0 reversed
    Disputes  0 raised, 0 still open

    Repairs, reversed and then newest first (2 of 2)
    day  library  item  block  votes   status
    1    0        0     1      5 of 5  stands
    0    1        0     0      5 of 5  stands

    Repairs still owed, oldest first: none

    Disputes, open and then newest first: none

    Items longest without an audit (1 of 1)
    item  days  library  edition  last audit
    0     0     0        1        day 2

    """
  expect run_calm("--seed 4 --libraries 6 --items 1 --blocks 2 --days 3 --decay 0.05")
    == CommandResult { stdout: expected }
}

test "fetches that are under way at the end are listed as owed" {
  expected = """
    12 libraries, 1 item of 20 blocks, 1 day, seed 14

    Crashes   0 in all
    Messages  206 sent, 0 lost, 0 repeated, 0 delayed
    Votes     96 counted, 0 for other editions, 0 repeated, 0 too late, 0 uninvited
    Polls     12 started, 12 conclusive
    Blocks    9 struck by decay, 4 damaged at the end
    Repairs   5 made, 0 reversed
    Disputes  0 raised, 0 still open

    Repairs, reversed and then newest first (3 of 5)
    day  library  item  block  votes   status
    0    11       0     5      8 of 8  stands
    0    7        0     6      8 of 8  stands
    0    7        0     13     8 of 8  stands

    Repairs still owed, oldest first (3 of 4)
    day  library  item  block
    0    3        0     10
    0    4        0     15
    0    4        0     18

    Disputes, open and then newest first: none

    Items longest without an audit (1 of 1)
    item  days  library  edition  last audit
    0     0     9        1        day 0

    """
  expect run_calm("--seed 14 --libraries 12 --items 1 --blocks 20 --days 1 --rows 3 --decay 0.04")
    == CommandResult { stdout: expected }
}

test "a repair that a crash cut short is listed as owed" {
  expected = """
    6 libraries, 1 item of 1 block, 3 days, seed 3270

    Crashes   1 in all
    Messages  174 sent, 0 lost, 0 repeated, 0 delayed
    Votes     68 counted, 0 for other editions, 0 repeated, 0 too late, 0 uninvited
    Polls     16 started, 14 conclusive
    Blocks    1 struck by decay, 1 damaged at the end
    Repairs   0 made, 0 reversed
    Disputes  0 raised, 0 still open

    Repairs, reversed and then newest first: none

    Repairs still owed, oldest first (1 of 1)
    day  library  item  block
    0    5        0     0

    Disputes, open and then newest first: none

    Items longest without an audit (1 of 1)
    item  days  library  edition  last audit
    0     2     5        1        day 0

    """
  troubles = "--decay 0.05 --crash 0.1"
  expect run_calm("--seed 3270 --libraries 6 --items 1 --blocks 1 --days 3 {troubles}")
    == CommandResult { stdout: expected }
}

test "a repair that couldn't be fetched is still owed after later polls" {
  expected = """
    5 libraries, 1 item of 1 block, 4 days, seed 282

    Crashes   0 in all
    Messages  284 sent, 155 lost, 0 repeated, 0 delayed
    Votes     40 counted, 0 for other editions, 0 repeated, 0 too late, 0 uninvited
    Polls     20 started, 4 conclusive
    Blocks    1 struck by decay, 1 damaged at the end
    Repairs   0 made, 0 reversed
    Disputes  0 raised, 0 still open

    Repairs, reversed and then newest first: none

    Repairs still owed, oldest first (1 of 1)
    day  library  item  block
    0    4        0     0

    Disputes, open and then newest first: none

    Items longest without an audit (1 of 1)
    item  days  library  edition  last audit
    0     4     1        1        never

    """
  troubles = "--decay 0.05 --loss 0.55"
  expect run_calm("--seed 282 --libraries 5 --items 1 --blocks 1 --days 4 {troubles}")
    == CommandResult { stdout: expected }
}

// Wider polls

test "polls widen until a rare edition is audited" {
  expected = """
    30 libraries, 1 item of 1 block, 6 days, seed 1

    Crashes   0 in all
    Messages  2,931 sent, 0 lost, 0 repeated, 0 delayed
    Votes     669 counted, 757 for other editions, 0 repeated, 0 too late, 0 uninvited
    Polls     180 started, 131 conclusive
    Blocks    0 struck by decay, 0 damaged at the end
    Repairs   0 made, 0 reversed
    Disputes  0 raised, 0 still open

    Repairs, reversed and then newest first: none

    Repairs still owed, oldest first: none

    Disputes, open and then newest first: none

    Items longest without an audit (1 of 1)
    item  days  library  edition  last audit
    0     1     5        2        day 4

    """
  troubles = "--revised 1 --miscataloged 0"
  expect run_calm("--libraries 30 --items 1 --blocks 1 --days 6 --sample 4 {troubles}")
    == CommandResult { stdout: expected }
}

test "silence alone doesn't widen a poll" {
  expected = """
    10 libraries, 1 item of 1 block, 4 days, seed 1

    Crashes   0 in all
    Messages  342 sent, 342 lost, 0 repeated, 0 delayed
    Votes     0 counted, 0 for other editions, 0 repeated, 0 too late, 0 uninvited
    Polls     40 started, 0 conclusive
    Blocks    0 struck by decay, 0 damaged at the end
    Repairs   0 made, 0 reversed
    Disputes  0 raised, 0 still open

    Repairs, reversed and then newest first: none

    Repairs still owed, oldest first: none

    Disputes, open and then newest first: none

    Items longest without an audit (1 of 1)
    item  days  library  edition  last audit
    0     4     0        2        never

    """
  troubles = "--revised 1 --miscataloged 0 --loss 1 --repeat 0.05 --delay 0.02"
  expect run_calm("--libraries 10 --items 1 --blocks 1 --days 4 --sample 3 {troubles}")
    == CommandResult { stdout: expected }
}

// The curators

test "the curators don't visit after the run's last day" {
  expected = """
    5 libraries, 1 item of 8 blocks, 2 days, seed 1

    Crashes   0 in all
    Messages  79 sent, 0 lost, 0 repeated, 0 delayed
    Votes     34 counted, 0 for other editions, 0 repeated, 0 too late, 0 uninvited
    Polls     10 started, 8 conclusive
    Blocks    0 struck by decay, 0 damaged at the end
    Repairs   0 made, 0 reversed
    Disputes  10 raised, 10 still open

    Repairs, reversed and then newest first: none

    Repairs still owed, oldest first: none

    Disputes, open and then newest first (10 of 10)
    day  library  item  block  split  status
    1    3        0     0      3-2    open
    1    3        0     4      3-2    open
    0    2        0     0      3-2    open
    0    2        0     4      3-2    open
    0    0        0     0      2-3    open
    0    0        0     4      2-3    open
    0    4        0     0      3-2    open
    0    4        0     4      3-2    open
    0    1        0     0      2-3    open
    0    1        0     4      2-3    open

    Items longest without an audit (1 of 1)
    item  days  library  edition  last audit
    0     1     2        1        day 0

    """
  expect run_calm("--libraries 5 --items 1 --days 2 --curator-days 2 --revised 1 --miscataloged 1")
    == CommandResult { stdout: expected }
}

test "the curators close the disputes at the start of their day" {
  expected = """
    5 libraries, 1 item of 8 blocks, 3 days, seed 1

    Crashes   0 in all
    Messages  119 sent, 0 lost, 0 repeated, 0 delayed
    Votes     40 counted, 10 for other editions, 0 repeated, 6 too late, 0 uninvited
    Polls     15 started, 8 conclusive
    Blocks    0 struck by decay, 0 damaged at the end
    Repairs   0 made, 0 reversed
    Disputes  10 raised, 0 still open

    Repairs, reversed and then newest first: none

    Repairs still owed, oldest first: none

    Disputes, open and then newest first (10 of 10)
    day  library  item  block  split  status
    1    3        0     0      3-2    closed on day 2
    1    3        0     4      3-2    closed on day 2
    0    2        0     0      3-2    closed on day 2
    0    2        0     4      3-2    closed on day 2
    0    0        0     0      2-3    closed on day 2
    0    0        0     4      2-3    closed on day 2
    0    4        0     0      3-2    closed on day 2
    0    4        0     4      3-2    closed on day 2
    0    1        0     0      2-3    closed on day 2
    0    1        0     4      2-3    closed on day 2

    Items longest without an audit (1 of 1)
    item  days  library  edition  last audit
    0     3     0        2        never

    """
  expect run_calm("--libraries 5 --items 1 --days 3 --curator-days 2 --revised 1 --miscataloged 1")
    == CommandResult { stdout: expected }
}
