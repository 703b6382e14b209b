// These tests run the real main on a simulated machine.
import server/scenarios { CommandResult, run_command, start_command, write_file }

fn with_tool(scene: fn()) { scenarios.run(main, autostart: false, scene) }

// Runs one command on a new machine that has these files.
pub fn run_tool(arguments: Str, files: [(Str, [u8])] = []) -> CommandResult {
  var outcome = CommandResult {}
  with_tool(() => {
    for (name, contents) in files { write_file(name, contents) }
    outcome = run_command(arguments)
  })

  outcome
}

// How the command ends when it refuses an option or a drill.
pub fn refusal(problem: Str) -> CommandResult {
  CommandResult { exit_code: 2, stderr: "audit: {problem}\n" }
}

test "the help says that a poll's sample is only its first" with scenarios {
  with_tool(() => {
    expect run_command("--help").stdout.contains("how many peers a poll invites at first")
  })
}

test "a report that can't be printed is a failure" with scenarios {
  with_tool(() => {
    tool = start_command("--days 1")
    tool.close_output()
    expect tool.wait_for_exit(1s) == 1
    expect tool.stderr().starts_with("audit: the report was lost: ")
  })
}

test "a setting that's out of range is refused" with scenarios {
  with_tool(() => {
    for (arguments, problem) in [
      ("--quorum 1", "--quorum: must be at least 2"),
      ("--quorum 9", "--quorum can't be more than --sample"),
      ("--majority 50", "--majority: must be from 51 to 100"),
      ("--loss 1.5", "--loss: must be from 0 to 1"),
      ("--items 0", "--items: must be from 1 to 2^56"),
      ("--sample 9223372036854775807", "--sample: must be from 1 to 2^56"),
      ("--poll-days 0", "--poll-days: must be from 1 to 3,000,000"),
    ] {
      expect run_command(arguments) == refusal("{problem} (see --help)")
    }
  })
}

fn run_drill(text: Str, options: Str = "") -> CommandResult {
  write_file("drill.txt", text)
  run_command("drill drill.txt {options}")
}

test "a drill's damage is repaired, and an item that few hold is never audited" with scenarios {
  with_tool(() => {
    drill = """
      # Four libraries hold the gazette, and only two the atlas.
      hold oak gazette 1 cover news index
      hold elm gazette 1 cover news index
      hold ash gazette 1 cover news index
      hold yew gazette 1 cover news index
      hold elm atlas 1 north south
      hold oak atlas 1 north south

      at 1 9 damage elm gazette 1 smudge

      """
    expected = """
      Votes  32 counted, 0 for other editions, 0 repeated, 0 too late, 0 uninvited
      Polls  12 started, 10 conclusive

      History
      day  hour  library  item     block  event
      1    9     elm      gazette  1      damaged: news -> smudge
      2    4     elm      gazette  1      repaired: smudge -> news, backed by oak ash yew

      Copies, longest without an audit first
      library  item     edition  last audit  owed  disputed  words
      elm      atlas    1        never       -     -         north south
      oak      atlas    1        never       -     -         north south
      oak      gazette  1        day 2       -     -         cover news index
      elm      gazette  1        day 2       -     -         cover news index
      ash      gazette  1        day 2       -     -         cover news index
      yew      gazette  1        day 2       -     -         cover news index

      """
    expect run_drill(drill, "--days 3") == CommandResult { stdout: expected }
  })
}

// If this run changes, so must README.md, which shows it.
test "a drill reverses a repair, recatalogs the copy, and closes its dispute once" with scenarios {
  with_tool(() => {
    drill = """
      # Fir holds the second edition, cataloged as the first.
      hold oak gazette 1 cover news
      hold elm gazette 1 cover news
      hold ash gazette 1 cover news
      hold fir gazette 1 cover erratum
      hold yew gazette 2 cover erratum
      at 0 9 reverse fir gazette 1
      at 1 9 recatalog fir gazette 2
      at 1 9 close fir gazette 1
      at 1 9 close fir gazette 1

      """
    expected = """
      Votes  32 counted, 28 for other editions, 0 repeated, 0 too late, 0 uninvited
      Polls  15 started, 8 conclusive

      History
      day  hour  library  item     block  event
      0    4     fir      gazette  1      repaired: erratum -> news, backed by oak elm ash
      0    9     fir      gazette  1      reversed: news -> erratum
      0    9     fir      gazette  1      disputed: fir / oak elm ash
      1    9     fir      gazette  -      recataloged: 1 -> 2
      1    9     fir      gazette  1      closed
      1    9     fir      gazette  1      refused: line 10

      Copies, longest without an audit first
      library  item     edition  last audit  owed  disputed  words
      fir      gazette  2        never       -     -         cover erratum
      yew      gazette  2        never       -     -         cover erratum
      oak      gazette  1        day 1       -     -         cover news
      elm      gazette  1        day 1       -     -         cover news
      ash      gazette  1        day 1       -     -         cover news

      """
    expect run_drill(drill, "--days 3") == CommandResult { stdout: expected }
  })
}

test "a drill's forged block isn't taken, and an outage stops rulings but not damage"
    with scenarios {
  with_tool(() => {
    drill = """
      # Elm votes, and is damaged before it sends the block.
      hold oak gazette 1 blot smudge
      hold elm gazette 1 cover news
      hold ash gazette 1 cover news
      hold yew gazette 1 cover news
      at 0 3 damage elm gazette 0 forged
      at 1 3 crash elm 30
      at 1 4 crash elm 1
      at 1 9 recatalog elm gazette 2
      at 1 10 damage elm gazette 1 torn
      at 2 0 damage oak gazette 0 unseen

      """
    expected = """
      Votes  24 counted, 0 for other editions, 0 repeated, 0 too late, 0 uninvited
      Polls  8 started, 8 conclusive

      History
      day  hour  library  item     block  event
      0    3     elm      gazette  0      damaged: cover -> forged
      0    4     oak      gazette  1      repaired: smudge -> news, backed by elm ash yew
      0    8     oak      gazette  0      repaired: blot -> cover, backed by elm ash yew
      1    9     elm      gazette  -      refused: line 9
      1    10    elm      gazette  1      damaged: news -> torn

      Copies, longest without an audit first
      library  item     edition  last audit  owed  disputed  words
      oak      gazette  1        day 1       -     -         cover news
      elm      gazette  1        day 1       0     -         forged torn
      ash      gazette  1        day 1       -     -         cover news
      yew      gazette  1        day 1       -     -         cover news

      """
    expect run_drill(drill, "--days 2") == CommandResult { stdout: expected }
  })
}

test "a drill's disputes list their sides as the votes arrived, and one that's closed opens again"
    with scenarios {
  with_tool(() => {
    drill = """
      hold oak gazette 1 cover news
      hold elm gazette 1 cover news
      hold ash gazette 1 jacket views
      hold yew gazette 1 jacket views
      at 0 0 link ash oak 3
      at 0 0 link oak yew
      at 1 0 close elm gazette 1

      """
    expected = """
      Votes  20 counted, 0 for other editions, 0 repeated, 0 too late, 0 uninvited
      Polls  8 started, 4 conclusive

      History
      day  hour  library  item     block  event
      0    2     elm      gazette  0      disputed: elm oak / ash yew
      0    2     elm      gazette  1      disputed: elm oak / ash yew
      0    4     ash      gazette  0      disputed: ash yew / elm oak
      0    4     ash      gazette  1      disputed: ash yew / elm oak
      1    0     elm      gazette  1      closed
      2    2     elm      gazette  1      disputed: elm oak / ash yew

      Copies, longest without an audit first
      library  item     edition  last audit  owed  disputed  words
      oak      gazette  1        never       -     -         cover news
      yew      gazette  1        never       -     -         jacket views
      elm      gazette  1        day 2       -     0,1       cover news
      ash      gazette  1        day 2       -     0,1       jacket views

      """
    expect run_drill(drill, "--days 3 --poll-days 2") == CommandResult { stdout: expected }
  })
}

test "a drill's events happen by the clock, and its reversals go from the newest repair back"
    with scenarios {
  with_tool(() => {
    drill = """
      hold oak gazette 1 news
      hold elm gazette 1 news
      hold ash gazette 1 news
      at 1 9 damage oak gazette 0 torn
      at 1 9 reverse oak gazette 0
      at 1 9 reverse oak gazette 0
      at 1 9 reverse oak gazette 0
      at 1 0 damage oak gazette 0 smudge
      \tat 0 0\tdamage  oak gazette 0 blot
      at 0 3 close oak gazette 0

      """
    expected = """
      Votes  12 counted, 0 for other editions, 0 repeated, 0 too late, 0 uninvited
      Polls  6 started, 6 conclusive

      History
      day  hour  library  item     block  event
      0    0     oak      gazette  0      damaged: news -> blot
      0    3     oak      gazette  0      refused: line 10
      0    4     oak      gazette  0      repaired: blot -> news, backed by elm ash
      1    0     oak      gazette  0      damaged: news -> smudge
      1    4     oak      gazette  0      repaired: smudge -> news, backed by elm ash
      1    9     oak      gazette  0      damaged: news -> torn
      1    9     oak      gazette  0      reversed: torn -> smudge
      1    9     oak      gazette  0      disputed: oak / elm ash
      1    9     oak      gazette  0      reversed: smudge -> blot
      1    9     oak      gazette  0      refused: line 7

      Copies, longest without an audit first
      library  item     edition  last audit  owed  disputed  words
      oak      gazette  1        day 1       -     0         blot
      elm      gazette  1        day 1       -     -         news
      ash      gazette  1        day 1       -     -         news

      """
    expect run_drill(drill, "--days 2 --quorum 2 --majority 66")
      == CommandResult { stdout: expected }
  })
}

test "a drill that can't be read, or holds nothing, is refused" with scenarios {
  with_tool(() => {
    write_file("empty.txt", "# nothing yet\n")
    write_file("latin.txt", concat(["hold oak gazette 1 caf", [0xe9]]))
    for (file, problem) in [
      ("empty.txt", "the drill has no hold line"),
      ("latin.txt", `"latin.txt": it isn't UTF-8 text`),
      ("missing.txt", `"missing.txt": no such file or folder`),
    ] {
      expect run_command("drill {file}") == refusal(problem)
    }
  })
}

test "a drill takes one file, and only its own options" with scenarios {
  with_tool(() => {
    write_file("drill.txt", "hold oak gazette 1 news\n")
    for (arguments, problem) in [
      ("drill", "too few arguments"),
      ("drill drill.txt drill.txt", "too many arguments"),
      ("drill drill.txt --sample 8", "unknown option --sample"),
      ("drill drill.txt --rows 10", "unknown option --rows"),
      ("drill drill.txt --quorum 1", "--quorum: must be at least 2"),
      ("--seed 1 drill drill.txt", "it doesn't take any operands"),
    ] {
      outcome = run_command(arguments)
      expect outcome.exit_code == 2 and outcome.stdout == ""
      expect outcome.stderr.contains(problem)
    }
  })
}

test "the help mentions drills, which have help of their own" with scenarios {
  with_tool(() => {
    expect run_command("--help").stdout.contains("drill FILE")
    expect run_command("drill --help").stdout.contains("how long to run the drill (365 by default)")
  })
}
