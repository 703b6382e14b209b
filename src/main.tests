// Tests of the command line, and the helpers that run the real main on a simulated machine. The
// tests of what it reports are in end_to_end/.
import server/scenarios { CommandResult, run_command, start_command, write_file }

with scenarios

fn with_tool(scene: fn()) { scenarios.run(main, autostart: false, scene) }

// Runs one command on a new machine that has these files.
pub fn run_tool(arguments: Str, files: [(Str, [u8])] = []) -> CommandResult {
  var outcome = CommandResult {}
  with_tool(() => {
    for (name, contents) in files { write_file(name, contents) }
    outcome = run_command(arguments)
  })

  outcome
}

// How the command ends when it refuses an option or a drill.
pub fn refusal(problem: Str) -> CommandResult {
  CommandResult { exit_code: 2, stderr: "audit: {problem}\n" }
}

test "the help says that a poll's sample is only its first" {
  expect run_tool("--help").stdout.contains("how many peers a poll invites at first")
}

test "the help mentions drills, which have help of their own" {
  expect run_tool("--help").stdout.contains("drill FILE")
  expect run_tool("drill --help").stdout.contains("how long to run the drill (365 by default)")
}

test "a setting that's out of range is refused" {
  for (arguments, problem) in [
    ("--quorum 1", "--quorum: must be at least 2"),
    ("--quorum 9", "--quorum can't be more than --sample"),
    ("--majority 50", "--majority: must be from 51 to 100"),
    ("--loss 1.5", "--loss: must be from 0 to 1"),
    ("--items 0", "--items: must be from 1 to 2^56"),
    ("--sample 9223372036854775807", "--sample: must be from 1 to 2^56"),
    ("--poll-days 0", "--poll-days: must be from 1 to 3,000,000"),
  ] {
    expect run_tool(arguments) == refusal("{problem} (see --help)")
  }
}

test "a drill takes one file, and only its own options" {
  with_tool(() => {
    write_file("drill.txt", "hold oak gazette 1 news\n")
    for (arguments, problem) in [
      ("drill", "too few arguments"),
      ("drill drill.txt drill.txt", "too many arguments"),
      ("drill drill.txt --sample 8", "unknown option --sample"),
      ("drill drill.txt --rows 10", "unknown option --rows"),
      ("drill drill.txt --quorum 1", "--quorum: must be at least 2"),
      ("--seed 1 drill drill.txt", "it doesn't take any operands"),
    ] {
      outcome = run_command(arguments)
      expect outcome.exit_code == 2 and outcome.stdout == ""
      expect outcome.stderr.contains(problem)
    }
  })
}

test "a drill that can't be read, or holds nothing, is refused" {
  with_tool(() => {
    write_file("empty.txt", "# nothing yet\n")
    write_file("latin.txt", concat(["hold oak gazette 1 caf", [0xe9]]))
    for (file, problem) in [
      ("empty.txt", "the drill has no hold line"),
      ("latin.txt", `"latin.txt": it isn't UTF-8 text`),
      ("missing.txt", `"missing.txt": no such file or folder`),
    ] {
      expect run_command("drill {file}") == refusal(problem)
    }
  })
}

test "a report that can't be printed is a failure" {
  with_tool(() => {
    tool = start_command("--days 1")
    tool.close_output()
    expect tool.wait_for_exit(1s) == 1
    expect tool.stderr().starts_with("audit: the report was lost: ")
  })
}
