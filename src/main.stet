import cli
import io
import ./drill/debrief
import ./drill/plans
import ./drill/rehearsal { Settings }
import ./simulation/report
import ./simulation/scenario { Count, Scenario }
import ./simulation/world

// Simulates libraries that audit each other's copies for silent damage, and reports the results.
// `audit drill FILE` runs a scenario that you write yourself: see `audit drill --help`.
data Options {
  scenario: Scenario,
  rows: Count = 10,  // how many lines of each list to print
}

Options is cli.Cli

type Command =
  | drill(file: cli.File, Settings)  // run the holdings, outages and rulings written in FILE

Command is cli.Cli

// Command can't be a field of Options, since a subcommand may not reuse a name such as --days.
fn main() -> u8 {
  // The scenario that's run is the one that the user asked for.
  claim before world.run(scenario) {
    any cli.parse<Options> returned given { identical(given.scenario, scenario) }
  }

  if Env.args().first() is some(word) and word == "drill" { run_written() } else { run_drawn() }
}

fn run_drawn() -> u8 {
  // The limits allow cli.read for only one type, which has to be the one that names a file.
  words = Env.args().map(word => word[..])
  options = cli.parse<Options>("audit", words) catch e { return cli.report(e) }
  print_report(report.report(world.run(options.scenario), options.rows))
}

fn run_written() -> u8 {
  // A drill with a mistake, or one that can't be read, prints only the error.
  claim if plans.parse failed _ or io.read_text failed _ {
    result == 2 and io.write_stdout never called and io.report.calls.size == 1
  }

  claim never uses Stdout except [cli.read, cli.report, io.write_stdout]

  // The drill that's run is the one that was parsed, with the settings that the user asked for.
  claim before rehearsal.run(chosen_plan, chosen_settings) {
    (any plans.parse returned parsed { identical(parsed, chosen_plan) })
      and any cli.read<Command> returned given {
        given is :drill(_, asked) and asked == chosen_settings
      }
  }

  :drill(file, settings) = cli.read<Command>("audit") catch e { return cli.report(e) }
  text = io.read_text(file.path()) catch e { return io.report(2, "audit: {e}") }
  plan = plans.parse(text) catch mistake { return io.report(2, "audit: {mistake}") }
  print_report(debrief.report(plan, rehearsal.run(plan, settings)))
}

fn print_report(text: Str) -> u8 {
  io.write_stdout(text) catch e { return io.report(1, "audit: the report was lost: {e}") }
  0
}
