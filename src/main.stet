import cli
import io
import ./simulation/report
import ./simulation/scenario { Count, Scenario }
import ./simulation/world

// Simulates libraries that audit each other's copies for silent damage, and reports the results.
data Options {
  scenario: Scenario,
  rows: Count = 10,  // how many lines of each list to print
}

Options is cli.Cli

fn main() -> u8 {
  // The scenario that's run is the one that the user asked for.
  claim before world.run(scenario) {
    any cli.read<Options> returned given { identical(given.scenario, scenario) }
  }

  options = cli.read<Options>("audit") catch e { return cli.report(e) }
  text = report.report(world.run(options.scenario), options.rows)
  io.write_stdout(text) catch e { return io.report(1, "audit: the report was lost: {e}") }
  0
}
