// Helpers for the tests that write a drill and run the command on it.
import server/scenarios { CommandResult }
import /src/main { run_tool }

pub fn run_drill(text: Str, options: Str = "") -> CommandResult {
  run_tool("drill drill.txt {options}", files: [("drill.txt", text.bytes)])
}

// A `hold` line for each of the libraries, as in `holds("oak elm", "gazette 1 cover news")`.
pub fn holds(libraries: Str, held: Str) -> Text {
  libraries.words().map(library => "hold {library} {held}").join("\n")
}
