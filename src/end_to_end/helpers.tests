// What the end-to-end tests share. They spell out lists and file names for themselves, and use none
// of the program's code for that, so that a slip there can't change both.
import io
import server/scenarios { run_command }

// The titles in a printed list, in its order.
pub fn listed_titles(printed: Str) -> List<Text> {
  printed.lines().filter_map(line => line.cut_text(". ").1).map(rest => "{rest.cut_text(" in ").0}")
}

// Returns the message of a run that has to fail, list nothing and add nothing to the working
// folder.
pub fn refusal(arguments: Str, exit_code: u8) -> Text {
  before = io.list_names(".")
  ran = run_command(arguments)
  expect ran.exit_code == exit_code and ran.stdout == "" and ran.stderr != ""
  expect io.list_names(".") == before
  ran.stderr
}

// The run is refused with a message that begins so, and doesn't even make its output folder.
pub fn expect_refusal(arguments: Str, exit_code: u8, message: Str) {
  expect refusal("{arguments} --out new", exit_code).starts_with("coins: {message}")
}
