// What the end-to-end tests share. They spell out lists and file names for themselves, and use none
// of the program's code for that, so that a slip there can't change both.
import io
import server/scenarios { CommandResult, run_command }

// The "Saved" line of a sheet with a name such as "coins-4-seed-1".
pub fn saved_sheet(name: Str) -> Text { "Saved {name}-cards.svg and {name}-answers.svg" }

// The "Saved" lines of a deck with a name such as "coins-4-seed-1-deck-7-moves-3-8".
pub fn saved_deck(name: Str, pages: Int = 1) -> Text {
  List
    .filled_by(pages, i => "Saved {name}-cards-0{i + 1}.svg and {name}-answers-0{i + 1}.svg")
    .join("\n")
}

// The titles in a printed list, in its order.
pub fn listed_titles(printed: Str) -> List<Text> {
  printed.lines().filter_map(line => line.cut_text(". ").1).map(rest => "{rest.cut_text(" in ").0}")
}

// The run succeeds, and prints just these lines.
pub fn expect_printed(arguments: Str, lines: Str) {
  expect run_command(arguments) == CommandResult { stdout: "{lines}\n" }
}

// Returns the message of a run that has to fail, list nothing and add nothing to the working
// folder.
pub fn refusal(arguments: Str, exit_code: u8) -> Text {
  before = io.list_names(".")
  ran = run_command(arguments)
  expect ran.exit_code == exit_code and ran.stdout == "" and ran.stderr != ""
  expect io.list_names(".") == before
  ran.stderr
}

// The run is refused with a message that begins so, and doesn't even make its output folder.
pub fn expect_refusal(arguments: Str, exit_code: u8, message: Str) {
  expect refusal("{arguments} --out new", exit_code).starts_with("coins: {message}")
}
