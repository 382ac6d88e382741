fn done_in(file: [u8], coins: CoinCount) -> List<Text> {
  var list = DoneList(coins)
  for line in file.split('\n') { list.add_line(line) }
  list.names().map(names => "{names.start}/{names.goal}").sorted()
}

test "a line belongs to the next Saved line's count, or to this run's if none follows" {
  file = """
    1. Arrow to Line in 5 moves
    Saved coins-5-seed--6-cards.svg and coins-5-seed--6-answers.svg
    1. Line to Arrow in 4 moves
    Found only 1 of 4
    Saved coins-10-seed-5-deck-1-moves-3-8-cards-01.svg and coins-10-seed-5-deck-1-moves-3-8-answers-01.svg
    Saved coins-6-seed-1-cards.svg and coins-6-seed-1-answers.svg
    1. Stairs to Line in 4 moves
    """
  expect done_in(file, 5) == ["Arrow/Line", "Stairs/Line"]
  expect done_in(file, 6) == ["Stairs/Line"]
  expect done_in(file, 10) == ["Line/Arrow"]
}

test "a numbered line counts whatever its number, its moves and the blanks around it" {
  line = each(
    "1. Spinning top to Line in 6 moves",
    "200. Spinning top to Line in 99 moves",
    " \t7. Spinning top to Line in 6 moves \r",
    "3. Spinning top to Line\r",
    "3. Spinning top to Line in 6 moves, done in the car",
  )
  expect done_in(line, 6) == ["Spinning top/Line"]
}

test "other lines and unknown names are ignored" {
  line = each(
    "",
    "1.",
    ". Ring to Line in 7 moves",
    "Ring to Line in 7 moves",
    "No 1. Ring to Line in 7 moves",
    "1. Teapot to Line in 7 moves",
    "1. Ring to Liner in 7 moves",
    "1. Ring to Spinning in 4 moves",
    "Saved for later",
    "Saved coins-",
    "Saved coins-for-later",
  )
  expect done_in("1. Raft to Canoe in 4 moves\n{line}\n", 6) == ["Raft/Canoe"]
}

test "a list may follow half of a Windows line ending and a byte order mark" {
  file = "Saved coins-5-seed-1-cards.svg and coins-5-seed-1-answers.svg\r\u{feff}1. Raft to Canoe"
  expect done_in(file, 6) == ["Raft/Canoe"]
}

test "any bytes at all may come before a list" (junk: List<u8>) {
  file = concat([junk, "\n Saved coins-7-seed-1-cards.svg\r\n1. Raft to Canoe in 4 moves"])
  expect done_in(file, 6).has("Raft/Canoe")
}

// What a run printed, and what an editor or a typist may since have done to it.
data Run { has_six: Bool, puzzles: List<Listed>, pages: Pages, ending: Ending, is_marked: Bool }
data Listed { start: Shared, goal: Shared, capitals: u32 }
type Pages = Int where 1 <= it <= 3

// Five coins and six both have shapes with these names.
table Shared | shape: Str {
  line       | "Line"
  arrow      | "Arrow"
  slingshot  | "Slingshot"
  stairs     | "Stairs"
}

table Ending | bytes: Str {
  unix       | "\n"
  windows    | "\r\n"
  half_lost  | "\r"
  lost       | ""
}

fn Run.printed(self) -> List<u8> {
  var file = List<u8>()
  if @is_marked { file.extend("\u{feff}") }
  for i, puzzle in @puzzles {
    for at, byte in "{i + 1}. {puzzle.start.shape} to {puzzle.goal.shape} in 4 moves\n".bytes {
      is_flipped = byte.is_letter() and (puzzle.capitals >> u32(at % 32)) % 2 == 1
      file.push(if is_flipped { byte ^ 0x20 } else { byte })
    }
  }

  name = "coins-{if @has_six { 6 } else { 5 }}-seed-1"
  for page in 1..=@pages {
    file.extend("Saved {name}-cards-0{page}.svg and {name}-answers-0{page}.svg{@ending.bytes}")
  }

  file
}

test "each run's puzzles are read back, whatever their capitals and however the runs are joined" (
  runs: List<Run>,
) {
  file = runs.flat_map(run => run.printed())
  for has_six in [false, true] {
    listed = runs.filter(run => run.has_six == has_six).flat_map(run => run.puzzles)
    expected = Set.of(listed.map(puzzle => "{puzzle.start.shape}/{puzzle.goal.shape}"))
    expect done_in(file, if has_six { 6 } else { 5 }) == expected.keys().sorted()
  }
}
