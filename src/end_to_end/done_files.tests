// Done files, which list the puzzles that a deck leaves out.
import io
import server/scenarios { read_file, run_command, write_file }
import ../main { with_tool }
import ./helpers { expect_printed, expect_refusal, listed_titles, refusal, saved_deck, saved_sheet }

// What a run of six coins and then a run of four printed.
const two_runs = """
  1. Ring to Line in 7 moves
  {saved_deck("coins-6-seed-1-deck-1-moves-3-8")}
  1. Propeller to Zigzag in 3 moves
  2. Propeller to Line in 4 moves
  {saved_deck("coins-4-seed-1-deck-2-moves-3-8")}

  """

const four_coin_titles: List<Text> = [
  "Boot to Line",
  "Diamond to Hockey stick",
  "Diamond to Zigzag",
  "Propeller to Hockey stick",
  "Propeller to Zigzag",
  "Diamond to Line",
  "Propeller to Line",
]

// Generated done files, whose lines list four-coin puzzles or say whose the lines above them are.
type TitleIndex = Int where 0 <= it < 7
type DoneLine = listed(TitleIndex) | saved_four | saved_six
type DoneFile = List<DoneLine> where it.size <= 6
type DoneFiles = List<DoneFile> where it.size <= 4

fn DoneLine.printed(self) -> Text {
  match self {
    :listed(index) => "1. {four_coin_titles[index]} in 3 moves"
    :saved_four => saved_sheet("coins-4-seed-1")
    :saved_six => saved_sheet("coins-6-seed-1")
  }
}

fn lists_for_four(file: [DoneLine], index: TitleIndex) -> Bool {
  any i, line in file {
    line == :listed(index) and file[i..].first_where(next => next is not :listed(_)) != :saved_six
  }
}

test "leaves out the puzzles that are done" with scenarios {
  with_tool(() => {
    list = """
      1. Arrow to Hat in 3 moves
      2. Boat to Hat in 3 moves
      3. Bowl to Crescent in 3 moves
      4. Bowl to Slingshot in 3 moves
      5. Bowl to Stairs in 3 moves
      6. Crescent to Bowl in 3 moves
      7. Crescent to Slingshot in 3 moves
      8. Hourglass to Hat in 3 moves
      9. Roof to Hat in 3 moves
      10. Slingshot to Bowl in 3 moves
      11. Slingshot to Crescent in 3 moves
      12. Slingshot to Stairs in 3 moves
      13. Stairs to Bowl in 3 moves
      14. Stairs to Slingshot in 3 moves
      15. Arrow to Crescent in 4 moves
      16. Arrow to Horseshoe in 4 moves
      17. Arrow to Slingshot in 4 moves
      18. Arrow to Stairs in 4 moves
      19. Boat to Crescent in 4 moves
      20. Boat to Slingshot in 4 moves
      21. Boat to Stairs in 4 moves
      22. Crescent to Line in 4 moves
      23. Hat to Crescent in 4 moves
      24. Hat to Stairs in 4 moves
      25. Hourglass to Crescent in 4 moves
      26. Hourglass to Horseshoe in 4 moves
      27. Hourglass to Slingshot in 4 moves
      28. Hourglass to Stairs in 4 moves
      29. Line to Crescent in 4 moves
      30. Roof to Crescent in 4 moves
      31. Roof to Slingshot in 4 moves
      32. Slingshot to Line in 4 moves
      33. Boat to Line in 5 moves
      34. Horseshoe to Line in 5 moves
      35. Hourglass to Line in 5 moves

      """
    printed = """
      1. Roof to Horseshoe in 3 moves
      2. Hat to Line in 4 moves
      3. Arrow to Line in 5 moves
      {saved_deck("coins-5-seed-8-deck-3-moves-3-8")}
      """
    write_file("done.txt", list)
    expect_printed("5 8 --deck 3 --done done.txt", printed)
    expect read_file("done.txt") == list
  })
}

test "appending each run to the done file gives every puzzle once, and then none" with scenarios {
  with_tool(() => {
    var printed = run_command("4 1").stdout
    for expected in ["-deck-2-", "Found only 1 of 2"] {
      write_file("done.txt", printed)
      ran = run_command("4 1 --deck 2 --done done.txt")
      expect ran.exit_code == 0 and ran.stdout.contains(expected)
      printed += ran.stdout
    }

    listed = listed_titles(printed)
    expect listed.size == 7 and Set.of(listed).size == 7

    write_file("done.txt", printed)
    expect refusal("4 1 --done done.txt", 1) == "coins: no puzzles fit\n"
  })
}

test "two done files both count, and neither claims the other's lines" with scenarios {
  with_tool(() => {
    write_file(
      "a.txt",
      """
        1. Diamond to Zigzag in 3 moves
        2. Propeller to Hockey stick in 3 moves
        3. Diamond to Line in 4 moves
        """,
    )
    write_file("b.txt", two_runs)
    printed = """
      1. Boot to Line in 3 moves
      2. Diamond to Hockey stick in 3 moves
      Found only 2 of 3
      {saved_deck("coins-4-seed-1-deck-2-moves-3-8")}
      """
    expect_printed("4 1 --deck 3 --done a.txt --done b.txt", printed)
    expect_printed("4 1 --deck 3 --done b.txt --done a.txt", printed)
  })
}

test "a full deck has just the puzzles that none of its done files lists" (files: DoneFiles)
    with scenarios {
  with_tool(() => {
    var arguments = "4 1 --deck 7", left = List<Text>()
    for i, file in files {
      write_file("{i}.txt", file.map(line => line.printed()).join("\n"))
      arguments += " --done {i}.txt"
    }

    for index in 0..7 {
      if not files.any(file => lists_for_four(file, index)) { left.push(four_coin_titles[index]) }
    }

    ran = run_command(arguments)
    expect ran.exit_code == if left.is_empty() { 1 } else { 0 }
    expect listed_titles(ran.stdout) == left
  })
}

test "reads a done file with other counts, other lines and Windows line endings" with scenarios {
  with_tool(() => {
    write_file(
      "done.txt",
      """
        Our list
        1. Propeller to Hockey stick in 3 moves
        2. Boot to Line in 3 moves
        3. Propeller to Zigzag in 3 moves
          4. Diamond to Line in 4 moves\r
        {saved_sheet("coins-4-seed-1")}\r

        1. Propeller to Line in 7 moves
        Found only 1 of 4
        {saved_deck("coins-7-seed-2-deck-1-moves-7-7")}
        1. Teapot to Line in 4 moves

        """,
    )
    printed = """
      1. Propeller to Line in 4 moves
      Found only 1 of 4
      {saved_deck("coins-4-seed-2-deck-1-moves-4-4")}
      """
    expect_printed("4 2 --moves 4 --done done.txt", printed)
  })
}

test "a list is read after a lost newline, and whatever its capitals" with scenarios {
  with_tool(() => {
    write_file(
      "done.txt",
      """
        1. Propeller to Line in 7 moves
        {saved_deck("coins-7-seed-1-deck-1-moves-3-8")}1. Diamond to Zigzag in 3 moves
        2. Diamond to Line in 4 moves
        {saved_deck("coins-4-seed-1-deck-2-moves-3-8")}
        1. boot to line
        2. PROPELLER TO HOCKEY STICK IN 3 MOVES

        """,
    )
    printed = """
      1. Diamond to Hockey stick in 3 moves
      2. Propeller to Zigzag in 3 moves
      3. Propeller to Line in 4 moves
      Found only 3 of 7
      {saved_deck("coins-4-seed-1-deck-3-moves-3-8")}
      """
    expect_printed("4 1 --deck 7 --done done.txt", printed)
  })
}

test "lists are read that were each saved with a byte order mark, and then joined" with scenarios {
  with_tool(() => {
    write_file("done.txt", "\u{feff}1. Boot to Line\r\n\u{feff}1. Diamond to Line\r\n")
    for title in ["Boot to Line", "Diamond to Line"] {
      expect_refusal("4 1 --done done.txt --with '{title}'", 1, "\"{title}\" is in the done file")
    }
  })
}

test "a numbered line may have a note, and a Saved line needs its capital" with scenarios {
  with_tool(() => {
    write_file(
      "done.txt",
      """
        \u{feff}1. Diamond to Hockey stick in 9 moves, done in the car\r
        \u{feff}2. propeller to zigzag
        {saved_sheet("coins-6-seed-1").lower_ascii()}

        """,
    )
    printed = """
      1. Boot to Line in 3 moves
      2. Diamond to Zigzag in 3 moves
      3. Propeller to Hockey stick in 3 moves
      4. Diamond to Line in 4 moves
      5. Propeller to Line in 4 moves
      Found only 5 of 7
      {saved_deck("coins-4-seed-1-deck-5-moves-3-8", pages: 2)}
      """
    expect_printed("4 1 --deck 7 --done done.txt", printed)
  })
}

test "a numbered line that has lost its newline isn't split" with scenarios {
  with_tool(() => {
    write_file("a.txt", "1. boot to line1. Diamond to Line in 4 moves\n")
    write_file("b.txt", "1. Diamond to Zigzag in 3 moves1. Propeller to Line in 4 moves\n")
    printed = """
      1. Boot to Line in 3 moves
      2. Diamond to Hockey stick in 3 moves
      3. Propeller to Hockey stick in 3 moves
      4. Propeller to Zigzag in 3 moves
      5. Diamond to Line in 4 moves
      6. Propeller to Line in 4 moves
      Found only 6 of 7
      {saved_deck("coins-4-seed-1-deck-6-moves-3-8", pages: 2)}
      """
    expect_printed("4 1 --deck 7 --done a.txt --done b.txt", printed)
  })
}

test "names a done file that can't be read, and saves nothing" with scenarios {
  with_tool(() => {
    io.make_folders("folder")
    for file in ["missing.txt", "folder"] {
      expect refusal("5 1 --done {file} --out new", 1).contains(file)
    }
  })
}

test "names whichever of the done files can't be read" with scenarios {
  with_tool(() => {
    write_file("b.txt", two_runs)
    expect_refusal("4 1 --done missing.txt --done b.txt", 1, `"missing.txt"`)
    expect_refusal("4 1 --done b.txt --done missing.txt", 1, `"missing.txt"`)
  })
}

test "a list in UTF-16 is refused" with scenarios {
  with_tool(() => {
    list = "1. Boot to Line in 3 moves\r\n{saved_deck("coins-4-seed-1-deck-1-moves-3-8")}\r\n"
    write_file("wide.txt", list.bytes.flat_map(byte => [byte, 0]))
    expect_refusal("4 1 --done wide.txt", 1, "\"wide.txt\" has a zero byte, so save it as UTF-8\n")
  })
}

test "a done file is refused just when it has a zero byte, wherever that is" (
  before: List<u8>,
  after: List<u8>,
) with scenarios {
  with_tool(() => {
    write_file("good.txt", two_runs)
    start = concat([two_runs.repeat(each(0, 300)), before])  // Some take several reads.
    write_file("odd.txt", concat([start, "\0", after]))
    arguments = "4 1 --done good.txt --done odd.txt"
    expect_refusal(arguments, 1, "\"odd.txt\" has a zero byte, so save it as UTF-8\n")

    write_file("odd.txt", concat([start, after]).filter(byte => byte != 0))
    expect run_command(arguments).exit_code == 0
  })
}
