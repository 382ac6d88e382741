// Puzzles that are asked for by their titles, with --with.
import io
import server/scenarios { read_file, run_command, write_file }
import ../main { with_tool }
import ./helpers { expect_printed, expect_refusal, listed_titles, saved_deck }

test "makes just the card that's named" with scenarios {
  set_time_limit(120s)
  with_tool(() => {
    printed = "1. Ring to Line in 7 moves\n{saved_deck("coins-6-seed-1-deck-1-moves-3-8")}"
    expect_printed("6 1 --deck 1 --with 'Ring to Line'", printed)
    expect_printed("6 1 --deck 1 --with 'Ring to Line' --with 'ring to line'", printed)
  })
}

test "titles alone make a deck, whatever their capitals and the blanks around them" with scenarios {
  with_tool(() => {
    printed = """
      1. Canoe to Slingshot in 3 moves
      2. Ring to Spinning top in 4 moves
      3. Spinning top to Line in 6 moves
      4. Triangle to Stairs in 6 moves
      {saved_deck("coins-6-seed-9-deck-4-moves-3-8")}
      """
    arguments = "6 9 --with 'spinning top to LINE' --with '  Ring to Spinning top '"
      + " --with 'Triangle to Stairs' --with 'canoe to slingshot'"
    expect_printed(arguments, printed)
  })
}

test "the blanks around a title may be tabs or no-break spaces" with scenarios {
  with_tool(() => {
    printed = "1. Boot to Line in 3 moves\n{saved_deck("coins-4-seed-1-deck-1-moves-3-8")}"
    expect_printed("4 1 --deck 1 --with '\tBOOT TO LINE\u{a0}'", printed)
  })
}

test "after the named puzzles come the fewest moves and the least used shapes" with scenarios {
  with_tool(() => {
    printed = """
      1. Boot to Line in 3 moves
      2. Diamond to Hockey stick in 3 moves
      3. Propeller to Zigzag in 3 moves
      {saved_deck("coins-4-seed-5-deck-3-moves-3-8")}
      """
    expect_printed(
      "4 5 --deck 3 --with 'Propeller to Zigzag' --with 'Diamond to Hockey stick'",
      printed,
    )
  })
}

test "a named puzzle joins a short deck with a range and a done file" with scenarios {
  with_tool(() => {
    write_file(
      "done.txt",
      """
        1. Boot to Line in 3 moves
        2. Propeller to Zigzag in 3 moves
        {saved_deck("coins-4-seed-1-deck-2-moves-3-3")}

        """,
    )
    printed = """
      1. Diamond to Hockey stick in 3 moves
      2. Diamond to Zigzag in 3 moves
      3. Propeller to Hockey stick in 3 moves
      Found only 3 of 6
      {saved_deck("coins-4-seed-2-deck-3-moves-3-3")}
      """
    expect_printed("4 2 --deck 6 --moves 3-3 --done done.txt --with 'Diamond to Zigzag'", printed)
  })
}

test "a deck of named puzzles has the same pages as when they're dealt by chance" with scenarios {
  with_tool(() => {
    by_chance = run_command("5 1 --deck 6 --out chance")
    listed = listed_titles(by_chance.stdout)
    options = listed.reversed().map(title => "--with '{title}'").join(" ")
    expect listed.size == 6 and run_command("5 1 --deck 6 --out named {options}") == by_chance
    for file in io.list_names("chance") {
      expect read_file("named/{file}") == read_file("chance/{file}")
    }
  })
}

test "refuses a title that isn't two shapes of this count, and shows it as typed" with scenarios {
  with_tool(() => {
    for title in [
      "Ring to Line",
      "  boot TO lion\t",
      "",
      "-Boot to Line",
      `"Boot" to L\ine`,
      "Böot ".repeat(2000),
    ] {
      expect_refusal("4 1 --with '{title}'", 2, "\"{title}\" isn't two shapes")
    }

    // A wrong command line comes before any other failure.
    expect_refusal(
      "4 1 --done missing.txt --with 'Line to Boot' --with Boot",
      2,
      `"Boot" isn't two`,
    )
  })
}

test "refuses a title with its move count, before it reads a done file" with scenarios {
  with_tool(() => {
    title = "Boot to Line in 3 moves"
    expect_refusal("4 1 --done missing.txt --with '{title}'", 2, "\"{title}\" isn't two shapes")
  })
}

test "refuses more named puzzles than the deck's size" with scenarios {
  with_tool(() => {
    two = "--with 'Boot to Line' --with 'Diamond to Line'"
    expect_refusal("4 1 --deck 1 {two}", 2, `"Diamond to Line" is one more puzzle`)

    three = "--with 'Diamond to Zigzag' --with 'Propeller to Zigzag' --with 'Propeller to Line'"
    expect_refusal("4 1 {two} {three}", 2, `"Propeller to Line" is one more puzzle`)
  })
}

test "refuses two shapes that make no puzzle" with scenarios {
  with_tool(() => {
    expect_refusal("6 1 --with 'Raft to Ring'", 1, `"Raft to Ring" isn't among the puzzles`)
    expect_refusal(
      "4 1 --with 'Boot to Line' --with ' line to LINE'",
      1,
      `" line to LINE" isn't among`,
    )
  })
}

test "refuses a named puzzle that's done or outside the range" with scenarios {
  with_tool(() => {
    write_file("done.txt", "1. Boot to Line in 3 moves\n")
    expect_refusal(
      "4 1 --done done.txt --with 'boot to line'",
      1,
      `"boot to line" is in the done file`,
    )
    expect_refusal("4 1 --moves 3 --with 'Diamond to Line'", 1, `"Diamond to Line" isn't among`)
    for moves in ["4", "5-8"] {
      expect_refusal("4 1 --moves {moves} --with 'Boot to Line'", 1, `"Boot to Line" isn't among`)
    }
  })
}

test "refuses a named puzzle that only the last of the done files lists" with scenarios {
  with_tool(() => {
    write_file("a.txt", "1. Diamond to Line in 4 moves\n")
    write_file("b.txt", "1. Boot to Line in 3 moves\n")
    arguments = "4 1 --done a.txt --done b.txt --with 'boot to line'"
    expect_refusal(arguments, 1, `"boot to line" is in the done file`)
  })
}
