// These tests run the real main on a simulated machine.
import server/scenarios { CommandResult, read_file, run_command, write_file }

fn with_tool(scene: fn()) {
  scenarios.run(main, autostart: false, files: [("taken", "a file")], scene)
}

test "saves four cards and their answers, and lists them" with scenarios {
  with_tool(() => {
    stdout = """
      1. Crescent to Bowl in 3 moves
      2. Hourglass to Slingshot in 4 moves
      3. Boat to Horseshoe in 4 moves
      4. Hat to Line in 4 moves
      Saved coins-5-seed-1-cards.svg and coins-5-seed-1-answers.svg

      """
    expect run_command("5 1") == CommandResult { stdout }
    saved = read_file("coins-5-seed-1-cards.svg") else panic("no cards")
    expect saved.count("class='card'") == 4 and saved.count("class='coin'") == 4 * 2 * 5
    answers = read_file("coins-5-seed-1-answers.svg") else panic("no answers")
    expect answers.count("class='slide'") == 3 + 4 + 4 + 4

    expect run_command("5 1 --out new/folder").exit_code == 0
    expect read_file("new/folder/coins-5-seed-1-cards.svg") == saved
  })
}

test "takes a negative seed" with scenarios {
  with_tool(() => {
    expect run_command("4 -7").exit_code == 0
    expect read_file("coins-4-seed--7-cards.svg") is not none
  })
}

test "refuses a wrong count or seed" with scenarios {
  with_tool(() => {
    for arguments in ["", "6", "3 1", "11 1", "six 1", "6 1.5", "6 9223372036854775808"] {
      ran = run_command(arguments)
      expect ran.exit_code == 2 and ran.stdout == "" and ran.stderr != ""
    }
  })
}

test "says so when it can't save" with scenarios {
  with_tool(() => {
    expect run_command("4 1 --out taken")
      == CommandResult { exit_code: 1, stderr: "coins: \"taken\": it isn't a folder\n" }
    expect read_file("taken") == "a file"
  })
}

test "a sheet of six coins is the same as before there were decks" with scenarios {
  with_tool(() => {
    stdout = """
      1. Canoe to Slingshot in 3 moves
      2. Ring to Spinning top in 4 moves
      3. Raft to Canoe in 4 moves
      4. Arrow to Line in 5 moves
      Saved coins-6-seed-1-cards.svg and coins-6-seed-1-answers.svg

      """
    expect run_command("6 1") == CommandResult { stdout }
  })
}

test "saves a deck four cards to a page, with the list's numbers" with scenarios {
  with_tool(() => {
    name = "coins-4-seed-1-deck-7-moves-3-8"
    stdout = """
      1. Boot to Line in 3 moves
      2. Diamond to Hockey stick in 3 moves
      3. Diamond to Zigzag in 3 moves
      4. Propeller to Hockey stick in 3 moves
      5. Propeller to Zigzag in 3 moves
      6. Diamond to Line in 4 moves
      7. Propeller to Line in 4 moves
      Saved {name}-cards-01.svg and {name}-answers-01.svg
      Saved {name}-cards-02.svg and {name}-answers-02.svg

      """
    write_file("{name}-cards-02.svg", "an older page")
    expect run_command("4 1 --deck 7") == CommandResult { stdout }
    expect run_command("4 1 --deck 7 --out new/folder") == CommandResult { stdout }
    for (file, kind) in [("cards", "Puzzle"), ("answers", "Answer")] {
      page = read_file("{name}-{file}-02.svg") else panic("no second page")
      expect page.count("class='card'") == 3 and every n in 5..=7 { page.contains(">{kind} {n}<") }
      expect read_file("new/folder/{name}-{file}-02.svg") == page
    }
  })
}

test "keeps a deck to a range of moves" with scenarios {
  with_tool(() => {
    name = "coins-6-seed-3-deck-10-moves-6-8"
    stdout = """
      1. Butterfly to Lightning in 6 moves
      2. Raft to Line in 6 moves
      3. Ring to Lightning in 6 moves
      4. Spinning top to Line in 6 moves
      5. Triangle to Lightning in 6 moves
      6. Triangle to Stairs in 6 moves
      7. Wishbone to Line in 6 moves
      8. Butterfly to Line in 7 moves
      9. Ring to Line in 7 moves
      10. Triangle to Line in 7 moves
      Saved {name}-cards-01.svg and {name}-answers-01.svg
      Saved {name}-cards-02.svg and {name}-answers-02.svg
      Saved {name}-cards-03.svg and {name}-answers-03.svg

      """
    expect run_command("6 3 --deck 10 --moves 6-8") == CommandResult { stdout }
  })
}

test "a short deck says so, and is named for the puzzles that it has" with scenarios {
  with_tool(() => {
    name = "coins-4-seed-1-deck-2-moves-4-4"
    stdout = """
      1. Diamond to Line in 4 moves
      2. Propeller to Line in 4 moves
      Found only 2 of 4
      Saved {name}-cards-01.svg and {name}-answers-01.svg

      """
    expect run_command("4 1 --moves 4") == CommandResult { stdout }
    expect run_command("4 1 --deck 200").stdout.contains("moves\nFound only 7 of 200\nSaved ")
  })
}

test "an option makes a deck even if it has its default value" with scenarios {
  with_tool(() => {
    ran = run_command("5 1 --deck 4")
    expect ran.stdout.ends_with(" and coins-5-seed-1-deck-4-moves-3-8-answers-01.svg\n")
    expect run_command("5 1 --moves 3-8") == ran
  })
}

test "refuses a wrong size or range, and saves nothing" with scenarios {
  with_tool(() => {
    before = io.list_names(".")
    for options in [
      "--deck 0",
      "--deck 201",
      "--deck -1",
      "--deck x",
      "--deck",
      "--deck 8 --moves 6-4",
      "--moves 2-5",
      "--moves 9",
      "--moves 5-",
    ] {
      ran = run_command("6 1 {options}")
      expect ran.exit_code == 2 and ran.stdout == "" and ran.stderr != ""
    }

    expect io.list_names(".") == before
  })
}

test "says so when no puzzles fit, and saves nothing" with scenarios {
  with_tool(() => {
    before = io.list_names(".")
    expect run_command("4 1 --moves 5-8 --out new")
      == CommandResult { exit_code: 1, stderr: "coins: no puzzles fit\n" }
    expect io.list_names(".") == before
  })
}

test "lists nothing if the last page can't be saved" with scenarios {
  with_tool(() => {
    blocked = "coins-4-seed-1-deck-7-moves-3-8-answers-02.svg"
    io.make_folders("./{blocked}")
    ran = run_command("4 1 --deck 7")
    expect ran.exit_code == 1 and ran.stdout == "" and ran.stderr.contains(blocked)
  })
}
