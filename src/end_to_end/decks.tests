// Decks of a size and a range of moves.
import server/scenarios { read_file, run_command }
import ../main { with_tool }
import ./helpers { expect_printed, refusal, saved_deck }

test "saves a deck four cards to a page, with the list's numbers" with scenarios {
  with_tool(() => {
    name = "coins-4-seed-1-deck-7-moves-3-8"
    printed = """
      1. Boot to Line in 3 moves
      2. Diamond to Hockey stick in 3 moves
      3. Diamond to Zigzag in 3 moves
      4. Propeller to Hockey stick in 3 moves
      5. Propeller to Zigzag in 3 moves
      6. Diamond to Line in 4 moves
      7. Propeller to Line in 4 moves
      {saved_deck(name, pages: 2)}
      """
    expect_printed("4 1 --deck 7", printed)
    expect_printed("4 1 --deck 7 --out new/folder", printed)
    for (file, kind) in [("cards", "Puzzle"), ("answers", "Answer")] {
      page = read_file("{name}-{file}-02.svg") else panic("no second page")
      expect page.count("class='card'") == 3 and every n in 5..=7 { page.contains(">{kind} {n}<") }
      expect read_file("new/folder/{name}-{file}-02.svg") == page
    }
  })
}

test "a seed always makes the same deck" with scenarios {
  with_tool(() => {
    printed = """
      1. Ring to Wishbone in 3 moves
      2. Slingshot to Canoe in 3 moves
      3. Wishbone to Slingshot in 4 moves
      4. Raft to Stairs in 5 moves
      5. Butterfly to Lightning in 6 moves
      6. Triangle to Line in 7 moves
      {saved_deck("coins-6-seed-3-deck-6-moves-3-8", pages: 2)}
      """
    expect_printed("6 3 --deck 6", printed)
  })
}

test "keeps a deck to a range of moves" with scenarios {
  with_tool(() => {
    printed = """
      1. Butterfly to Lightning in 6 moves
      2. Raft to Line in 6 moves
      3. Ring to Lightning in 6 moves
      4. Spinning top to Line in 6 moves
      5. Triangle to Lightning in 6 moves
      6. Triangle to Stairs in 6 moves
      7. Wishbone to Line in 6 moves
      8. Butterfly to Line in 7 moves
      9. Ring to Line in 7 moves
      10. Triangle to Line in 7 moves
      {saved_deck("coins-6-seed-3-deck-10-moves-6-8", pages: 3)}
      """
    expect_printed("6 3 --deck 10 --moves 6-8", printed)
  })
}

test "an option makes a deck even if it has its default value" with scenarios {
  with_tool(() => {
    ran = run_command("5 1 --deck 4")
    expect ran.stdout.ends_with(" and coins-5-seed-1-deck-4-moves-3-8-answers-01.svg\n")
    expect run_command("5 1 --moves 3-8") == ran
  })
}

test "a short deck says so, and is named for the puzzles that it has" with scenarios {
  with_tool(() => {
    printed = """
      1. Diamond to Line in 4 moves
      2. Propeller to Line in 4 moves
      Found only 2 of 4
      {saved_deck("coins-4-seed-1-deck-2-moves-4-4")}
      """
    expect_printed("4 1 --moves 4", printed)
    expect run_command("4 1 --deck 200").stdout.contains("moves\nFound only 7 of 200\nSaved ")
  })
}

test "says so when no puzzles fit, and saves nothing" with scenarios {
  with_tool(() => {
    expect refusal("4 1 --moves 5-8 --out new", 1) == "coins: no puzzles fit\n"
  })
}
