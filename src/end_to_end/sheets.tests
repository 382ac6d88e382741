// A run with none of a deck's options, which makes one page of cards and one of answers.
import server/scenarios { read_file, run_command, write_file }
import ../main { with_tool }
import ./helpers { expect_printed, refusal, saved_sheet }

test "saves four cards and their answers, and lists them" with scenarios {
  with_tool(() => {
    printed = """
      1. Crescent to Bowl in 3 moves
      2. Hourglass to Slingshot in 4 moves
      3. Boat to Horseshoe in 4 moves
      4. Hat to Line in 4 moves
      {saved_sheet("coins-5-seed-1")}
      """
    expect_printed("5 1", printed)
    saved = read_file("coins-5-seed-1-cards.svg") else panic("no cards")
    expect saved.count("class='card'") == 4 and saved.count("class='coin'") == 4 * 2 * 5
    answers = read_file("coins-5-seed-1-answers.svg") else panic("no answers")
    expect answers.count("class='slide'") == 3 + 4 + 4 + 4

    expect run_command("5 1 --out new/folder").exit_code == 0
    expect read_file("new/folder/coins-5-seed-1-cards.svg") == saved
  })
}

test "a seed always makes the same sheet" with scenarios {
  with_tool(() => {
    printed = """
      1. Canoe to Slingshot in 3 moves
      2. Ring to Spinning top in 4 moves
      3. Raft to Canoe in 4 moves
      4. Arrow to Line in 5 moves
      {saved_sheet("coins-6-seed-1")}
      """
    expect_printed("6 1", printed)
  })
}

test "takes a negative seed" with scenarios {
  with_tool(() => {
    expect run_command("4 -7").exit_code == 0
    expect read_file("coins-4-seed--7-cards.svg") is not none
  })
}

test "a sheet replaces files of the same name" with scenarios {
  with_tool(() => {
    write_file("coins-4-seed-1-cards.svg", "an older sheet")
    expect run_command("4 1").stdout.ends_with(" and coins-4-seed-1-answers.svg\n")
    expect scenarios.holds(read_file("coins-4-seed-1-cards.svg"), ">Puzzle 1<")
  })
}

test "a sheet replaces an older one in the folder that's named by -o" with scenarios {
  with_tool(() => {
    file = "new/folder/coins-4-seed--7-cards.svg"
    write_file(file, "an older sheet\n")
    printed = """
      1. Boot to Line in 3 moves
      2. Diamond to Hockey stick in 3 moves
      3. Propeller to Zigzag in 3 moves
      4. Diamond to Line in 4 moves
      {saved_sheet("coins-4-seed--7")}
      """
    expect_printed("4 -7 -o new/folder", printed)
    expect scenarios.holds(read_file(file), ">Puzzle 1<")
  })
}

test "says so when it can't save" with scenarios {
  with_tool(() => {
    write_file("taken", "a file")
    expect refusal("4 1 --out taken", 1) == "coins: \"taken\": it isn't a folder\n"
    expect read_file("taken") == "a file"
  })
}
