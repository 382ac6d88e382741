// These tests run the real main on a simulated machine.
import server/scenarios { CommandResult, read_file, run_command }

fn with_tool(scene: fn()) {
  scenarios.run(main, autostart: false, files: [("taken", "a file")], scene)
}

test "saves four cards and their answers, and lists them" with scenarios {
  with_tool(() => {
    stdout = """
      1. Crescent to Bowl in 3 moves
      2. Hourglass to Slingshot in 4 moves
      3. Boat to Horseshoe in 4 moves
      4. Hat to Line in 4 moves
      Saved coins-5-seed-1-cards.svg and coins-5-seed-1-answers.svg

      """
    expect run_command("5 1") == CommandResult { stdout }
    saved = read_file("coins-5-seed-1-cards.svg") else panic("no cards")
    expect saved.count("class='card'") == 4 and saved.count("class='coin'") == 4 * 2 * 5
    answers = read_file("coins-5-seed-1-answers.svg") else panic("no answers")
    expect answers.count("class='slide'") == 3 + 4 + 4 + 4

    expect run_command("5 1 --out new/folder").exit_code == 0
    expect read_file("new/folder/coins-5-seed-1-cards.svg") == saved
  })
}

test "takes a negative seed" with scenarios {
  with_tool(() => {
    expect run_command("4 -7").exit_code == 0
    expect read_file("coins-4-seed--7-cards.svg") is not none
  })
}

test "refuses a wrong count or seed" with scenarios {
  with_tool(() => {
    for arguments in ["", "6", "3 1", "11 1", "six 1", "6 1.5", "6 9223372036854775808"] {
      ran = run_command(arguments)
      expect ran.exit_code == 2 and ran.stdout == "" and ran.stderr != ""
    }
  })
}

test "says so when it can't save" with scenarios {
  with_tool(() => {
    expect run_command("4 1 --out taken")
      == CommandResult { exit_code: 1, stderr: "coins: \"taken\": it isn't a folder\n" }
    expect read_file("taken") == "a file"
  })
}
