// Saving a deck in a folder that has other files. rival_decks.tests has the generated cases.
import io
import sim
import server/scenarios { read_file, remove_file, run_command, write_file }
import ../main { with_tool }
import ./helpers { expect_printed, refusal, saved_deck }

// The command for a deck of just this puzzle. All such decks want the same names.
fn one_card(title: Str) -> Text { "4 1 --deck 1 --with '{title}'" }

test "a second deck takes other names, and repeating it makes no copy" with scenarios {
  with_tool(() => {
    name = "coins-4-seed-1-deck-1-moves-3-8"
    expect_printed(one_card("Boot to Line"), "1. Boot to Line in 3 moves\n{saved_deck(name)}")
    card = read_file("{name}-cards-01.svg")

    printed = """
      1. Diamond to Line in 4 moves
      {saved_deck("{name}-set-2")}
      """
    for _ in 0..2 { expect_printed(one_card("Diamond to Line"), printed) }

    expect read_file("{name}-cards-01.svg") == card
    expect io.list_names(".").count(file => file.starts_with(name)) == 4
  })
}

test "any one file that differs, even a done file, moves the whole deck on" with scenarios {
  with_tool(() => {
    name = "coins-4-seed-1-deck-7-moves-3-8"
    (older, done_file) = ("{name}-answers-02.svg", "{name}-set-2-cards-01.svg")
    write_file(older, "an older page\n")
    write_file(done_file, "nothing yet\n")
    printed = """
      1. Boot to Line in 3 moves
      2. Diamond to Hockey stick in 3 moves
      3. Diamond to Zigzag in 3 moves
      4. Propeller to Hockey stick in 3 moves
      5. Propeller to Zigzag in 3 moves
      6. Diamond to Line in 4 moves
      7. Propeller to Line in 4 moves
      {saved_deck("{name}-set-3", pages: 2)}
      """
    expect_printed("4 1 --deck 7 --done {done_file}", printed)
    expect read_file(older) == "an older page\n" and read_file(done_file) == "nothing yet\n"
    expect io.list_names(".").count(file => file.starts_with(name)) == 2 + 4
  })
}

test "a page that was retouched but kept its size is a different file" with scenarios {
  with_tool(() => {
    file = "coins-4-seed-1-deck-1-moves-3-8-answers-01.svg"
    expect run_command(one_card("Boot to Line")).exit_code == 0
    retouched = (read_file(file) else panic("no page")).replace("white", "ivory")
    write_file(file, retouched)
    expect run_command(one_card("Boot to Line")).stdout.count("-set-2-") == 2
      and read_file(file) == retouched
  })
}

test "won't save a page over the done file" with scenarios {
  with_tool(() => {
    file = "coins-4-seed-1-deck-4-moves-3-8-answers-01.svg"
    write_file(file, "Our list")
    ran = run_command("4 1 --done ./{file}")
    expect ran.exit_code == 0 and ran.stdout.ends_with("-set-2-answers-01.svg\n")
    expect read_file(file) == "Our list"
  })
}

test "a folder with a page's name moves the deck on" with scenarios {
  with_tool(() => {
    io.make_folders("coins-4-seed-1-deck-7-moves-3-8-answers-02.svg")
    expect run_command("4 1 --deck 7").stdout.count("-set-2-") == 4
  })
}

test "a folder that's passed over keeps what's in it" with scenarios {
  with_tool(() => {
    name = "coins-4-seed-1-deck-2-moves-4-4"
    write_file("{name}-answers-01.svg/keep.txt", "keep\n")
    printed = """
      1. Diamond to Line in 4 moves
      2. Propeller to Line in 4 moves
      Found only 2 of 4
      {saved_deck("{name}-set-2")}
      """
    expect_printed("4 1 --moves 4", printed)
    expect read_file("{name}-answers-01.svg/keep.txt") == "keep\n"
  })
}

test "decks are kept apart on a disk with no links, and no way to sync a folder" with scenarios {
  with_tool(() => {
    scenarios.main_host().edit_disk(disk => {
      disk.supports_links = false
      disk.supports_new_renames = false
      disk.can_sync_folders = false
    })

    expect run_command(one_card("Boot to Line")).exit_code == 0
    expect run_command(one_card("Diamond to Line")).stdout.count("-set-2-") == 2
  })
}

test "lists nothing if the last page can't be saved" with scenarios {
  with_tool(() => {
    last = "coins-4-seed-1-deck-7-moves-3-8-answers-02.svg"
    expect run_command("4 1 --deck 7").exit_code == 0
    remove_file(last)
    scenarios.main_host().edit_disk(disk => disk.free_bytes = 0)
    expect refusal("4 1 --deck 7", 1).contains(last)
  })
}

test "two runs at once leave what they would have one after the other" with scenarios {
  with_tool(() => {
    scenarios.check_concurrent(one_card("Boot to Line"), one_card("Diamond to Line"))
  })
}

test "a run that's stopped doesn't leave its card beside an earlier answer" with scenarios {
  with_tool(() => {
    expect run_command(one_card("Boot to Line")).exit_code == 0
    operation = each(1..=40)
    command = one_card("Diamond to Line")
    (_, stopped) = sim.pause_at_file_operation(operation, 1m, () => run_command(command), sim.kill)
    if operation == 40 { expect stopped is none }  // So no operation was left out.

    for kind in ["cards", "answers"] {
      page = read_file("coins-4-seed-1-deck-1-moves-3-8-{kind}-01.svg") else panic("no page")
      expect page.contains(">Boot to Line<")
    }
  })
}
