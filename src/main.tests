// These tests run the real main on a simulated machine.
import sim
import tasks
import server/scenarios { CommandResult, read_file, remove_file, run_command, write_file }
import ./end_to_end/helpers { expect_refusal, listed_titles, refusal }

pub fn with_tool(scene: fn()) { scenarios.run(main, autostart: false, scene) }

test "refuses a wrong count or seed" with scenarios {
  with_tool(() => {
    for arguments in ["", "6", "3 1", "11 1", "six 1", "6 1.5", "6 9223372036854775808"] {
      _ = refusal(arguments, 2)
    }
  })
}

test "refuses a wrong size or range, and saves nothing" with scenarios {
  with_tool(() => {
    for options in [
      "--deck 0",
      "--deck 201",
      "--deck -1",
      "--deck x",
      "--deck",
      "--deck 8 --moves 6-4",
      "--moves 2-5",
      "--moves 9",
      "--moves 5-",
    ] {
      _ = refusal("6 1 {options}", 2)
    }
  })
}

test "lists nothing if the last page can't be saved" with scenarios {
  with_tool(() => {
    last = "coins-4-seed-1-deck-7-moves-3-8-answers-02.svg"
    expect run_command("4 1 --deck 7").exit_code == 0
    remove_file(last)
    scenarios.main_host().edit_disk(disk => disk.free_bytes = 0)
    expect refusal("4 1 --deck 7", 1).contains(last)
  })
}

test "a folder with a page's name moves the deck on" with scenarios {
  with_tool(() => {
    io.make_folders("coins-4-seed-1-deck-7-moves-3-8-answers-02.svg")
    expect run_command("4 1 --deck 7").stdout.count("-set-2-") == 4
  })
}

test "leaves out the puzzles that are done" with scenarios {
  with_tool(() => {
    list = """
      1. Arrow to Hat in 3 moves
      2. Boat to Hat in 3 moves
      3. Bowl to Crescent in 3 moves
      4. Bowl to Slingshot in 3 moves
      5. Bowl to Stairs in 3 moves
      6. Crescent to Bowl in 3 moves
      7. Crescent to Slingshot in 3 moves
      8. Hourglass to Hat in 3 moves
      9. Roof to Hat in 3 moves
      10. Slingshot to Bowl in 3 moves
      11. Slingshot to Crescent in 3 moves
      12. Slingshot to Stairs in 3 moves
      13. Stairs to Bowl in 3 moves
      14. Stairs to Slingshot in 3 moves
      15. Arrow to Crescent in 4 moves
      16. Arrow to Horseshoe in 4 moves
      17. Arrow to Slingshot in 4 moves
      18. Arrow to Stairs in 4 moves
      19. Boat to Crescent in 4 moves
      20. Boat to Slingshot in 4 moves
      21. Boat to Stairs in 4 moves
      22. Crescent to Line in 4 moves
      23. Hat to Crescent in 4 moves
      24. Hat to Stairs in 4 moves
      25. Hourglass to Crescent in 4 moves
      26. Hourglass to Horseshoe in 4 moves
      27. Hourglass to Slingshot in 4 moves
      28. Hourglass to Stairs in 4 moves
      29. Line to Crescent in 4 moves
      30. Roof to Crescent in 4 moves
      31. Roof to Slingshot in 4 moves
      32. Slingshot to Line in 4 moves
      33. Boat to Line in 5 moves
      34. Horseshoe to Line in 5 moves
      35. Hourglass to Line in 5 moves

      """
    name = "coins-5-seed-8-deck-3-moves-3-8"
    stdout = """
      1. Roof to Horseshoe in 3 moves
      2. Hat to Line in 4 moves
      3. Arrow to Line in 5 moves
      Saved {name}-cards-01.svg and {name}-answers-01.svg

      """
    write_file("done.txt", list)
    expect run_command("5 8 --deck 3 --done done.txt") == CommandResult { stdout }
    expect read_file("done.txt") == list
  })
}

test "reads a done file with other counts, other lines and Windows line endings" with scenarios {
  with_tool(() => {
    write_file(
      "done.txt",
      """
        Our list
        1. Propeller to Hockey stick in 3 moves
        2. Boot to Line in 3 moves
        3. Propeller to Zigzag in 3 moves
          4. Diamond to Line in 4 moves\r
        Saved coins-4-seed-1-cards.svg and coins-4-seed-1-answers.svg\r

        1. Propeller to Line in 7 moves
        Found only 1 of 4
        Saved coins-7-seed-2-deck-1-moves-7-7-cards-01.svg and coins-7-seed-2-deck-1-moves-7-7-answers-01.svg
        1. Teapot to Line in 4 moves

        """,
    )
    name = "coins-4-seed-2-deck-1-moves-4-4"
    stdout = """
      1. Propeller to Line in 4 moves
      Found only 1 of 4
      Saved {name}-cards-01.svg and {name}-answers-01.svg

      """
    expect run_command("4 2 --moves 4 --done done.txt") == CommandResult { stdout }
  })
}

test "appending each run to the done file gives every puzzle once, and then none" with scenarios {
  with_tool(() => {
    var printed = run_command("4 1").stdout
    for expected in ["-deck-2-", "Found only 1 of 2"] {
      write_file("done.txt", printed)
      ran = run_command("4 1 --deck 2 --done done.txt")
      expect ran.exit_code == 0 and ran.stdout.contains(expected)
      printed += ran.stdout
    }

    listed = listed_titles(printed)
    expect listed.size == 7 and Set.of(listed).size == 7

    write_file("done.txt", printed)
    expect refusal("4 1 --done done.txt", 1) == "coins: no puzzles fit\n"
  })
}

test "names a done file that can't be read, and saves nothing" with scenarios {
  with_tool(() => {
    io.make_folders("folder")
    for file in ["missing.txt", "folder"] {
      expect refusal("5 1 --done {file} --out new", 1).contains(file)
    }
  })
}

test "won't save a page over the done file" with scenarios {
  with_tool(() => {
    file = "coins-4-seed-1-deck-4-moves-3-8-answers-01.svg"
    write_file(file, "Our list")
    ran = run_command("4 1 --done ./{file}")
    expect ran.exit_code == 0 and ran.stdout.ends_with("-set-2-answers-01.svg\n")
    expect read_file(file) == "Our list"
  })
}

test "the help shows how to name a puzzle" with scenarios {
  with_tool(() => {
    help = run_command("--help").stdout
    expect help.contains("--with TITLE") and help.contains(`"START to GOAL"`)
  })
}

test "a second deck takes other names, and repeating it makes no copy" with scenarios {
  with_tool(() => {
    name = "coins-4-seed-1-deck-1-moves-3-8"
    first = "1. Boot to Line in 3 moves\nSaved {name}-cards-01.svg and {name}-answers-01.svg\n"
    expect run_command("4 1 --deck 1 --with 'Boot to Line'") == CommandResult { stdout: first }
    card = read_file("{name}-cards-01.svg")

    stdout = """
      1. Diamond to Line in 4 moves
      Saved {name}-set-2-cards-01.svg and {name}-set-2-answers-01.svg

      """
    for _ in 0..2 {
      expect run_command("4 1 --deck 1 --with 'Diamond to Line'") == CommandResult { stdout }
    }

    expect read_file("{name}-cards-01.svg") == card
    expect io.list_names(".").count(file => file.starts_with(name)) == 4
  })
}

test "any one file that differs, even a done file, moves the whole deck on" with scenarios {
  with_tool(() => {
    name = "coins-4-seed-1-deck-7-moves-3-8"
    (older, done_file) = ("{name}-answers-02.svg", "{name}-set-2-cards-01.svg")
    write_file(older, "an older page\n")
    write_file(done_file, "nothing yet\n")
    stdout = """
      1. Boot to Line in 3 moves
      2. Diamond to Hockey stick in 3 moves
      3. Diamond to Zigzag in 3 moves
      4. Propeller to Hockey stick in 3 moves
      5. Propeller to Zigzag in 3 moves
      6. Diamond to Line in 4 moves
      7. Propeller to Line in 4 moves
      Saved {name}-set-3-cards-01.svg and {name}-set-3-answers-01.svg
      Saved {name}-set-3-cards-02.svg and {name}-set-3-answers-02.svg

      """
    expect run_command("4 1 --deck 7 --done {done_file}") == CommandResult { stdout }
    expect read_file(older) == "an older page\n" and read_file(done_file) == "nothing yet\n"
    expect io.list_names(".").count(file => file.starts_with(name)) == 2 + 4
  })
}

const boot = "4 1 --deck 1 --with 'Boot to Line'"
const diamond = "4 1 --deck 1 --with 'Diamond to Line'"

test "a page that was retouched but kept its size is a different file" with scenarios {
  with_tool(() => {
    file = "coins-4-seed-1-deck-1-moves-3-8-answers-01.svg"
    expect run_command(boot).exit_code == 0
    retouched = (read_file(file) else panic("no page")).replace("white", "ivory")
    write_file(file, retouched)
    expect run_command(boot).stdout.count("-set-2-") == 2 and read_file(file) == retouched
  })
}

test "decks are kept apart on a disk with no links, and no way to sync a folder" with scenarios {
  with_tool(() => {
    scenarios.main_host().edit_disk(disk => {
      disk.supports_links = false
      disk.supports_new_renames = false
      disk.can_sync_folders = false
    })

    expect run_command(boot).exit_code == 0
    expect run_command(diamond).stdout.count("-set-2-") == 2
  })
}

test "two runs at once leave what they would have one after the other" with scenarios {
  with_tool(() => scenarios.check_concurrent(boot, diamond))
}

test "a run that's stopped doesn't leave its card beside an earlier answer" with scenarios {
  with_tool(() => {
    expect run_command(boot).exit_code == 0
    operation = each(1..=40)
    (_, stopped) = sim.pause_at_file_operation(operation, 1m, () => run_command(diamond), sim.kill)
    if operation == 40 { expect stopped is none }  // So no operation was left out.

    for kind in ["cards", "answers"] {
      page = read_file("coins-4-seed-1-deck-1-moves-3-8-{kind}-01.svg") else panic("no page")
      expect page.contains(">Boot to Line<")
    }
  })
}

// Three decks of five that want the same names. The first two have the same first page, and the
// last two have the same second page, so no one page tells them apart.
table Rival | done: Str {
  first     | "1. Propeller to Zigzag\n2. Propeller to Line"
  second    | "1. Propeller to Zigzag\n2. Diamond to Line"
  third     | "1. Boot to Line\n2. Diamond to Line"
}

fn Rival.command(self, folder: Str = "decks") -> Text {
  "4 1 --deck 5 --done {@name}.txt --out {folder}"
}

fn Rival.run(self) -> CommandResult { run_command(@command()) }

// Runs the scene with each rival's files as they are in a folder of its own, in `set_names` order.
fn with_rivals(scene: fn([List<Text>])) {
  with_tool(() => {
    io.make_folders("decks")
    scene(Rival.all.map(rival => {
      write_file("{rival.name}.txt", rival.done)
      expect run_command(rival.command(rival.name)).exit_code == 0
      set_names(1).map(name => read_file("{rival.name}/{name}") else panic("no page"))
    }))

    for rival in Rival.all { expect read_file("{rival.name}.txt") == rival.done }
  })
}

fn set_names(set: Int) -> List<Text> {
  stem = "coins-4-seed-1-deck-5-moves-3-8" + if set == 1 { "" } else { "-set-{set}" }
  ["cards-01", "answers-01", "cards-02", "answers-02"].map(file => "{stem}-{file}.svg")
}

// The files that a run's "Saved" lines name.
fn saved_names(ran: CommandResult) -> List<Text> {
  expect ran.exit_code == 0 and ran.stderr == ""
  ran.stdout.words().filter(word => word.ends_with(".svg")).map(word => "{word}")
}

// What's in the rivals' shared folder, apart from any hidden file that a killed save has left.
fn shared_folder() -> Map<Text, Text> {
  names = io.list_names("decks").filter(name => not name.starts_with("."))
  Map.of(names, name => (name, read_file("decks/{name}") else panic("it was listed")))
}

// Whether each of a set's files is missing or is this deck's.
fn has_room(folder: Map<Text, Text>, set: Int, files: [Text]) -> Bool {
  every i, name in set_names(set) { not folder.has(name) or folder[name] == files[i] }
}

fn expect_whole(ran: CommandResult, files: [Text]) {
  expect saved_names(ran).filter_map(name => read_file("decks/{name}")) == files
}

data Slot { set: Int, file: Int } where 1 <= set <= 3 and 0 <= file < 4
type Step = make(Rival) | lose(Slot) | empty(Slot) | retouch(Slot, Rival)
type Steps = List<Step> where it.size <= 10

test "each deck takes the first set with room, and nothing else changes" (steps: Steps)
    with scenarios {
  set_time_limit(120s)
  with_rivals(pages => {
    var model = Map<Text, Text>()
    for step in steps + Rival.all.map(rival => Step.make(rival)) {
      match step {
        :make(rival) => {
          var set = 1
          while not has_room(model, set, pages[Int(rival)]) { set += 1 }
          for i, name in set_names(set) { model[name] = pages[Int(rival)][i] }
          expect saved_names(rival.run()) == set_names(set)
        }
        :lose(slot) => {
          name = set_names(slot.set)[slot.file]
          if model.swap_remove(name) is not none { remove_file("decks/{name}") }
        }
        :empty(slot) => {
          name = set_names(slot.set)[slot.file]
          model[name] = ""
          write_file("decks/{name}", "")
        }
        :retouch(slot, rival) => {
          name = set_names(slot.set)[slot.file]
          model[name] = pages[Int(rival)][slot.file].replace("white", "ivory")  // The same size.
          write_file("decks/{name}", model[name])
        }
      }

      expect shared_folder() == model
    }
  })
}

test "overlapping runs all succeed, with one whole set for each deck" with scenarios {
  set_time_limit(120s)
  with_rivals(pages => {
    rivals = [Rival.first, :second, :third, :second]
    results = simulate(only: [], () => tasks.map_index(rivals.size, i => rivals[i].run()))
    for i, ran in results { expect_whole(ran, pages[Int(rivals[i])]) }
    expect shared_folder().size == 3 * 4
  })
}

test "two decks with the same first page don't share a set, wherever they overlap" with scenarios {
  set_time_limit(120s)
  with_rivals(_ => scenarios.check_concurrent(Rival.first.command(), Rival.second.command()))
}

test "whatever stops a run, no set mixes two decks, and running it again fills it in"
    with scenarios {
  set_time_limit(120s)
  with_rivals(pages => {
    earlier = Rival.first.run()
    rivals = [Rival.second, :third]
    results = simulate(() => tasks.map_index(rivals.size, i => rivals[i].run()))
    for i, ran in results {
      if ran.exit_code == 0 { expect_whole(ran, pages[Int(rivals[i])]) }
    }

    expect_whole(earlier, pages[0])
    for set in 1..=3 {
      expect pages.any(files => has_room(shared_folder(), set, files))
    }

    for rival in rivals.reversed() { expect_whole(rival.run(), pages[Int(rival)]) }
    expect shared_folder().size == 3 * 4
  })
}

const other_list = """
  1. Ring to Line in 7 moves
  Saved coins-6-seed-1-deck-1-moves-3-8-cards-01.svg and coins-6-seed-1-deck-1-moves-3-8-answers-01.svg
  1. Propeller to Zigzag in 3 moves
  2. Propeller to Line in 4 moves
  Saved coins-4-seed-1-deck-2-moves-3-8-cards-01.svg and coins-4-seed-1-deck-2-moves-3-8-answers-01.svg

  """

test "two done files both count, and neither claims the other's lines" with scenarios {
  with_tool(() => {
    write_file(
      "a.txt",
      """
        1. Diamond to Zigzag in 3 moves
        2. Propeller to Hockey stick in 3 moves
        3. Diamond to Line in 4 moves
        """,
    )
    write_file("b.txt", other_list)
    name = "coins-4-seed-1-deck-2-moves-3-8"
    stdout = """
      1. Boot to Line in 3 moves
      2. Diamond to Hockey stick in 3 moves
      Found only 2 of 3
      Saved {name}-cards-01.svg and {name}-answers-01.svg

      """
    expect run_command("4 1 --deck 3 --done a.txt --done b.txt") == CommandResult { stdout }
    expect run_command("4 1 --deck 3 --done b.txt --done a.txt") == CommandResult { stdout }
  })
}

test "names whichever of the done files can't be read" with scenarios {
  with_tool(() => {
    write_file("b.txt", other_list)
    expect_refusal("4 1 --done missing.txt --done b.txt", 1, `"missing.txt"`)
    expect_refusal("4 1 --done b.txt --done missing.txt", 1, `"missing.txt"`)
  })
}

const four_coin_titles: List<Text> = [
  "Boot to Line",
  "Diamond to Hockey stick",
  "Diamond to Zigzag",
  "Propeller to Hockey stick",
  "Propeller to Zigzag",
  "Diamond to Line",
  "Propeller to Line",
]

type TitleIndex = Int where 0 <= it < 7
type DoneLine = listed(TitleIndex) | saved_four | saved_six
type DoneFile = List<DoneLine> where it.size <= 6
type DoneFiles = List<DoneFile> where it.size <= 4

fn DoneLine.printed(self) -> Text {
  match self {
    :listed(index) => "1. {four_coin_titles[index]} in 3 moves"
    :saved_four => "Saved coins-4-seed-1-cards.svg and coins-4-seed-1-answers.svg"
    :saved_six => "Saved coins-6-seed-1-cards.svg and coins-6-seed-1-answers.svg"
  }
}

fn lists_for_four(file: [DoneLine], index: TitleIndex) -> Bool {
  any i, line in file {
    line == :listed(index) and file[i..].first_where(next => next is not :listed(_)) != :saved_six
  }
}

test "a full deck has just the puzzles that none of its done files lists" (files: DoneFiles)
    with scenarios {
  with_tool(() => {
    var arguments = "4 1 --deck 7", left = List<Text>()
    for i, file in files {
      write_file("{i}.txt", file.map(line => line.printed()).join("\n"))
      arguments += " --done {i}.txt"
    }

    for index in 0..7 {
      if not files.any(file => lists_for_four(file, index)) { left.push(four_coin_titles[index]) }
    }

    ran = run_command(arguments)
    expect ran.exit_code == if left.is_empty() { 1 } else { 0 }
    expect listed_titles(ran.stdout) == left
  })
}

test "a list in UTF-16 is refused" with scenarios {
  with_tool(() => {
    name = "coins-4-seed-1-deck-1-moves-3-8"
    list = "1. Boot to Line in 3 moves\r\nSaved {name}-cards-01.svg and {name}-answers-01.svg\r\n"
    write_file("wide.txt", list.bytes.flat_map(byte => [byte, 0]))
    expect_refusal("4 1 --done wide.txt", 1, "\"wide.txt\" has a zero byte, so save it as UTF-8\n")
  })
}

test "a list is read after a lost newline, and whatever its capitals" with scenarios {
  with_tool(() => {
    write_file(
      "done.txt",
      """
        1. Propeller to Line in 7 moves
        Saved coins-7-seed-1-deck-1-moves-3-8-cards-01.svg and coins-7-seed-1-deck-1-moves-3-8-answers-01.svg1. Diamond to Zigzag in 3 moves
        2. Diamond to Line in 4 moves
        Saved coins-4-seed-1-deck-2-moves-3-8-cards-01.svg and coins-4-seed-1-deck-2-moves-3-8-answers-01.svg
        1. boot to line
        2. PROPELLER TO HOCKEY STICK IN 3 MOVES

        """,
    )
    name = "coins-4-seed-1-deck-3-moves-3-8"
    stdout = """
      1. Diamond to Hockey stick in 3 moves
      2. Propeller to Zigzag in 3 moves
      3. Propeller to Line in 4 moves
      Found only 3 of 7
      Saved {name}-cards-01.svg and {name}-answers-01.svg

      """
    expect run_command("4 1 --deck 7 --done done.txt") == CommandResult { stdout }
  })
}

test "lists are read that were each saved with a byte order mark, and then joined" with scenarios {
  with_tool(() => {
    write_file("done.txt", "\u{feff}1. Boot to Line\r\n\u{feff}1. Diamond to Line\r\n")
    for title in ["Boot to Line", "Diamond to Line"] {
      expect_refusal("4 1 --done done.txt --with '{title}'", 1, "\"{title}\" is in the done file")
    }
  })
}

test "a done file is refused just when it has a zero byte, wherever that is" (
  before: List<u8>,
  after: List<u8>,
) with scenarios {
  with_tool(() => {
    write_file("good.txt", other_list)
    start = concat([other_list.repeat(each(0, 300)), before])  // Some take several reads.
    write_file("odd.txt", concat([start, "\0", after]))
    arguments = "4 1 --done good.txt --done odd.txt"
    expect_refusal(arguments, 1, "\"odd.txt\" has a zero byte, so save it as UTF-8\n")

    write_file("odd.txt", concat([start, after]).filter(byte => byte != 0))
    expect run_command(arguments).exit_code == 0
  })
}
