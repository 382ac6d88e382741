// These tests run the real main on a simulated machine.
import sim
import tasks
import server/scenarios { CommandResult, read_file, remove_file, run_command, write_file }
import ./end_to_end/helpers { expect_refusal, listed_titles, refusal }

pub fn with_tool(scene: fn()) { scenarios.run(main, autostart: false, scene) }

test "refuses a wrong count or seed" with scenarios {
  with_tool(() => {
    for arguments in ["", "6", "3 1", "11 1", "six 1", "6 1.5", "6 9223372036854775808"] {
      _ = refusal(arguments, 2)
    }
  })
}

test "refuses a wrong size or range, and saves nothing" with scenarios {
  with_tool(() => {
    for options in [
      "--deck 0",
      "--deck 201",
      "--deck -1",
      "--deck x",
      "--deck",
      "--deck 8 --moves 6-4",
      "--moves 2-5",
      "--moves 9",
      "--moves 5-",
    ] {
      _ = refusal("6 1 {options}", 2)
    }
  })
}

test "lists nothing if the last page can't be saved" with scenarios {
  with_tool(() => {
    last = "coins-4-seed-1-deck-7-moves-3-8-answers-02.svg"
    expect run_command("4 1 --deck 7").exit_code == 0
    remove_file(last)
    scenarios.main_host().edit_disk(disk => disk.free_bytes = 0)
    expect refusal("4 1 --deck 7", 1).contains(last)
  })
}

test "a folder with a page's name moves the deck on" with scenarios {
  with_tool(() => {
    io.make_folders("coins-4-seed-1-deck-7-moves-3-8-answers-02.svg")
    expect run_command("4 1 --deck 7").stdout.count("-set-2-") == 4
  })
}

test "won't save a page over the done file" with scenarios {
  with_tool(() => {
    file = "coins-4-seed-1-deck-4-moves-3-8-answers-01.svg"
    write_file(file, "Our list")
    ran = run_command("4 1 --done ./{file}")
    expect ran.exit_code == 0 and ran.stdout.ends_with("-set-2-answers-01.svg\n")
    expect read_file(file) == "Our list"
  })
}

test "the help shows how to name a puzzle" with scenarios {
  with_tool(() => {
    help = run_command("--help").stdout
    expect help.contains("--with TITLE") and help.contains(`"START to GOAL"`)
  })
}

test "a second deck takes other names, and repeating it makes no copy" with scenarios {
  with_tool(() => {
    name = "coins-4-seed-1-deck-1-moves-3-8"
    first = "1. Boot to Line in 3 moves\nSaved {name}-cards-01.svg and {name}-answers-01.svg\n"
    expect run_command("4 1 --deck 1 --with 'Boot to Line'") == CommandResult { stdout: first }
    card = read_file("{name}-cards-01.svg")

    stdout = """
      1. Diamond to Line in 4 moves
      Saved {name}-set-2-cards-01.svg and {name}-set-2-answers-01.svg

      """
    for _ in 0..2 {
      expect run_command("4 1 --deck 1 --with 'Diamond to Line'") == CommandResult { stdout }
    }

    expect read_file("{name}-cards-01.svg") == card
    expect io.list_names(".").count(file => file.starts_with(name)) == 4
  })
}

test "any one file that differs, even a done file, moves the whole deck on" with scenarios {
  with_tool(() => {
    name = "coins-4-seed-1-deck-7-moves-3-8"
    (older, done_file) = ("{name}-answers-02.svg", "{name}-set-2-cards-01.svg")
    write_file(older, "an older page\n")
    write_file(done_file, "nothing yet\n")
    stdout = """
      1. Boot to Line in 3 moves
      2. Diamond to Hockey stick in 3 moves
      3. Diamond to Zigzag in 3 moves
      4. Propeller to Hockey stick in 3 moves
      5. Propeller to Zigzag in 3 moves
      6. Diamond to Line in 4 moves
      7. Propeller to Line in 4 moves
      Saved {name}-set-3-cards-01.svg and {name}-set-3-answers-01.svg
      Saved {name}-set-3-cards-02.svg and {name}-set-3-answers-02.svg

      """
    expect run_command("4 1 --deck 7 --done {done_file}") == CommandResult { stdout }
    expect read_file(older) == "an older page\n" and read_file(done_file) == "nothing yet\n"
    expect io.list_names(".").count(file => file.starts_with(name)) == 2 + 4
  })
}

const boot = "4 1 --deck 1 --with 'Boot to Line'"
const diamond = "4 1 --deck 1 --with 'Diamond to Line'"

test "a page that was retouched but kept its size is a different file" with scenarios {
  with_tool(() => {
    file = "coins-4-seed-1-deck-1-moves-3-8-answers-01.svg"
    expect run_command(boot).exit_code == 0
    retouched = (read_file(file) else panic("no page")).replace("white", "ivory")
    write_file(file, retouched)
    expect run_command(boot).stdout.count("-set-2-") == 2 and read_file(file) == retouched
  })
}

test "decks are kept apart on a disk with no links, and no way to sync a folder" with scenarios {
  with_tool(() => {
    scenarios.main_host().edit_disk(disk => {
      disk.supports_links = false
      disk.supports_new_renames = false
      disk.can_sync_folders = false
    })

    expect run_command(boot).exit_code == 0
    expect run_command(diamond).stdout.count("-set-2-") == 2
  })
}

test "two runs at once leave what they would have one after the other" with scenarios {
  with_tool(() => scenarios.check_concurrent(boot, diamond))
}

test "a run that's stopped doesn't leave its card beside an earlier answer" with scenarios {
  with_tool(() => {
    expect run_command(boot).exit_code == 0
    operation = each(1..=40)
    (_, stopped) = sim.pause_at_file_operation(operation, 1m, () => run_command(diamond), sim.kill)
    if operation == 40 { expect stopped is none }  // So no operation was left out.

    for kind in ["cards", "answers"] {
      page = read_file("coins-4-seed-1-deck-1-moves-3-8-{kind}-01.svg") else panic("no page")
      expect page.contains(">Boot to Line<")
    }
  })
}

// Three decks of five that want the same names. The first two have the same first page, and the
// last two have the same second page, so no one page tells them apart.
table Rival | done: Str {
  first     | "1. Propeller to Zigzag\n2. Propeller to Line"
  second    | "1. Propeller to Zigzag\n2. Diamond to Line"
  third     | "1. Boot to Line\n2. Diamond to Line"
}

fn Rival.command(self, folder: Str = "decks") -> Text {
  "4 1 --deck 5 --done {@name}.txt --out {folder}"
}

fn Rival.run(self) -> CommandResult { run_command(@command()) }

// Runs the scene with each rival's files as they are in a folder of its own, in `set_names` order.
fn with_rivals(scene: fn([List<Text>])) {
  with_tool(() => {
    io.make_folders("decks")
    scene(Rival.all.map(rival => {
      write_file("{rival.name}.txt", rival.done)
      expect run_command(rival.command(rival.name)).exit_code == 0
      set_names(1).map(name => read_file("{rival.name}/{name}") else panic("no page"))
    }))

    for rival in Rival.all { expect read_file("{rival.name}.txt") == rival.done }
  })
}

fn set_names(set: Int) -> List<Text> {
  stem = "coins-4-seed-1-deck-5-moves-3-8" + if set == 1 { "" } else { "-set-{set}" }
  ["cards-01", "answers-01", "cards-02", "answers-02"].map(file => "{stem}-{file}.svg")
}

// The files that a run's "Saved" lines name.
fn saved_names(ran: CommandResult) -> List<Text> {
  expect ran.exit_code == 0 and ran.stderr == ""
  ran.stdout.words().filter(word => word.ends_with(".svg")).map(word => "{word}")
}

// What's in the rivals' shared folder, apart from any hidden file that a killed save has left.
fn shared_folder() -> Map<Text, Text> {
  names = io.list_names("decks").filter(name => not name.starts_with("."))
  Map.of(names, name => (name, read_file("decks/{name}") else panic("it was listed")))
}

// Whether each of a set's files is missing or is this deck's.
fn has_room(folder: Map<Text, Text>, set: Int, files: [Text]) -> Bool {
  every i, name in set_names(set) { not folder.has(name) or folder[name] == files[i] }
}

fn expect_whole(ran: CommandResult, files: [Text]) {
  expect saved_names(ran).filter_map(name => read_file("decks/{name}")) == files
}

data Slot { set: Int, file: Int } where 1 <= set <= 3 and 0 <= file < 4
type Step = make(Rival) | lose(Slot) | empty(Slot) | retouch(Slot, Rival)
type Steps = List<Step> where it.size <= 10

test "each deck takes the first set with room, and nothing else changes" (steps: Steps)
    with scenarios {
  set_time_limit(120s)
  with_rivals(pages => {
    var model = Map<Text, Text>()
    for step in steps + Rival.all.map(rival => Step.make(rival)) {
      match step {
        :make(rival) => {
          var set = 1
          while not has_room(model, set, pages[Int(rival)]) { set += 1 }
          for i, name in set_names(set) { model[name] = pages[Int(rival)][i] }
          expect saved_names(rival.run()) == set_names(set)
        }
        :lose(slot) => {
          name = set_names(slot.set)[slot.file]
          if model.swap_remove(name) is not none { remove_file("decks/{name}") }
        }
        :empty(slot) => {
          name = set_names(slot.set)[slot.file]
          model[name] = ""
          write_file("decks/{name}", "")
        }
        :retouch(slot, rival) => {
          name = set_names(slot.set)[slot.file]
          model[name] = pages[Int(rival)][slot.file].replace("white", "ivory")  // The same size.
          write_file("decks/{name}", model[name])
        }
      }

      expect shared_folder() == model
    }
  })
}

test "overlapping runs all succeed, with one whole set for each deck" with scenarios {
  set_time_limit(120s)
  with_rivals(pages => {
    rivals = [Rival.first, :second, :third, :second]
    results = simulate(only: [], () => tasks.map_index(rivals.size, i => rivals[i].run()))
    for i, ran in results { expect_whole(ran, pages[Int(rivals[i])]) }
    expect shared_folder().size == 3 * 4
  })
}

test "two decks with the same first page don't share a set, wherever they overlap" with scenarios {
  set_time_limit(120s)
  with_rivals(_ => scenarios.check_concurrent(Rival.first.command(), Rival.second.command()))
}

test "whatever stops a run, no set mixes two decks, and running it again fills it in"
    with scenarios {
  set_time_limit(120s)
  with_rivals(pages => {
    earlier = Rival.first.run()
    rivals = [Rival.second, :third]
    results = simulate(() => tasks.map_index(rivals.size, i => rivals[i].run()))
    for i, ran in results {
      if ran.exit_code == 0 { expect_whole(ran, pages[Int(rivals[i])]) }
    }

    expect_whole(earlier, pages[0])
    for set in 1..=3 {
      expect pages.any(files => has_room(shared_folder(), set, files))
    }

    for rival in rivals.reversed() { expect_whole(rival.run(), pages[Int(rival)]) }
    expect shared_folder().size == 3 * 4
  })
}
