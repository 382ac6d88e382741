// Decks that compete for the same file names: in turn, at once, and while faults stop them.
import io
import tasks
import server/scenarios { CommandResult, read_file, remove_file, run_command, write_file }
import ../main { with_tool }

// Three decks of five that want the same names. The first two have the same first page, and the
// last two have the same second page, so no one page tells them apart.
table Rival | done: Str {
  first     | "1. Propeller to Zigzag\n2. Propeller to Line"
  second    | "1. Propeller to Zigzag\n2. Diamond to Line"
  third     | "1. Boot to Line\n2. Diamond to Line"
}

fn Rival.command(self, folder: Str = "decks") -> Text {
  "4 1 --deck 5 --done {@name}.txt --out {folder}"
}

fn Rival.run(self) -> CommandResult { run_command(@command()) }

// Runs the scene with each rival's files as they are in a folder of its own, in `set_names` order.
fn with_rivals(scene: fn([List<Text>])) {
  with_tool(() => {
    io.make_folders("decks")
    scene(Rival.all.map(rival => {
      write_file("{rival.name}.txt", rival.done)
      expect run_command(rival.command(rival.name)).exit_code == 0
      set_names(1).map(name => read_file("{rival.name}/{name}") else panic("no page"))
    }))

    for rival in Rival.all { expect read_file("{rival.name}.txt") == rival.done }
  })
}

fn set_names(set: Int) -> List<Text> {
  stem = "coins-4-seed-1-deck-5-moves-3-8" + if set == 1 { "" } else { "-set-{set}" }
  ["cards-01", "answers-01", "cards-02", "answers-02"].map(file => "{stem}-{file}.svg")
}

// The files that a run's "Saved" lines name.
fn saved_names(ran: CommandResult) -> List<Text> {
  expect ran.exit_code == 0 and ran.stderr == ""
  ran.stdout.words().filter(word => word.ends_with(".svg")).map(word => "{word}")
}

// What's in the rivals' shared folder, apart from any hidden file that a killed save has left.
fn shared_folder() -> Map<Text, Text> {
  names = io.list_names("decks").filter(name => not name.starts_with("."))
  Map.of(names, name => (name, read_file("decks/{name}") else panic("it was listed")))
}

// Whether each of a set's files is missing or is this deck's.
fn has_room(folder: Map<Text, Text>, set: Int, files: [Text]) -> Bool {
  every i, name in set_names(set) { not folder.has(name) or folder[name] == files[i] }
}

fn expect_whole(ran: CommandResult, files: [Text]) {
  expect saved_names(ran).filter_map(name => read_file("decks/{name}")) == files
}

data Slot { set: Int, file: Int } where 1 <= set <= 3 and 0 <= file < 4
type Step = make(Rival) | lose(Slot) | empty(Slot) | retouch(Slot, Rival)
type Steps = List<Step> where it.size <= 10

test "each deck takes the first set with room, and nothing else changes" (steps: Steps)
    with scenarios {
  set_time_limit(120s)
  with_rivals(pages => {
    var model = Map<Text, Text>()
    for step in steps + Rival.all.map(rival => Step.make(rival)) {
      match step {
        :make(rival) => {
          var set = 1
          while not has_room(model, set, pages[Int(rival)]) { set += 1 }
          for i, name in set_names(set) { model[name] = pages[Int(rival)][i] }
          expect saved_names(rival.run()) == set_names(set)
        }
        :lose(slot) => {
          name = set_names(slot.set)[slot.file]
          if model.swap_remove(name) is not none { remove_file("decks/{name}") }
        }
        :empty(slot) => {
          name = set_names(slot.set)[slot.file]
          model[name] = ""
          write_file("decks/{name}", "")
        }
        :retouch(slot, rival) => {
          name = set_names(slot.set)[slot.file]
          model[name] = pages[Int(rival)][slot.file].replace("white", "ivory")  // The same size.
          write_file("decks/{name}", model[name])
        }
      }

      expect shared_folder() == model
    }
  })
}

test "overlapping runs all succeed, with one whole set for each deck" with scenarios {
  set_time_limit(120s)
  with_rivals(pages => {
    rivals = [Rival.first, :second, :third, :second]
    results = simulate(only: [], () => tasks.map_index(rivals.size, i => rivals[i].run()))
    for i, ran in results { expect_whole(ran, pages[Int(rivals[i])]) }
    expect shared_folder().size == 3 * 4
  })
}

test "two decks with the same first page don't share a set, wherever they overlap" with scenarios {
  set_time_limit(120s)
  with_rivals(_ => scenarios.check_concurrent(Rival.first.command(), Rival.second.command()))
}

test "whatever stops a run, no set mixes two decks, and running it again fills it in"
    with scenarios {
  set_time_limit(120s)
  with_rivals(pages => {
    earlier = Rival.first.run()
    rivals = [Rival.second, :third]
    results = simulate(() => tasks.map_index(rivals.size, i => rivals[i].run()))
    for i, ran in results {
      if ran.exit_code == 0 { expect_whole(ran, pages[Int(rivals[i])]) }
    }

    expect_whole(earlier, pages[0])
    for set in 1..=3 {
      expect pages.any(files => has_room(shared_folder(), set, files))
    }

    for rival in rivals.reversed() { expect_whole(rival.run(), pages[Int(rival)]) }
    expect shared_folder().size == 3 * 4
  })
}
