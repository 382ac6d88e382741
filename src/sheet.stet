// Chooses a sheet: the one page of puzzles that a run makes when it isn't asked for a deck.
import cores
import random
import ./offers { pick, search_budget, surprising_from }
import ./puzzles { Puzzle }
import ./shapes { CoinCount }

pub const size = 4

// A sheet's puzzles, with the shortest first.
pub fn choose(count: CoinCount, seed: Int, budget: Int = search_budget) -> List<Puzzle> {
  var rng = random.new(seed), gallery = shapes.with_coins(count)
  rng.shuffle(edit gallery)

  var chosen = List<Puzzle>(), found = List<Puzzle>()
  for starts in gallery.chunks(size) {
    if chosen.size == size { break }
    for choices in cores.map(starts, start => surprising_from(start, gallery, budget)) {
      fresh = choices.filter(choice => not chosen.any(other => resembles(choice, other)))
      if chosen.size < size and pick(fresh, edit rng) is some(puzzle) { chosen.push(puzzle) }
      found.extend(choices)
    }
  }

  // Four coins have so few surprising puzzles that some have to share a shape.
  while chosen.size < size {
    unused = found.filter(puzzle => not chosen.has(puzzle))
    fewest = unused.map(puzzle => repeats(puzzle, chosen)).min()
    freshest = unused.filter(puzzle => repeats(puzzle, chosen) == fewest)
    chosen.push(pick(freshest, edit rng) else panic("every count has enough surprising puzzles"))
  }

  chosen.sort_by(puzzle => puzzle.answer.size)
  chosen
}

// Whether two puzzles share a goal, or one is the other backward.
fn resembles(puzzle: Puzzle, other: Puzzle) -> Bool {
  puzzle.goal.name == other.goal.name
    or (puzzle.goal.name == other.start.name and puzzle.start.name == other.goal.name)
}

// How many of its two shapes are already on the sheet, in the same role.
fn repeats(puzzle: Puzzle, sheet: [Puzzle]) -> Int {
  [
    sheet.any(other => other.start.name == puzzle.start.name),
    sheet.any(other => other.goal.name == puzzle.goal.name),
  ].count(is_repeated => is_repeated)
}
