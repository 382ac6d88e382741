// Finds the puzzles that sheets and decks draw on: pairs of shapes that are surprisingly many moves
// apart.
import cores
import random
import ./patterns { Pattern }
import ./puzzles { Puzzle }
import ./search
import ./shapes { CoinCount, Shape }

// An answer card has room for this many moves, and the finished shape.
pub const max_moves = 8

const min_surprise = 2

// A puzzle has at least one coin out of place.
pub const min_moves = 1 + min_surprise

// How many arrangements have their moves tried, from each start. This is a count and not a time, so
// that a seed makes the same puzzles on any machine.
pub const search_budget = 100_000

// A deck runs even the largest searches. Three of those at once take about as much memory as the
// four that a sheet runs.
const searches_at_once = 3

// How many more moves a puzzle takes than it seems to.
fn surprise(puzzle: Puzzle) -> Int { puzzle.answer.size - puzzle.out_of_place() }

pub fn surprising_from(
  start: Shape,
  goals: [Shape],
  budget: Int,
  most_moves: Int = max_moves,
) -> List<Puzzle> {
  explored = search.explore(Pattern.of(start.coins), most_moves, budget)
  goals.filter_map(goal => {
    puzzle = Puzzle(start, goal, try explored.answer(start.coins, Pattern.of(goal.coins)))
    if surprise(puzzle) >= min_surprise { puzzle } else { none }
  })
}

// Every puzzle that a sheet of these coins could offer, up to a number of moves.
pub fn find_all(count: CoinCount, most_moves: Int, budget: Int = search_budget) -> List<Puzzle> {
  gallery = shapes.with_coins(count)
  var found = List<Puzzle>()
  for starts in gallery.chunks(searches_at_once) {
    for choices in cores.map(starts, start => surprising_from(start, gallery, budget, most_moves)) {
      found.extend(choices)
    }
  }

  found
}

// Each extra move of surprise makes a puzzle three times as likely.
pub fn pick(choices: [Puzzle], edit rng: random.Rng) -> Puzzle? {
  claim if result is some(puzzle) { choices.has(puzzle) }

  choices[try rng.weighted(choices.map(puzzle => F64(3.pow(surprise(puzzle)))))]
}
