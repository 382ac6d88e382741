// Deals a deck of different puzzles, spread over their move counts and their shapes.
import random
import ./puzzles { Names, Puzzle, max_moves, min_moves }

pub type DeckSize = Int where 1 <= it <= 200

pub data MoveRange { fewest: Int = min_moves, most: Int = max_moves }
  where min_moves <= fewest <= most <= max_moves

pub MoveRange is Shown {
  fn text(self) -> Text { "{@fewest}-{@most}" }
}

pub MoveRange is FromText {
  misfit = "must be like 5 or 4-6, from 3 to 8, with the fewest first"

  fn read(text: Str) -> MoveRange? {
    (before, after) = text.cut('-')
    (fewest, most) = (try before.parse_digits(10), try (after else before).parse_digits(10))
    if min_moves <= fewest <= most <= max_moves {
      MoveRange { fewest: Int(fewest), most: Int(most) }
    } else {
      none
    }
  }
}

// What the family asks for.
pub data Request { size: DeckSize, moves: MoveRange, done: Set<Names> }

fn Request.allows(self, puzzle: Puzzle) -> Bool {
  @moves.fewest <= puzzle.answer.size <= @moves.most and not @done.has(puzzle.names())
}

// A deck's puzzles, in the order that they're listed.
pub fn choose(offered: [Puzzle], request: Request, seed: Int) -> List<Puzzle> {
  var deck = deal(offered, request, seed)
  deck.sort_by(
    puzzle => (puzzle.answer.size, puzzle.start.name.lower_ascii(), puzzle.goal.name.lower_ascii())
  )
  deck
}

// Deals one puzzle from each move count in turn, round and round.
fn deal(offered: [Puzzle], request: Request, seed: Int) -> List<Puzzle> {
  var rng = random.new(seed), moves = request.moves.fewest
  var left = offered.filter(puzzle => request.allows(puzzle)), dealt = List<Puzzle>()
  while dealt.size < request.size and not left.is_empty() {
    pile = left.filter(puzzle => puzzle.answer.size == moves)
    if puzzles.pick(least_used(pile, dealt), edit rng) is some(puzzle) {
      left.retain(other => other.names() != puzzle.names())
      dealt.push(puzzle)
    }

    moves = if moves == request.moves.most { request.moves.fewest } else { moves + 1 }
  }

  dealt
}

fn least_used(pile: [Puzzle], dealt: [Puzzle]) -> List<Puzzle> {
  fewest = pile.map(puzzle => times_used(puzzle, dealt)).min()
  pile.filter(puzzle => times_used(puzzle, dealt) == fewest)
}

// The times that its start has been a start, plus the times that its goal has been a goal.
fn times_used(puzzle: Puzzle, dealt: [Puzzle]) -> Int {
  dealt.count(other => other.start.name == puzzle.start.name)
    + dealt.count(other => other.goal.name == puzzle.goal.name)
}
