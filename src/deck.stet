// Deals a deck of different puzzles, spread over their move counts and their shapes.
import random
import ./offers { max_moves, min_moves }
import ./puzzles { Names, Puzzle }

pub type DeckSize = Int where 1 <= it <= 200

pub const default_size: DeckSize = 4

pub data MoveRange { fewest: Int = min_moves, most: Int = max_moves }
  where min_moves <= fewest <= most <= max_moves

pub MoveRange is Shown {
  fn text(self) -> Text { "{@fewest}-{@most}" }
}

pub MoveRange is FromText {
  misfit = "must be like 5 or 4-6, from 3 to 8, with the fewest first"

  fn read(text: Str) -> MoveRange? {
    (before, after) = text.cut('-')
    (fewest, most) = (try before.parse_digits(10), try (after else before).parse_digits(10))
    if min_moves <= fewest <= most <= max_moves {
      MoveRange { fewest: Int(fewest), most: Int(most) }
    } else {
      none
    }
  }
}

// What the family asks for.
pub data Request { size: DeckSize, moves: MoveRange, done: Set<Names>, named: Set<Names> = Set() }
  where named.size <= size

// A named puzzle that isn't on offer, is outside the range or is done.
pub data Unavailable { names: Names }

fn Request.allows(self, puzzle: Puzzle) -> Bool {
  @moves.fewest <= puzzle.answer.size <= @moves.most and not @done.has(puzzle.names())
}

spec fn is_same(a: Puzzle, b: Puzzle) -> Bool {
  a.start.name == b.start.name and a.goal.name == b.goal.name
}

spec fn has_no_repeat(deck: [Puzzle]) -> Bool {
  deck.all_distinct(puzzle => (puzzle.start.name, puzzle.goal.name))
}

// It's in the range, and isn't done.
spec fn fits(puzzle: Puzzle, request: Request) -> Bool {
  request.moves.fewest <= puzzle.answer.size <= request.moves.most
    and not request.done.has(Names { start: puzzle.start.name, goal: puzzle.goal.name })
}

spec fn has_all_that_fit(deck: [Puzzle], offered: [Puzzle], request: Request) -> Bool {
  every puzzle in offered {
    if fits(puzzle, request) {
      any other in deck { is_same(puzzle, other) }
    }
  }
}

spec fn is_called(puzzle: Puzzle, names: Names) -> Bool {
  puzzle.start.name == names.start and puzzle.goal.name == names.goal
}

spec fn is_available(names: Names, offered: [Puzzle], request: Request) -> Bool {
  any puzzle in offered { is_called(puzzle, names) and fits(puzzle, request) }
}

spec fn has_all_named(deck: [Puzzle], named: Set<Names>) -> Bool {
  every names in named {
    any puzzle in deck { is_called(puzzle, names) }
  }
}

spec fn can_be_met(request: Request, offered: [Puzzle]) -> Bool {
  every names in request.named { is_available(names, offered, request) }
}

// What a deck has to be, in whatever order it is.
spec fn meets(deck: [Puzzle], request: Request, offered: [Puzzle]) -> Bool {
  has_no_repeat(deck)
    and has_all_named(deck, request.named)
    and every puzzle in deck { offered.has(puzzle) and fits(puzzle, request) }
    and deck.size <= request.size
    and (deck.size == request.size or has_all_that_fit(deck, offered, request))
}

// A deck's puzzles, in the order that they're listed.
pub fn choose(offered: [Puzzle], request: Request, seed: Int) -> List<Puzzle> {
  claim succeeds == can_be_met(request, offered)
  claim if succeeds { meets(result, request, offered) }

  var deck = deal(offered, request, seed)
  deck.sort_by(
    puzzle => (puzzle.answer.size, puzzle.start.name.lower_ascii(), puzzle.goal.name.lower_ascii())
  )
  deck
}

// Deals the named puzzles, and then one from each move count in turn, round and round.
fn deal(offered: [Puzzle], request: Request, seed: Int) -> List<Puzzle> {
  claim succeeds == can_be_met(request, offered)
  claim if succeeds { meets(result, request, offered) }

  var rng = random.new(seed), moves = request.moves.fewest
  var left = offered.filter(puzzle => request.allows(puzzle))
  var dealt = find_named(left, request.named)
  left.retain(puzzle => not request.named.has(puzzle.names()))
  while dealt.size < request.size and not left.is_empty() {
    invariant dealt.size <= request.size and has_no_repeat(dealt)
    invariant has_all_named(dealt, request.named)
    invariant every puzzle in dealt { offered.has(puzzle) and fits(puzzle, request) }
    invariant every puzzle in left { offered.has(puzzle) and fits(puzzle, request) }
    invariant every puzzle in left {
      every other in dealt { not is_same(puzzle, other) }
    }

    invariant every puzzle in offered {
      if fits(puzzle, request) {
        left.has(puzzle) or any other in dealt { is_same(puzzle, other) }
      }
    }

    pile = left.filter(puzzle => puzzle.answer.size == moves)
    if offers.pick(least_used(pile, dealt), edit rng) is some(puzzle) {
      left.retain(other => other.names() != puzzle.names())
      dealt.push(puzzle)
    }

    moves = if moves == request.moves.most { request.moves.fewest } else { moves + 1 }
  }

  dealt
}

fn find_named(allowed: [Puzzle], named: Set<Names>) -> List<Puzzle> {
  claim succeeds == has_all_named(allowed, named)
  claim if succeeds {
    result.size == named.size
      and has_no_repeat(result)
      and has_all_named(result, named)
      and every puzzle in result { allowed.has(puzzle) and named.has(puzzle.names()) }
  }

  var found = List<Puzzle>()
  for _at, names in named.keys() {
    invariant found.size == _at
    invariant every i in 0.._at {
      allowed.has(found[i]) and is_called(found[i], named.keys()[i])
    }

    found.push(allowed.first_where(puzzle => puzzle.names() == names)
      else fail Unavailable { names })
  }

  found
}

fn least_used(pile: [Puzzle], dealt: [Puzzle]) -> List<Puzzle> {
  claim every puzzle in result { pile.has(puzzle) }

  fewest = pile.map(puzzle => times_used(puzzle, dealt)).min()
  pile.filter(puzzle => times_used(puzzle, dealt) == fewest)
}

// The times that its start has been a start, plus the times that its goal has been a goal.
fn times_used(puzzle: Puzzle, dealt: [Puzzle]) -> Int {
  dealt.count(other => other.start.name == puzzle.start.name)
    + dealt.count(other => other.goal.name == puzzle.goal.name)
}
