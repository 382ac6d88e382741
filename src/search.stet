// A breadth-first search of the arrangements that can be made from a start.
import ./grid { Cell }
import ./moves { Move }
import ./patterns { Pattern }
import ./plane { Point, points }
import ./rules { Game, Slide, needs_at_least }
import ./slides

data Visit { moves: Int, parent: Int }

// The patterns that were found, nearest first. A parent is a position in this map.
pub type Search { visits: Map<Pattern, Visit> }
  claim is_tree(@visits)
  // No game that keeps the rules gets to a pattern in fewer moves than the search says.
  claim every game: Game { not is_shortcut(@visits, game) }

// Tries every move from the nearest `budget` patterns. Stopping there leaves far patterns unfound,
// but never gives a wrong distance for one that was found.
pub fn explore(start: Pattern, max_moves: Int, budget: Int) -> Search {
  claim result.start() == start

  var visits = Map<Pattern, Visit>(), done = 0
  visits[start] = Visit { moves: 0, parent: 0 }
  while done < visits.size and done < budget and visits.value_at(done).moves < max_moves {
    // This is why the search may stop after any pattern.
    invariant visits.size > 0 and visits.key_at(0) == start and is_explored(visits, done)

    visit = Visit { moves: visits.value_at(done).moves + 1, parent: done }
    add_new(edit visits, visits.key_at(done).successors(), visit)
    done += 1
  }

  prove every game: Game { not is_shortcut(visits, game) } by { no_shortcut(visits, done, game) }

  Search { visits }
}

fn add_new(edit visits: Map<Pattern, Visit>, found: [Pattern], visit: Visit) {
  claim every pattern in found { visits.has(pattern) }
  claim extends(visits, old visits, visit)

  for pattern in found { _ = visits.position_or_insert(pattern, visit) }
}

// A shortest way to make `goal`, from coins that are in the start's pattern.
pub fn Search.answer(self, start: [Cell], goal: Pattern) -> List<Move>? {
  // It has just as many moves as the search says.
  claim result?.size == @visits.get(goal)?.moves
  claim if result is some(answer) and @start().is_of(points(start)) {
    every shape: List<Point> {
      if goal.is_of(shape) { needs_at_least(points(start), shape, answer.size) }
    }
  }

  var at = try @visits.position(goal), stages = List<Pattern>()
  while at != 0 {
    invariant stages.size + @visits.value_at(at).moves == @visits[goal].moves

    stages.push(@visits.key_at(at))
    at = @visits.value_at(at).parent
  }

  // Patterns don't say where the coins lie, so each move is found again on the real table.
  var coins = copy start, answer = List<Move>()
  for stage in reverse stages {
    choices = slides.with_paths(coins)
    move = choices.first_where(choice => Pattern.of(choice.after(coins)) == stage)
      else panic("the search made a move that can't be found again")
    coins = move.after(coins)
    answer.push(move)
  }

  prove every shape: List<Point> {
    if @start().is_of(points(start)) and goal.is_of(shape) {
      needs_at_least(points(start), shape, @visits[goal].moves)
    }
  } by {
    distance_is_least(self, points(start), goal, shape)
  }

  answer
}

pub spec fn Search.start(self) -> Pattern { @visits.key_at(0) }

// The start comes first, and each other pattern is one move further than its parent.
spec fn is_tree(visits: Map<Pattern, Visit>) -> Bool {
  visits.size > 0 and visits.value_at(0).moves == 0 and every i in 1..visits.size {
    visit = visits.value_at(i)
    0 <= visit.parent < i and visit.moves == visits.value_at(visit.parent).moves + 1
  }
}

spec fn is_shortcut(visits: Map<Pattern, Visit>, game: Game) -> Bool {
  require visits.size > 0

  moves = game.slides.size
  game.is_legal()
    and visits.key_at(0).is_of(game.start)
    and any pattern, visit in visits { pattern.is_of(game.stage(moves)) and moves < visit.moves }
}

// The earlier entries are unchanged, and each new one has this visit.
spec fn extends(visits: Map<Pattern, Visit>, earlier: Map<Pattern, Visit>, visit: Visit) -> Bool {
  earlier.size <= visits.size
    and every i in 0..earlier.size {
      visits.key_at(i) == earlier.key_at(i) and visits.value_at(i) == earlier.value_at(i)
    }
    and every i in earlier.size..visits.size { visits.value_at(i) == visit }
    and every pattern, before in earlier { visits.get(pattern) == before }
}

spec fn is_within(visits: Map<Pattern, Visit>, coins: [Point], moves: Int) -> Bool {
  any i in 0..visits.size {
    visits.key_at(i).is_of(coins) and visits.value_at(i).moves <= moves
  }
}

// The first `done` patterns have had all their moves tried, and nothing is more than one move
// further than a pattern that's still waiting.
spec fn is_explored(visits: Map<Pattern, Visit>, done: Int) -> Bool {
  0 <= done <= visits.size
    and every i in 0..done {
      every slide: Slide {
        if slide.is_legal() and visits.key_at(i).is_of(slide.before()) {
          is_within(visits, slide.after(), visits.value_at(i).moves + 1)
        }
      }
    }
    and every i in 0..visits.size {
      every j in i..visits.size { visits.value_at(i).moves <= visits.value_at(j).moves }
    }
    and every i in done..visits.size {
      every j in 0..visits.size { visits.value_at(j).moves <= visits.value_at(i).moves + 1 }
    }
}

// A game either stays among the patterns that were found, or has gone further than all of them.
proof fn search_keeps_up(visits: Map<Pattern, Visit>, done: Int, game: Game, moves: Int) {
  require is_tree(visits), is_explored(visits, done), visits.key_at(0).is_of(game.start)
  require game.is_legal(), 0 <= moves <= game.slides.size
  claim is_within(visits, game.stage(moves), moves)
    or every j in 0..visits.size { visits.value_at(j).moves <= moves }

  if moves == 0 { return }
  search_keeps_up(visits, done, game, moves - 1)
  (coins, slide) = (game.stage(moves - 1), game.slides[moves - 1])
  prove every pattern: Pattern {
    if pattern.is_of(coins) { pattern.is_of(slide.before()) }
  } by {
    patterns.pattern_goes_with_shape(pattern, coins, slide.before())
  }
}

proof fn no_shortcut(visits: Map<Pattern, Visit>, done: Int, game: Game) {
  require is_tree(visits), is_explored(visits, done)
  claim not is_shortcut(visits, game)

  if not game.is_legal() or not visits.key_at(0).is_of(game.start) { return }
  search_keeps_up(visits, done, game, game.slides.size)
  end = game.stage(game.slides.size)
  prove every a: Pattern {
    every b: Pattern {
      if a.is_of(end) and b.is_of(end) { a == b }
    }
  } by {
    patterns.only_one_pattern(a, b, end)
  }
}

proof fn distance_is_least(search: Search, start: [Point], goal: Pattern, shape: [Point]) {
  require search.start().is_of(start), goal.is_of(shape), search.visits.has(goal)
  claim needs_at_least(start, shape, search.visits[goal].moves)

  prove every game: Game {
    if game.makes(start, shape, game.slides.size) { game.slides.size >= search.visits[goal].moves }
  } by {
    end = game.stage(game.slides.size)
    plane.congruent_both_ways(end, shape)
    patterns.pattern_goes_with_shape(goal, shape, end)
  }
}
