// A breadth-first search of the arrangements that can be made from a start.
import ./grid { Cell }
import ./moves { Move }
import ./patterns { Pattern }
import ./slides

data Visit { moves: Int, parent: Int }

// The patterns that were found, nearest first. A parent is a position in this map.
pub type Search { visits: Map<Pattern, Visit> }
  claim is_tree(@visits)

// Tries every move from the nearest `budget` patterns. Stopping there leaves far patterns unfound,
// but never gives a wrong distance for one that was found.
pub fn explore(start: Pattern, max_moves: Int, budget: Int) -> Search {
  // No series of moves gets to a pattern in fewer than the search says.
  claim every route: List<Pattern> {
    if is_route(start, route) and result.visits.get(route[route.size - 1]) is some(visit) {
      visit.moves <= route.size - 1
    }
  }

  var visits = Map<Pattern, Visit>(), done = 0
  visits[start] = Visit { moves: 0, parent: 0 }
  while done < visits.size and done < budget and visits.value_at(done).moves < max_moves {
    // This is why the search may stop after any pattern.
    invariant is_explored(visits, start, done)
    invariant is_tree(visits)

    visit = Visit { moves: visits.value_at(done).moves + 1, parent: done }
    add_new(edit visits, visits.key_at(done).successors(), visit)
    done += 1
  }

  prove every route: List<Pattern> {
    if is_route(start, route) and visits.get(route[route.size - 1]) is some(visit) {
      visit.moves <= route.size - 1
    }
  } by {
    no_shortcut(visits, start, done, route, route.size - 1)
  }

  Search { visits }
}

fn add_new(edit visits: Map<Pattern, Visit>, found: [Pattern], visit: Visit) {
  claim every pattern in found { visits.has(pattern) }
  claim extends(visits, old visits, visit)

  for pattern in found { _ = visits.position_or_insert(pattern, visit) }
}

// A shortest way to make `goal`, from coins that are in the start's pattern.
pub fn Search.answer(self, start: [Cell], goal: Pattern) -> List<Move>? {
  // It has just as many moves as the search says.
  claim result?.size == @visits.get(goal)?.moves

  var at = try @visits.position(goal), stages = List<Pattern>()
  while at != 0 {
    invariant 0 <= at < @visits.size
    invariant stages.size + @visits.value_at(at).moves == @visits[goal].moves

    stages.push(@visits.key_at(at))
    at = @visits.value_at(at).parent
  }

  // Patterns don't say where the coins lie, so each move is found again on the real table.
  var coins = copy start, answer = List<Move>()
  for stage in reverse stages {
    choices = slides.with_paths(coins)
    move = choices.first_where(choice => Pattern.of(choice.after(coins)) == stage)
      else panic("the search made a move that can't be found again")
    coins = move.after(coins)
    answer.push(move)
  }

  answer
}

// The start comes first, and each other pattern is one move further than its parent.
spec fn is_tree(visits: Map<Pattern, Visit>) -> Bool {
  visits.size > 0 and visits.value_at(0).moves == 0 and every i in 1..visits.size {
    visit = visits.value_at(i)
    0 <= visit.parent < i and visit.moves == visits.value_at(visit.parent).moves + 1
  }
}

spec fn is_route(start: Pattern, route: [Pattern]) -> Bool {
  route.size > 0
    and route[0] == start
    and every i in 1..route.size { route[i - 1].successors().has(route[i]) }
}

// The earlier entries are unchanged, and each new one has this visit.
spec fn extends(visits: Map<Pattern, Visit>, earlier: Map<Pattern, Visit>, visit: Visit) -> Bool {
  earlier.size <= visits.size
    and every i in 0..earlier.size {
      visits.key_at(i) == earlier.key_at(i) and visits.value_at(i) == earlier.value_at(i)
    }
    and every i in earlier.size..visits.size { visits.value_at(i) == visit }
    and every pattern, before in earlier { visits.get(pattern) == before }
}

spec fn is_within(visits: Map<Pattern, Visit>, pattern: Pattern, moves: Int) -> Bool {
  visits.get(pattern) is some(visit) and visit.moves <= moves
}

// The first `done` patterns have had all their moves tried, and nothing is more than one move
// further than a pattern that's still waiting.
spec fn is_explored(visits: Map<Pattern, Visit>, start: Pattern, done: Int) -> Bool {
  0 <= done <= visits.size
    and is_within(visits, start, 0)
    and every i in 0..done {
      every next in visits.key_at(i).successors() {
        is_within(visits, next, visits.value_at(i).moves + 1)
      }
    }
    and every i in 0..visits.size {
      every j in i..visits.size { visits.value_at(i).moves <= visits.value_at(j).moves }
    }
    and every i in done..visits.size {
      every j in 0..visits.size { visits.value_at(j).moves <= visits.value_at(i).moves + 1 }
    }
}

// A route either stays among the patterns that were found, or has gone further than all of them.
proof fn no_shortcut(
  visits: Map<Pattern, Visit>,
  start: Pattern,
  done: Int,
  route: [Pattern],
  moves: Int,
) {
  require is_explored(visits, start, done), is_route(start, route), 0 <= moves < route.size
  claim is_within(visits, route[moves], moves)
    or every j in 0..visits.size { visits.value_at(j).moves <= moves }

  if moves > 0 { no_shortcut(visits, start, done, route, moves - 1) }
}
