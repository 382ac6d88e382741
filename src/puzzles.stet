// A puzzle, whose answer is proved to be legal and as short as any.
import ./grid { Cell }
import ./moves { Move }
import ./plane { Point, are_distinct, points }
import ./rules { Game, can_make, is_answer, needs_at_least }
import ./shapes { Shape }

pub type Puzzle {
  pub readonly start: Shape,
  pub readonly goal: Shape,
  pub readonly answer: List<Move>,
}
  claim solves(@answer, @start.coins, @goal.coins)
  // Following the answer's paths is legal, and makes the goal the same way over as it's drawn.
  claim is_answer(paths(@answer), points(@start.coins), points(@goal.coins))
  // That many moves are enough, by the spec's rules.
  claim can_make(points(@start.coins), points(@goal.coins), @answer.size)
  // No fewer will do, wherever the goal ends up and however it's turned.
  claim needs_at_least(points(@start.coins), points(@goal.coins), @answer.size)

// Two puzzles are the same if their names are, so a puzzle backward is another puzzle.
pub data Names { start: Text, goal: Text }

pub fn Puzzle.names(self) -> Names { Names { start: @start.name, goal: @goal.name } }

spec fn paths(answer: [Move]) -> [List<Point>] { answer.map(move => points(move.path)) }

// Whether each move is legal in its turn, and together they make the goal.
fn solves(answer: [Move], start: [Cell], goal: [Cell]) -> Bool {
  claim if result and are_distinct(start) and are_distinct(goal) {
    is_answer(paths(answer), points(start), points(goal))
      and can_make(points(start), points(goal), answer.size)
  }

  var coins = copy start
  spec var game = Game { start: points(start), slides: [] }
  proof rules.no_moves(points(start))  // The game starts empty, and each move extends it.
  for _played, move in answer {
    invariant if are_distinct(start) {
      are_distinct(coins) and can_make(points(start), points(coins), _played)
    }

    invariant game.start == points(start) and game.slides.size == _played
    invariant if are_distinct(start) {
      game.follows(paths(answer)[.._played]) and game.stage(_played) == points(coins)
    }

    after = move.play(coins) else return false
    spec game = Game { ..game, slides: game.slides + [move.slide(coins)] }
    proof if are_distinct(start) {
      rules.one_more_move(points(start), points(coins), _played, move.slide(coins))
    }

    coins = after
  }

  proof if are_distinct(start)
      and are_distinct(goal)
      and goal.size == coins.size
      and plane.fits_in(points(goal), points(coins)) {
    plane.a_full_fit_is_congruent(points(goal), points(coins))
    plane.congruent_both_ways(points(goal), points(coins))
  }

  grid.is_same_shape(coins, goal)
}

// The search stops at the goal or its mirror image, whichever is nearer. The card shows that one.
pub fn Puzzle.new(start: Shape, goal: Shape, take answer: List<Move>) -> Puzzle {
  proved require needs_at_least(points(start.coins), points(goal.coins), answer.size)

  mirrored = grid.mirror_image(goal.coins)
  prove every fewer in 0..answer.size {
    not can_make(points(start.coins), points(mirrored), fewer)
  } by {
    rules.goal_may_lie_anywhere(points(start.coins), points(mirrored), points(goal.coins), fewer)
  }

  for coins in [goal.coins, mirrored] {
    if solves(answer, start.coins, coins) {
      return Puzzle { start, goal: Shape { name: goal.name, coins }, answer }
    }
  }

  panic("the search's answer doesn't make the goal")
}

// How many coins would have to move if they could be lifted, which is how hard the puzzle looks.
pub fn Puzzle.out_of_place(self) -> Int {
  @start.coins.size - grid.best_overlap(@start.coins, @goal.coins)
}
