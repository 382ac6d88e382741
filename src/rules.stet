// The puzzle's rules, written from the spec's words for claims to use. They share no code with the
// program, so a slip in its rules or its search can't change what's claimed of them.
import ./plane { Motion, Point, are_congruent, fits_in }

// One coin goes along `path`, while the others stay still.
pub spec data Slide { others: List<Point>, path: List<Point> } where path.size > 0

pub spec fn Slide.from(self) -> Point { @path[0] }

pub spec fn Slide.to(self) -> Point { @path[@path.size - 1] }

pub spec fn Slide.before(self) -> [Point] { @others + [@from()] }

pub spec fn Slide.after(self) -> [Point] { @others + [@to()] }

// The coin goes from cell to cell, as far afield as it likes, and comes to rest somewhere else.
pub spec fn Slide.is_legal(self) -> Bool {
  opaque
  @from() != @to()
    and every i in 1..@path.size { is_step(@others, @path[i - 1], @path[i]) }
    and rests_against_two(@others, @to())
}

pub spec fn is_step(others: [Point], from: Point, to: Point) -> Bool {
  from.touches(to)
    and not others.has(from)
    and not others.has(to)
    and not squeezes(others, from, to)
}

// Two coins that touch both ends of a step leave a gap of 0.73 widths across it.
pub spec fn squeezes(others: [Point], from: Point, to: Point) -> Bool {
  any a in others {
    any b in others {
      a != b and a.touches(from) and a.touches(to) and b.touches(from) and b.touches(to)
    }
  }
}

pub spec fn rests_against_two(others: [Point], at: Point) -> Bool {
  any a in others {
    any b in others { a != b and a.touches(at) and b.touches(at) }
  }
}

pub spec data Game { start: List<Point>, slides: List<Slide> }

// The coins after this many moves.
pub spec fn Game.stage(self, moves: Int) -> [Point] {
  require 0 <= moves <= @slides.size

  if moves == 0 { @start } else { @slides[moves - 1].after() }
}

// The table may be shifted, turned or mirrored between moves, which gains a player nothing.
pub spec fn Game.is_legal(self) -> Bool {
  every i, slide in @slides {
    slide.is_legal() and are_congruent(@stage(i), slide.before())
  }
}

pub spec fn Game.makes(self, start: [Point], goal: [Point], moves: Int) -> Bool {
  @is_legal() and @start == start and @slides.size == moves and are_congruent(@stage(moves), goal)
}

// Whether some game of exactly this many moves turns one shape into the other, or its mirror image.
pub spec fn can_make(start: [Point], goal: [Point], moves: Int) -> Bool {
  opaque
  any game: Game { game.makes(start, goal, moves) }
}

pub spec fn needs_at_least(start: [Point], goal: [Point], moves: Int) -> Bool {
  every fewer in 0..moves { not can_make(start, goal, fewer) }
}

// The game is these very paths, on a table that stays still.
pub spec fn Game.follows(self, paths: [List<Point>]) -> Bool {
  @slides.size == paths.size and every i, slide in @slides {
    slide.path == paths[i] and slide.is_legal() and is_permutation(@stage(i), slide.before())
  }
}

// Whether sliding coins along these paths makes the goal itself, and not just its mirror image.
pub spec fn is_answer(paths: [List<Point>], start: [Point], goal: [Point]) -> Bool {
  opaque
  any game: Game {
    end = game.stage(game.slides.size)
    game.start == start and game.follows(paths) and end.size == goal.size and fits_in(goal, end)
  }
}

pub proof fn no_moves(start: [Point]) {
  claim can_make(start, start, 0)

  plane.order_is_ignored(start, start)
  prove Game { start, slides: [] }.makes(start, start, 0)
}

pub proof fn one_more_move(start: [Point], coins: [Point], moves: Int, slide: Slide) {
  require can_make(start, coins, moves), slide.is_legal(), is_permutation(coins, slide.before())
  claim can_make(start, slide.after(), moves + 1)

  plane.order_is_ignored(slide.after(), slide.after())
  prove every game: Game {
    if game.makes(start, coins, moves) { can_make(start, slide.after(), moves + 1) }
  } by {
    plane.congruent_through(game.stage(moves), coins, slide.before())
    prove Game { start, slides: game.slides + [slide] }.makes(start, slide.after(), moves + 1)
  }
}

pub proof fn goal_may_lie_anywhere(start: [Point], goal: [Point], placed: [Point], moves: Int) {
  require can_make(start, goal, moves), are_congruent(goal, placed)
  claim can_make(start, placed, moves)

  prove every game: Game {
    if game.makes(start, goal, moves) { game.makes(start, placed, moves) }
  } by {
    plane.congruent_through(game.stage(moves), goal, placed)
  }
}

pub proof fn ends_are_free(slide: Slide) {
  require slide.is_legal()
  claim not slide.others.has(slide.from()) and not slide.before().has(slide.to())
}

pub spec fn Slide.moved(self, motion: Motion) -> Slide {
  Slide { others: motion.image(@others), path: motion.image(@path) }
}

pub proof fn rules_are_the_same_everywhere(slide: Slide, motion: Motion) {
  require slide.is_legal()

  spec moved = slide.moved(motion)
  claim moved.is_legal()
  claim moved.before() == motion.image(slide.before())
    and moved.after() == motion.image(slide.after())

  prove every i in 1..slide.path.size { is_step(moved.others, moved.path[i - 1], moved.path[i]) }

  prove rests_against_two(moved.others, moved.to())
}
