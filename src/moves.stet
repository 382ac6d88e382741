// The rules for a single move.
import ./grid { Cell }
import ./plane { are_distinct, point, points }
import ./rules { Slide }

// The cells that one coin passes through, from where it lies to where it stops.
pub data Move { path: List<Cell> } where path.size >= 2

pub fn Move.from(self) -> Cell { @path[0] }

pub fn Move.to(self) -> Cell { @path[@path.size - 1] }

// The line that a coin's center follows from a cell to a neighboring one.
pub type Track = straight | around(Cell)

// The two cells that touch both ends of a step.
pub fn flanks(from: Cell, to: Cell) -> (Cell, Cell) {
  claim if point(from).touches(point(to)) {
    result.0 != result.1 and every at: plane.Point {
      (at.touches(point(from)) and at.touches(point(to)))
        == (at == point(result.0) or at == point(result.1))
    }
  }

  offset = to.minus(from).turned()
  (to.minus(offset), from.plus(offset))
}

// How a coin gets to a neighboring cell, or none if it can't. A coin on either flank is in the way
// of a straight line, so it has to be rolled around. Coins on both leave a gap of 0.73 widths.
pub fn track(others: [Cell], from: Cell, to: Cell) -> Track? {
  claim (result is not none) == rules.is_step(points(others), point(from), point(to))

  if not from.touches(to) or others.has(from) or others.has(to) { return none }
  (left, right) = flanks(from, to)
  match (others.has(left), others.has(right)) {
    (false, false) => :straight
    (true, false) => :around(left)
    (false, true) => :around(right)
    (true, true) => none
  }
}

// The coins that stay still.
pub fn Move.others(self, coins: [Cell]) -> List<Cell> { coins.filter(coin => coin != @from()) }

pub spec fn Move.slide(self, coins: [Cell]) -> Slide {
  Slide { others: points(coins.filter(coin => coin != @from())), path: points(@path) }
}

// Returns the coins after the move, or none if it breaks a rule.
pub fn Move.play(self, coins: [Cell]) -> List<Cell>? {
  // One coin moves, and the rest stay where they are.
  claim if result is some(after) {
    coins.has(@from()) and not coins.has(@to()) and every cell: Cell {
      after.has(cell) == (cell == @to() or (coins.has(cell) and cell != @from()))
    }
  }

  // It ends up touching at least two others.
  claim if result is some(after) { after.count(coin => coin.touches(@to())) >= 2 }

  // Each step has a track, which clearance.stet proves to be clear.
  claim if result is not none {
    every i in 1..@path.size { track(@others(coins), @path[i - 1], @path[i]) is not none }
  }

  // It's legal by the spec's rules too, and no coin is lost or stacked on another.
  claim if result is some(after) and are_distinct(coins) {
    @slide(coins).is_legal()
      and is_permutation(points(coins), @slide(coins).before())
      and points(after) == @slide(coins).after()
      and are_distinct(after)
  }

  if not coins.has(@from()) or coins.has(@to()) { return none }
  others = @others(coins)
  if others.count(coin => coin.touches(@to())) < 2 { return none }
  spec path = points(@path)
  for i in 1..@path.size {
    invariant every j in 1..i { rules.is_step(points(others), path[j - 1], path[j]) }

    if track(others, @path[i - 1], @path[i]) is none { return none }
  }

  proof if are_distinct(coins) {
    one_is_set_apart(coins, @from())
    two_are_counted(others, @to())
  }

  others + [@to()]
}

// Plays a move that's known to be legal.
pub fn Move.after(self, coins: [Cell]) -> List<Cell> {
  @play(coins) else panic("a move breaks the rules")
}

proof fn one_is_set_apart(coins: [Cell], mover: Cell) {
  require are_distinct(coins), coins.has(mover)

  spec others = coins.filter(coin => coin != mover)
  claim are_distinct(others)
  claim is_permutation(points(coins), points(others) + [point(mover)])

  plane.same_members(points(coins), points(others) + [point(mover)])
}

proof fn two_are_counted(others: [Cell], at: Cell) {
  require are_distinct(others), others.count(coin => point(coin).touches(point(at))) >= 2
  claim rules.rests_against_two(points(others), point(at))
}
