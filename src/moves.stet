// The rules for a single move.
import ./grid { Cell }

// The cells that one coin passes through, from where it lies to where it stops.
pub data Move { path: List<Cell> } where path.size >= 2

pub fn Move.from(self) -> Cell { @path[0] }

pub fn Move.to(self) -> Cell { @path[@path.size - 1] }

// The line that a coin's center follows from a cell to a neighboring one.
pub type Track = straight | around(Cell)

// The two cells that touch both ends of a step.
pub fn flanks(from: Cell, to: Cell) -> (Cell, Cell) {
  offset = to.minus(from).turned()
  (to.minus(offset), from.plus(offset))
}

// How a coin gets to a neighboring cell, or none if it can't. A coin on either flank is in the way
// of a straight line, so it has to be rolled around. Coins on both leave a gap of 0.73 widths.
pub fn track(others: [Cell], from: Cell, to: Cell) -> Track? {
  if not from.touches(to) or others.has(from) or others.has(to) { return none }
  (left, right) = flanks(from, to)
  match (others.has(left), others.has(right)) {
    (false, false) => :straight
    (true, false) => :around(left)
    (false, true) => :around(right)
    (true, true) => none
  }
}

// The coins that stay still.
pub fn Move.others(self, coins: [Cell]) -> List<Cell> { coins.filter(coin => coin != @from()) }

// Returns the coins after the move, or none if it breaks a rule.
pub fn Move.play(self, coins: [Cell]) -> List<Cell>? {
  // One coin moves, and the rest stay where they are.
  claim if result is some(after) {
    coins.has(@from()) and not coins.has(@to()) and every cell: Cell {
      after.has(cell) == (cell == @to() or (coins.has(cell) and cell != @from()))
    }
  }

  // It ends up touching at least two others.
  claim if result is some(after) { after.count(coin => coin.touches(@to())) >= 2 }

  // Each step has a track, which clearance.stet proves to be clear.
  claim if result is not none {
    every i in 1..@path.size { track(@others(coins), @path[i - 1], @path[i]) is not none }
  }

  if not coins.has(@from()) or coins.has(@to()) { return none }
  others = @others(coins)
  if others.count(coin => coin.touches(@to())) < 2 { return none }
  for i in 1..@path.size {
    if track(others, @path[i - 1], @path[i]) is none { return none }
  }

  others + [@to()]
}

// Plays a move that's known to be legal.
pub fn Move.after(self, coins: [Cell]) -> List<Cell> {
  @play(coins) else panic("a move breaks the rules")
}
