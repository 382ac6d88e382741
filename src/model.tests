// A slow, plain model of the puzzle, written from the spec's words. It measures gaps between coins,
// and shares only the Cell record with the program.
import random
import ./grid { Cell }

// Generated coins are kept close together, so that they get in each other's way.
pub type Near = Int where 0 <= it <= 4
pub type Scatter = List<(Near, Near)> where 1 <= it.size <= 10

pub fn coins_of(scatter: [(Near, Near)]) -> List<Cell> {
  Set.of(scatter.map(((q, r)) => Cell { q, r })).keys()
}

// Up to ten coins in straight runs, which may join, nearly meet or lie far apart.
pub fn sprawl(seed: Int) -> List<Cell> {
  var rng = random.new(seed), coins = List<Cell>(), at = Cell { q: 0, r: 0 }
  count = 3 + rng.below(8)
  while coins.size < count {
    (q, r) = [(1, 0), (0, 1), (-1, 1), (-1, 0), (0, -1), (1, -1)][rng.below(6)]
    for _ in 0..min(count - coins.size, [1, 1, 2, 2, 3, 5, 10][rng.below(7)]) {
      at = Cell { q: at.q + q, r: at.r + r }
      coins.push_unique(at)
    }

    leap = [0, 2, 12][rng.below(3)]
    at = Cell { q: at.q + rng.below(2 * leap + 1) - leap, r: at.r + rng.below(2 * leap + 1) - leap }
  }

  coins
}

// The arrangements in a game of random moves, beginning with the start.
pub fn random_game(start: [Cell], max_moves: Int, seed: Int) -> List<List<Cell>> {
  var rng = random.new(seed), stages: List<List<Cell>> = [start]
  for moves in 0..max_moves {
    choices = one_move_from(stages[moves])
    stages.push(rng.choice(choices) else break)
  }

  stages
}

fn distance_squared(a: Cell, b: Cell) -> Int {
  (q, r) = (a.q - b.q, a.r - b.r)
  q * q + q * r + r * r
}

// Whether a step passes between two coins whose centers are less than two widths apart.
fn squeezes(others: [Cell], from: Cell, to: Cell) -> Bool {
  others.any(a => others.any(b => {
    a.q + b.q == from.q + to.q and a.r + b.r == from.r + to.r and distance_squared(a, b) < 4
  }))
}

// Where a coin may stop. It's free to wander three cells beyond all the coins.
pub fn stops(coins: [Cell], coin: Cell) -> List<Cell> {
  others = coins.filter(other => other != coin)
  var seen = Set.of([coin]), done = 0
  while done < seen.size {
    from = copy seen.key_at(done)
    done += 1
    for q in from.q - 1..=from.q + 1 {
      for r in from.r - 1..=from.r + 1 {
        to = Cell { q, r }
        if distance_squared(from, to) != 1 or others.has(to) or seen.has(to) { continue }
        if is_on_table(coins, to) and not squeezes(others, from, to) { seen.add(to) }
      }
    }
  }

  seen.keys().filter(cell => {
    cell != coin and others.count(other => distance_squared(other, cell) == 1) >= 2
  })
}

fn is_on_table(coins: [Cell], cell: Cell) -> Bool {
  coins.any(coin => coin.q - 3 <= cell.q)
    and coins.any(coin => cell.q <= coin.q + 3)
    and coins.any(coin => coin.r - 3 <= cell.r)
    and coins.any(coin => cell.r <= coin.r + 3)
}

pub fn one_move_from(coins: [Cell]) -> List<List<Cell>> {
  coins.flat_map(coin => stops(coins, coin).map(stop => {
    in_order(coins.map(cell => if cell == coin { stop } else { cell }))
  }))
}

// The arrangements that take 0, 1, 2 and so on moves. Each is kept where it lies on the table, so
// the model needs no symmetries.
pub fn layers(start: [Cell], max_moves: Int) -> List<List<List<Cell>>> {
  var seen = Set.of([in_order(start)]), found: List<List<List<Cell>>> = [[in_order(start)]]
  for moves in 0..max_moves {
    var layer = List<List<Cell>>()
    for coins in found[moves] {
      for after in one_move_from(coins) {
        if seen.add(after) { layer.push(after) }
      }
    }

    found.push(layer)
  }

  found
}

fn in_order(coins: [Cell]) -> List<Cell> { coins.sorted_by(coin => (coin.r, coin.q)) }
