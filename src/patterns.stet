// An arrangement of coins, apart from where it is, how it's turned and which way over it lies.
import ./grid { Cell }
import ./slides

pub const max_coins = 10

// Each code is 256 * r + q, and they're sorted.
pub type Pattern { size: u8, codes: [u16; max_coins] }

// The coins fit snugly in a hexagon. Measuring from two sides that are 120 degrees apart gives
// coordinates, and the twelve ways to choose the sides are the grid's twelve symmetries. This picks
// the way with the least total distances, which is quick, and only compares codes to break a tie.
pub fn Pattern.of(coins: [Cell]) -> Pattern {
  require 1 <= coins.size <= max_coins

  var depths = [[0; max_coins]; 6], totals = [0; 6]
  for side in 0..6 {
    var least = Int.max_value()
    for coin in coins { least = min(least, height(coin, side)) }
    for i, coin in coins {
      depths[side][i] = height(coin, side) - least
      totals[side] += depths[side][i]
    }
  }

  var least_totals = (Int.max_value(), 0)
  for (a, b) in side_pairs { least_totals = min(least_totals, (totals[a], totals[b])) }

  var best = [u16.max_value(); max_coins]
  for (a, b) in side_pairs {
    if (totals[a], totals[b]) != least_totals { continue }
    var codes = [u16(0); max_coins]
    for i in 0..coins.size { codes[i] = u16(256 * depths[a][i]) + u8(depths[b][i]) }
    codes[..coins.size].sort()
    if codes[..] < best[..] { best = codes }
  }

  Pattern { size: u8(coins.size), codes: best }
}

const side_pairs = [
  (0, 1),
  (1, 2),
  (2, 0),
  (3, 4),
  (4, 5),
  (5, 3),
  (1, 0),
  (2, 1),
  (0, 2),
  (4, 3),
  (5, 4),
  (3, 5),
]

// Which of the rows that are parallel to a side the cell is in.
fn height(cell: Cell, side: Int) -> Int {
  [cell.q, cell.r, -cell.q - cell.r, -cell.q, -cell.r, cell.q + cell.r][side]
}

pub fn Pattern.coins(self) -> List<Cell> {
  @codes[..@size].map(code => Cell(code % 256, code / 256))
}

// The patterns that one move can make. Some may be listed twice.
pub fn Pattern.successors(self) -> List<Pattern> {
  coins = @coins()
  var moved = copy coins, found = List<Pattern>()
  slides.for_each(coins, (index, stop) => {
    moved[index] = stop
    found.push(Pattern.of(moved))
    moved[index] = coins[index]
  })

  found
}
