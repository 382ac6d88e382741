// An arrangement of coins, apart from where it is, how it's turned and which way over it lies.
import ./grid { Cell }
import ./slides

pub const max_coins = 10

// Each coin's code is 256 * r + q. They're sorted, and padded with zeros.
pub type Pattern { size: u16, codes: [u16; max_coins] }

// A side of the smallest hexagon around the coins. A cell lies `q * cell.q + r * cell.r + offset`
// rows in from it.
data Side { q: Int, r: Int, offset: Int }

fn Side.depth(self, cell: Cell) -> u8 { u8(@q * cell.q + @r * cell.r + @offset) }

// Depths from two sides that are 120 degrees apart serve as coordinates, and the twelve ways to
// choose those sides are the grid's twelve symmetries. This takes the way with the least total
// depths, which is quick to find, and only compares codes to break a tie.
pub fn Pattern.of(coins: [Cell]) -> Pattern {
  require 1 <= coins.size <= max_coins

  sides = sides_around(coins)
  (sum_q, sum_r) = (coins.sum(coin => coin.q), coins.sum(coin => coin.r))
  var totals = [0; 6], least = Int.max_value()
  for i, side in sides {
    totals[i] = side.q * sum_q + side.r * sum_r + side.offset * coins.size
    least = min(least, totals[i])
  }

  var best = [u16(0); max_coins], best_total = Int.max_value()
  for first in 0..6 {
    if totals[first] != least { continue }
    (left, right) = ((first + 2) % 6, (first + 4) % 6)
    for second in [left, right] {
      if totals[second] > min(best_total, min(totals[left], totals[right])) { continue }
      codes = sorted_codes(coins, sides[first], sides[second])
      if totals[second] < best_total or codes[..] < best[..] {
        (best, best_total) = (codes, totals[second])
      }
    }
  }

  Pattern { size: u16(coins.size), codes: best }
}

// The six sides, in order around the hexagon.
fn sides_around(coins: [Cell]) -> [Side; 6] {
  var low = [Int.max_value(); 3], high = [Int.min_value(); 3]
  for coin in coins {
    for axis, row in [coin.q, coin.q + coin.r, coin.r] {
      low[axis] = min(low[axis], row)
      high[axis] = max(high[axis], row)
    }
  }

  [
    Side { q: 1, r: 0, offset: -low[0] },
    Side { q: 1, r: 1, offset: -low[1] },
    Side { q: 0, r: 1, offset: -low[2] },
    Side { q: -1, r: 0, offset: high[0] },
    Side { q: -1, r: -1, offset: high[1] },
    Side { q: 0, r: -1, offset: high[2] },
  ]
}

// No two codes are equal, so each one's place is the count of those below it. That has no branches
// to mispredict, and beats a sort.
fn sorted_codes(coins: [Cell], first: Side, second: Side) -> [u16; max_coins] {
  var codes = [u16.max_value(); 16], sorted = [u16(0); max_coins]
  for i, coin in coins { codes[i] = 256 * u16(first.depth(coin)) + second.depth(coin) }
  for code in codes[..coins.size] { sorted[codes.count(other => other < code)] = code }
  sorted
}

pub fn Pattern.coins(self) -> List<Cell> {
  @codes[..@size].map(code => Cell(code % 256, code / 256))
}

// The patterns that one move can make. Some may be listed twice.
pub fn Pattern.successors(self) -> List<Pattern> {
  coins = @coins()
  var moved = copy coins, found = List<Pattern>()
  slides.for_each(coins, (index, stop) => {
    moved[index] = stop
    found.push(Pattern.of(moved))
    moved[index] = coins[index]
  })

  found
}
