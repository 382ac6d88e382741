// The triangular grid on which coins rest. Its unit of length is a coin's width.
import ./plane { Motion, fits_in, point, points }

// A place for a coin's center, or an offset between two. q runs east, and r runs southeast.
pub data Cell { q: Int, r: Int }

// The offsets of a cell's six neighbors, clockwise from east.
pub const directions = [
  Cell { q: 1, r: 0 },
  Cell { q: 0, r: 1 },
  Cell { q: -1, r: 1 },
  Cell { q: -1, r: 0 },
  Cell { q: 0, r: -1 },
  Cell { q: 1, r: -1 },
]

pub fn Cell.new(q: Int, r: Int) -> Cell { Cell { q, r } }

pub fn Cell.plus(self, other: Cell) -> Cell { Cell(@q + other.q, @r + other.r) }

pub fn Cell.minus(self, other: Cell) -> Cell { Cell(@q - other.q, @r - other.r) }

// Turns a sixth of a circle clockwise about the origin.
pub fn Cell.turned(self) -> Cell { Cell(-@r, @q + @r) }

pub fn Cell.mirrored(self) -> Cell { Cell(-@q - @r, @r) }

pub fn Cell.touches(self, other: Cell) -> Bool {
  offset = @minus(other)
  (offset.q, offset.r) is (1, 0) | (0, 1) | (-1, 1) | (-1, 0) | (0, -1) | (1, -1)
}

// Swaps left and right.
pub fn mirror_image(coins: [Cell]) -> List<Cell> {
  claim plane.are_congruent(points(result), points(coins))

  mirrored = coins.map(coin => coin.mirrored())
  spec flip = Motion { ..plane.turning(0), is_flipped: true }
  prove flip.image(points(mirrored)) == points(coins)
  mirrored
}

// The most coins that `shape` can cover when it's turned and shifted, but not turned over.
pub fn best_overlap(coins: [Cell], shape: [Cell]) -> Int {
  claim if result == shape.size and result > 0 { fits_in(points(shape), points(coins)) }

  var turned = copy shape, best = 0
  for _turns in 0..6 {
    invariant if _turns < 6 {
      every i, cell in turned { point(cell) == plane.turning(_turns).apply(point(shape[i])) }
    }

    for coin in coins {
      for anchor in turned {
        shift = coin.minus(anchor)
        covered = turned.count(cell => coins.has(cell.plus(shift)))
        best = max(best, covered)
        proof if covered == shape.size {
          motion = Motion { ..plane.turning(_turns), shift: point(shift) }
          prove every i, cell in turned { points(coins).has(motion.apply(point(shape[i]))) }
          plane.fits_by(motion, points(shape), points(coins))  // This motion is the fit.
        }
      }
    }

    turned = turned.map(cell => cell.turned())
  }

  best
}

// Whether the coins make `shape`, wherever they are and however they're turned.
pub fn is_same_shape(coins: [Cell], shape: [Cell]) -> Bool {
  claim if result {
    coins.size == shape.size and fits_in(points(shape), points(coins))
  }

  proof if shape.is_empty() {
    plane.fits_by(plane.turning(0), points(shape), points(coins))
  }

  coins.size == shape.size and best_overlap(coins, shape) == shape.size
}

// Reads a picture with an "o" for each coin. Neighbors in a row are two columns apart, and each row
// is set off from the next by one column.
pub fn from_picture(rows: [Str]) -> List<Cell> {
  var coins = List<Cell>(), parity: Int? = none
  for r, row in rows {
    for column, mark in row.bytes {
      if mark == ' ' { continue }
      own_parity = (column + r) % 2
      if mark != 'o' or parity == 1 - own_parity { panic("a picture is off the grid") }
      parity = own_parity
      coins.push(Cell((column - r).floor_div(2), r))
    }
  }

  coins
}
