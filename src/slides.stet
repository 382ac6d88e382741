// Finds every legal move. The search spends much of its time here, so the coins are laid out on a
// flat board and not looked up in a list.
part proofs/flood

import ./grid { Cell }
import ./moves { Move }
import ./plane { Point, point, points }
import ./rules { Slide }

type Square = free | coin | wall

// The coins, a free lane around them, and a wall around that. A slide that strays further could
// have followed the lane, and there's nothing to rest against beyond it.
type Board {
  coins: ProofOnly<List<Point>>,
  corner: Cell,
  width: Int,
  height: Int,
  squares: List<Square>,
  // The offset of the square in each of the grid's directions.
  steps: [Int; 6],
  // The squares that the latest flood reached, nearest first, and how it got to each.
  reached: List<Int>,
  came_from: List<Int>,
}

const margin = 2
const unreached = -1

fn Board.new(coins: [Cell]) -> Board {
  require coins.size > 0
  claim result.is_ready() and result.coins == points(coins)

  var low = coins[0], high = coins[0]
  for _done, coin in coins {
    invariant every at in coins[.._done] { low.q <= at.q <= high.q and low.r <= at.r <= high.r }

    low = Cell(min(low.q, coin.q), min(low.r, coin.r))
    high = Cell(max(high.q, coin.q), max(high.r, coin.r))
  }

  width = high.q - low.q + 1 + 2 * margin
  height = high.r - low.r + 1 + 2 * margin
  var board = Board {
    coins: proof_only(points(coins)),
    corner: low.minus(Cell(margin, margin)),
    width,
    height,
    squares: List.filled(width * height, Square.wall),
    steps: [0; 6],
    reached: [],
    came_from: List.filled(width * height, unreached),
  }

  for way, step in grid.directions { board.steps[way] = step.r * width + step.q }
  spec frame = board.frame()
  prove board.steps[..] == frame.steps()
  for row in 1..height - 1 {
    invariant is_cleared_up_to(board.squares, frame, row, 1)

    for column in 1..width - 1 { board.squares[row * width + column] = :free }
  }

  for _done, coin in coins {
    invariant shows(board.squares, frame, points(coins)[.._done])

    board.squares[board.index(coin)] = :coin
  }

  board
}

fn Board.index(self, cell: Cell) -> Int {
  claim result == @frame().index(point(cell))

  (cell.r - @corner.r) * @width + cell.q - @corner.q
}

fn Board.cell(self, index: Int) -> Cell {
  claim if @width > 0 { point(result) == @frame().point(index) }

  @corner.plus(Cell(index % @width, index / @width))
}

// Slides one coin everywhere that it can go, and returns the places where it may stop.
fn Board.flood(edit self, coin: Cell) -> List<Cell> {
  proved require @is_ready() and @coins.has(point(coin))
  claim @is_ready() and @coins == old @coins
  claim has_every_stop(result, @coins, point(coin))

  for _done, at in @reached {
    invariant marks_are_listed(@came_from, @reached[_done..])

    @came_from[at] = unreached
  }

  @reached.clear()

  spec ready = self
  start = @index(coin)
  @squares[start] = :free
  @came_from[start] = start
  @reached.push(start)
  var stops = List<Cell>(), done = 0
  while done < @reached.size {
    invariant 0 <= done <= @reached.size and every index in @reached { index >= 0 }
    invariant is_marked(@came_from, start) and marks_are_listed(@came_from, @reached)
    invariant every i in 0..done { is_spent(@squares, @steps, @came_from, @reached[i]) }
    invariant every i in 0..done {
      if @reached[i] != start and is_a_stop(@squares, @steps, @reached[i]) {
        points(stops).has(ready.frame().point(@reached[i]))
      }
    }

    at = @reached[done]
    done += 1
    var around = [Square.free; 6]
    for way, step in @steps { around[way] = @squares[at + step] }
    prove every way in 0..6 { @squares.get(at + @steps[way]) == around[way] }
    prove is_a_stop(@squares, @steps, at) == (around.count(square => square == :coin) >= 2)
    if at != start and around.count(square => square == :coin) >= 2 { stops.push(@cell(at)) }
    spec earlier = self
    for way in 0..6 {
      invariant earlier.reached.is_prefix_of(@reached) and every index in @reached { index >= 0 }
      invariant marks_are_listed(@came_from, @reached)
      invariant every index in 0..earlier.came_from.size {
        if is_marked(earlier.came_from, index) { is_marked(@came_from, index) }
      }

      invariant every tried in 0..way {
        if is_open(@squares, @steps, at, tried) { is_marked(@came_from, at + @steps[tried]) }
      }

      next = at + @steps[way]
      is_narrow = around[(way + 1) % 6] == :coin and around[(way + 5) % 6] == :coin
      if around[way] == :free and not is_narrow and @came_from[next] == unreached {
        @came_from[next] = at
        @reached.push(next)
      }
    }
  }

  prove every slide: Slide {
    if slide.is_legal() and slide.from() == point(coin) and is_permutation(slide.before(), @coins) {
      points(stops).has(slide.to())
    }
  } by {
    lifting_a_coin(ready, slide)
    flood_finds_stop(self, slide)
  }

  @squares[start] = :coin
  prove @squares == ready.squares
  stops
}

// Wherever the rules let this coin stop, by any path at all, is in the list.
pub spec fn has_every_stop(stops: [Cell], coins: [Point], coin: Point) -> Bool {
  opaque
  every slide: Slide {
    if slide.is_legal() and slide.from() == coin and is_permutation(slide.before(), coins) {
      points(stops).has(slide.to())
    }
  }
}

// For each coin, the places where it may stop.
pub fn stops_by_coin(coins: [Cell]) -> List<List<Cell>> {
  claim result.size == coins.size
  claim every i, stops in result { has_every_stop(stops, points(coins), point(coins[i])) }

  var board = Board(coins), found = List<List<Cell>>()
  found.reserve(coins.size)
  for coin in coins { found.push(board.flood(coin)) }

  found
}

// The same moves, each along a path with the fewest steps.
pub fn with_paths(coins: [Cell]) -> List<Move> {
  var board = Board(coins), found = List<Move>()
  for coin in coins {
    for stop in board.flood(coin) {
      var path: List<Cell> = [stop]
      while path[0] != coin {
        path.insert(0, board.cell(board.came_from[board.index(path[0])]))
      }

      found.push(Move { path })
    }
  }

  found
}
