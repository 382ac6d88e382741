// Finds every legal move. The search spends much of its time here, so the coins are laid out on a
// flat board and not looked up in a list.
import ./grid { Cell }
import ./moves { Move }

type Square = free | coin | wall

// The coins, a free lane around them, and a wall around that. A slide that strays further could
// have followed the lane, and there's nothing to rest against beyond it.
type Board {
  corner: Cell,
  width: Int,
  squares: List<Square>,
  // The offset of the square in each of the grid's directions.
  steps: [Int; 6],
  // The squares that the latest flood reached, nearest first, and how it got to each.
  reached: List<Int>,
  came_from: List<Int>,
}

const margin = 2
const unreached = -1

fn Board.new(coins: [Cell]) -> Board {
  require coins.size > 0

  var low = coins[0], high = coins[0]
  for coin in coins {
    low = Cell(min(low.q, coin.q), min(low.r, coin.r))
    high = Cell(max(high.q, coin.q), max(high.r, coin.r))
  }

  width = high.q - low.q + 1 + 2 * margin
  height = high.r - low.r + 1 + 2 * margin
  var board = Board {
    corner: low.minus(Cell(margin, margin)),
    width,
    squares: List.filled(width * height, Square.wall),
    steps: [0; 6],
    reached: [],
    came_from: List.filled(width * height, unreached),
  }

  for way, step in grid.directions { board.steps[way] = step.r * width + step.q }
  for row in 1..height - 1 {
    for column in 1..width - 1 { board.squares[row * width + column] = :free }
  }

  for coin in coins { board.squares[board.index(coin)] = :coin }
  board
}

fn Board.index(self, cell: Cell) -> Int { (cell.r - @corner.r) * @width + cell.q - @corner.q }

fn Board.cell(self, index: Int) -> Cell { @corner.plus(Cell(index % @width, index / @width)) }

// Slides one coin everywhere that it can go, and returns the places where it may stop.
fn Board.flood(edit self, coin: Cell) -> List<Cell> {
  for at in @reached { @came_from[at] = unreached }
  @reached.clear()

  start = @index(coin)
  @squares[start] = :free
  @came_from[start] = start
  @reached.push(start)
  var stops = List<Cell>(), done = 0
  while done < @reached.size {
    at = @reached[done]
    done += 1
    var around = [Square.free; 6]
    for way, step in @steps { around[way] = @squares[at + step] }
    if at != start and around.count(square => square == :coin) >= 2 { stops.push(@cell(at)) }
    for way in 0..6 {
      next = at + @steps[way]
      is_narrow = around[(way + 1) % 6] == :coin and around[(way + 5) % 6] == :coin
      if around[way] == :free and not is_narrow and @came_from[next] == unreached {
        @came_from[next] = at
        @reached.push(next)
      }
    }
  }

  @squares[start] = :coin
  stops
}

// Calls `visit` for each move, with the coin's index and where it stops.
pub fn for_each(coins: [Cell], visit: fn(Int, Cell)) {
  var board = Board(coins)
  for index, coin in coins {
    for stop in board.flood(coin) { visit(index, stop) }
  }
}

// The same moves, each along a path with the fewest steps.
pub fn with_paths(coins: [Cell]) -> List<Move> {
  var board = Board(coins), found = List<Move>()
  for coin in coins {
    for stop in board.flood(coin) {
      var path: List<Cell> = [stop]
      while path[0] != coin {
        path.insert(0, board.cell(board.came_from[board.index(path[0])]))
      }

      found.push(Move { path })
    }
  }

  found
}
