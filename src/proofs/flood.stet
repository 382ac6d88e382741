// Why a flood of the board finds every place where a coin may stop.
part of slides

// The part of the table that a board covers.
spec data Frame { corner: Point, width: Int, height: Int }

spec fn Board.frame(self) -> Frame {
  Frame { corner: point(@corner), width: @width, height: @height }
}

// Whether a point is at least `depth` squares in from the edge. The wall is at 0, and the lane
// at 1.
spec fn Frame.holds(self, at: Point, depth: Int) -> Bool {
  depth <= at.q - @corner.q < @width - depth and depth <= at.r - @corner.r < @height - depth
}

spec fn Frame.index(self, at: Point) -> Int {
  opaque
  (at.r - @corner.r) * @width + at.q - @corner.q
}

spec fn Frame.point(self, index: Int) -> Point {
  opaque
  if @width <= 0 { return @corner }
  Point { q: @corner.q + index % @width, r: @corner.r + index / @width }
}

proof fn index_reads_back(frame: Frame, at: Point) {
  about frame.index(at)
  claim if frame.holds(at, 0) {
    0 <= frame.index(at) < frame.width * frame.height and frame.point(frame.index(at)) == at
  }
}

spec fn Frame.steps(self) -> [Int] { [1, @width, @width - 1, -1, -@width, 1 - @width] }

spec fn shows(squares: [Square], frame: Frame, coins: [Point]) -> Bool {
  every coin in coins { frame.holds(coin, margin) } and every at: Point {
    if frame.holds(at, 0) {
      squares.get(frame.index(at))
        == if coins.has(at) {
          Square.coin
        } else if frame.holds(at, 1) {
          Square.free
        } else {
          Square.wall
        }
    }
  }
}

// The squares inside the wall are free, as far as this row and column.
spec fn is_cleared_up_to(squares: [Square], frame: Frame, row: Int, column: Int) -> Bool {
  every at: Point {
    is_done = (at.r - frame.corner.r, at.q - frame.corner.q) < (row, column)
    if frame.holds(at, 0) {
      squares.get(frame.index(at))
        == if is_done and frame.holds(at, 1) { Square.free } else { Square.wall }
    }
  }
}

spec fn is_marked(came_from: [Int], index: Int) -> Bool {
  0 <= index < came_from.size and came_from[index] != unreached
}

spec fn marks_are_listed(came_from: [Int], reached: [Int]) -> Bool {
  every index in 0..came_from.size { came_from[index] == unreached or reached.has(index) }
}

spec fn Board.is_ready(self) -> Bool {
  shows(@squares, @frame(), @coins)
    and @steps[..] == @frame().steps()
    and marks_are_listed(@came_from, @reached)
}

spec fn is_open(squares: [Square], steps: [Int; 6], at: Int, way: Int) -> Bool {
  require 0 <= way < 6

  squares.get(at + steps[way]) == Square.free
    and not (squares.get(at + steps[(way + 1) % 6]) == Square.coin
      and squares.get(at + steps[(way + 5) % 6]) == Square.coin)
}

// The flood has taken every step from this square.
spec fn is_spent(squares: [Square], steps: [Int; 6], came_from: [Int], at: Int) -> Bool {
  every way in 0..6 {
    if is_open(squares, steps, at, way) { is_marked(came_from, at + steps[way]) }
  }
}

spec fn is_a_stop(squares: [Square], steps: [Int; 6], at: Int) -> Bool {
  opaque
  steps.count(step => squares.get(at + step) == Square.coin) >= 2
}

// A board that shows the coins that stay still, once a flood has nowhere left to go.
spec fn Board.is_flooded(self, others: [Point]) -> Bool {
  shows(@squares, @frame(), others)
    and @steps[..] == @frame().steps()
    and every at in 0..@came_from.size {
      if is_marked(@came_from, at) { is_spent(@squares, @steps, @came_from, at) }
    }
}

proof fn lifting_a_coin(board: Board, slide: Slide) {
  require shows(board.squares, board.frame(), board.coins)
  require slide.is_legal(), is_permutation(slide.before(), board.coins)

  spec start = board.frame().index(slide.from())
  claim 0 <= start < board.squares.size
    and shows(board.squares.with_item_at(start, Square.free), board.frame(), slide.others)

  prove board.coins.has(slide.from())
  prove every at: Point {
    slide.others.has(at) == (board.coins.has(at) and at != slide.from())
  }
}

spec fn neighbor(at: Point, way: Int) -> Point {
  match way {
    0 => Point { q: at.q + 1, r: at.r }
    1 => Point { q: at.q, r: at.r + 1 }
    2 => Point { q: at.q - 1, r: at.r + 1 }
    3 => Point { q: at.q - 1, r: at.r }
    4 => Point { q: at.q, r: at.r - 1 }
    else => Point { q: at.q + 1, r: at.r - 1 }
  }
}

spec fn way_between(from: Point, to: Point) -> Int {
  claim 0 <= result < 6 and if from.touches(to) { neighbor(from, result) == to }

  match (to.q - from.q, to.r - from.r) {
    (1, 0) => 0
    (0, 1) => 1
    (-1, 1) => 2
    (-1, 0) => 3
    (0, -1) => 4
    else => 5
  }
}

proof fn square_beside(board: Board, others: [Point], at: Point, way: Int) {
  require shows(board.squares, board.frame(), others), board.steps[..] == board.frame().steps()
  require board.frame().holds(at, 1), 0 <= way < 6

  spec next = neighbor(at, way)
  spec index = board.frame().index(at) + board.steps[way]
  claim board.frame().index(next) == index
  claim (board.squares.get(index) == Square.coin) == others.has(next)
  claim if board.frame().holds(next, 1) and not others.has(next) {
    board.squares.get(index) == Square.free
  }
}

// The nearest point in or inside the lane. While a slide strays beyond the lane, this follows it.
spec fn Frame.shadow(self, at: Point) -> Point {
  Point {
    q: max(@corner.q + 1, min(at.q, @corner.q + @width - 2)),
    r: max(@corner.r + 1, min(at.r, @corner.r + @height - 2)),
  }
}

proof fn shadow_can_follow(frame: Frame, others: [Point], from: Point, to: Point) {
  require frame.width > 2, frame.height > 2, every coin in others { frame.holds(coin, margin) }
  require rules.is_step(others, from, to)
  claim frame.shadow(from) == frame.shadow(to)
    or rules.is_step(others, frame.shadow(from), frame.shadow(to))
}

proof fn flood_takes_step(board: Board, others: [Point], from: Point, to: Point) {
  spec frame = board.frame()

  require board.is_flooded(others), frame.holds(from, 1), frame.holds(to, 1)
  require rules.is_step(others, from, to), is_marked(board.came_from, frame.index(from))

  claim is_marked(board.came_from, frame.index(to))

  way = way_between(from, to)
  (left, right) = (neighbor(from, (way + 1) % 6), neighbor(from, (way + 5) % 6))
  prove not (others.has(left) and others.has(right)) by {
    prove left != right
      and left.touches(from)
      and left.touches(to)
      and right.touches(from)
      and right.touches(to)
  }

  square_beside(board, others, from, (way + 1) % 6)
  square_beside(board, others, from, (way + 5) % 6)
}

proof fn flood_follows_slide(board: Board, slide: Slide, i: Int) {
  spec frame = board.frame()

  require board.is_flooded(slide.others), slide.is_legal(), 0 <= i < slide.path.size
  require frame.holds(slide.from(), 1), is_marked(board.came_from, frame.index(slide.from()))

  claim is_marked(board.came_from, frame.index(frame.shadow(slide.path[i])))

  if i > 0 {
    (from, to) = (frame.shadow(slide.path[i - 1]), frame.shadow(slide.path[i]))
    flood_follows_slide(board, slide, i - 1)

    // This is why one free lane around the coins is enough.
    shadow_can_follow(frame, slide.others, slide.path[i - 1], slide.path[i])
    if from != to { flood_takes_step(board, slide.others, from, to) }
  }
}

proof fn flood_finds_stop(board: Board, slide: Slide) {
  spec frame = board.frame()
  spec end = frame.index(slide.to())

  require board.is_flooded(slide.others), slide.is_legal()
  require frame.holds(slide.from(), 1), is_marked(board.came_from, frame.index(slide.from()))

  claim is_marked(board.came_from, end) and is_a_stop(board.squares, board.steps, end)
  claim frame.point(end) == slide.to() and end != frame.index(slide.from())

  prove frame.holds(slide.to(), 1)
  flood_follows_slide(board, slide, slide.path.size - 1)
  prove every coin in slide.others {
    if coin.touches(slide.to()) {
      board.squares.get(end + board.steps[way_between(slide.to(), coin)]) == Square.coin
    }
  } by {
    square_beside(board, slide.others, slide.to(), way_between(slide.to(), coin))
  }
}
