fn along(path: [(Int, Int)]) -> Move { Move { path: path.map(((q, r)) => Cell(q, r)) } }

const row = grid.from_picture(["o o o"])

test "a coin rolls around its neighbor, and rests against two" {
  expect along([(0, 0), (0, 1), (1, 1)]).play(row) == [Cell(1, 0), Cell(2, 0), Cell(1, 1)]
  expect track(row[1..], Cell(0, 0), Cell(0, 1)) == :around(Cell(1, 0))
  expect track(row[1..], Cell(0, 0), Cell(-1, 0)) == :straight
}

test "a coin can't stop against only one" { expect along([(0, 0), (0, 1)]).play(row) is none }

test "a coin can't jump, cross another, come from nowhere or stay put" {
  expect along([(0, 0), (1, 1)]).play(row) is none
  expect along([(0, 0), (1, 0), (1, 1)]).play(row) is none
  expect along([(0, 1), (1, 1)]).play(row) is none
  expect along([(1, 0), (0, 1), (1, 0)]).play(row) is none
}

test "a coin can't squeeze through a narrow gap" {
  arch = [Cell(0, 0), Cell(1, -1), Cell(0, 1)]
  expect along([(0, 0), (1, 0)]).play(arch) is none
}

test "a coin passes through a gap of exactly its own width" {
  coins = [Cell(0, 0), Cell(2, 0), Cell(1, -1), Cell(1, 2)]
  expect along([(1, -1), (1, 0), (1, 1)]).play(coins) is not none
}
