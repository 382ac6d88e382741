import ./model

// The moves are exactly the model's, and each is along a legal path.
fn expect_model_moves(coins: [Cell]) {
  expected = Set.of(coins.flat_map(coin => model.stops(coins, coin).map(stop => (coin, stop))))
  var visited = Set<(Cell, Cell)>()
  for i, stops in stops_by_coin(coins) { visited.extend(stops.map(stop => (coins[i], stop))) }
  expect visited == expected

  found = with_paths(coins)
  expect Set.of(found.map(move => (move.from(), move.to()))) == expected
  expect found.all(move => move.play(coins) is not none)
}

test "finds the model's moves among crowded coins" (scatter: model.Scatter) {
  expect_model_moves(model.coins_of(scatter))
}

test "finds the model's moves among long runs and separate groups" (seed: Int) {
  expect_model_moves(model.sprawl(seed))
}

test "finds the model's moves from a line of ten, whichever way it points" {
  step = grid.directions[each(0..6)]
  expect_model_moves(List.filled_by(10, i => Cell(i * step.q, i * step.r)))
}

test "a coin can't leave or enter a ring that has only one coin missing" {
  trapped = grid.from_picture([" o o", "o o", " o o"])
  center = trapped[3]
  expect with_paths(trapped).all(move => move.from() != center)

  shut_out = grid.from_picture([" o o", "o     o", " o o"])
  from_outside = with_paths(shut_out).filter(move => move.from() == shut_out[3])
  expect from_outside.size == 5 and from_outside.all(move => move.to() != center)
}

test "a coin crosses open table to reach two others" {
  found = with_paths([Cell(0, 0), Cell(12, 9), Cell(14, 9)])
  expect found.map(move => (move.from(), move.to())) == [(Cell(0, 0), Cell(13, 9))]
}
