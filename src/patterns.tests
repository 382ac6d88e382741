import ./model
import ./shapes

// Shifting, turning, mirroring and reordering keep the pattern. It also keeps the coins' shape, so
// different shapes have different patterns.
fn expect_pattern_is_shape(coins: [Cell], shift: Cell) {
  var moved = coins.reversed().map(coin => coin.plus(shift))
  for _ in 0..6 {
    expect Pattern.of(moved) == Pattern.of(coins)
    expect Pattern.of(grid.mirror_image(moved)) == Pattern.of(coins)
    moved = moved.map(coin => coin.turned())
  }

  kept = Pattern.of(coins).coins()
  expect grid.is_same_shape(kept, coins) or grid.is_same_shape(kept, grid.mirror_image(coins))
}

test "crowded coins have one pattern for each shape" (scatter: model.Scatter, q: i8, r: i8) {
  expect_pattern_is_shape(model.coins_of(scatter), Cell(q, r))
}

test "long runs and separate groups have one pattern for each shape" (seed: Int, q: i32, r: i32) {
  expect_pattern_is_shape(model.sprawl(seed), Cell(q, r))
}

test "a pattern has room for coins that are 255 rows apart" {
  expect_pattern_is_shape([Cell(0, 0), Cell(1, 0), Cell(255, 0), Cell(0, 255)], Cell(-300, 7))
}

test "successors are the model's, all through a game from each shape" {
  for seed, shape in shapes.with_coins(each(4..=10)) {
    for coins in model.random_game(shape.coins, 8, seed) {
      expect_pattern_is_shape(coins, Cell(-9, 4))
      expect Set.of(Pattern.of(coins).successors())
        == Set.of(model.one_move_from(coins).map(after => Pattern.of(after)))
    }
  }
}
