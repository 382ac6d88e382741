import ./model

test "shifting, turning, mirroring and reordering keep the pattern" (
  scatter: model.Scatter,
  q: i8,
  r: i8,
) {
  coins = model.coins_of(scatter)
  var moved = coins.reversed().map(coin => coin.plus(Cell(q, r)))
  for _ in 0..6 {
    expect Pattern.of(moved) == Pattern.of(coins)
    expect Pattern.of(grid.mirror_image(moved)) == Pattern.of(coins)
    moved = moved.map(coin => coin.turned())
  }
}

test "a pattern keeps its shape, so different shapes have different patterns" (
  scatter: model.Scatter,
) {
  coins = model.coins_of(scatter)
  kept = Pattern.of(coins).coins()
  expect grid.is_same_shape(kept, coins) or grid.is_same_shape(kept, grid.mirror_image(coins))
}
