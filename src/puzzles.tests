const small_budget = 1500

fn named(count: CoinCount, name: Str) -> Shape {
  shapes.with_coins(count).first_where(shape => shape.name == name) else panic("no such shape")
}

test "only the surprising goals are offered" {
  found = surprising_from(named(4, "Diamond"), shapes.with_coins(4), small_budget)
  expect found.map(puzzle => "{puzzle.goal.name} {puzzle.out_of_place()} {puzzle.answer.size}")
    == ["Line 2 4", "Hockey stick 1 3", "Zigzag 1 3"]
}

test "an answer that stops short, is out of order or makes another shape is refused" {
  (start, line) = (named(4, "Diamond"), named(4, "Line"))
  answer = surprising_from(start, [line], small_budget)[0].answer
  expect solves(answer, start.coins, line.coins)
  expect not solves(answer[..3], start.coins, line.coins)
  expect not solves(answer.reversed(), start.coins, line.coins)
  expect not solves(answer, start.coins, named(4, "Arch").coins)
}

test "a lopsided goal is shown the way that the answer makes it" {
  (start, goal) = (named(4, "Diamond"), named(4, "Zigzag"))
  flipped = Shape { ..goal, coins: grid.mirror_image(goal.coins) }
  found = surprising_from(start, [goal, flipped], small_budget)
  expect found.size == 2 and found[0] == found[1]
}

test "a search for fewer moves leaves out only the longer puzzles" {
  count = each(6, 7)
  all = on_offer(count, max_moves, 300)
  for most_moves in 3..=5 {
    expect on_offer(count, most_moves, 300)
      == all.filter(puzzle => puzzle.answer.size <= most_moves)
  }
}
