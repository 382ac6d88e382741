import ./shapes { shape_called }

test "only the surprising goals are offered" {
  found = surprising_from(shape_called(4, "Diamond"), shapes.with_coins(4), 1500)
  expect found.map(puzzle => "{puzzle.goal.name} {puzzle.out_of_place()} {puzzle.answer.size}")
    == ["Line 2 4", "Hockey stick 1 3", "Zigzag 1 3"]
}

test "a search for fewer moves leaves out only the longer puzzles" {
  count = each(6, 7)
  all = find_all(count, max_moves, 300)
  for most_moves in 3..=5 {
    expect find_all(count, most_moves, 300)
      == all.filter(puzzle => puzzle.answer.size <= most_moves)
  }
}
