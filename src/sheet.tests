const small_budget = 1500

// The sheet has a different start and goal on each card, or else all that there are.
fn expect_no_needless_repeat(sheet: [Puzzle], count: CoinCount, budget: Int) {
  (starts, goals) = starts_and_goals(sheet)
  if starts.size == sheet.size and goals.size == sheet.size { return }

  gallery = shapes.with_coins(count)
  possible = gallery.flat_map(start => surprising_from(start, gallery, budget))
  (all_starts, all_goals) = starts_and_goals(possible)
  expect starts.size == min(sheet.size, all_starts.size)
  expect goals.size == min(sheet.size, all_goals.size)
}

fn starts_and_goals(all: [Puzzle]) -> (Set<Text>, Set<Text>) {
  (Set.of(all.map(puzzle => puzzle.start.name)), Set.of(all.map(puzzle => puzzle.goal.name)))
}

test "a sheet has four different, surprising puzzles" {
  count = each(4..=10)
  sheet = choose(count, each(1, Int.min_value()), small_budget)
  expect_no_needless_repeat(sheet, count, small_budget)
  expect sheet.size == 4 and sheet.map(puzzle => puzzle.answer.size).is_sorted()
  expect Set.of(sheet.map(puzzle => (puzzle.start.name, puzzle.goal.name))).size == 4
  for puzzle in sheet {
    expect puzzle.start.coins.size == count
    expect puzzle.out_of_place() + 2 <= puzzle.answer.size <= 8
  }
}

test "whatever the seed, a shape is repeated only when the others have run out" (seed: Int) {
  count = each(4..=6)
  expect_no_needless_repeat(choose(count, seed, 200), count, 200)
}

test "with five coins, there are already enough shapes to repeat no start or goal" (seed: Int) {
  sheet = choose(5, seed, 200)
  expect Set.of(sheet.map(puzzle => puzzle.start.name)).size == 4
  expect Set.of(sheet.map(puzzle => puzzle.goal.name)).size == 4
}

test "with four coins, a sheet has all three starts and all three goals" {
  sheet = choose(4, each(1, 7, 9))
  expect Set.of(sheet.map(puzzle => puzzle.start.name)).keys().sorted()
    == ["Boot", "Diamond", "Propeller"]
  expect Set.of(sheet.map(puzzle => puzzle.goal.name)).keys().sorted()
    == ["Hockey stick", "Line", "Zigzag"]
}

test "the seed decides the puzzles" {
  expect choose(5, 1) == choose(5, 1)
  expect choose(5, 1) != choose(5, 2)
}

test "the puzzles on offer are just those that sheets have" {
  count = each(4, 5)
  offered = offers.find_all(count, offers.max_moves, 200)
  var seen = List<Puzzle>()
  for seed in 0..120 {
    for puzzle in choose(count, seed, 200) { seen.push_unique(puzzle) }
  }

  expect seen.size == offered.size and seen.all(puzzle => offered.has(puzzle))
}
