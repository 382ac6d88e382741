const small_budget = 1500

fn named(count: CoinCount, name: Str) -> Shape {
  shapes.with_coins(count).first_where(shape => shape.name == name) else panic("no such shape")
}

test "only the surprising goals are offered" {
  found = surprising_from(named(4, "Diamond"), shapes.with_coins(4), small_budget)
  expect found.map(puzzle => "{puzzle.goal.name} {puzzle.out_of_place()} {puzzle.answer.size}")
    == ["Line 2 4", "Hockey stick 1 3", "Zigzag 1 3"]
}

test "an answer that stops short, is out of order or makes another shape is refused" {
  (start, line) = (named(4, "Diamond"), named(4, "Line"))
  answer = surprising_from(start, [line], small_budget)[0].answer
  expect solves(answer, start.coins, line.coins)
  expect not solves(answer[..3], start.coins, line.coins)
  expect not solves(answer.reversed(), start.coins, line.coins)
  expect not solves(answer, start.coins, named(4, "Arch").coins)
}

test "a lopsided goal is shown the way that the answer makes it" {
  (start, goal) = (named(4, "Diamond"), named(4, "Zigzag"))
  flipped = Shape { ..goal, coins: grid.mirror_image(goal.coins) }
  found = surprising_from(start, [goal, flipped], small_budget)
  expect found.size == 2 and found[0] == found[1]
}

// The sheet has a different start and goal on each card, or else all that there are.
fn expect_no_needless_repeat(sheet: [Puzzle], count: CoinCount, budget: Int) {
  (starts, goals) = starts_and_goals(sheet)
  if starts.size == sheet.size and goals.size == sheet.size { return }

  gallery = shapes.with_coins(count)
  possible = gallery.flat_map(start => surprising_from(start, gallery, budget))
  (all_starts, all_goals) = starts_and_goals(possible)
  expect starts.size == min(sheet.size, all_starts.size)
  expect goals.size == min(sheet.size, all_goals.size)
}

fn starts_and_goals(all: [Puzzle]) -> (Set<Text>, Set<Text>) {
  (Set.of(all.map(puzzle => puzzle.start.name)), Set.of(all.map(puzzle => puzzle.goal.name)))
}

test "a sheet has four different, surprising puzzles" {
  count = each(4..=10)
  sheet = make(count, each(1, Int.min_value()), small_budget)
  expect_no_needless_repeat(sheet, count, small_budget)
  expect sheet.size == 4 and sheet.map(puzzle => puzzle.answer.size).is_sorted()
  expect Set.of(sheet.map(puzzle => (puzzle.start.name, puzzle.goal.name))).size == 4
  for puzzle in sheet {
    expect puzzle.start.coins.size == count
    expect puzzle.out_of_place() + 2 <= puzzle.answer.size <= 8
  }
}

test "whatever the seed, a shape is repeated only when the others have run out" (seed: Int) {
  count = each(4..=6)
  expect_no_needless_repeat(make(count, seed, 200), count, 200)
}

test "with five coins, there are already enough shapes to repeat no start or goal" (seed: Int) {
  sheet = make(5, seed, 200)
  expect Set.of(sheet.map(puzzle => puzzle.start.name)).size == 4
  expect Set.of(sheet.map(puzzle => puzzle.goal.name)).size == 4
}

test "with four coins, a sheet has all three starts and all three goals" {
  sheet = make(4, each(1, 7, 9))
  expect Set.of(sheet.map(puzzle => puzzle.start.name)).keys().sorted()
    == ["Boot", "Diamond", "Propeller"]
  expect Set.of(sheet.map(puzzle => puzzle.goal.name)).keys().sorted()
    == ["Hockey stick", "Line", "Zigzag"]
}

test "the seed decides the puzzles" {
  expect make(5, 1) == make(5, 1)
  expect make(5, 1) != make(5, 2)
}

test "the puzzles on offer are just those that sheets have" {
  count = each(4, 5)
  offered = on_offer(count, max_moves, 200)
  var seen = List<Puzzle>()
  for seed in 0..120 {
    for puzzle in make(count, seed, 200) { seen.push_unique(puzzle) }
  }

  expect seen.size == offered.size and seen.all(puzzle => offered.has(puzzle))
}

test "a search for fewer moves leaves out only the longer puzzles" {
  count = each(6, 7)
  all = on_offer(count, max_moves, 300)
  for most_moves in 3..=5 {
    expect on_offer(count, most_moves, 300)
      == all.filter(puzzle => puzzle.answer.size <= most_moves)
  }
}
