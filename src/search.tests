import ./model

fn fewest_moves(start: [Str], goal: [Str]) -> Int? {
  search = explore(Pattern.of(grid.from_picture(start)), 7, 10_000)
  search.visits.get(Pattern.of(grid.from_picture(goal)))?.moves
}

test "classic puzzles take their known numbers of moves" {
  ring: List<Str> = [" o o", "o   o", " o o"]
  triangle: List<Str> = ["  o", " o o", "o o o"]
  expect fewest_moves(["o o o", " o o o"], ring) == 3
  expect fewest_moves(triangle, ring) == 4
  expect fewest_moves(["o o", " o o"], ["o o o o"]) == 4
  expect fewest_moves(triangle, ["o o o o o o"]) == 7
}

test "a propeller can't be made, since no coin of it could have come last" {
  expect fewest_moves(["o o o o"], ["o", " o o", "o"]) is none
}

test "each distance is the model's, and has an answer, wherever the budget runs out" {
  pictures: List<List<Str>> = [
    ["o o o o"],
    [" o", "o o o"],
    ["o o", " o", "o o"],
    [" o o", "o   o", " o o"],
  ]
  start = grid.from_picture(pictures[each(0..4)])
  max_moves = 9 - start.size
  var expected = Map<Pattern, Int>()
  for moves, layer in model.layers(start, max_moves) {
    for coins in layer { _ = expected.position_or_insert(Pattern.of(coins), moves) }
  }

  for budget in [0, 1, 3, 20, 10_000] {
    search = explore(Pattern.of(start), max_moves, budget)
    if budget == 10_000 { expect search.visits.size == expected.size }
    for goal, visit in search.visits {
      expect expected.get(goal) == visit.moves
      answer = search.answer(start, goal) else panic("it was found")
      var coins = copy start
      for move in answer { coins = move.after(coins) }
      expect answer.size == visit.moves and Pattern.of(coins) == goal
    }
  }
}
