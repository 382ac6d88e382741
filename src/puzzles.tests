import ./offers { surprising_from }
import ./shapes { shape_called }

const small_budget = 1500

test "an answer that stops short, is out of order or makes another shape is refused" {
  (start, line) = (shape_called(4, "Diamond"), shape_called(4, "Line"))
  answer = surprising_from(start, [line], small_budget)[0].answer
  expect solves(answer, start.coins, line.coins)
  expect not solves(answer[..3], start.coins, line.coins)
  expect not solves(answer.reversed(), start.coins, line.coins)
  expect not solves(answer, start.coins, shape_called(4, "Arch").coins)
}

test "a lopsided goal is shown the way that the answer makes it" {
  (start, goal) = (shape_called(4, "Diamond"), shape_called(4, "Zigzag"))
  flipped = Shape { ..goal, coins: grid.mirror_image(goal.coins) }
  found = surprising_from(start, [goal, flipped], small_budget)
  expect found.size == 2 and found[0] == found[1]
}
