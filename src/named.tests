test "a title that isn't just two shapes is refused, and kept as it was typed" {
  title = each(
    "",
    "Ring",
    "Ring to",
    " to Line",
    "Ring Line",
    "Ring  to Line",
    "Ring to Lin",
    "Spinning to Line",
    " boot TO Line ",
    "Ring to Line to Raft",
    "Ring to Line in 7 moves",
    "1. Ring to Line",
  )
  expect read_all(["Ring to Line", title], 6, 4) fails Refused { problem: :not_two_shapes, .. }
  _ = read_all([title], 6, 4) catch e { expect e.title == title }
}

test "a puzzle that's named twice counts once, but backward it's another" {
  expect read_all(["ring to line", "Ring to Line"], 6, 1).values() == ["ring to line"]
  expect read_all(["Ring to Line", "Line to Ring"], 6, 2).size == 2
  expect read_all(["Ring to Line", "Line to Ring"], 6, 1) fails Refused {
    title: "Line to Ring",
    problem: :deck_is_full,
  }
}
