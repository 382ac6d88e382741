const hook = from_picture(["o", " o o o"])

expect hook == [Cell(0, 0), Cell(0, 1), Cell(1, 1), Cell(2, 1)]

test "cells touch when their centers are one coin's width apart" {
  (q, r) = (each(-3..=3), each(-3..=3))
  expect Cell(5 + q, r - 2).touches(Cell(5, -2)) == (q * q + q * r + r * r == 1)
}

test "a shape is the same wherever it is and however it's turned" (q: i8, r: i8) {
  var moved = hook.reversed().map(coin => coin.plus(Cell(q, r)))
  for _ in 0..6 {
    expect is_same_shape(moved, hook)
    moved = moved.map(coin => coin.turned())
  }
}

test "a mirror image or a part isn't the same shape" {
  expect not is_same_shape(hook, mirror_image(hook))
  expect not is_same_shape(hook, hook[1..])
}

test "a ring covers four coins of a triangle" {
  triangle = from_picture(["  o", " o o", "o o o"])
  expect best_overlap(triangle, from_picture([" o o", "o   o", " o o"])) == 4
}
