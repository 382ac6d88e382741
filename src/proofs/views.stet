// Why the twelve ways to choose two sides are the grid's twelve symmetries.
part of patterns

// A point's row, counted inward from side `i` of a hexagon around the origin.
spec fn row_from(i: Int, at: Point) -> Int {
  match i {
    0 => at.q
    1 => at.q + at.r
    2 => at.r
    3 => -at.q
    4 => -at.q - at.r
    else => -at.r
  }
}

// Each side faces the right way, and has a coin on it.
spec fn is_hexagon(sides: [Side; 6], coins: [Point]) -> Bool {
  every i, side in sides {
    side.q == row_from(i, Point { q: 1, r: 0 })
      and side.r == row_from(i, Point { q: 0, r: 1 })
      and any coin in coins { row_from(i, coin) + side.offset == 0 }
  }
}

spec fn is_choice(first: Int, second: Int) -> Bool {
  0 <= first < 6 and (second == (first + 2) % 6 or second == (first + 4) % 6)
}

// The motion that makes rows from these two sides the coordinates, and then shifts them.
spec fn motion_for(first: Int, second: Int, shift: Point) -> Motion {
  require is_choice(first, second)

  is_flipped = second == (first + 2) % 6
  Motion { is_flipped, turns: (if is_flipped { first + 4 } else { 8 - first }) % 6, shift }
}

proof fn rows_are_coordinates(first: Int, second: Int, shift: Point, at: Point) {
  require is_choice(first, second)
  claim motion_for(first, second, shift).apply(at)
    == Point { q: row_from(second, at) + shift.q, r: row_from(first, at) + shift.r }
}

proof fn view_is_image(coins: [Point], sides: [Side; 6], first: Int, second: Int) {
  require is_hexagon(sides, coins), is_choice(first, second)

  spec shift = Point { q: sides[second].offset, r: sides[first].offset }
  spec seen = view(coins, sides[first], sides[second])
  claim seen == motion_for(first, second, shift).image(coins)
  claim are_congruent(coins, seen)
  claim if are_distinct(coins) { are_distinct(seen) }

  motion = motion_for(first, second, shift)
  prove every i, coin in coins { seen[i] == motion.apply(coin) }
}

spec fn lists_view(
  codes: [u16],
  coins: [Point],
  sides: [Side; 6],
  first: Int,
  second: Int,
) -> Bool {
  is_choice(first, second)
    and every coin in view(coins, sides[first], sides[second]) { has_code(coin) }
    and codes == listing(view(coins, sides[first], sides[second]))
}

proof fn a_view_keeps_the_shape(
  pattern: Pattern,
  coins: [Point],
  sides: [Side; 6],
  first: Int,
  second: Int,
) {
  require is_hexagon(sides, coins), are_distinct(coins), pattern.size == coins.size
  require lists_view(pattern.codes, coins, sides, first, second)
  claim are_congruent(coins, pattern.points())

  seen = view(coins, sides[first], sides[second])
  view_is_image(coins, sides, first, second)
  listing_reads_back(pattern, seen)
}

spec fn total_depth(coins: [Point], i: Int, offset: Int) -> Int {
  coins.sum(coin => row_from(i, coin)) + offset * coins.size
}

proof fn rows_add_up(coins: [Cell], i: Int) {
  require 0 <= i < 6
  claim points(coins).sum(coin => row_from(i, coin))
    == row_from(i, Point { q: coins.sum(coin => coin.q), r: coins.sum(coin => coin.r) })
}

proof fn totals_of_image(coins: [Point], first: Int, second: Int, shift: Point) {
  require is_choice(first, second)

  spec image = motion_for(first, second, shift).image(coins)
  claim image.sum(coin => coin.r) == total_depth(coins, first, shift.r)
  claim image.sum(coin => coin.q) == total_depth(coins, second, shift.q)

  if coins.last() is some(last) {
    totals_of_image(coins[..coins.size - 1], first, second, shift)
    rows_are_coordinates(first, second, shift, last)
  }
}

proof fn totals_are_small(coins: [Point], sides: [Side; 6], first: Int, second: Int) {
  require is_hexagon(sides, coins), is_choice(first, second)
  require every coin in view(coins, sides[first], sides[second]) { has_code(coin) }
  claim total_depth(coins, second, sides[second].offset) <= 255 * coins.size
}
