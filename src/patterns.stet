// An arrangement of coins, apart from where it is, how it's turned and which way over it lies.
part proofs/codes, proofs/least, proofs/successors, proofs/views

import ./grid { Cell }
import ./plane { Motion, Point, are_congruent, are_distinct, point, points }
import ./rules { Slide }
import ./slides

pub const max_coins = 10

// Each coin's code is 256 * r + q. They're sorted, and padded with zeros.
pub type Pattern { size: u16, codes: [u16; max_coins] }

// A side of the smallest hexagon around the coins. A cell lies `q * cell.q + r * cell.r + offset`
// rows in from it.
data Side { q: Int, r: Int, offset: Int }

fn Side.depth(self, cell: Cell) -> u8 { u8(@q * cell.q + @r * cell.r + @offset) }

// Depths from two sides that are 120 degrees apart serve as coordinates, and the twelve ways to
// choose those sides are the grid's twelve symmetries. This takes the way with the least total
// depths, which is quick to find, and only compares codes to break a tie.
pub fn Pattern.of(coins: [Cell]) -> Pattern {
  require 1 <= coins.size <= max_coins
  spec lying = points(coins)
  claim if are_distinct(coins) { result.is_of(lying) }

  sides = sides_around(coins)
  (totals, least) = total_depths(coins, sides)
  var best = [u16(0); max_coins], best_total = Int.max_value()
  for first in 0..6 {
    invariant if are_distinct(coins) {
      is_best_so_far((least, best_total, best), lying, sides, first, 0)
    }

    if totals[first] != least { continue }
    (left, right) = ((first + 2) % 6, (first + 4) % 6)
    for _tried, second in [left, right] {
      invariant if are_distinct(coins) {
        is_best_so_far((least, best_total, best), lying, sides, first, _tried)
      }

      if totals[second] > min(best_total, min(totals[left], totals[right])) { continue }
      codes = sorted_codes(coins, sides[first], sides[second])
      prove if are_distinct(coins) {
        view_rank(lying, sides, first, second) == (least, totals[second], codes[..])
          and is_a_view((least, totals[second], codes), lying, sides)
          and totals[second] < Int.max_value()
      } by {
        view_is_image(lying, sides, first, second)
        totals_are_small(lying, sides, first, second)
      }

      if totals[second] < best_total or codes[..] < best[..] {
        (best, best_total) = (codes, totals[second])
      }
    }
  }

  pattern = Pattern { size: u16(coins.size), codes: best }
  proof if are_distinct(coins) {
    all_views_were_tried((least, best_total, best), lying, sides)
    the_best_view_is_the_pattern(pattern, (least, best_total, best), lying, sides)
  }

  pattern
}

// The sum of the coins' depths from each side, and the least of those sums.
inline fn total_depths(coins: [Cell], sides: [Side; 6]) -> ([Int; 6], Int) {
  proved require is_hexagon(sides, points(coins))
  claim every i in 0..6 {
    result.0[i] == total_depth(points(coins), i, sides[i].offset)
  }

  claim result.0.has(result.1) and every total in result.0 { result.1 <= total }

  (sum_q, sum_r) = (coins.sum(coin => coin.q), coins.sum(coin => coin.r))
  var totals = [0; 6], least = Int.max_value()
  for i, side in sides {
    totals[i] = side.q * sum_q + side.r * sum_r + side.offset * coins.size
    least = min(least, totals[i])
    proof rows_add_up(coins, i)
  }

  (totals, least)
}

// The six sides, in order around the hexagon.
fn sides_around(coins: [Cell]) -> [Side; 6] {
  claim if coins.size > 0 { is_hexagon(result, points(coins)) }

  var low = [Int.max_value(); 3], high = [Int.min_value(); 3]
  for _done, coin in coins {
    invariant if _done == 0 { low == [Int.max_value(); 3] and high == [Int.min_value(); 3] }

    for axis, row in [coin.q, coin.q + coin.r, coin.r] {
      low[axis] = min(low[axis], row)
      high[axis] = max(high[axis], row)
    }
  }

  [
    Side { q: 1, r: 0, offset: -low[0] },
    Side { q: 1, r: 1, offset: -low[1] },
    Side { q: 0, r: 1, offset: -low[2] },
    Side { q: -1, r: 0, offset: high[0] },
    Side { q: -1, r: -1, offset: high[1] },
    Side { q: 0, r: -1, offset: high[2] },
  ]
}

// No two codes are equal, so each one's place is the count of those below it. That has no branches
// to mispredict, and beats a sort.
fn sorted_codes(coins: [Cell], first: Side, second: Side) -> [u16; max_coins] {
  spec seen = view(points(coins), first, second)
  claim every coin in seen { has_code(coin) }
  claim if are_distinct(seen) and coins.size <= max_coins { result[..] == listing(seen) }

  var codes = [u16.max_value(); 16], sorted = [u16(0); max_coins]
  for i, coin in coins {
    invariant every j in 0..i { has_code(seen[j]) and codes[j] == code_of(seen[j]) }

    codes[i] = 256 * u16(first.depth(coin)) + second.depth(coin)
  }

  spec own = codes_of(seen)
  spec goal = in_order(own)
  prove codes[..coins.size] == own
  proof if are_distinct(seen) {
    in_order_is_permutation(own)
    prove every place, code in goal { codes.count(other => other < code) == place } by {
      place_is_count(own, place)
      prove codes[coins.size..].count(other => other < code) == 0
    }
  }

  for _done, code in codes[..coins.size] {
    invariant if are_distinct(seen) and coins.size <= max_coins {
      every place in 0..max_coins {
        sorted[place]
          == if place < goal.size and own[.._done].has(goal[place]) { goal[place] } else { 0 }
      }
    }

    prove goal.has(code)
    sorted[codes.count(other => other < code)] = code
  }

  sorted
}

pub fn Pattern.coins(self) -> List<Cell> {
  claim points(result) == @points()

  @codes[..@size].map(code => Cell(code % 256, code / 256))
}

// The patterns that one move can make. Some may be listed twice.
pub fn Pattern.successors(self) -> List<Pattern> {
  // No move that the rules allow is missed, wherever the shape lies and however it's turned.
  claim every slide: Slide {
    if slide.is_legal() and @is_of(slide.before()) { has_pattern_of(result, slide.after()) }
  }

  coins = @coins()
  stops = slides.stops_by_coin(coins)
  var moved = copy coins, found = List<Pattern>()
  for index, coin in coins {
    invariant moved == coins and has_outcomes(found, @points(), stops, index)

    for _done, stop in stops[index] {
      invariant every tried in stops[index][.._done] {
        has_outcome(found, @points(), index, point(tried))
      }

      moved[index] = stop
      prove points(moved) == @points().with_item_at(index, point(stop))
      found.push(Pattern.of(moved))
    }

    moved[index] = coin
  }

  prove every slide: Slide {
    if slide.is_legal() and @is_of(slide.before()) { has_pattern_of(found, slide.after()) }
  } by {
    no_slide_is_missed(self, stops, found, slide)
  }

  found
}

// Two arrangements have the same pattern just when they're one shape, wherever they lie, however
// they're turned, whichever way over they are, and in whatever order their coins are listed.
pub proof fn one_pattern_for_each_shape(a: [Cell], b: [Cell]) {
  require 1 <= a.size <= max_coins, 1 <= b.size <= max_coins, are_distinct(a), are_distinct(b)
  claim if Pattern.of(a) returns of_a and Pattern.of(b) returns of_b {
    (of_a == of_b) == are_congruent(points(a), points(b))
  }

  prove every of_a: Pattern {
    every of_b: Pattern {
      if of_a.is_of(points(a)) and of_b.is_of(points(b)) {
        (of_a == of_b) == are_congruent(points(a), points(b))
      }
    }
  } by {
    patterns_match(of_a, points(a), of_b, points(b))
  }
}

// Of all the ways to place the coins' shape, the pattern holds the one with the lowest rank.
pub spec fn Pattern.is_of(self, coins: [Point]) -> Bool {
  opaque
  @size == coins.size
    and @codes[..] == listing(@points())
    and are_distinct(@points())
    and are_congruent(coins, @points())
    and every placed: List<Point> {
      if is_placing(coins, placed) { rank(@points()) <= rank(placed) }
    }
}

pub spec fn has_pattern_of(found: [Pattern], coins: [Point]) -> Bool {
  any pattern in found { pattern.is_of(coins) }
}

spec fn is_placing(coins: [Point], placed: [Point]) -> Bool {
  are_congruent(coins, placed) and every coin in placed { has_code(coin) }
}

type Rank = (Int, Int, List<u16>)

spec fn rank(coins: [Point]) -> Rank {
  (coins.sum(coin => coin.r), coins.sum(coin => coin.q), listing(coins))
}

pub spec fn Pattern.points(self) -> [Point] { @codes.first_items(@size).map(code => decoded(code)) }

// The coins, with their depths from two sides as coordinates.
spec fn view(coins: [Point], first: Side, second: Side) -> [Point] {
  coins.map(coin => Point {
    q: second.q * coin.q + second.r * coin.r + second.offset,
    r: first.q * coin.q + first.r * coin.r + first.offset,
  })
}

spec fn has_code(coin: Point) -> Bool { 0 <= coin.q < 256 and 0 <= coin.r < 256 }

spec fn code_of(coin: Point) -> u16 {
  if has_code(coin) { u16(256 * coin.r + coin.q) } else { 0 }
}

spec fn codes_of(coins: [Point]) -> [u16] { coins.map(coin => code_of(coin)) }

spec fn decoded(code: u16) -> Point { Point { q: code % 256, r: code / 256 } }

// What a Pattern holds for coins that lie just here.
spec fn listing(coins: [Point]) -> [u16] {
  opaque
  in_order(codes_of(coins)) + range_list(coins.size, max_coins).map(_ => u16(0))
}

spec fn in_order(codes: [u16]) -> [u16] {
  claim result.strictly_sorted((a, b) => a < b)
  claim every code in codes { result.has(code) }
  claim every code in result { codes.has(code) }

  last = codes.last() else return []
  rest = in_order(codes[..codes.size - 1])
  rest.filter(code => code < last) + [last] + rest.filter(code => code > last)
}
