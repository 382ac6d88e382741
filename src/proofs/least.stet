// Why `Pattern.of` finds the placing that comes first, and why that gives a shape just one pattern.
part of patterns

spec fn view_rank(coins: [Point], sides: [Side; 6], first: Int, second: Int) -> Rank {
  opaque

  require is_choice(first, second)
  claim result.0 == total_depth(coins, first, sides[first].offset)
  claim result.1 == total_depth(coins, second, sides[second].offset)

  (
    total_depth(coins, first, sides[first].offset),
    total_depth(coins, second, sides[second].offset),
    listing(view(coins, sides[first], sides[second])),
  )
}

spec fn is_a_view(best: Rank, coins: [Point], sides: [Side; 6]) -> Bool {
  opaque
  any first in 0..6 {
    any second in 0..6 {
      lists_view(best.2, coins, sides, first, second)
        and best == view_rank(coins, sides, first, second)
    }
  }
}

// The loop has been through the sides before `first`, and `tried` of that side's two views. It
// skips a view that has a greater total than the side's other one.
spec fn is_best_so_far(
  best: Rank,
  coins: [Point],
  sides: [Side; 6],
  first: Int,
  tried: Int,
) -> Bool {
  is_found = is_a_view(best, coins, sides)
  (is_found or best.1 == Int.max_value()) and every i in 0..6 {
    left = view_rank(coins, sides, i, (i + 2) % 6)
    right = view_rank(coins, sides, i, (i + 4) % 6)
    done = if left.0 != best.0 or i > first { 0 } else if i == first { tried } else { 2 }
    (done < 1 or left.1 > right.1 or (is_found and best <= left))
      and (done < 2 or right.1 > left.1 or (is_found and best <= right))
  }
}

spec fn is_best(best: Rank, coins: [Point], sides: [Side; 6]) -> Bool {
  is_a_view(best, coins, sides) and every i in 0..6 {
    best <= view_rank(coins, sides, i, (i + 2) % 6)
      and best <= view_rank(coins, sides, i, (i + 4) % 6)
  }
}

proof fn all_views_were_tried(best: Rank, coins: [Point], sides: [Side; 6]) {
  require is_best_so_far(best, coins, sides, 6, 0)
  require any i in 0..6 { best.0 == total_depth(coins, i, sides[i].offset) }
  require every i in 0..6 { best.0 <= total_depth(coins, i, sides[i].offset) }
  claim is_best(best, coins, sides)
}

proof fn the_best_view_is_the_pattern(
  pattern: Pattern,
  best: Rank,
  coins: [Point],
  sides: [Side; 6],
) {
  require is_hexagon(sides, coins), are_distinct(coins), is_best(best, coins, sides)
  require pattern.size == coins.size, pattern.codes[..] == best.2
  claim pattern.is_of(coins)

  kept = pattern.points()
  prove every first in 0..6 {
    every second in 0..6 {
      if lists_view(best.2, coins, sides, first, second) {
        are_congruent(coins, kept)
          and are_distinct(kept)
          and is_placing(coins, kept)
          and rank(kept) == view_rank(coins, sides, first, second)
      }
    }
  } by {
    seen = view(coins, sides[first], sides[second])
    a_view_keeps_the_shape(pattern, coins, sides, first, second)
    view_is_image(coins, sides, first, second)
    listing_reads_back(pattern, seen)
    rank_ignores_order(seen, kept)
    totals_of_image(coins, first, second, Point { q: sides[second].offset, r: sides[first].offset })
  }

  prove rank(kept) == best
  prove every placed: List<Point> {
    if is_placing(coins, placed) { best <= rank(placed) }
  } by {
    no_placing_is_better(best, coins, sides, placed)
  }
}

// A placing is one of the twelve views, or else is shifted further in and has a greater total.
proof fn no_placing_is_better(best: Rank, coins: [Point], sides: [Side; 6], placed: [Point]) {
  require is_hexagon(sides, coins), is_best(best, coins, sides), is_placing(coins, placed)
  claim best <= rank(placed)

  prove every motion: Motion {
    if is_permutation(motion.image(coins), placed) { best <= rank(placed) }
  } by {
    (first, second) = sides_for(motion)
    rank_ignores_order(motion.image(coins), placed)
    view_comes_first(coins, sides, first, second, motion.shift)
    prove best <= view_rank(coins, sides, first, second)
  }
}

spec fn sides_for(motion: Motion) -> (Int, Int) {
  claim is_choice(result.0, result.1) and motion_for(result.0, result.1, motion.shift) == motion

  first = (if motion.is_flipped { motion.turns + 2 } else { 8 - motion.turns }) % 6
  (first, (first + if motion.is_flipped { 2 } else { 4 }) % 6)
}

proof fn view_comes_first(coins: [Point], sides: [Side; 6], first: Int, second: Int, shift: Point) {
  spec image = motion_for(first, second, shift).image(coins)

  require is_hexagon(sides, coins), is_choice(first, second)
  require every coin in image { has_code(coin) }

  claim view_rank(coins, sides, first, second) <= rank(image)

  prove every i, coin in coins {
    image[i].r == row_from(first, coin) + shift.r and image[i].q == row_from(second, coin) + shift.q
  }

  prove shift.r >= sides[first].offset and shift.q >= sides[second].offset and coins.size > 0
  view_is_image(coins, sides, first, second)
}

proof fn rank_ignores_order(a: [Point], b: [Point]) {
  require is_permutation(a, b)
  claim rank(a) == rank(b)

  permutation_map(a, b, coin => code_of(coin))
  same_members_sorted(in_order(codes_of(a)), in_order(codes_of(b)), (x, y) => x < y)
}

pub proof fn pattern_goes_with_shape(pattern: Pattern, a: [Point], b: [Point]) {
  require pattern.is_of(a), are_congruent(a, b)
  claim pattern.is_of(b)

  plane.congruent_both_ways(a, b)
  plane.congruent_through(b, a, pattern.points())
}

pub proof fn only_one_pattern(a: Pattern, b: Pattern, coins: [Point]) {
  require a.is_of(coins), b.is_of(coins)
  claim a == b
}

proof fn patterns_match(of_a: Pattern, a: [Point], of_b: Pattern, b: [Point]) {
  require of_a.is_of(a), of_b.is_of(b)
  claim (of_a == of_b) == are_congruent(a, b)

  if are_congruent(a, b) {
    pattern_goes_with_shape(of_a, a, b)
    only_one_pattern(of_a, of_b, b)
  } else if of_a == of_b {
    plane.congruent_both_ways(b, of_b.points())
    plane.congruent_through(a, of_b.points(), b)
  }
}
