// Why the moves of a pattern's own coins stand for the moves of its shape, wherever that lies.
part of patterns

// The list has the pattern that this move makes.
spec fn has_outcome(found: [Pattern], coins: [Point], index: Int, stop: Point) -> Bool {
  require 0 <= index < coins.size

  after = coins.with_item_at(index, stop)
  not are_distinct(after) or has_pattern_of(found, after)
}

spec fn has_outcomes(found: [Pattern], coins: [Point], stops: [List<Cell>], done: Int) -> Bool {
  require done <= coins.size, done <= stops.size

  every index in 0..done {
    every stop in stops[index] { has_outcome(found, coins, index, point(stop)) }
  }
}

proof fn no_slide_is_missed(pattern: Pattern, stops: [List<Cell>], found: [Pattern], slide: Slide) {
  spec coins = pattern.points()

  require stops.size == coins.size, has_outcomes(found, coins, stops, coins.size)
  require every i, coin in coins { slides.has_every_stop(stops[i], coins, coin) }
  require slide.is_legal(), pattern.is_of(slide.before())

  claim has_pattern_of(found, slide.after())

  prove every motion: Motion {
    if is_permutation(motion.image(slide.before()), coins) { has_pattern_of(found, slide.after()) }
  } by {
    own = slide.moved(motion)
    rules.rules_are_the_same_everywhere(slide, motion)
    prove coins.has(own.from()) and not coins.has(own.to()) by { rules.ends_are_free(own) }
    index = coins.find_where(coin => coin == own.from()) else 0
    after = coins.with_item_at(index, own.to())
    prove points(stops[index]).has(own.to())
    prove are_distinct(after)
    prove has_pattern_of(found, after)
    prove is_permutation(own.after(), after)
    plane.congruent_both_ways(slide.after(), after)
    prove every next in found {
      if next.is_of(after) { next.is_of(slide.after()) }
    } by {
      pattern_goes_with_shape(next, after, slide.after())
    }
  }
}
