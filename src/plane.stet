// The grid as claims see it, with no edge, and what it means for two arrangements to be one shape.
import ./grid { Cell }

// A Cell whose numbers can be of any size.
pub spec data Point { q: Int, r: Int }

pub spec fn point(cell: Cell) -> Point { Point { q: cell.q, r: cell.r } }

pub spec fn points(cells: [Cell]) -> [Point] { cells.map(cell => point(cell)) }

pub spec fn Point.touches(self, other: Point) -> Bool {
  (@q - other.q, @r - other.r) is (1, 0) | (0, 1) | (-1, 1) | (-1, 0) | (0, -1) | (1, -1)
}

pub spec fn are_distinct<T: Exact + Equal>(items: [T]) -> Bool { items.all_distinct(item => item) }

// A way to move the whole table: maybe turn it over, then turn it by sixths, then shift it.
pub spec data Motion { is_flipped: Bool, turns: Int, shift: Point } where 0 <= turns < 6

pub spec fn turning(turns: Int) -> Motion {
  require 0 <= turns < 6

  Motion { is_flipped: false, turns, shift: Point { q: 0, r: 0 } }
}

pub spec fn Motion.apply(self, at: Point) -> Point {
  opaque
  (q, r) = (if @is_flipped { -at.q - at.r } else { at.q }, at.r)
  turned = match @turns {
    0 => (q, r)
    1 => (-r, q + r)
    2 => (-q - r, q)
    3 => (-q, -r)
    4 => (r, -q - r)
    else => (q + r, -q)
  }

  Point { q: turned.0 + @shift.q, r: turned.1 + @shift.r }
}

pub spec fn Motion.image(self, coins: [Point]) -> [Point] { coins.map(coin => @apply(coin)) }

// Whether two arrangements are one shape, wherever they lie and whichever way round or over.
pub spec fn are_congruent(a: [Point], b: [Point]) -> Bool {
  opaque
  any motion: Motion { is_permutation(motion.image(a), b) }
}

// Whether `shape` can be turned and shifted, but not turned over, so that it lies wholly on coins.
pub spec fn fits_in(shape: [Point], coins: [Point]) -> Bool {
  opaque
  any motion: Motion {
    not motion.is_flipped and every at in shape { coins.has(motion.apply(at)) }
  }
}

pub proof fn fits_by(motion: Motion, shape: [Point], coins: [Point]) {
  require not motion.is_flipped, every at in shape { coins.has(motion.apply(at)) }
  claim fits_in(shape, coins)
}

pub proof fn a_full_fit_is_congruent(shape: [Point], coins: [Point]) {
  require fits_in(shape, coins), are_distinct(shape), shape.size == coins.size
  claim are_congruent(shape, coins)

  prove every motion: Motion {
    if every at in shape { coins.has(motion.apply(at)) } { are_congruent(shape, coins) }
  } by {
    pigeonhole(motion.image(shape), at => at, coins)
    same_members(motion.image(shape), coins)
  }
}

pub proof fn same_members<T: Exact + Equal>(a: [T], b: [T]) {
  require are_distinct(a), are_distinct(b), every at in a { b.has(at) }, every at in b { a.has(at) }
  claim is_permutation(a, b)
}

pub proof fn congruent_by(motion: Motion, a: [Point], b: [Point]) {
  require is_permutation(motion.image(a), b)
  claim are_congruent(a, b)
}

pub proof fn order_is_ignored(a: [Point], b: [Point]) {
  require is_permutation(a, b)
  claim are_congruent(a, b)

  prove turning(0).image(a) == a

  congruent_by(turning(0), a, b)
}

pub proof fn congruent_both_ways(a: [Point], b: [Point]) {
  require are_congruent(a, b)
  claim are_congruent(b, a)

  prove every motion: Motion {
    if is_permutation(motion.image(a), b) { are_congruent(b, a) }
  } by {
    back = motion.inverse()
    prove back.image(motion.image(a)) == a
    image_of_permutation(back, motion.image(a), b)
  }
}

pub proof fn congruent_through(a: [Point], b: [Point], c: [Point]) {
  require are_congruent(a, b), are_congruent(b, c)
  claim are_congruent(a, c)

  prove every first: Motion {
    if is_permutation(first.image(a), b) { are_congruent(a, c) }
  } by {
    prove every second: Motion {
      if is_permutation(second.image(b), c) { are_congruent(a, c) }
    } by {
      both = first.then(second)
      prove every coin in a { both.apply(coin) == second.apply(first.apply(coin)) } by {
        composes(first, second, coin)
      }

      prove both.image(a) == second.image(first.image(a))
      image_of_permutation(second, first.image(a), b)
    }
  }
}

pub proof fn image_of_permutation(motion: Motion, a: [Point], b: [Point]) {
  require is_permutation(a, b)
  claim is_permutation(motion.image(a), motion.image(b))
}

pub proof fn motion_is_rigid(motion: Motion, a: Point, b: Point) {
  about motion.apply(a), motion.apply(b)
  claim (motion.apply(a) == motion.apply(b)) == (a == b)
  claim motion.apply(a).touches(motion.apply(b)) == a.touches(b)
}

spec fn Motion.inverse(self) -> Motion {
  turns = if @is_flipped { @turns } else { (6 - @turns) % 6 }
  back = Motion { is_flipped: @is_flipped, turns, shift: Point { q: 0, r: 0 } }
  Motion { ..back, shift: back.apply(Point { q: -@shift.q, r: -@shift.r }) }
}

spec fn Motion.then(self, next: Motion) -> Motion {
  Motion {
    is_flipped: @is_flipped != next.is_flipped,
    turns: (next.turns + if next.is_flipped { 6 - @turns } else { @turns }) % 6,
    shift: next.apply(@shift),
  }
}

proof fn composes(first: Motion, second: Motion, at: Point) {
  claim first.then(second).apply(at) == second.apply(first.apply(at))
}
