// Proves that the rules on the grid are true to real, round coins.
import ./grid { Cell }
import ./moves { track }

// The squared length of an offset. The grid's axes are 60 degrees apart.
spec fn length_squared(q: Int, r: Int) -> Int { q * q + q * r + r * r }

pub proof fn touching_is_one_width_apart(a: Cell, b: Cell) {
  claim a.touches(b) == (length_squared(a.q - b.q, a.r - b.r) == 1)
}

// Whether a coin centered at (q / scale, r / scale) is at least one width from `other`.
spec fn is_clear(q: Int, r: Int, scale: Int, other: Cell) -> Bool {
  length_squared(q - scale * other.q, r - scale * other.r) >= scale * scale
}

// Each point of a straight track is an average of its ends, with weights a and b.
pub proof fn straight_is_clear(others: [Cell], from: Cell, to: Cell, other: Cell, a: Int, b: Int) {
  require others.has(other), a >= 0, b >= 0
  claim if track(others, from, to) is some(:straight) {
    is_clear(a * from.q + b * to.q, a * from.r + b * to.r, a + b, other)
  }

  if track(others, from, to) is some(:straight) {
    line_misses_origin(from.q - other.q, from.r - other.r, to.q - other.q, to.r - other.r, a, b)
  }
}

// Each point of an arc is one width from the pivot, in a direction between those of its ends.
pub proof fn arc_is_clear(
  others: [Cell],
  from: Cell,
  to: Cell,
  other: Cell,
  a: Int,
  b: Int,
  scale: Int,
) {
  require others.has(other), a >= 0, b >= 0, scale > 0, length_squared(a, b) == scale * scale
  claim if track(others, from, to) is some(:around(pivot)) {
    is_clear(
      scale * pivot.q + a * (from.q - pivot.q) + b * (to.q - pivot.q),
      scale * pivot.r + a * (from.r - pivot.r) + b * (to.r - pivot.r),
      scale,
      other,
    )
  }

  if track(others, from, to) is some(:around(pivot)) {
    arc_misses(
      from.q - pivot.q,
      from.r - pivot.r,
      to.q - pivot.q,
      to.r - pivot.r,
      other.q - pivot.q,
      other.r - pivot.r,
      a,
      b,
      scale,
    )
  }
}

// The lemmas below are about offsets u, v and w, which are passed as their coordinates.
spec fn is_unit(q: Int, r: Int) -> Bool {
  (q, r) is (1, 0) | (0, 1) | (-1, 1) | (-1, 0) | (0, -1) | (1, -1)
}

spec fn twice_dot(uq: Int, ur: Int, vq: Int, vr: Int) -> Int {
  uq * (2 * vq + vr) + ur * (vq + 2 * vr)
}

proof fn short_lengths(q: Int, r: Int) {
  claim if q != 0 or r != 0 { length_squared(q, r) >= 1 }
  claim is_unit(q, r) == (length_squared(q, r) == 1)
}

proof fn line_misses_origin(uq: Int, ur: Int, vq: Int, vr: Int, a: Int, b: Int) {
  require a >= 0, b >= 0, is_unit(uq - vq, ur - vr)
  require uq != 0 or ur != 0, vq != 0 or vr != 0, not (is_unit(uq, ur) and is_unit(vq, vr))
  claim length_squared(a * uq + b * vq, a * ur + b * vr) >= (a + b) * (a + b)

  weighted_square(length_squared(uq, ur), twice_dot(uq, ur, vq, vr), length_squared(vq, vr), a, b)
}

proof fn weighted_square(x: Int, y: Int, z: Int, a: Int, b: Int) {
  require x >= 1, y >= 2, z >= 1, a >= 0, b >= 0
  claim a * a * x + a * b * y + b * b * z >= (a + b) * (a + b)
}

// The arc about the origin from u to v stays clear of every cell but its ends and its far flank.
proof fn arc_misses(
  uq: Int,
  ur: Int,
  vq: Int,
  vr: Int,
  wq: Int,
  wr: Int,
  a: Int,
  b: Int,
  scale: Int,
) {
  require a >= 0, b >= 0, scale > 0, length_squared(a, b) == scale * scale
  require is_unit(uq, ur), is_unit(vq, vr), is_unit(uq - vq, ur - vr)
  require wq != uq or wr != ur, wq != vq or wr != vr, wq != uq + vq or wr != ur + vr
  claim length_squared(a * uq + b * vq - scale * wq, a * ur + b * vr - scale * wr) >= scale * scale

  (along_u, along_v) = (twice_dot(uq, ur, wq, wr), twice_dot(vq, vr, wq, wr))
  distance = length_squared(wq, wr)
  short_lengths(uq, ur)
  short_lengths(vq, vr)
  short_lengths(uq - vq, ur - vr)
  short_lengths(wq, wr)
  short_lengths(wq - vq, wr - vr)
  short_lengths(wq - uq - vq, wr - ur - vr)

  bound_on_arc(along_u, along_v, distance, a, b, scale)
}

// The arc lies inside the tangents at its ends, so it's enough to look at their three corners.
proof fn bound_on_arc(x: Int, y: Int, limit: Int, a: Int, b: Int, scale: Int) {
  require a >= 0, b >= 0, scale > 0, length_squared(a, b) == scale * scale
  require 0 <= limit, x <= limit, y <= limit, 2 * (x + y) <= 3 * limit
  claim scale * (a * x + b * y) <= scale * scale * limit

  prove 2 * a + b <= 2 * scale
  prove a + 2 * b <= 2 * scale
  prove a * x + b * y <= scale * limit by { cases 2 * x <= y }
}
