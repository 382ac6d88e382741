// Why the rules on the grid are true to real, round coins: a real coin can make each move of the
// grid, and can make no other. The lemmas cover points with rational coordinates. The comments that
// join them into an argument about a whole slide aren't proved.
import ./grid { Cell }
import ./moves { track }

// The squared length of an offset. The grid's axes are 60 degrees apart.
spec fn length_squared(q: Int, r: Int) -> Int { q * q + q * r + r * r }

pub proof fn touching_is_one_width_apart(a: Cell, b: Cell) {
  claim a.touches(b) == (length_squared(a.q - b.q, a.r - b.r) == 1)
}

// Whether a coin centered at (q / scale, r / scale) is at least one width from `other`.
spec fn is_clear(q: Int, r: Int, scale: Int, other: Cell) -> Bool {
  length_squared(q - scale * other.q, r - scale * other.r) >= scale * scale
}

// Each point of a straight track is an average of its ends, with weights a and b.
pub proof fn straight_is_clear(others: [Cell], from: Cell, to: Cell, other: Cell, a: Int, b: Int) {
  require others.has(other), a >= 0, b >= 0
  claim if track(others, from, to) is some(:straight) {
    is_clear(a * from.q + b * to.q, a * from.r + b * to.r, a + b, other)
  }

  if track(others, from, to) is some(:straight) {
    line_misses_origin(from.q - other.q, from.r - other.r, to.q - other.q, to.r - other.r, a, b)
  }
}

// Each point of an arc is one width from the pivot, in a direction between those of its ends.
pub proof fn arc_is_clear(
  others: [Cell],
  from: Cell,
  to: Cell,
  other: Cell,
  a: Int,
  b: Int,
  scale: Int,
) {
  require others.has(other), a >= 0, b >= 0, scale > 0, length_squared(a, b) == scale * scale
  claim if track(others, from, to) is some(:around(pivot)) {
    is_clear(
      scale * pivot.q + a * (from.q - pivot.q) + b * (to.q - pivot.q),
      scale * pivot.r + a * (from.r - pivot.r) + b * (to.r - pivot.r),
      scale,
      other,
    )
  }

  if track(others, from, to) is some(:around(pivot)) {
    arc_misses(
      from.q - pivot.q,
      from.r - pivot.r,
      to.q - pivot.q,
      to.r - pivot.r,
      other.q - pivot.q,
      other.r - pivot.r,
      a,
      b,
      scale,
    )
  }
}

// Two coins that a third can touch at once are at most two widths apart. The third's center is then
// on a circle around each. Those cross at two points, or meet at one if they're two widths apart,
// and cells take up all those points. So a real coin can only rest on the grid.
pub proof fn resting_places_are_cells(a: Cell, b: Cell) {
  spec distance = length_squared(a.q - b.q, a.r - b.r)
  claim if 0 < distance < 4 { shared_neighbors(a, b) == 2 }
  claim if distance == 4 { shared_neighbors(a, b) == 1 }

  within_two_widths(a.q - b.q, a.r - b.r)
}

// How many of the six cells that are one width from `a` are one width from `b` too.
spec fn shared_neighbors(a: Cell, b: Cell) -> Int {
  [(1, 0), (0, 1), (-1, 1), (-1, 0), (0, -1), (1, -1)].count(step => {
    length_squared(a.q + step.0 - b.q, a.r + step.1 - b.r) == 1
  })
}

// A cell's zone is the open disc of radius 0.707 around it. The zones cover the table, so any real
// slide passes through a chain of them, each overlapping the next at a point of the slide. The next
// three lemmas show that their cells make a path on the grid.
spec fn is_in_zone(q: Int, r: Int, scale: Int, cell_q: Int, cell_r: Int) -> Bool {
  2 * length_squared(q - scale * cell_q, r - scale * cell_r) < scale * scale
}

pub proof fn zones_cover_the_table(q: Int, r: Int, scale: Int) {
  require scale > 0

  spec left = q.floor_div(scale)
  spec top = r.floor_div(scale)
  claim is_in_zone(q, r, scale, left, top)
    or is_in_zone(q, r, scale, left + 1, top)
    or is_in_zone(q, r, scale, left, top + 1)
    or is_in_zone(q, r, scale, left + 1, top + 1)

  (x, y) = (q - scale * left, r - scale * top)
  if x + y <= scale {
    near_a_corner(x, y, scale)
  } else {
    near_a_corner(scale - x, scale - y, scale)
  }
}

// A coin at rest is in just its own cell's zone, so the path has the same ends as the slide.
pub proof fn a_cell_is_in_one_zone(at: Cell, cell: Cell) {
  claim is_in_zone(at.q, at.r, 1, cell.q, cell.r) == (at == cell)
}

// Wherever a real coin can cross from one zone to another, the grid has a step between their cells.
pub proof fn a_crossing_has_a_track(
  others: [Cell],
  from: Cell,
  to: Cell,
  q: Int,
  r: Int,
  scale: Int,
) {
  require scale > 0, every other in others { is_clear(q, r, scale, other) }
  require from != to, is_in_zone(q, r, scale, from.q, from.r), is_in_zone(q, r, scale, to.q, to.r)
  claim track(others, from, to) is not none

  (x, y) = (q - scale * from.q, r - scale * from.r)
  zones_overlap(x, y, to.q - from.q, to.r - from.r, scale)
  prove not others.has(from) and not others.has(to)
  prove from.touches(to)
}

// The lemmas below are about offsets u, v and w, which are passed as their coordinates.
spec fn is_unit(q: Int, r: Int) -> Bool {
  (q, r) is (1, 0) | (0, 1) | (-1, 1) | (-1, 0) | (0, -1) | (1, -1)
}

spec fn twice_dot(uq: Int, ur: Int, vq: Int, vr: Int) -> Int {
  uq * (2 * vq + vr) + ur * (vq + 2 * vr)
}

proof fn short_lengths(q: Int, r: Int) {
  claim if q != 0 or r != 0 { length_squared(q, r) >= 1 }
  claim is_unit(q, r) == (length_squared(q, r) == 1)
}

proof fn line_misses_origin(uq: Int, ur: Int, vq: Int, vr: Int, a: Int, b: Int) {
  require a >= 0, b >= 0, is_unit(uq - vq, ur - vr)
  require uq != 0 or ur != 0, vq != 0 or vr != 0, not (is_unit(uq, ur) and is_unit(vq, vr))
  claim length_squared(a * uq + b * vq, a * ur + b * vr) >= (a + b) * (a + b)

  weighted_square(length_squared(uq, ur), twice_dot(uq, ur, vq, vr), length_squared(vq, vr), a, b)
}

proof fn weighted_square(x: Int, y: Int, z: Int, a: Int, b: Int) {
  require x >= 1, y >= 2, z >= 1, a >= 0, b >= 0
  claim a * a * x + a * b * y + b * b * z >= (a + b) * (a + b)
}

// The arc about the origin from u to v stays clear of every cell but its ends and its far flank.
proof fn arc_misses(
  uq: Int,
  ur: Int,
  vq: Int,
  vr: Int,
  wq: Int,
  wr: Int,
  a: Int,
  b: Int,
  scale: Int,
) {
  require a >= 0, b >= 0, scale > 0, length_squared(a, b) == scale * scale
  require is_unit(uq, ur), is_unit(vq, vr), is_unit(uq - vq, ur - vr)
  require wq != uq or wr != ur, wq != vq or wr != vr, wq != uq + vq or wr != ur + vr
  claim length_squared(a * uq + b * vq - scale * wq, a * ur + b * vr - scale * wr) >= scale * scale

  (along_u, along_v) = (twice_dot(uq, ur, wq, wr), twice_dot(vq, vr, wq, wr))
  distance = length_squared(wq, wr)
  short_lengths(uq, ur)
  short_lengths(vq, vr)
  short_lengths(uq - vq, ur - vr)
  short_lengths(wq, wr)
  short_lengths(wq - vq, wr - vr)
  short_lengths(wq - uq - vq, wr - ur - vr)

  bound_on_arc(along_u, along_v, distance, a, b, scale)
}

// The arc lies inside the tangents at its ends, so it's enough to look at their three corners.
proof fn bound_on_arc(x: Int, y: Int, limit: Int, a: Int, b: Int, scale: Int) {
  require a >= 0, b >= 0, scale > 0, length_squared(a, b) == scale * scale
  require 0 <= limit, x <= limit, y <= limit, 2 * (x + y) <= 3 * limit
  claim scale * (a * x + b * y) <= scale * scale * limit

  prove 2 * a + b <= 2 * scale
  prove a + 2 * b <= 2 * scale
  prove a * x + b * y <= scale * limit by { cases 2 * x <= y }
}

proof fn within_two_widths(q: Int, r: Int) {
  claim if length_squared(q, r) <= 4 { -2 <= q <= 2 and -2 <= r <= 2 }
}

proof fn near_a_corner(x: Int, y: Int, scale: Int) {
  require x >= 0, y >= 0, x + y <= scale, scale > 0
  claim is_in_zone(x, y, scale, 0, 0)
    or is_in_zone(x, y, scale, 1, 0)
    or is_in_zone(x, y, scale, 0, 1)
}

// Only a neighbor's zone overlaps the origin's, and a coin on one flank or the other would be in
// the way there.
proof fn zones_overlap(x: Int, y: Int, uq: Int, ur: Int, scale: Int) {
  require scale > 0, is_in_zone(x, y, scale, 0, 0), is_in_zone(x, y, scale, uq, ur)
  require uq != 0 or ur != 0
  claim is_unit(uq, ur)
  claim length_squared(x - scale * (uq + ur), y + scale * uq)
      + length_squared(x + scale * ur, y - scale * (uq + ur))
    < 2 * scale * scale

  short_lengths(2 * x - scale * uq, 2 * y - scale * ur)
  prove scale * scale * length_squared(uq, ur) < 2 * scale * scale
  short_lengths(uq, ur)
}
