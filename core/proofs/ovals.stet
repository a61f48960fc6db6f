// Facts about ovals, which need algebra that the prover doesn't find by itself.

import ../layout { Point }
import ../rules { is_in_oval }

proof fn squares_keep_order(a: Int, limit: Int) {
  require limit >= 0
  claim (a * a <= limit * limit) == (-limit <= a <= limit)
}

// An oval lies within its radii, and reaches them in its middle row.
pub proof fn is_within_radii(x: Int, y: Int, center: Point, radius_x: Int, radius_y: Int) {
  require radius_x >= 1, radius_y >= 1

  spec is_inside = is_in_oval(x, y, center, radius_x, radius_y)
  claim if is_inside { -radius_x <= x - center.x <= radius_x }
  claim if is_inside { -radius_y <= y - center.y <= radius_y }
  claim if y == center.y and -radius_x <= x - center.x <= radius_x { is_inside }

  (dx, dy) = (x - center.x, y - center.y)
  squares_keep_order(dx * radius_y, radius_x * radius_y)
  squares_keep_order(dy * radius_x, radius_x * radius_y)
}

// The square of how far an oval reaches from its center, in the row that's `dy` from its middle.
pub spec fn reach_squared(dy: Int, radius_x: Int, radius_y: Int) -> Int {
  require radius_y >= 1

  radius_x * radius_x * (radius_y * radius_y - dy * dy) / (radius_y * radius_y)
}

pub proof fn reach_is_within_radius(dy: Int, radius_x: Int, radius_y: Int) {
  require radius_x >= 1, radius_y >= 1, -radius_y <= dy <= radius_y
  claim 0 <= dy * dy <= radius_y * radius_y
  claim 0
    <= radius_x * radius_x * (radius_y * radius_y - dy * dy)
    <= radius_x * radius_x * (radius_y * radius_y)
  claim 0 <= reach_squared(dy, radius_x, radius_y) <= radius_x * radius_x
}

// A row's pixels are inside just as far as the square root of that, rounded down.
pub proof fn row_ends_at_reach(
  x: Int,
  y: Int,
  center: Point,
  radius_x: Int,
  radius_y: Int,
  reach: Int,
) {
  require radius_x >= 1, radius_y >= 1, -radius_y <= y - center.y <= radius_y, reach >= 0
  require reach * reach
    <= reach_squared(y - center.y, radius_x, radius_y)
    < (reach + 1) * (reach + 1)
  claim is_in_oval(x, y, center, radius_x, radius_y) == (-reach <= x - center.x <= reach)

  (dx, dy) = (x - center.x, y - center.y)
  reach_is_within_radius(dy, radius_x, radius_y)
  height_squared = radius_y * radius_y
  room = radius_x * radius_x * (height_squared - dy * dy)
  quotient_bound(room, height_squared, dx * dx)
}

// Stretching one radius, which is `short` and becomes `long`, keeps a point inside.
proof fn stretch(along: Int, across: Int, short: Int, long: Int, other: Int) {
  require 1 <= short <= long, other >= 1, -other <= across <= other
  require along * along * other * other <= short * short * (other * other - across * across)
  claim along * along * other * other <= long * long * (other * other - across * across)
}

pub proof fn larger_oval_has_it(
  x: Int,
  y: Int,
  center: Point,
  radius_x: Int,
  radius_y: Int,
  larger_x: Int,
  larger_y: Int,
) {
  require 1 <= radius_x <= larger_x, 1 <= radius_y <= larger_y
  claim if is_in_oval(x, y, center, radius_x, radius_y) {
    is_in_oval(x, y, center, larger_x, larger_y)
  }

  if is_in_oval(x, y, center, radius_x, radius_y) {
    is_within_radii(x, y, center, radius_x, radius_y)
    stretch(x - center.x, y - center.y, radius_x, larger_x, radius_y)
    stretch(y - center.y, x - center.x, radius_y, larger_y, larger_x)
  }
}
