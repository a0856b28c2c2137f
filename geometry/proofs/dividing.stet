// Why two buildings don't overlap if neither reaches more than the seam past the other, in some
// direction. A ray that goes that way from a spot under a roof has to meet a wall within the seam.

import ../exact { Fraction, Position, along, are_within, is_east_of, is_near, is_no_longer, turn }
import ../party_walls { is_by, is_roofed, overlap, reaches_under }
import ../plane { Point, Segment }
import ./closed { are_closed, crossings_cancel, ends_are_starts, same_spot_is_alike }

// The corners of `left` are at least `low` to the left of the line, and those of `right` at most
// `high`. Both are measured by `turn`, so they're multiplied by the line's length.
pub spec fn is_divided_by(
  left: [Segment],
  right: [Segment],
  line: Segment,
  low: Int,
  high: Int,
) -> Bool {
  (every this in left { turn(line, this.from) >= low })
    and every this in right { turn(line, this.from) <= high }
}

pub proof fn divided_walls_keep_out(
  left: [Segment],
  right: [Segment],
  line: Segment,
  low: Int,
  high: Int,
  seam: Int,
) {
  spec (x, y) = (line.from.y - line.to.y, line.to.x - line.from.x)
  spec depth = max(high - low, 0)

  require seam >= 0, are_closed(left), are_closed(right), line.from != line.to
  require is_divided_by(left, right, line, low, high),
    depth * depth <= (x * x + y * y) * (seam * seam)

  claim not overlap(left, right, seam)

  offset = x * line.from.x + y * line.from.y
  ends_are_starts(left)
  ends_are_starts(right)
  one_keeps_out(left, right, x, y, low + offset, depth, seam)
  one_keeps_out(right, left, -x, -y, -high - offset, depth, seam)
}

// How far a corner is in the direction of x and y, times that direction's length.
spec fn height(corner: Point, x: Int, y: Int) -> Int {
  opaque
  x * corner.x + y * corner.y
}

proof fn one_keeps_out(
  a: [Segment],
  b: [Segment],
  x: Int,
  y: Int,
  floor: Int,
  depth: Int,
  seam: Int,
) {
  require seam >= 0,
    depth >= 0,
    x != 0 or y != 0,
    depth * depth <= (x * x + y * y) * (seam * seam),
    are_closed(b)
  require every this in a {
    height(this.from, x, y) >= floor and height(this.to, x, y) >= floor
  }

  require every this in b {
    height(this.from, x, y) <= floor + depth and height(this.to, x, y) <= floor + depth
  }

  claim not reaches_under(a, b, seam)

  prove every spot: Position {
    every this in a {
      every at: Fraction {
        if are_within(spot, along(this, at), 0) { is_by(spot, b, seam) or not is_roofed(spot, b) }
      }
    }
  } by {
    same_spot_is_alike(b, spot, along(this, at), seam)
    ray_meets_a_wall(b, along(this, at), x, y, floor, depth, seam)
  }
}

spec fn is_as_high(spot: Position, x: Int, y: Int, floor: Int) -> Bool {
  opaque
  x * spot.x + y * spot.y >= floor * spot.scale
}

proof fn ray_meets_a_wall(
  walls: [Segment],
  spot: Position,
  x: Int,
  y: Int,
  floor: Int,
  depth: Int,
  seam: Int,
) {
  require seam >= 0, depth >= 0, x != 0 or y != 0, depth * depth <= (x * x + y * y) * (seam * seam)
  require are_closed(walls), is_as_high(spot, x, y, floor)
  require every this in walls {
    height(this.from, x, y) <= floor + depth and height(this.to, x, y) <= floor + depth
  }

  claim is_by(spot, walls, seam) or not is_roofed(spot, walls)

  if not is_by(spot, walls, seam) {
    prove every this in walls {
      is_east_of(this, spot)
        == (is_in_wedge(this.from, spot, x, y) != is_in_wedge(this.to, spot, x, y))
    } by {
      far_wall_changes_at_the_wedge(this, spot, x, y, floor, depth, seam)
    }

    crossings_cancel(
      walls,
      this => is_east_of(this, spot),
      _ => false,
      corner => is_in_wedge(corner, spot, x, y),
    )
  }
}

// The wedge is between the ray and another that goes due east from the spot.
spec fn is_in_wedge(corner: Point, spot: Position, x: Int, y: Int) -> Bool {
  opaque
  (u, v) = (corner.x * spot.scale - spot.x, corner.y * spot.scale - spot.y)
  is_between_rays(v, x * v - y * u, y)
}

spec fn is_between_rays(rise: Int, leftward: Int, y: Int) -> Bool {
  if y >= 0 { rise > 0 and leftward < 0 } else { rise <= 0 and leftward > 0 }
}

proof fn far_wall_changes_at_the_wedge(
  this: Segment,
  spot: Position,
  x: Int,
  y: Int,
  floor: Int,
  depth: Int,
  seam: Int,
) {
  require seam >= 0, depth >= 0, x != 0 or y != 0, depth * depth <= (x * x + y * y) * (seam * seam)
  require is_as_high(spot, x, y, floor), not is_near(spot, this, seam)
  require height(this.from, x, y) <= floor + depth, height(this.to, x, y) <= floor + depth

  claim is_east_of(this, spot)
    == (is_in_wedge(this.from, spot, x, y) != is_in_wedge(this.to, spot, x, y))

  // The wall's ends are at p and q from the spot.
  (px, py) = (this.from.x * spot.scale - spot.x, this.from.y * spot.scale - spot.y)
  (qx, qy) = (this.to.x * spot.scale - spot.x, this.to.y * spot.scale - spot.y)
  (p_left, q_left, area) = (x * py - y * px, x * qy - y * qx, px * qy - py * qx)
  if meets_ray(p_left, q_left, area) {
    meeting_is_near(px, py, qx, qy, x, y, depth * spot.scale, seam * spot.scale)
    weights_name_a_point(this, spot, q_left.abs(), p_left.abs(), seam)
  } else {
    east_by_area(this, spot)
    by_signs(py, qy, p_left, q_left, area, x, y)
  }
}

spec fn meets_ray(p_left: Int, q_left: Int, area: Int) -> Bool {
  p_left != q_left
    and ((p_left <= 0 <= q_left and area >= 0) or (q_left <= 0 <= p_left and area <= 0))
}

spec fn passes_east(py: Int, qy: Int, area: Int) -> Bool {
  (py <= 0 < qy and area > 0) or (qy <= 0 < py and area < 0)
}

proof fn east_by_area(this: Segment, spot: Position) {
  spec (px, py) = (this.from.x * spot.scale - spot.x, this.from.y * spot.scale - spot.y)
  spec (qx, qy) = (this.to.x * spot.scale - spot.x, this.to.y * spot.scale - spot.y)
  claim is_east_of(this, spot) == passes_east(py, qy, px * qy - py * qx)
}

proof fn by_signs(py: Int, qy: Int, p_left: Int, q_left: Int, area: Int, x: Int, y: Int) {
  require q_left * py - p_left * qy == area * y, not meets_ray(p_left, q_left, area)
  require y != 0 or (x != 0 and p_left == x * py and q_left == x * qy)

  claim passes_east(py, qy, area)
    == (is_between_rays(py, p_left, y) != is_between_rays(qy, q_left, y))
}

proof fn meeting_is_near(
  px: Int,
  py: Int,
  qx: Int,
  qy: Int,
  x: Int,
  y: Int,
  depth: Int,
  seam: Int,
) {
  spec (p_left, q_left, area) = (x * py - y * px, x * qy - y * qx, px * qy - py * qx)
  spec (k, l) = (q_left.abs(), p_left.abs())

  require x != 0 or y != 0,
    depth * depth <= (x * x + y * y) * (seam * seam),
    meets_ray(p_left, q_left, area)
  require x * px + y * py <= depth, x * qx + y * qy <= depth

  claim is_no_longer(k * px + l * qx, k * py + l * qy, (k + l) * seam)

  mul_monotonic(x * px + y * py, depth, k)
  mul_monotonic(x * qx + y * qy, depth, l)
  low_point_of_ray_is_near(area.abs(), x, y, k + l, depth, seam)
}

proof fn low_point_of_ray_is_near(steps: Int, x: Int, y: Int, weight: Int, depth: Int, seam: Int) {
  spec square = x * x + y * y

  require steps >= 0,
    x != 0 or y != 0,
    steps * square <= weight * depth,
    depth * depth <= square * (seam * seam)

  claim is_no_longer(steps * x, steps * y, weight * seam)

  squares_are_in_order(steps * square, weight * depth)
  mul_monotonic(depth * depth, square * (seam * seam), weight * weight)
}

proof fn squares_are_in_order(a: Int, b: Int) {
  require 0 <= a <= b

  claim a * a <= b * b
}

proof fn weights_name_a_point(this: Segment, spot: Position, k: Int, l: Int, seam: Int) {
  spec x = k * (this.from.x * spot.scale - spot.x) + l * (this.to.x * spot.scale - spot.x)
  spec y = k * (this.from.y * spot.scale - spot.y) + l * (this.to.y * spot.scale - spot.y)

  require k >= 0, l >= 0, k + l > 0, is_no_longer(x, y, (k + l) * (seam * spot.scale))

  claim is_near(spot, this, seam)

  prove are_within(spot, along(this, Fraction { part: l, whole: k + l }), seam)
}
