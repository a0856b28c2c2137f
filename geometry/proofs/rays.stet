// Facts about counting the walls that are east of a point.

import ../exact {
  Fraction, Position, along, are_within, is_in, middle_of, turn, turn_to_spot, cross, encloses,
  have_common_point, is_east_of, is_near, is_on, position_of, rings_cross, rings_meet, wall_of,
}
import ../plane { Bounds, Point, Segment }
import ./meeting { ends_decide, meeting_is_seen }
import ./sides { no_length }

pub spec fn count_east(ring: [Point], spot: Position, end: Int) -> Int {
  require 0 <= end <= ring.size

  range_list(0, end).count(i => is_east_of(wall_of(ring, i), spot))
}

pub proof fn only_one_counts(ring: [Point], spot: Position, first: Int, end: Int) {
  require 0 <= first < end <= ring.size
  require every i in first + 1..end { not is_east_of(wall_of(ring, i), spot) }
  decreases end

  claim count_east(ring, spot, end)
    == count_east(ring, spot, first) + Int(is_east_of(wall_of(ring, first), spot))

  if end > first + 1 { only_one_counts(ring, spot, first, end - 1) }
}

pub proof fn spot_in_line_and_box(spot: Position, this: Segment) {
  claim is_near(spot, this, 0) == (turn_to_spot(this, spot) == 0 and is_in(spot, this.bounds()))

  (dx, dy) = (this.to.x - this.from.x, this.to.y - this.from.y)
  (x, y) = (spot.x - this.from.x * spot.scale, spot.y - this.from.y * spot.scale)
  prove every at: Fraction {
    are_within(spot, along(this, at), 0)
      == (x * at.whole == at.part * (dx * spot.scale)
        and y * at.whole == at.part * (dy * spot.scale))
  } by {
    there = along(this, at)
    no_length(
      spot.x * there.scale - there.x * spot.scale,
      spot.y * there.scale - there.y * spot.scale,
    )
  }

  prove (turn_to_spot(this, spot) == 0) == ((dx * spot.scale) * y == (dy * spot.scale) * x)
  parts_are_in_line(x, y, dx * spot.scale, dy * spot.scale)
}

spec fn is_up_to(x: Int, end: Int) -> Bool { min(0, end) <= x <= max(0, end) }

// For a segment from the origin to u and v.
proof fn parts_are_in_line(x: Int, y: Int, u: Int, v: Int) {
  spec is_between = u * y == v * x and is_up_to(x, u) and is_up_to(y, v)
  claim is_between
    == any at: Fraction { x * at.whole == at.part * u and y * at.whole == at.part * v }

  if is_between {
    at = if u != 0 {
      Fraction { part: x.abs(), whole: u.abs() }
    } else if v != 0 {
      Fraction { part: y.abs(), whole: v.abs() }
    } else {
      Fraction { part: 0, whole: 1 }
    }

    prove x * at.whole == at.part * u and y * at.whole == at.part * v
  } else {
    prove every at: Fraction { x * at.whole != at.part * u or y * at.whole != at.part * v } by {
      if x * at.whole == at.part * u and y * at.whole == at.part * v {
        prove is_up_to(x, u) and is_up_to(y, v)
        multiply_both_sides(x * at.whole, at.part * u, v)
        multiply_both_sides(y * at.whole, at.part * v, u)
        prove (u * y - v * x) * at.whole == 0
      }
    }
  }
}

// The tests that `Walls.locate_middle` makes of each wall.
pub proof fn middle_is_seen(this: Segment, segment: Segment) {
  spec (here, y) = (middle_of(segment), segment.bounds().center().y)
  spec side = turn(this, segment.from) + turn(this, segment.to)
  claim is_near(here, this, 0) == (side == 0 and is_in(here, this.bounds()))
  claim is_near(here, this, 0)
    or is_east_of(this, here)
      == ((this.from.y > y) != (this.to.y > y) and (side > 0) == (this.to.y > y))

  spot_in_line_and_box(here, this)
  level_decides(this, here)
}

proof fn level_decides(this: Segment, spot: Position) {
  spec side = turn_to_spot(this, spot)
  spec is_level = is_above(this.from, spot) != is_above(this.to, spot)
  claim is_east_of(this, spot) == (is_level and side != 0 and (side > 0) == is_above(this.to, spot))
  claim if is_level and side == 0 { is_in(spot, this.bounds()) }
}

pub proof fn corners_are_on(ring: [Point]) {
  claim every i, corner in ring { is_on(ring, position_of(corner)) } by {
    spot_in_line_and_box(position_of(corner), wall_of(ring, i))
  }
}

pub proof fn middle_is_on(this: Segment, piece: Segment) {
  require is_near(position_of(piece.from), this, 0), is_near(position_of(piece.to), this, 0)

  claim is_near(middle_of(piece), this, 0)

  spot_in_line_and_box(position_of(piece.from), this)
  spot_in_line_and_box(position_of(piece.to), this)
  spot_in_line_and_box(middle_of(piece), this)
}

pub proof fn middle_of_a_point(ring: [Point], point: Point) {
  spec (middle, here) = (middle_of(Segment { from: point, to: point }), position_of(point))
  claim is_on(ring, middle) == is_on(ring, here) and encloses(ring, middle) == encloses(ring, here)

  prove every i in 0..ring.size {
    is_near(middle, wall_of(ring, i), 0) == is_near(here, wall_of(ring, i), 0)
      and is_east_of(wall_of(ring, i), middle) == is_east_of(wall_of(ring, i), here)
  }
}

// A wall that counts, or has the spot on it, reaches the ray.
pub proof fn ray_meets_box(this: Segment, spot: Position) {
  spec box = this.bounds()
  claim if is_east_of(this, spot) or is_near(spot, this, 0) {
    spot.x <= box.high.x * spot.scale
      and box.low.y * spot.scale <= spot.y <= box.high.y * spot.scale
  }

  spot_in_line_and_box(spot, this)
}

pub proof fn beyond_the_box(ring: [Point], bounds: Bounds, spot: Position) {
  require every corner in ring { bounds.has(corner) }

  claim is_in(spot, bounds) or not (is_on(ring, spot) or encloses(ring, spot))

  if not is_in(spot, bounds) {
    prove every i in 0..ring.size { not is_near(spot, wall_of(ring, i), 0) } by {
      spot_in_line_and_box(spot, wall_of(ring, i))
    }

    if spot.x < bounds.low.x * spot.scale {
      changes_cancel(
        ring,
        ring.size,
        this => is_east_of(this, spot),
        _ => false,
        corner => is_above(corner, spot),
      )
    }
  }
}

pub spec fn is_above(corner: Point, spot: Position) -> Bool { corner.y * spot.scale > spot.y }

pub proof fn boxes_apart(a: [Point], a_box: Bounds, b: [Point], b_box: Bounds) {
  require every corner in a { a_box.has(corner) }
  require every corner in b { b_box.has(corner) }
  require not a_box.meets(b_box)

  claim not rings_meet(a, b) and not rings_cross(a, b)
  claim every corner in a { not encloses(b, position_of(corner)) } by {
    beyond_the_box(b, b_box, position_of(corner))
  }

  prove every i in 0..a.size {
    every j in 0..b.size {
      not have_common_point(wall_of(a, i), wall_of(b, j))
        and not cross(wall_of(a, i), wall_of(b, j))
    }
  } by {
    meeting_is_seen(wall_of(a, i), wall_of(b, j))
    ends_decide(wall_of(a, i), wall_of(b, j), 0)
  }
}

// Say that two tests differ on just those walls that enter or leave a region. A ring leaves it as
// often as it enters, so the two counts are both odd or both even.
pub proof fn changes_cancel(
  ring: [Point],
  end: Int,
  a: fn(Segment) -> Bool,
  b: fn(Segment) -> Bool,
  is_in_region: fn(Point) -> Bool,
) {
  require 0 <= end <= ring.size
  require every i in 0..ring.size {
    (a(wall_of(ring, i)) != b(wall_of(ring, i)))
      == (is_in_region(wall_of(ring, i).from) != is_in_region(wall_of(ring, i).to))
  }

  decreases end

  claim (range_list(0, end).count(i => a(wall_of(ring, i))) % 2
      == range_list(0, end).count(i => b(wall_of(ring, i))) % 2)
    == (end == 0 or is_in_region(ring[0]) == is_in_region(wall_of(ring, end - 1).to))

  if end > 0 { changes_cancel(ring, end - 1, a, b, is_in_region) }
}
