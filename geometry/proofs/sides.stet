// Why a path that reaches no wall of a ring is either all inside it or all outside.

import ../exact {
  Fraction, Position, along, are_within, come_within, encloses, is_east_of, is_near, is_no_longer,
  is_on, position_of, reaches_ring, turn, turn_to_spot, wall_of,
}
import ../plane { Point, Segment }
import ./nearest { scaling_keeps_length }
import ./pairs { Pair, order_is_ignored, pairs_say_it_all }
import ./rays { changes_cancel }

pub proof fn path_stays_on_its_side(ring: [Point], line: Segment, distance: Int, spot: Position) {
  require distance >= 0, is_near(spot, line, distance), not reaches_ring(line, ring, distance)

  spec start = position_of(line.from)
  claim not is_on(ring, spot) and encloses(ring, spot) == encloses(ring, start)

  prove every i in 0..ring.size { not is_near(spot, wall_of(ring, i), 0) } by {
    on_wall_and_path(wall_of(ring, i), line, distance, spot)
  }

  prove every i in 0..ring.size { changes_at_the_strip(wall_of(ring, i), line.from, spot) } by {
    way_is_clear(wall_of(ring, i), line, distance, spot)
    clear_way_is_enough(wall_of(ring, i), line.from, spot)
  }

  changes_cancel(
    ring,
    ring.size,
    this => is_east_of(this, start),
    this => is_east_of(this, spot),
    corner => is_in_strip(corner, line.from, spot),
  )
}

pub proof fn on_wall_and_path(this: Segment, line: Segment, distance: Int, spot: Position) {
  require is_near(spot, line, distance)

  claim if is_near(spot, this, 0) { come_within(this, line, distance) }

  prove every s: Fraction {
    every t: Fraction {
      if are_within(spot, along(this, s), 0) and are_within(spot, along(line, t), distance) {
        are_within(along(this, s), along(line, t), distance)
      }
    }
  } by {
    same_place(spot, along(this, s), along(line, t), distance)
  }
}

pub proof fn same_place(a: Position, b: Position, other: Position, distance: Int) {
  require are_within(a, b, 0), are_within(a, other, distance)

  claim are_within(b, other, distance)

  no_length(a.x * b.scale - b.x * a.scale, a.y * b.scale - b.y * a.scale)
  (x, y) = (a.x * other.scale - other.x * a.scale, a.y * other.scale - other.y * a.scale)
  (u, v) = (b.x * other.scale - other.x * b.scale, b.y * other.scale - other.y * b.scale)
  multiply_both_sides(a.x * b.scale, b.x * a.scale, other.scale)
  multiply_both_sides(a.y * b.scale, b.y * a.scale, other.scale)
  scaling_keeps_length(x, y, distance * a.scale * other.scale, b.scale)
  scaling_keeps_length(u, v, distance * b.scale * other.scale, a.scale)
}

pub proof fn same_spot_is_as_near(a: Position, b: Position, line: Segment, distance: Int) {
  require are_within(a, b, 0)

  claim if is_near(a, line, distance) { is_near(b, line, distance) }

  prove every at: Fraction {
    if are_within(a, along(line, at), distance) { are_within(b, along(line, at), distance) }
  } by {
    same_place(a, b, along(line, at), distance)
  }
}

pub proof fn no_length(x: Int, y: Int) { claim is_no_longer(x, y, 0) == (x == 0 and y == 0) }

pub proof fn wall_has_its_points(this: Segment, at: Fraction) {
  claim is_near(along(this, at), this, 0)
}

// The rest is about the straight way from a path's start to a spot on it. This is the `turn` of a
// corner from that way, times the spot's scale.
spec fn turn_to_corner(start: Point, spot: Position, corner: Point) -> Int {
  (spot.x - start.x * spot.scale) * (corner.y - start.y)
    - (spot.y - start.y * spot.scale) * (corner.x - start.x)
}

// The four turns, as weights that name the point where the wall's line meets the way's.
spec fn meeting(this: Segment, start: Point, spot: Position) -> Pair {
  Pair {
    a_from: turn_to_corner(start, spot, this.to),
    a_to: -turn_to_corner(start, spot, this.from),
    b_from: -turn_to_spot(this, spot),
    b_to: turn(this, start) * spot.scale,
  }
}

spec fn negated(pair: Pair) -> Pair {
  Pair { a_from: -pair.a_from, a_to: -pair.a_to, b_from: -pair.b_from, b_to: -pair.b_to }
}

spec fn is_blocked(pair: Pair) -> Bool { pair.is_on_both() or negated(pair).is_on_both() }

spec fn names_one_point(pair: Pair, this: Segment, start: Point, spot: Position) -> Bool {
  pair.whole() == pair.b_from + pair.b_to
    and (pair.a_from * this.from.x + pair.a_to * this.to.x - pair.b_from * start.x) * spot.scale
      == pair.b_to * spot.x
    and (pair.a_from * this.from.y + pair.a_to * this.to.y - pair.b_from * start.y) * spot.scale
      == pair.b_to * spot.y
}

// A path is convex, so the whole way is on it.
pub proof fn way_is_clear(this: Segment, line: Segment, distance: Int, spot: Position) {
  require distance >= 0, is_near(spot, line, distance), not come_within(this, line, distance)

  spec pair = meeting(this, line.from, spot)
  claim not is_blocked(pair)

  prove every t: Fraction {
    if are_within(spot, along(line, t), distance) { not is_blocked(pair) }
  } by {
    if pair.is_on_both() { blocked_way_is_near(this, line, distance, spot, t, pair) }
    if negated(pair).is_on_both() {
      blocked_way_is_near(this, line, distance, spot, t, negated(pair))
    }
  }
}

// A wall whose line goes through the end of another doesn't block the way to a spot before that.
pub proof fn way_stops_short(this: Segment, line: Segment, at: Fraction) {
  require at.part < at.whole, turn(this, line.to) == 0 or not come_within(line, this, 0)

  claim changes_at_the_strip(this, line.from, along(line, at))

  spot = along(line, at)
  if turn(this, line.to) == 0 {
    prove turn_to_spot(this, spot)
      == (at.whole - at.part) * turn(this, line.from) + at.part * turn(this, line.to)
    pair = meeting(this, line.from, spot)
    prove pair.whole() == pair.b_from + pair.b_to
  } else {
    order_is_ignored(this, line, 0)
    way_is_clear(this, line, 0, spot)
  }

  clear_way_is_enough(this, line.from, spot)
}

proof fn blocked_way_is_near(
  this: Segment,
  line: Segment,
  distance: Int,
  spot: Position,
  t: Fraction,
  pair: Pair,
) {
  require distance >= 0, are_within(spot, along(line, t), distance)
  require pair.is_on_both(), names_one_point(pair, this, line.from, spot)

  claim come_within(this, line, distance)

  scale = spot.scale * t.whole
  near = Pair {
    a_from: pair.a_from * scale,
    a_to: pair.a_to * scale,
    b_from: pair.b_from * scale + pair.b_to * spot.scale * (t.whole - t.part),
    b_to: pair.b_to * spot.scale * t.part,
  }

  (x, y) = (
    spot.x * t.whole - along(line, t).x * spot.scale,
    spot.y * t.whole - along(line, t).y * spot.scale,
  )
  prove scale > 0 and near.whole() == pair.whole() * scale
  prove near.is_on_both()
  prove near.gap_x(this, line) == pair.b_to * x and near.gap_y(this, line) == pair.b_to * y
  shrinking_is_no_longer(x, y, distance * spot.scale * t.whole, pair.b_to, pair.whole())
  pairs_say_it_all(this, line, distance)
}

proof fn shrinking_is_no_longer(x: Int, y: Int, length: Int, part: Int, whole: Int) {
  require 0 <= part <= whole, is_no_longer(x, y, length)

  claim is_no_longer(part * x, part * y, whole * length)
}

// The strip is what lies due east of the way.
pub spec fn is_in_strip(corner: Point, start: Point, spot: Position) -> Bool {
  is_beside(
    (corner.y - start.y) * spot.scale,
    spot.y - start.y * spot.scale,
    turn_to_corner(start, spot, corner),
  )
}

spec fn is_beside(height: Int, end: Int, leftward: Int) -> Bool {
  (0 < height <= end and leftward < 0) or (end < height <= 0 and leftward > 0)
}

spec fn passes_east(from: Int, to: Int, height: Int, leftward: Int) -> Bool {
  (from <= height < to and leftward > 0) or (to <= height < from and leftward < 0)
}

pub spec fn changes_at_the_strip(this: Segment, start: Point, spot: Position) -> Bool {
  (is_east_of(this, position_of(start)) != is_east_of(this, spot))
    == (is_in_strip(this.from, start, spot) != is_in_strip(this.to, start, spot))
}

pub proof fn clear_way_is_enough(this: Segment, start: Point, spot: Position) {
  require not is_blocked(meeting(this, start, spot))

  claim changes_at_the_strip(this, start, spot)

  pair = meeting(this, start, spot)
  (from, to) = ((this.from.y - start.y) * spot.scale, (this.to.y - start.y) * spot.scale)
  end = spot.y - start.y * spot.scale
  prove is_east_of(this, position_of(start)) == passes_east(from, to, 0, pair.b_to)
  by_heights(pair, from, to, end)
}

// The heights of the wall's ends and of the way's end are measured from the way's start.
proof fn by_heights(pair: Pair, from: Int, to: Int, end: Int) {
  require not is_blocked(pair), pair.whole() == pair.b_from + pair.b_to
  require pair.a_from * from + pair.a_to * to == pair.b_to * end

  claim (passes_east(from, to, 0, pair.b_to) != passes_east(from, to, end, -pair.b_from))
    == (is_beside(from, end, -pair.a_to) != is_beside(to, end, pair.a_from))
}
