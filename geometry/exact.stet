// The words that claims use for geometry. They're about every point of a segment, including those
// between whole coordinates, and none of them calls the code that it judges.

import ./plane { Bounds, Point, Segment }

// How far along a segment a point is, from 0 at its start to 1 at its end.
pub spec data Fraction { part: Int, whole: Int } where 0 <= part <= whole and whole > 0

// The point at x / scale and y / scale.
pub spec data Position { x: Int, y: Int, scale: Int } where scale > 0

pub spec fn position_of(point: Point) -> Position { Position { x: point.x, y: point.y, scale: 1 } }

pub spec fn along(segment: Segment, fraction: Fraction) -> Position {
  rest = fraction.whole - fraction.part
  Position {
    x: rest * segment.from.x + fraction.part * segment.to.x,
    y: rest * segment.from.y + fraction.part * segment.to.y,
    scale: fraction.whole,
  }
}

pub spec fn middle_of(segment: Segment) -> Position {
  along(segment, Fraction { part: 1, whole: 2 })
}

pub spec fn is_in(spot: Position, box: Bounds) -> Bool {
  box.low.x * spot.scale <= spot.x <= box.high.x * spot.scale
    and box.low.y * spot.scale <= spot.y <= box.high.y * spot.scale
}

pub spec fn is_no_longer(x: Int, y: Int, length: Int) -> Bool {
  opaque
  x * x + y * y <= length * length
}

pub spec fn are_within(a: Position, b: Position, distance: Int) -> Bool {
  is_no_longer(
    a.x * b.scale - b.x * a.scale,
    a.y * b.scale - b.y * a.scale,
    distance * a.scale * b.scale,
  )
}

// Whether some point of the segment is at most `distance` from the position.
pub spec fn is_near(position: Position, segment: Segment, distance: Int) -> Bool {
  any fraction: Fraction { are_within(position, along(segment, fraction), distance) }
}

// Whether some point of one segment is at most `distance` from some point of the other.
pub spec fn come_within(a: Segment, b: Segment, distance: Int) -> Bool {
  any fraction: Fraction { is_near(along(a, fraction), b, distance) }
}

pub spec fn have_common_point(a: Segment, b: Segment) -> Bool { come_within(a, b, 0) }

// This is positive if the point is to the left of the segment's line, and negative to its right.
pub spec fn turn(segment: Segment, point: Point) -> Int {
  (segment.to.x - segment.from.x) * (point.y - segment.from.y)
    - (segment.to.y - segment.from.y) * (point.x - segment.from.x)
}

// The same for any position, times its scale.
pub spec fn turn_to_spot(this: Segment, spot: Position) -> Int {
  (this.to.x - this.from.x) * (spot.y - this.from.y * spot.scale)
    - (this.to.y - this.from.y) * (spot.x - this.from.x * spot.scale)
}

// Whether each segment has an end on either side of the other.
pub spec fn cross(a: Segment, b: Segment) -> Bool {
  are_opposite(turn(a, b.from), turn(a, b.to)) and are_opposite(turn(b, a.from), turn(b, a.to))
}

spec fn are_opposite(a: Int, b: Int) -> Bool { a < 0 < b or b < 0 < a }

pub spec fn wall_of(ring: [Point], index: Int) -> Segment {
  require 0 <= index < ring.size

  Segment { from: ring[index], to: ring[if index == ring.size - 1 { 0 } else { index + 1 }] }
}

// Whether the ring never crosses or touches itself, except where each wall joins the next.
pub spec fn is_simple_ring(ring: [Point]) -> Bool {
  ring.size >= 3 and every i in 0..ring.size { wall_stands_alone(ring, i) }
}

// Each two walls are compared once, from the earlier one. The last wall comes before the first.
pub spec fn wall_stands_alone(ring: [Point], i: Int) -> Bool {
  require 0 <= i < ring.size

  not doubles_back(wall_of(ring, i), wall_of(ring, if i == ring.size - 1 { 0 } else { i + 1 }))
    and every j in i + 2..ring.size {
      (i == 0 and j == ring.size - 1) or not have_common_point(wall_of(ring, i), wall_of(ring, j))
    }
}

// Whether the far end of either of two walls in a row is on the other.
pub spec fn doubles_back(first: Segment, second: Segment) -> Bool {
  is_near(position_of(first.from), second, 0) or is_near(position_of(second.to), first, 0)
}

pub spec fn rings_meet(a: [Point], b: [Point]) -> Bool {
  any i in 0..a.size {
    any j in 0..b.size { have_common_point(wall_of(a, i), wall_of(b, j)) }
  }
}

pub spec fn rings_cross(a: [Point], b: [Point]) -> Bool {
  any i in 0..a.size {
    any j in 0..b.size { cross(wall_of(a, i), wall_of(b, j)) }
  }
}

// Whether every point of every wall of the ring is at most `distance` from some wall of the other.
pub spec fn stays_within(ring: [Point], other: [Point], distance: Int) -> Bool {
  every i in 0..ring.size {
    every at: Fraction {
      any j in 0..other.size {
        is_near(along(wall_of(ring, i), at), wall_of(other, j), distance)
      }
    }
  }
}

pub spec fn are_close(a: [Point], b: [Point], distance: Int) -> Bool {
  opaque
  stays_within(a, b, distance) and stays_within(b, a, distance)
}

pub spec fn reaches_ring(line: Segment, ring: [Point], distance: Int) -> Bool {
  any i in 0..ring.size { come_within(wall_of(ring, i), line, distance) }
}

pub spec fn is_on(ring: [Point], position: Position) -> Bool {
  any i in 0..ring.size { is_near(position, wall_of(ring, i), 0) }
}

// A point that's on no wall is inside a ring if an odd number of walls are due east of it.
pub spec fn encloses(ring: [Point], position: Position) -> Bool {
  range_list(0, ring.size).count(i => is_east_of(wall_of(ring, i), position)) % 2 == 1
}

pub spec fn is_near_ring(spot: Position, ring: [Point], distance: Int) -> Bool {
  any i in 0..ring.size { is_near(spot, wall_of(ring, i), distance) }
}

// Whether the same points are on the walls of both rings, and the same ones are inside them.
pub spec fn has_same_ground(a: [Point], b: [Point]) -> Bool {
  opaque
  every spot: Position {
    is_on(a, spot) == is_on(b, spot) and encloses(a, spot) == encloses(b, spot)
  }
}

// A corner that's level with the position counts as below it.
pub spec fn is_east_of(wall: Segment, position: Position) -> Bool {
  (x, y) = (position.x - wall.from.x * position.scale, position.y - wall.from.y * position.scale)
  rise = wall.to.y - wall.from.y
  leftward = (wall.to.x - wall.from.x) * y - rise * x
  if rise > 0 {
    0 <= y < rise * position.scale and leftward > 0
  } else {
    rise * position.scale <= y < 0 and leftward < 0
  }
}

// The shoelace formula. It's positive if the ring runs counterclockwise.
pub spec fn twice_signed_area(ring: [Point]) -> Int {
  if ring.size == 0 { 0 } else { swept(ring) + sweep(ring[ring.size - 1], ring[0]) }
}

pub spec fn swept(points: [Point]) -> Int {
  if points.size < 2 { return 0 }
  swept(points[..points.size - 1]) + sweep(points[points.size - 2], points[points.size - 1])
}

pub spec fn sweep(from: Point, to: Point) -> Int { from.x * to.y - to.x * from.y }

// Whether the rings have the same corners in the same order, though they may start at different
// ones.
pub spec fn is_rotation(ring: [Point], other: [Point]) -> Bool {
  any start in 0..other.size { ring == other[start..] + other[..start] }
}
