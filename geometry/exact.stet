// The words that claims use for geometry. They're about every point of a segment, including those
// between whole coordinates, and none of them calls the code that it judges.

import ./plane { Point, Segment }

// How far along a segment a point is, from 0 at its start to 1 at its end.
pub spec data Fraction { part: Int, whole: Int } where 0 <= part <= whole and whole > 0

// The point at x / scale and y / scale.
pub spec data Position { x: Int, y: Int, scale: Int }

pub spec fn position_of(point: Point) -> Position { Position { x: point.x, y: point.y, scale: 1 } }

pub spec fn along(segment: Segment, fraction: Fraction) -> Position {
  rest = fraction.whole - fraction.part
  Position {
    x: rest * segment.from.x + fraction.part * segment.to.x,
    y: rest * segment.from.y + fraction.part * segment.to.y,
    scale: fraction.whole,
  }
}

pub spec fn is_no_longer(x: Int, y: Int, length: Int) -> Bool {
  opaque
  x * x + y * y <= length * length
}

pub spec fn are_within(a: Position, b: Position, distance: Int) -> Bool {
  is_no_longer(
    a.x * b.scale - b.x * a.scale,
    a.y * b.scale - b.y * a.scale,
    distance * a.scale * b.scale,
  )
}

// Whether some point of the segment is at most `distance` from the position.
pub spec fn is_near(position: Position, segment: Segment, distance: Int) -> Bool {
  any fraction: Fraction { are_within(position, along(segment, fraction), distance) }
}

// Whether some point of one segment is at most `distance` from some point of the other.
pub spec fn come_within(a: Segment, b: Segment, distance: Int) -> Bool {
  any fraction: Fraction { is_near(along(a, fraction), b, distance) }
}

pub spec fn have_common_point(a: Segment, b: Segment) -> Bool { come_within(a, b, 0) }

// This is positive if the point is to the left of the segment's line, and negative to its right.
pub spec fn turn(segment: Segment, point: Point) -> Int {
  (segment.to.x - segment.from.x) * (point.y - segment.from.y)
    - (segment.to.y - segment.from.y) * (point.x - segment.from.x)
}

// Whether each segment has an end on either side of the other.
pub spec fn cross(a: Segment, b: Segment) -> Bool {
  are_opposite(turn(a, b.from), turn(a, b.to)) and are_opposite(turn(b, a.from), turn(b, a.to))
}

spec fn are_opposite(a: Int, b: Int) -> Bool { a < 0 < b or b < 0 < a }
