// Points, boxes and line segments. Every test here is exact, for any coordinates.

import ./exact { come_within, cross, have_common_point, is_near, position_of, turn }
import ./proofs/meeting { ends_decide, far_side_is_never_near, meeting_is_seen }
import ./proofs/nearest { huge_area_is_too_far, measuring_is_right }

pub data Point { x: i32, y: i32 }

// Returns none if the point would be off the map.
pub fn shifted(point: Point, x: Int, y: Int) -> Point? {
  Point { x: try i32.of(point.x + x), y: try i32.of(point.y + y) }
}

// A length in the map's own unit, as a caller gives it.
pub type Distance = Int where 0 <= it <= 1_000_000

// A length that the tests below can take. The limit keeps squared distances within 128 bits.
pub type Reach = Int where 0 <= it <= 1 << 30

// A box that's parallel to the axes, and includes its edges.
pub data Bounds { low: Point, high: Point } where low.x <= high.x and low.y <= high.y

// Returns the box that has these two points as opposite corners.
pub fn Bounds.between(a: Point, b: Point) -> Bounds {
  Bounds {
    low: Point { x: min(a.x, b.x), y: min(a.y, b.y) },
    high: Point { x: max(a.x, b.x), y: max(a.y, b.y) },
  }
}

// Returns the smallest box that holds all the points.
pub fn Bounds.around(points: [Point]) -> Bounds {
  require points.size > 0

  claim every point in points { result.has(point) }
  claim points.any(it => it.x == result.low.x) and points.any(it => it.x == result.high.x)
  claim points.any(it => it.y == result.low.y) and points.any(it => it.y == result.high.y)

  var low = points[0], high = points[0]
  for point in points {
    low = Point { x: min(low.x, point.x), y: min(low.y, point.y) }
    high = Point { x: max(high.x, point.x), y: max(high.y, point.y) }
  }

  Bounds.between(low, high)
}

pub fn Bounds.union(self, other: Bounds) -> Bounds {
  Bounds {
    low: Point { x: min(@low.x, other.low.x), y: min(@low.y, other.low.y) },
    high: Point { x: max(@high.x, other.high.x), y: max(@high.y, other.high.y) },
  }
}

// Whether the two boxes have any point in common.
pub fn Bounds.meets(self, other: Bounds) -> Bool {
  (@low.x <= other.high.x)
    & (other.low.x <= @high.x)
    & (@low.y <= other.high.y)
    & (other.low.y <= @high.y)
}

pub fn Bounds.has(self, point: Point) -> Bool {
  @low.x <= point.x <= @high.x and @low.y <= point.y <= @high.y
}

pub spec fn Bounds.surrounds(self, inner: Bounds) -> Bool { @has(inner.low) and @has(inner.high) }

// Adds a margin on every side. It stops at the edge of the map, since no point lies beyond that.
pub fn Bounds.grown(self, margin: Size) -> Bounds {
  Bounds.between(
    Point { x: on_map(Int(@low.x) - margin), y: on_map(Int(@low.y) - margin) },
    Point { x: on_map(Int(@high.x) + margin), y: on_map(Int(@high.y) + margin) },
  )
}

fn on_map(coordinate: Int) -> i32 { i32(coordinate.clamp(i32.min_value(), i32.max_value())) }

pub fn Bounds.center(self) -> Point {
  Point { x: i32((Int(@low.x) + @high.x) >> 1), y: i32((Int(@low.y) + @high.y) >> 1) }
}

pub fn Bounds.longer_side(self) -> Size { max(Int(@high.x) - @low.x, Int(@high.y) - @low.y) }

pub data Segment { from: Point, to: Point }

// Returns a segment that has no length.
pub fn Segment.at(point: Point) -> Segment { Segment { from: point, to: point } }

pub fn Segment.bounds(self) -> Bounds { Bounds.between(@from, @to) }

// Returns twice the area of the triangle that the segment makes with a point. It's positive if the
// point is on the left, and negative if it's on the right.
pub fn Segment.side(self, point: Point) -> i128 {
  claim result == turn(self, point)

  i128(Int(@to.x) - @from.x) * (Int(point.y) - @from.y)
    - i128(Int(@to.y) - @from.y) * (Int(point.x) - @from.x)
}

// Returns the dot product of the vectors from `origin` to `a` and to `b`.
pub fn dot(origin: Point, a: Point, b: Point) -> i128 {
  i128(Int(a.x) - origin.x) * (Int(b.x) - origin.x)
    + i128(Int(a.y) - origin.y) * (Int(b.y) - origin.y)
}

pub fn Point.is_within(self, distance: Size, other: Point) -> Bool {
  dot(self, other, other) <= i128(distance) * distance
}

// Whether some point of the segment is at most `distance` from `point`.
pub fn Segment.is_within(self, distance: Reach, point: Point) -> Bool {
  claim result == is_near(position_of(point), self, distance) by {
    measuring_is_right(self, point, distance)
  }

  along = dot(@from, @to, point)
  if along <= 0 { return @from.is_within(distance, point) }
  length_squared = dot(@from, @to, @to)
  if along >= length_squared { return @to.is_within(distance, point) }

  // An area that's too large to square is too large for any Reach.
  proof huge_area_is_too_far(@side(point), length_squared, distance)
  area = Int.of(@side(point)) else return false
  i128(area) * area <= length_squared * (distance * distance)
}

// Two segments cross if each has an end on either side of the other. If they have a point in common
// in any other way, they touch.
pub type Contact = apart | touching | crossing

pub fn Segment.contact(self, other: Segment) -> Contact {
  claim (result is not :apart) == have_common_point(self, other) by { meeting_is_seen(self, other) }
  claim (result is :crossing) == cross(self, other) by { ends_decide(self, other, 0) }

  if not @bounds().meets(other.bounds()) { return :apart }
  theirs = @side(other.from).sign() * @side(other.to).sign()
  ours = other.side(@from).sign() * other.side(@to).sign()
  if theirs > 0 or ours > 0 {
    :apart
  } else if theirs < 0 and ours < 0 {
    :crossing
  } else {
    :touching
  }
}

// Whether the two segments come within `distance` of each other.
pub fn Segment.passes_within(self, distance: Reach, other: Segment) -> Bool {
  claim result == come_within(self, other, distance) by { ends_decide(self, other, distance) }

  // On a slanting street, most walls whose boxes meet are well to one side of each other.
  margin = ((Int(@to.x) - @from.x).abs() + (Int(@to.y) - @from.y).abs()) * i128(distance)
  (first, second) = (@side(other.from), @side(other.to))
  proof far_side_is_never_near(self, other, distance)
  if min(first, second) > margin or max(first, second) < -margin { return false }

  @is_within(distance, other.from)
    or @is_within(distance, other.to)
    or other.is_within(distance, @from)
    or other.is_within(distance, @to)
    or @contact(other) is :crossing
}

pub const whole_map = Bounds {
  low: Point { x: i32.min_value(), y: i32.min_value() },
  high: Point { x: i32.max_value(), y: i32.max_value() },
}
