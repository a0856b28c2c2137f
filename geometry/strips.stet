// Finds whether a ring fits between two parallel lines, which may run in any direction.

part proofs/strips

import ./exact { Position, is_on, turn, turn_to_spot }
import ./plane { Distance, Point, Segment, dot }
import ./rings { wall }

// The ground from the line through `edge` to the parallel one through `far`, which is on its left.
data Strip { edge: Segment, far: Point }

// Whether every point of the ring's walls is between two parallel lines at most `width` apart.
pub spec fn fits_between_lines(ring: [Point], width: Int) -> Bool {
  opaque
  any strip: Strip { strip.is_no_wider_than(width) and strip.holds(ring) }
}

// A turn is the distance from the edge's line, times the edge's length.
spec fn Strip.is_no_wider_than(self, width: Int) -> Bool {
  (x, y) = (@edge.to.x - @edge.from.x, @edge.to.y - @edge.from.y)
  @edge.from != @edge.to
    and turn(@edge, @far) * turn(@edge, @far) <= (x * x + y * y) * (width * width)
}

spec fn Strip.holds(self, ring: [Point]) -> Bool {
  every spot: Position { not is_on(ring, spot) or @has(spot) }
}

spec fn Strip.has(self, spot: Position) -> Bool {
  0 <= turn_to_spot(@edge, spot) <= turn(@edge, @far) * spot.scale
}

// The ring has to have an area. Its hull only proposes strips, which are checked against the ring.
pub fn is_narrow(ring: [Point], width: Distance) -> Bool {
  claim if result { fits_between_lines(ring, width) }

  strips_around(convex_hull(ring)).any(strip => strip.is_within(width) and strip.has_corners(ring))
}

fn Strip.is_within(self, width: Distance) -> Bool {
  claim if result { @is_no_wider_than(width) }

  // An area that's too large to square is too large for any Distance.
  area = Int.of(@edge.side(@far)) else return false
  @edge.from != @edge.to
    and i128(area) * area <= dot(@edge.from, @edge.to, @edge.to) * (width * width)
}

fn Strip.has_corners(self, ring: [Point]) -> Bool {
  claim if result { @holds(ring) } by { corners_decide(self, ring) }

  ring.all(corner => 0 <= @edge.side(corner) <= @edge.side(@far))
}

// Returns the tightest strip along each wall of a convex ring. No other is narrower than them all.
fn strips_around(hull: [Point]) -> List<Strip> {
  // From one wall to the next, the furthest corner only moves forward.
  var strips = List<Strip>(), far = 1
  for i in 0..hull.size {
    edge = wall(hull, i)
    while edge.side(wall(hull, far).to) > edge.side(hull[far]) { far = (far + 1) % hull.size }
    strips.push(Strip { edge, far: hull[far] })
  }

  strips
}

// The hull runs counterclockwise, and turns at each of its corners.
fn convex_hull(ring: [Point]) -> List<Point> {
  corners = ring.sorted_by(corner => (corner.x, corner.y))
  half_hull(corners) + half_hull(corners.reversed())
}

// Goes from the first of the sorted corners up to the last, which it leaves out.
fn half_hull(corners: [Point]) -> List<Point> {
  var half = List<Point>()
  for corner in corners {
    while half.size >= 2 and wall(half, half.size - 2).side(corner) <= 0 { _ = half.pop() }
    half.push(corner)
  }

  _ = half.pop()
  half
}
