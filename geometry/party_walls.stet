// The words that claims use for how two buildings stand. Like those of exact.stet, they're about
// every point of a wall, and none of them calls the code that it judges.

import ./building { Building }
import ./exact { Position, are_within, is_east_of, is_near, wall_of }
import ./plane { Point, Segment }

// The walls of the outline and of every courtyard.
pub spec fn walls_of(building: Building) -> [Segment] {
  ring_walls(building.outline) + building.courtyards.flat_map(yard => ring_walls(yard.outline))
}

pub spec fn ring_walls(ring: [Point]) -> [Segment] {
  range_list(0, ring.size).map(i => wall_of(ring, i))
}

pub spec fn is_by(spot: Position, walls: [Segment], distance: Int) -> Bool {
  any wall in walls { is_near(spot, wall, distance) }
}

// A spot that's on no wall is under the roof if an odd number of walls are due east of it. In a
// courtyard that number is even, since the spot is inside two rings.
pub spec fn is_roofed(spot: Position, walls: [Segment]) -> Bool {
  walls.count(wall => is_east_of(wall, spot)) % 2 == 1
}

// Whether some point of the walls of `a` is under the other's roof, and beyond the seam of its
// walls.
pub spec fn reaches_under(a: [Segment], b: [Segment], seam: Int) -> Bool {
  opaque
  any spot: Position {
    is_by(spot, a, 0) and is_roofed(spot, b) and not is_by(spot, b, seam)
  }
}

pub spec fn overlap(a: [Segment], b: [Segment], seam: Int) -> Bool {
  reaches_under(a, b, seam) or reaches_under(b, a, seam)
}

pub spec fn is_on_party_wall(spot: Position, a: [Segment], b: [Segment], seam: Int) -> Bool {
  (is_by(spot, a, 0) and is_by(spot, b, seam)) or (is_by(spot, b, 0) and is_by(spot, a, seam))
}

// Two that don't overlap are joined if this is true, and otherwise apart.
pub spec fn have_party_wall(a: [Segment], b: [Segment], seam: Int) -> Bool {
  opaque
  any spot: Position { is_on_party_wall(spot, a, b, seam) }
}

pub spec fn is_near_party_wall(
  spot: Position,
  a: [Segment],
  b: [Segment],
  seam: Int,
  distance: Int,
) -> Bool {
  opaque
  any other: Position {
    is_on_party_wall(other, a, b, seam) and are_within(spot, other, distance)
  }
}

// Rule 9 of NOTES.md, for two buildings that come back with the walls `a` and `b`.
pub spec fn stand_as_drawn(
  drawn_a: [Segment],
  drawn_b: [Segment],
  a: [Segment],
  b: [Segment],
  seam: Int,
  tolerance: Int,
) -> Bool {
  opaque
  overlap(drawn_a, drawn_b, seam)
    or (not overlap(a, b, seam)
      and have_party_wall(a, b, seam) == have_party_wall(drawn_a, drawn_b, seam)
      and every spot: Position {
        if is_on_party_wall(spot, drawn_a, drawn_b, seam) {
          is_near_party_wall(spot, a, b, seam, tolerance + seam)
        }
      })
}
