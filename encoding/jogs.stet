// Compares the jogs that are left in two forms of one building.

import ../geometry/building { Building }
import ../geometry/plane { Distance, Point, Segment }
import ../geometry/rings { wall }

// Returns the walls that a tiny jog could have grown into, since each of its ends may have moved by
// the tolerance.
pub fn possible_jogs(stored: Building, tolerance: Distance) -> List<Segment> {
  walls_up_to(3 * tolerance, stored)
}

// Whether the other form is rid of one of this one's jogs, and has no more corners in all.
pub fn loses_a_jog(other: Building, stored: Building, tolerance: Distance) -> Bool {
  // Two forms of one corner can be on opposite sides of the drawn one.
  gap = 2 * tolerance
  theirs = walls_up_to(3 * tolerance + 2 * gap, other)
  corner_count(other) <= corner_count(stored) and possible_jogs(stored, tolerance).any(jog => {
    not theirs.any(it => jog.from.is_within(gap, it.from) and jog.to.is_within(gap, it.to))
  })
}

fn walls_up_to(longest: Size, building: Building) -> List<Segment> {
  var walls = List<Segment>()
  add_walls(edit walls, longest, building.outline)
  for yard in building.courtyards { add_walls(edit walls, longest, yard.outline) }
  walls
}

fn add_walls(edit walls: List<Segment>, longest: Size, ring: [Point]) {
  for i in 0..ring.size {
    this = wall(ring, i)
    if this.from.is_within(longest, this.to) { walls.push(this) }
  }
}

fn corner_count(building: Building) -> Int {
  building.outline.size + building.courtyards.sum(yard => yard.outline.size)
}
