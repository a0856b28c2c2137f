// Straightens walls that were drawn as stairs, as they are when an outline is traced from pixels.
// Every step lies along the picture's axes, which hides the way that the wall really runs.

import ../format/frame { Spot }
import ../geometry/building { Building, Courtyard }
import ../geometry/plane { Distance, Point, dot }
import ../geometry/rings { wall }
import ./simplifying { main_corners }

// Returns none if no ring has stairs. The building has to be tidy and have no flaw.
pub fn without_stairs(drawn: Building, tolerance: Distance) -> Building? {
  outline = straightened(drawn.outline, tolerance)
  yards = drawn.courtyards.map(yard => straightened(yard.outline, tolerance))
  if outline is none and yards.all(yard => yard is none) { return none }

  courtyards = List.filled_by(yards.size, i => {
    Courtyard { ..drawn.courtyards[i], outline: yards[i] else drawn.courtyards[i].outline }
  })

  Building { id: drawn.id, outline: outline else drawn.outline, courtyards }
}

// A ring has stairs if it has at least as many steps as real walls.
fn straightened(ring: [Point], tolerance: Distance) -> List<Point>? {
  steps = step_lengths(ring, tolerance)
  if steps.size < 3 { return none }

  // A stair's corners can be a pixel's diagonal from a line through two of them. Some of the
  // tolerance has to be left for moving the rest to a grid.
  pixel = steps.sorted()[steps.size / 2]
  slack = min(1.5 * F64(pixel), 0.85 * F64(tolerance))
  kept = main_corners(ring.map(it => Spot { u: F64(it.x), v: F64(it.y) }), slack)
  if 3 <= kept.size <= steps.size { kept.map(i => ring[i]) } else { none }
}

// A step is a wall that's no longer than the tolerance, and whose ends turn opposite ways.
fn step_lengths(ring: [Point], tolerance: Distance) -> List<Int> {
  var lengths = List<Int>()
  for i in 0..ring.size {
    this = wall(ring, i)
    if not this.from.is_within(tolerance, this.to) { continue }
    if turn_at(ring, i) * turn_at(ring, (i + 1) % ring.size) < 0 {
      lengths.push(Int(dot(this.from, this.to, this.to)).isqrt())
    }
  }

  lengths
}

// Returns 1 for a turn to the left and -1 for one to the right, or 0 for one of under 27 degrees.
fn turn_at(ring: [Point], corner: Int) -> Int {
  (before, next) = (wall(ring, (corner + ring.size - 1) % ring.size), wall(ring, corner).to)
  (aside, ahead) = (before.side(next), -dot(before.to, before.from, next))
  if 2 * aside.abs() > ahead { Int(aside.sign()) } else { 0 }
}
