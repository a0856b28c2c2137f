// Proposes a ring in free coordinates, for an outline that can't be squared.

import ../format/frame { Cell, Spot, snapped }
import ../format/shape { Ring, from_lowest }
import ../geometry/plane { Point }

// Simplifying a stretch can take the square of its length, so a long ring is done in pieces.
const longest_stretch = 256

// Keeps a ring's main corners, and moves them to the grid. Returns none if too few are left to make
// a ring.
pub fn simplified(ring: [Spot], slack: F64) -> Ring? {
  on_the_grid(main_corners(ring, slack).map(i => ring[i]))
}

pub fn on_the_grid(ring: [Spot]) -> Ring? {
  var corners = ring.map(spot => Cell { u: snapped(spot.u), v: snapped(spot.v) })
  corners.dedup()
  if corners.first() == corners.last() { _ = corners.pop() }
  if corners.size < 3 { none } else { from_lowest(corners) }
}

// Returns the positions of the corners that are left, in order, once those within `slack` of a
// straight wall are dropped (Douglas-Peucker).
pub fn main_corners(ring: [Spot], slack: F64) -> List<Int> {
  // The first corner is always kept, so it has to be a real one and not a point along a wall.
  start = ring.find_max_by(spot => gap_squared(ring[0], spot)) else return []
  path = ring[start..] + ring[..=start]

  var kept = List<Int>(), ends = List<Int>(), from = 0
  while from < ring.size {
    if ends.is_empty() { ends.push(min(from + longest_stretch, ring.size)) }
    to = ends[ends.size - 1]
    if furthest_corner(path[from..=to], slack) is some(offset) {
      ends.push(from + offset)
    } else {
      kept.push((start + from) % ring.size)
      from = to
      _ = ends.pop()
    }
  }

  kept
}

// Says of each corner of a ring on the map whether it's one of the main ones.
pub fn mark_main_corners(ring: [Point], slack: F64) -> List<Bool> {
  var is_main = List.filled(ring.size, false)
  for i in main_corners(ring.map(it => Spot { u: F64(it.x), v: F64(it.y) }), slack) {
    is_main[i] = true
  }

  is_main
}

// Returns the corner that's furthest from a wall between the stretch's ends, if it's beyond
// `slack`.
fn furthest_corner(stretch: [Spot], slack: F64) -> Int? {
  (from, to) = (stretch[0], stretch[stretch.size - 1])
  (du, dv) = (to.u - from.u, to.v - from.v)
  scale = if from == to { 0.0 } else { 1.0 / gap_squared(from, to) }
  var furthest: Int? = none, greatest = slack * slack
  for i in 1..stretch.size - 1 {
    spot = stretch[i]
    part = (((spot.u - from.u) * du + (spot.v - from.v) * dv) * scale).clamp(0.0, 1.0)
    gap = gap_squared(spot, Spot { u: from.u + part * du, v: from.v + part * dv })
    if gap > greatest { (furthest, greatest) = (i, gap) }
  }

  furthest
}

fn gap_squared(a: Spot, b: Spot) -> F64 { (a.u - b.u) * (a.u - b.u) + (a.v - b.v) * (a.v - b.v) }
