// Proposes a way to put a neighbor's shape where a building stands.

import ../format/frame { Cell, Frame, Step, snapped }
import ../format/shape { Mirror, Pose, Ring, Shape, Yard, from_lowest, is_square }
import ../geometry/building { Building }
import ../geometry/plane { Point, shifted }

// A building that's looking for a shape to copy. `own` is the shape that it would have otherwise,
// and a copy's corners have to be within `slack` cells of that one's.
pub type Wanted {
  own: read Shape,
  pub readonly frame: Frame,
  center_u: F64,
  center_v: F64,
  slack: Int,
  pins: Pins,
}

// Along an axis that's pinned, a copy has to start and end just where the building's own shape
// does, since its neighbors are there.
pub data Pins { u: Bool = false, v: Bool = false }

pub fn Wanted.new(
  own: Shape,
  frame: Frame,
  outline: [Point],
  slack: Int,
  pins: Pins = Pins {},
) -> Wanted {
  // The center comes from the drawn outline, since `own` has already been rounded once.
  var low_u = F64.infinity(), low_v = low_u, high_u = -low_u, high_v = -low_u
  for spot in frame.project(outline) {
    (low_u, high_u) = (min(low_u, spot.u), max(high_u, spot.u))
    (low_v, high_v) = (min(low_v, spot.v), max(high_v, spot.v))
  }

  if pins.u { (low_u, high_u) = (F64(own.low.u), F64(own.high.u)) }
  if pins.v { (low_v, high_v) = (F64(own.low.v), F64(own.high.v)) }
  Wanted {
    own,
    frame,
    center_u: (low_u + high_u) / 2.0,
    center_v: (low_v + high_v) / 2.0,
    slack,
    pins,
  }
}

// Returns the first pose in which the neighbor's outline looks like ours. A plain shift is tried
// before any mirror.
pub fn Wanted.pose_for(self, neighbor: Shape) -> Pose? {
  if neighbor.outline.size != @own.outline.size { return none }
  if neighbor.courtyards.size != @own.courtyards.size { return none }

  for swaps in [false, true] {
    var width = neighbor.high.u - neighbor.low.u, height = neighbor.high.v - neighbor.low.v
    if swaps { swap(edit width, edit height) }
    misfit_u = (@own.high.u - @own.low.u - width).abs()
    misfit_v = (@own.high.v - @own.low.v - height).abs()
    if max(misfit_u, misfit_v) > 2 * @slack { continue }
    if (@pins.u and misfit_u > 0) or (@pins.v and misfit_v > 0) { continue }

    anchor = Cell {
      u: snapped(@center_u - F64(width) / 2.0),
      v: snapped(@center_v - F64(height) / 2.0),
    }

    for flips in 0..4 {
      pose = Pose { frame: @frame, anchor, mirror: Mirror { ..Mirror.from_code(flips), swaps } }
      if @matches(neighbor, pose) { return pose }
    }
  }

  none
}

fn Wanted.matches(self, neighbor: Shape, pose: Pose) -> Bool {
  @ring_matches(@own.outline, neighbor, neighbor.outline, pose)
    and @own.courtyards.size.all_below(i => {
      @ring_matches(@own.courtyards[i].ring, neighbor, neighbor.courtyards[i].ring, pose)
    })
}

// Whether each corner of their ring lands near one of ours, in order, starting from any of ours.
// A crooked ring never stands in for one with right angles, however near it is.
fn Wanted.ring_matches(self, ours: [Cell], neighbor: Shape, theirs: [Cell], pose: Pose) -> Bool {
  count = ours.size
  is_near = theirs.size == count and count.any_below(start => count.all_below(i => {
    place = if pose.mirror.reverses() { start + count - i } else { start + i }
    corner = ours[if place >= count { place - count } else { place }]
    (u, v) = neighbor.offset_of(theirs[i], pose.mirror)
    max((pose.anchor.u + u - corner.u).abs(), (pose.anchor.v + v - corner.v).abs()) <= @slack
  }))

  is_near and (is_square(theirs) or not is_square(ours))
}

// The shapes that the latest houses of a terrace were given, with the latest last. Houses that
// take the same one become copies once they're in a tile.
pub data Recent { shapes: List<(Step, Shape)> = [] }

const most_recent = 12

pub fn Recent.add(edit self, take shape: Shape, frame: Frame) {
  if @shapes.size == most_recent { _ = @shapes.remove(0) }
  @shapes.push((frame.step, shape))
}

// Whether the latest has as many corners as this one, and is within a cell of its size.
pub fn Recent.has_one_like(self, own: Shape) -> Bool {
  (_, latest) = @shapes.last() else return false
  latest.outline.size == own.outline.size
    and (latest.high.u - latest.low.u - (own.high.u - own.low.u)).abs() <= 1
    and (latest.high.v - latest.low.v - (own.high.v - own.low.v)).abs() <= 1
}

// Whether one of them looks like the wanted shape, and `is_taken` once it's put in its place.
pub fn Recent.any_fits(edit self, wanted: Wanted, is_taken: fn(Shape) -> Bool) -> Bool {
  for i in reverse 0..@shapes.size {
    if @shapes[i].0 != wanted.frame.step { continue }
    if wanted.in_place(@shapes[i].1) is some(shape) and is_taken(shape) {
      latest = @shapes.remove(i)
      @shapes.push(latest)
      return true
    }
  }

  false
}

// Returns a shape as it would lie in our cells, if it looks like ours.
pub fn Wanted.in_place(self, shape: Shape) -> Shape? {
  pose = try @pose_for(shape)
  courtyards =
    shape.courtyards.map(yard => Yard { ..yard, ring: posed_ring(yard.ring, shape, pose) })
  Shape(posed_ring(shape.outline, shape, pose), courtyards)
}

fn posed_ring(ring: Ring, shape: Shape, pose: Pose) -> Ring {
  var cells = ring.map(cell => {
    (u, v) = shape.offset_of(cell, pose.mirror)
    Cell { u: pose.anchor.u + u, v: pose.anchor.v + v }
  })

  if pose.mirror.reverses() { cells.reverse() }
  from_lowest(cells)
}

// Returns a building moved to the middle of its shape's box, or none if that's off the map.
pub fn centered_in(own: Shape, frame: Frame, drawn: Building) -> Building? {
  here = Wanted(own, frame, drawn.outline, 0)
  (u, v) = (F64(own.low.u + own.high.u) / 2.0, F64(own.low.v + own.high.v) / 2.0)
  (x, y) = frame.to_map_units(u - here.center_u, v - here.center_v)
  var moved = drawn
  for edit corner in moved.outline { corner = try shifted(corner, x, y) }
  for edit yard in moved.courtyards {
    for edit corner in yard.outline { corner = try shifted(corner, x, y) }
  }

  moved
}
