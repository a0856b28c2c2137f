// Proposes a way to put a neighbor's shape where a building stands.

import ../format/frame { Cell, Frame, snapped }
import ../format/shape { Mirror, Pose, Shape, is_square }
import ../geometry/plane { Point }

// A building that's looking for a shape to copy. `own` is the shape that it would have otherwise,
// and a copy's corners have to be within `slack` cells of that one's.
pub type Wanted {
  own: read Shape,
  pub readonly frame: Frame,
  center_u: F64,
  center_v: F64,
  slack: Int,
}

pub fn Wanted.new(own: Shape, frame: Frame, outline: [Point], slack: Int) -> Wanted {
  // The center comes from the drawn outline, since `own` has already been rounded once.
  var low_u = F64.infinity(), low_v = low_u, high_u = -low_u, high_v = -low_u
  for spot in frame.project(outline) {
    (low_u, high_u) = (min(low_u, spot.u), max(high_u, spot.u))
    (low_v, high_v) = (min(low_v, spot.v), max(high_v, spot.v))
  }

  Wanted { own, frame, center_u: (low_u + high_u) / 2.0, center_v: (low_v + high_v) / 2.0, slack }
}

// Returns the first pose in which the neighbor's outline looks like ours. A plain shift is tried
// before any mirror.
pub fn Wanted.pose_for(self, neighbor: Shape) -> Pose? {
  if neighbor.outline.size != @own.outline.size { return none }
  if neighbor.courtyards.size != @own.courtyards.size { return none }

  for swaps in [false, true] {
    var width = neighbor.high.u - neighbor.low.u, height = neighbor.high.v - neighbor.low.v
    if swaps { swap(edit width, edit height) }
    misfit =
      max((@own.high.u - @own.low.u - width).abs(), (@own.high.v - @own.low.v - height).abs())
    if misfit > 2 * @slack { continue }

    anchor = Cell {
      u: snapped(@center_u - F64(width) / 2.0),
      v: snapped(@center_v - F64(height) / 2.0),
    }

    for flips in 0..4 {
      pose = Pose { frame: @frame, anchor, mirror: Mirror { ..Mirror.from_code(flips), swaps } }
      if @matches(neighbor, pose) { return pose }
    }
  }

  none
}

fn Wanted.matches(self, neighbor: Shape, pose: Pose) -> Bool {
  @ring_matches(@own.outline, neighbor, neighbor.outline, pose)
    and @own.courtyards.size.all_below(i => {
      @ring_matches(@own.courtyards[i].ring, neighbor, neighbor.courtyards[i].ring, pose)
    })
}

// Whether each corner of their ring lands near one of ours, in order, starting from any of ours.
// A crooked ring never stands in for one with right angles, however near it is.
fn Wanted.ring_matches(self, ours: [Cell], neighbor: Shape, theirs: [Cell], pose: Pose) -> Bool {
  count = ours.size
  is_near = theirs.size == count and count.any_below(start => count.all_below(i => {
    place = if pose.mirror.reverses() { start + count - i } else { start + i }
    corner = ours[if place >= count { place - count } else { place }]
    (u, v) = neighbor.offset_of(theirs[i], pose.mirror)
    max((pose.anchor.u + u - corner.u).abs(), (pose.anchor.v + v - corner.v).abs()) <= @slack
  }))

  is_near and (is_square(theirs) or not is_square(ours))
}
