// Proposes a shape in free coordinates whose party walls follow the neighbors' stored ones.

import ../format/frame { Frame }
import ../format/shape { Ring, Shape }
import ../geometry/building { Building }
import ../geometry/plane { Point, Segment }
import ../geometry/rings { wall }
import ../geometry/spans { rounded_at }
import ./proposing { redrawn }
import ./simplifying { mark_main_corners, simplified }
import ./ties { Ties }

// A neighbor that ends partway along a wall may have turned or moved. The wall can follow it with a
// bend there, at the cost of a corner.
pub type Bends = without_bends | with_bends

pub fn shape_that_meets(model: Building, ties: Ties, frame: Frame, bends: Bends) -> Shape? {
  redrawn(model, ring => ring_that_meets(ring, ties, frame, bends))
}

fn ring_that_meets(ring: [Point], ties: Ties, frame: Frame, bends: Bends) -> Ring? {
  slack = F64(ties.tolerance) / if frame.grid is :fine { 4.0 } else { 3.0 }
  is_main = mark_main_corners(ring, slack)
  var corners = List<Point>()
  for i, corner in ring {
    if ties.target_of(corner) is some(target) {
      corners.push(target)
    } else if is_main[i] {
      before = wall(ring, (i + ring.size - 1) % ring.size)
      corners.push(
        ties.in_line(corner, before) else ties.in_line(corner, wall(ring, i)) else corner
      )
    }

    if bends is :with_bends { add_bends(edit corners, wall(ring, i), ties) }
  }

  // A corner of a party wall can only go if that keeps the wall within the seam.
  simplified(frame.project(corners), min(slack, F64(ties.seam) / 2.0) / F64(frame.step))
}

fn add_bends(edit corners: List<Point>, this: Segment, ties: Ties) {
  // A span goes on past a neighbor's corner for as long as it's in reach of it.
  near = 2 * ties.reach()
  var last = this.from
  for place in ties.spans_on(this).flat_map(span => [span.from, span.to]).sorted() {
    end = rounded_at(this, place)
    if end.is_within(near, last) or end.is_within(near, this.to) { continue }
    corners.push(ties.target_of(end) else continue)
    last = end
  }
}
