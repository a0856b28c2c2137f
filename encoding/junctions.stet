// Proposes a shape that goes through each place where its neighbors meet. That takes more corners
// than following the nearest neighbor does, but works where three or four houses come together.

import ../format/frame { Frame }
import ../format/shape { Shape }
import ../geometry/building { Building }
import ../geometry/plane { Bounds, Point, Segment, dot }
import ../geometry/rings { wall }
import ./proposing { redrawn }
import ./simplifying { mark_main_corners, simplified }
import ./ties { Partner, Ties }

pub fn shape_through_junctions(model: Building, ties: Ties, frame: Frame) -> Shape? {
  slack = F64(ties.tolerance) / 3.0
  redrawn(model, ring => {
    corners = through_junctions(ring, mark_main_corners(ring, slack), ties)

    // A wall that meets several others has little of the seam to spare.
    simplified(frame.project(corners), min(slack, F64(ties.seam) / 4.0) / F64(frame.step))
  })
}

// A corner of the ring, or a partner's corner that's along one of its walls.
data Junction { point: Point, is_main: Bool }

// A corner that's at no partner is only kept if it's main.
fn through_junctions(ring: [Point], is_main: [Bool], ties: Ties) -> List<Point> {
  var junctions = List<Junction>()
  for i, corner in ring {
    junctions.push(Junction { point: corner, is_main: is_main[i] })
    for point in corners_along(wall(ring, i), ties) {
      junctions.push(Junction { point, is_main: false })
    }
  }

  var corners = List<Point>()
  for i, junction in junctions {
    here = junction.point
    before = junctions[(i + junctions.size - 1) % junctions.size].point
    after = junctions[(i + 1) % junctions.size].point
    present = ties.partners.filter(it => it.drawn.reach(ties.near(), here))
    if present.is_empty() {
      if not junction.is_main { continue }
      point = ties.in_line(here, Segment { from: before, to: here })
        else ties.in_line(here, Segment { from: here, to: after })
        else here
      if not ties.partners.any(it => it.stored.cover(0, Segment.at(point))) { corners.push(point) }
    } else if meeting_point(here, present, ties) is some(point) {
      corners.push(point)
    } else {
      // They leave a step, so the ring goes to the end of one and then to the start of the next.
      for other in [before, after] {
        along = present.filter(it => it.drawn.reach(ties.near(), other))
        corners.push(meeting_point(here, along, ties) else continue)
      }
    }
  }

  corners
}

// Returns the partners' corners in order, but for any that are at an end or at the one before.
fn corners_along(this: Segment, ties: Ties) -> List<Point> {
  found = ties.partners
    .flat_map(partner => partner.drawn.corners_in(this.bounds().grown(ties.near())))
    .filter(it => this.is_within(ties.near(), it) and not it.is_within(ties.near(), this.to))
    .sorted_by(it => dot(this.from, this.to, it))
  var corners = List<Point>()
  for corner in found {
    if not corner.is_within(ties.near(), corners.last() else this.from) { corners.push(corner) }
  }

  corners
}

// Returns a point that's at the stored walls of all of these, and clear of the neighbors that are
// apart. It tries their corners, then halfway between two of those, and then along their walls.
fn meeting_point(drawn: Point, present: [Partner], ties: Ties) -> Point? {
  ends = present
    .filter(it => it.drawn.have_corner_within(ties.near(), drawn))
    .flat_map(it => it.stored.corners_in(Segment.at(drawn).bounds().grown(ties.tolerance)))
    .sorted_by(it => dot(drawn, it, it))
  nearest = ends.first_items(4)
  middles = nearest.flat_map(a => nearest.map(b => Bounds.between(a, b).center()))
  feet = present.flat_map(it => ties.places_on(it, drawn)).sorted_by(it => dot(drawn, it, it))
  (ends + middles + feet).first_where(point => {
    point.is_within(ties.tolerance, drawn)
      and present.all(it => it.stored.reach(ties.seam, point))
      and not ties.apart.any(it => it.stored.cover(ties.seam, Segment.at(point)))
  })
}
