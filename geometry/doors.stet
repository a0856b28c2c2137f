// Finds whether a path ends at a building's door, and whether only the ground by that is covered.

part proofs/doors

import ./building { is_tidied, Building }
import ./exact { Position, are_within, is_in, is_near, is_near_ring, position_of }
import ./footprint { Footprint, covers_line, stands_on }
import ./plane { Bounds, Distance, Point, Reach, Segment }

// Whether a path's end is within the tolerance of a drawn wall, and the drawn building touches or
// covers the path's round end there.
pub spec fn is_door_of(drawn: Building, end: Point, half_width: Int, tolerance: Int) -> Bool {
  opaque
  spot = position_of(end)
  (is_near_ring(spot, drawn.outline, tolerance)
      or drawn.courtyards.any(yard => is_near_ring(spot, yard.outline, tolerance)))
    and covers_line(drawn, Segment { from: end, to: end }, half_width)
}

pub fn has_door_at(
  drawn: Footprint,
  end: Point,
  half_width: Distance,
  tolerance: Distance,
) -> Bool {
  claim result == is_door_of(drawn.building, end, half_width, tolerance)

  dot = Segment { from: end, to: end }
  proof dot_reaches_what_is_near(drawn.building, end, tolerance)
  drawn.has_wall_within(tolerance, dot) and drawn.covers(dot, half_width)
}

// One straight part of a path, whose ground may be covered within `reach` of any of its doors.
pub data Approach { line: Segment, half_width: Distance, doors: List<Point>, reach: Reach }

// Whether the building stands on a spot of the approach that has to stay open.
pub spec fn Approach.is_blocked_at(self, spot: Position, building: Building) -> Bool {
  is_near(spot, @line, @half_width)
    and stands_on(building, spot)
    and not @doors.any(door => are_within(spot, position_of(door), @reach))
}

// A wall that runs just clear of a path takes a box for each bit of its length. So a box isn't made
// smaller than this fraction of the shorter of the two.
const most_boxes_in_a_row = 65_536

// True is always right. False may be wrong if the building comes within a few of the smallest boxes
// of ground that has to stay open.
//
// That ground has round bites out of it, and corners at no whole coordinates. So the building's box
// is halved until each part is by a door, off the path or off the building.
pub fn Approach.stays_open(self, ground: Footprint) -> Bool {
  claim every spot: Position { not (result and @is_blocked_at(spot, ground.building)) } by {
    stands_in_its_box(ground, spot)
  }

  area = ground.outer.bounds
  smallest = min(area.longer_side(), @line.bounds().longer_side()) / most_boxes_in_a_row + 1
  @stays_open_in(area, smallest, ground)
}

spec fn Approach.is_open_in(self, area: Bounds, building: Building) -> Bool {
  every spot: Position { not (is_in(spot, area) and @is_blocked_at(spot, building)) }
}

// allow(may-not-terminate): each call halves a side, and neither can be halved more than 32 times.
fn Approach.stays_open_in(self, area: Bounds, smallest: Size, ground: Footprint) -> Bool {
  proved require smallest > 0

  claim if result { @is_open_in(area, ground.building) }

  if @is_plainly_open_in(area, ground) { return true }
  if area.longer_side() <= smallest { return false }
  (first, second) = halves(area)
  @stays_open_in(first, smallest, ground) and @stays_open_in(second, smallest, ground)
}

// Judges a disk around the box.
fn Approach.is_plainly_open_in(self, area: Bounds, ground: Footprint) -> Bool {
  claim if result { @is_open_in(area, ground.building) }

  center = area.center()
  (x, y) = (Int(area.high.x) - center.x, Int(area.high.y) - center.y)
  radius = max(x, y) + min(x, y).ceil_div(2)  // This is never less than the diagonal.
  off_path = Reach.of(@half_width + radius) else return false
  proof disk_decides(self, area, center, x, y, radius, ground.building)
  not @line.is_within(off_path, center)
    or (radius <= @reach and @doors.any(door => door.is_within(@reach - radius, center)))
    or not ground.covers(Segment { from: center, to: center }, radius)
}

fn halves(box: Bounds) -> (Bounds, Bounds) {
  middle = box.center()
  (high, low) = if box.longer_side() == Int(box.high.x) - box.low.x {
    (Point { x: middle.x, y: box.high.y }, Point { x: middle.x, y: box.low.y })
  } else {
    (Point { x: box.high.x, y: middle.y }, Point { x: box.low.x, y: middle.y })
  }

  (Bounds { low: box.low, high }, Bounds { low, high: box.high })
}
