// A ring is a list of corners, with a wall from each to the next, and from the last to the first.

import ./box_tree { BoxTree }
import ./exact {
  come_within, reaches_ring, Position, middle_of, are_close, has_same_ground, cross, encloses,
  have_common_point, is_east_of, is_near, is_on, is_simple_ring, position_of, rings_cross,
  rings_meet, twice_signed_area, wall_of, wall_stands_alone,
}
import ./plane { Reach, Bounds, Contact, Point, Segment, dot }
import ./proofs/meeting {
  near_segments_have_near_boxes, doubling_back_is_seen, in_line_and_box, meeting_is_seen,
}
import ./proofs/rays {
  beyond_the_box, count_east, middle_of_a_point, only_one_counts, ray_meets_box, middle_is_on,
  middle_is_seen,
}
import ./proofs/redrawing {
  closing_corner_can_go, redrawing_keeps_close, repeats_can_go, turning_around,
}

// Returns the wall that starts at a corner.
pub fn wall(ring: [Point], index: Int) -> Segment {
  Segment { from: ring[index], to: ring[if index + 1 < ring.size { index + 1 } else { 0 }] }
}

// This is positive if the ring runs counterclockwise.
pub fn twice_area(ring: [Point]) -> i128 {
  claim result == twice_signed_area(ring)

  var sum: i128 = 0
  for i in 1..ring.size - 1 { sum += wall(ring, i).side(ring[0]) }
  sum
}

// Returns the same ring, running counterclockwise, and with no corner given twice in a row.
pub fn tidied(ring: [Point]) -> List<Point> {
  claim are_close(ring, result, 0) and twice_signed_area(result) == twice_signed_area(ring).abs()
  claim has_same_ground(ring, result)

  var corners = copy ring
  corners.dedup()
  proof repeats_can_go(ring)
  if corners.size > 1 and corners.first() == corners.last() {
    proof {
      closing_corner_can_go(corners)
      redrawing_keeps_close(ring, corners, corners[..corners.size - 1], 0)
    }

    _ = corners.pop()
  }

  if twice_area(corners) < 0 {
    spec clockwise = corners
    corners[1..].reverse()
    proof turning_around(clockwise, corners)
  }

  corners
}

// A ring whose walls can be looked up by where they are.
pub type Walls { pub readonly ring: [Point], pub readonly bounds: Bounds, tree: BoxTree }
  claim @tree.count == @ring.size
  claim every corner in @ring { @bounds.has(corner) }
  claim every i in 0..@ring.size { @tree.box_around(i).surrounds(wall_of(@ring, i).bounds()) }

pub fn Walls.new(ring: [Point]) -> Walls {
  require ring.size > 0

  tree = BoxTree.new(ring.size, i => wall(ring, i).bounds())
  Walls { ring, bounds: Bounds.around(ring), tree }
}

// Whether the ring encloses an area, and never crosses or touches itself.
pub fn Walls.is_simple(self) -> Bool {
  claim result == is_simple_ring(@ring)

  count = @ring.size
  if count < 3 { return false }
  for i in 0..count {
    invariant every earlier in 0..i { wall_stands_alone(@ring, earlier) }

    this = wall(@ring, i)
    next_corner = wall(@ring, if i + 1 < count { i + 1 } else { 0 }).to

    // Two walls in a row share a corner, and share more only if the second turns straight back.
    proof doubling_back_is_seen(this, wall_of(@ring, if i + 1 < count { i + 1 } else { 0 }))
    if this.side(next_corner) == 0 and dot(this.to, this.from, next_corner) >= 0 { return false }

    proof far_walls_are_apart(self, this)
    end = if i == 0 { count - 1 } else { count }
    is_met = @tree.any_near(this.bounds(), j => {
      i + 1 < j < end and this.contact(wall(@ring, j)) is not :apart
    })

    if is_met { return false }
  }

  true
}

// Returns the closest contact that any wall has with any wall of the other ring.
pub fn Walls.contact(self, other: [Point]) -> Contact {
  claim (result is :apart) == not rings_meet(other, @ring)
  claim (result is :crossing) == rings_cross(other, @ring)

  var closest = Contact.apart
  for i in 0..other.size {
    invariant (closest is :touching) == any k in 0..i {
      any j in 0..@ring.size { have_common_point(wall_of(other, k), wall_of(@ring, j)) }
    }

    invariant every k in 0..i {
      every j in 0..@ring.size { not cross(wall_of(other, k), wall_of(@ring, j)) }
    }

    contact = @contact_with(wall(other, i))
    if contact is :crossing { return :crossing }
    if contact is :touching { closest = :touching }
  }

  closest
}

fn Walls.contact_with(self, theirs: Segment) -> Contact {
  claim (result is not :apart)
    == any j in 0..@ring.size { have_common_point(theirs, wall_of(@ring, j)) }
  claim (result is :crossing) == any j in 0..@ring.size { cross(theirs, wall_of(@ring, j)) }

  proof far_walls_are_apart(self, theirs)
  area = theirs.bounds()
  var closest = Contact.apart, next = @tree.next_near(0, area)
  while next < @ring.size {
    invariant every j in 0..next { not cross(theirs, wall_of(@ring, j)) }

    contact = theirs.contact(wall(@ring, next))
    if contact is :crossing { return :crossing }
    if contact is :touching { closest = :touching }
    next = @tree.next_near(next + 1, area)
  }

  closest
}

// Whether any wall comes within `distance` of the line.
pub fn Walls.pass_within(self, distance: Reach, line: Segment) -> Bool {
  claim result == reaches_ring(line, @ring, distance)

  area = line.bounds().grown(distance)
  prove every i in 0..@ring.size {
    wall_of(@ring, i).bounds().meets(area) or not come_within(wall_of(@ring, i), line, distance)
  } by {
    near_segments_have_near_boxes(wall_of(@ring, i), line, distance)
  }

  @tree.any_near(area, i => {
    this = wall(@ring, i)
    this.bounds().meets(area) and this.passes_within(distance, line)
  })
}

pub type Side = inside | outside

// Whether some point of the ring's walls is on that side of the other ring, and not on its walls.
pub spec fn strays(ring: [Point], side: Side, other: [Point]) -> Bool {
  any spot: Position {
    is_on(ring, spot) and not is_on(other, spot) and encloses(other, spot) == (side is :inside)
  }
}

// Whether any part of the other ring's walls is on that side of this one. No two walls may cross.
// Then a wall only changes sides at our corners, so one point will do for each piece between those.
pub fn Walls.is_breached_by(self, other: [Point], side: Side) -> Bool {
  claim if result { strays(other, side, @ring) }

  for i in 0..other.size {
    stops = @stops_along(wall(other, i))
    for k in 1..stops.size {
      piece = Segment { from: stops[k - 1], to: stops[k] }
      proof middle_is_on(wall_of(other, i), piece)
      place = @locate_middle(piece)
      if place is not :on_wall and (place is :inside) == (side is :inside) { return true }
    }
  }

  false
}

// Returns a wall's ends, and those of our corners that are on it, in order.
fn Walls.stops_along(self, theirs: Segment) -> List<Point> {
  claim every stop in result { is_near(position_of(stop), theirs, 0) }

  area = theirs.bounds()
  var stops: List<Point> = [theirs.from, theirs.to], next = @tree.next_near(0, area)
  proof in_line_and_box(theirs.from, theirs)
  proof in_line_and_box(theirs.to, theirs)
  while next < @ring.size {
    if theirs.is_within(0, @ring[next]) { stops.push(@ring[next]) }
    next = @tree.next_near(next + 1, area)
  }

  stops.sort_by(stop => (stop.x, stop.y))
  stops.dedup()
  stops
}

proof fn far_walls_are_apart(walls: Walls, other: Segment) {
  claim every j in 0..walls.ring.size {
    if have_common_point(other, wall_of(walls.ring, j)) or cross(other, wall_of(walls.ring, j)) {
      walls.tree.box_around(j).meets(other.bounds())
    }
  } by {
    meeting_is_seen(other, wall_of(walls.ring, j))
    prove other.contact(wall_of(walls.ring, j)) is not :apart
  }
}

pub type Place = inside | on_wall | outside

pub fn Walls.locate(self, point: Point) -> Place {
  claim is_placed(result, @ring, position_of(point))

  proof middle_of_a_point(@ring, point)
  @locate_middle(Segment { from: point, to: point })
}

pub spec fn is_placed(place: Place, ring: [Point], spot: Position) -> Bool {
  (place is :on_wall) == is_on(ring, spot)
    and (place is :on_wall or (place is :inside) == encloses(ring, spot))
}

// Counts the walls that cross a ray going east from the middle of a segment. That may be between
// whole coordinates.
fn Walls.locate_middle(self, segment: Segment) -> Place {
  spec here = middle_of(segment)
  claim is_placed(result, @ring, here)

  // Any box that holds the middle also holds this point, which is rounded down from it.
  point = segment.bounds().center()
  proof beyond_the_box(@ring, @bounds, here)
  if not @bounds.has(point) { return :outside }
  ray = Bounds.between(point, Point { x: @bounds.high.x, y: point.y })
  prove every i in 0..@ring.size {
    if is_east_of(wall_of(@ring, i), here) or is_near(here, wall_of(@ring, i), 0) {
      @tree.box_around(i).meets(ray)
    }
  } by {
    ray_meets_box(wall_of(@ring, i), here)
  }

  var is_inside = false, next = @tree.next_near(0, ray)
  while next < @ring.size {
    invariant next <= @ring.size and is_inside == (count_east(@ring, here, next) % 2 == 1)
    invariant every i in 0..next { not is_near(here, wall_of(@ring, i), 0) }

    this = wall(@ring, next)
    side = this.side(segment.from) + this.side(segment.to)
    proof middle_is_seen(this, segment)
    if side == 0 and has_middle(this.bounds(), segment) { return :on_wall }
    is_east =
      (this.from.y > point.y) != (this.to.y > point.y) and (side > 0) == (this.to.y > point.y)
    prove is_east == is_east_of(this, here)
    if is_east { is_inside = not is_inside }
    spec tried = next
    next = @tree.next_near(next + 1, ray)
    proof only_one_counts(@ring, here, tried, next)
  }

  if is_inside { :inside } else { :outside }
}

fn has_middle(box: Bounds, segment: Segment) -> Bool {
  2 * Int(box.low.x) <= Int(segment.from.x) + segment.to.x <= 2 * Int(box.high.x)
    and 2 * Int(box.low.y) <= Int(segment.from.y) + segment.to.y <= 2 * Int(box.high.y)
}
