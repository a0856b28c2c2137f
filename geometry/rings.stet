// A ring is a list of corners, with a wall from each to the next, and from the last to the first.

import ./box_tree { BoxTree }
import ./plane { Bounds, Contact, Point, Segment, dot }

// Returns the wall that starts at a corner.
pub fn wall(ring: [Point], index: Int) -> Segment {
  Segment { from: ring[index], to: ring[if index + 1 < ring.size { index + 1 } else { 0 }] }
}

// This is positive if the ring runs counterclockwise.
pub fn twice_area(ring: [Point]) -> i128 {
  var sum: i128 = 0
  for i in 1..ring.size - 1 { sum += wall(ring, i).side(ring[0]) }
  sum
}

// Returns the same ring, running counterclockwise, and with no corner given twice in a row.
pub fn tidied(ring: [Point]) -> List<Point> {
  var corners = copy ring
  corners.dedup()
  if corners.size > 1 and corners.first() == corners.last() { _ = corners.pop() }
  if twice_area(corners) < 0 { corners[1..].reverse() }
  corners
}

// A ring whose walls can be looked up by where they are.
pub type Walls { pub readonly ring: [Point], pub readonly bounds: Bounds, tree: BoxTree }
  claim @tree.count == @ring.size
  claim every corner in @ring { @bounds.has(corner) }
  claim every i in 0..@ring.size { @tree.box_around(i).surrounds(wall(@ring, i).bounds()) }

pub fn Walls.new(ring: [Point]) -> Walls {
  require ring.size > 0

  tree = BoxTree.new(ring.size, i => wall(ring, i).bounds())
  Walls { ring, bounds: Bounds.around(ring), tree }
}

// Whether the ring encloses an area, and never crosses or touches itself.
pub fn Walls.is_simple(self) -> Bool {
  count = @ring.size
  if count < 3 { return false }
  for i in 0..count {
    this = wall(@ring, i)
    next_corner = wall(@ring, if i + 1 < count { i + 1 } else { 0 }).to

    // Two walls in a row share a corner, and share more only if the second turns straight back.
    if this.side(next_corner) == 0 and dot(this.to, this.from, next_corner) >= 0 { return false }

    end = if i == 0 { count - 1 } else { count }
    is_met = @tree.any_near(this.bounds(), j => {
      i + 1 < j < end and this.contact(wall(@ring, j)) is not :apart
    })

    if is_met { return false }
  }

  true
}

// Returns the closest contact that any wall has with any wall of the other ring.
pub fn Walls.contact(self, other: [Point]) -> Contact {
  var closest = Contact.apart
  for i in 0..other.size {
    theirs = wall(other, i)
    is_crossed = @tree.any_near(theirs.bounds(), j => {
      contact = theirs.contact(wall(@ring, j))
      if contact is :touching { closest = :touching }
      contact is :crossing
    })

    if is_crossed { return :crossing }
  }

  closest
}

pub type Place = inside | on_wall | outside

// Counts the walls that cross a ray going east from the point.
pub fn Walls.locate(self, point: Point) -> Place {
  if not @bounds.has(point) { return :outside }
  var is_inside = false
  is_on_wall = @tree.any_near(Bounds.between(point, Point { x: @bounds.high.x, y: point.y }), i => {
    this = wall(@ring, i)
    side = this.side(point)
    if (this.from.y > point.y) != (this.to.y > point.y) and (side > 0) == (this.to.y > point.y) {
      is_inside = not is_inside
    }

    side == 0 and this.bounds().has(point)
  })

  if is_on_wall { :on_wall } else if is_inside { :inside } else { :outside }
}
