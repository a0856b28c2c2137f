// Walls that can be looked up by where they are, whichever ring they're from. Unlike a Footprint, a
// set owns its walls, so it can be kept while its building's neighbors change.

import ./box_tree { BoxTree }
import ./building { Building }
import ./plane { Bounds, Point, Reach, Segment }
import ./rings { wall }

pub type WallSet { pub readonly walls: List<Segment>, pub readonly bounds: Bounds, tree: BoxTree }

pub fn WallSet.new(take walls: List<Segment>) -> WallSet {
  require walls.size > 0

  var bounds = walls[0].bounds()
  for this in walls { bounds = bounds.union(this.bounds()) }
  tree = BoxTree.new(walls.size, i => walls[i].bounds())
  WallSet { walls, bounds, tree }
}

// Returns the walls of the outline and of each courtyard. The outline has to have a corner.
pub fn WallSet.of(building: Building) -> WallSet {
  var walls = List.filled_by(building.outline.size, i => wall(building.outline, i))
  for yard in building.courtyards {
    for i in 0..yard.outline.size { walls.push(wall(yard.outline, i)) }
  }

  WallSet(walls)
}

// Returns the position of the next wall whose box meets the area, from `first` on, or the number of
// walls if none is left.
pub inline fn WallSet.next_in(self, first: Size, area: Bounds) -> Size {
  require first <= @walls.size

  var next = @tree.next_near(first, area)
  while next < @walls.size and not @walls[next].bounds().meets(area) {
    next = @tree.next_near(next + 1, area)
  }

  next
}

// Whether `matches` is true of some wall whose box meets the area.
pub inline fn WallSet.any_in(self, area: Bounds, matches: fn(Segment) -> Bool) -> Bool {
  @tree.any_near(area, i => @walls[i].bounds().meets(area) and matches(@walls[i]))
}

// Whether any wall comes within `distance` of the line.
pub fn WallSet.pass_within(self, distance: Reach, line: Segment) -> Bool {
  @any_in(line.bounds().grown(distance), this => line.passes_within(distance, this))
}

pub fn WallSet.have_corner_within(self, distance: Reach, point: Point) -> Bool {
  @any_in(
    Bounds.between(point, point).grown(distance),
    this => this.from.is_within(distance, point),
  )
}

// Whether an odd number of walls are due east of a point. For a building's walls, and a point
// that's on none of them, that's whether it's under the roof.
pub fn WallSet.enclose(self, point: Point) -> Bool {
  if not @bounds.has(point) { return false }
  ray = Bounds.between(point, Point { x: @bounds.high.x, y: point.y })
  var is_inside = false, next = @next_in(0, ray)
  while next < @walls.size {
    this = @walls[next]
    rises = this.to.y > point.y
    if (this.from.y > point.y) != rises and this.side(point).sign() == if rises { 1 } else { -1 } {
      is_inside = not is_inside
    }

    next = @next_in(next + 1, ray)
  }

  is_inside
}

// Whether any point within `distance` of the line is under the building's roof or on a wall.
pub fn WallSet.cover(self, distance: Reach, line: Segment) -> Bool {
  @pass_within(distance, line) or @enclose(line.from)
}
