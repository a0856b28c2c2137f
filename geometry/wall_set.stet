// Walls that can be looked up by where they are, whichever ring they're from. Unlike a Footprint, a
// set owns its walls, so it can be kept while its building's neighbors change.

import ./box_tree { BoxTree }
import ./building { Building }
import ./exact { Position, come_within, is_east_of, is_near, position_of }
import ./party_walls { is_roofed, ring_walls, walls_of }
import ./plane { Bounds, Point, Reach, Segment }
import ./proofs/closed {
  are_closed, are_in, buildings_are_closed, clear_path_has_one_side, roof_stays_in_its_box,
}
import ./proofs/meeting { near_segments_have_near_boxes }
import ./proofs/rays { ray_meets_box }
import ./rings { wall }

pub type WallSet { pub readonly walls: List<Segment>, pub readonly bounds: Bounds, tree: BoxTree }
  claim @walls.size > 0 and @tree.count == @walls.size and are_in(@walls, @bounds)
  claim every i, this in @walls { @tree.box_around(i).surrounds(this.bounds()) }

pub fn WallSet.new(take walls: List<Segment>) -> WallSet {
  require walls.size > 0

  claim result.walls == old walls

  var bounds = walls[0].bounds()
  for this in walls { bounds = bounds.union(this.bounds()) }
  tree = BoxTree.new(walls.size, i => walls[i].bounds())
  WallSet { walls, bounds, tree }
}

// Returns the walls of the outline and of each courtyard. The outline has to have a corner.
pub fn WallSet.of(building: Building) -> WallSet {
  claim result.walls == walls_of(building) and are_closed(result.walls)

  proof buildings_are_closed(building)
  var walls = List.filled_by(building.outline.size, i => wall(building.outline, i))
  for done, yard in building.courtyards {
    invariant walls
      == ring_walls(building.outline)
        + building.courtyards[..done].flat_map(it => ring_walls(it.outline))

    spec before = walls
    for i in 0..yard.outline.size {
      invariant walls == before + ring_walls(yard.outline)[..i]

      walls.push(wall(yard.outline, i))
    }
  }

  WallSet(walls)
}

// Returns the position of the next wall whose box meets the area, from `first` on, or the number of
// walls if none is left.
pub inline fn WallSet.next_in(self, first: Size, area: Bounds) -> Size {
  proved require first <= @walls.size

  claim first <= result <= @walls.size
  claim every i in first..result { not @walls[i].bounds().meets(area) }

  var next = @tree.next_near(first, area)
  while next < @walls.size and not @walls[next].bounds().meets(area) {
    next = @tree.next_near(next + 1, area)
  }

  next
}

// Whether `matches` is true of some wall whose box meets the area.
pub inline fn WallSet.any_in(self, area: Bounds, matches: fn(Segment) -> Bool) -> Bool {
  claim if result {
    any this in @walls { this.bounds().meets(area) and matches(this) }
  }

  claim result or every this in @walls { not this.bounds().meets(area) or not matches(this) }

  @tree.any_near(area, i => @walls[i].bounds().meets(area) and matches(@walls[i]))
}

// Whether any wall comes within `distance` of the line.
pub fn WallSet.pass_within(self, distance: Reach, line: Segment) -> Bool {
  claim result == any this in @walls { come_within(line, this, distance) }

  prove every this in @walls {
    this.bounds().meets(line.bounds().grown(distance)) or not come_within(line, this, distance)
  } by {
    near_segments_have_near_boxes(line, this, distance)
  }

  @any_in(line.bounds().grown(distance), this => line.passes_within(distance, this))
}

pub fn WallSet.reach(self, distance: Reach, point: Point) -> Bool {
  @any_in(Segment.at(point).bounds().grown(distance), this => this.is_within(distance, point))
}

pub fn WallSet.have_corner_within(self, distance: Reach, point: Point) -> Bool {
  @any_in(
    Bounds.between(point, point).grown(distance),
    this => this.from.is_within(distance, point),
  )
}

pub fn WallSet.corners_in(self, area: Bounds) -> List<Point> {
  var corners = List<Point>(), next = @next_in(0, area)
  while next < @walls.size {
    if area.has(@walls[next].from) { corners.push(@walls[next].from) }
    next = @next_in(next + 1, area)
  }

  corners
}

// Whether an odd number of walls are due east of a point. For a building's walls, and a point
// that's on none of them, that's whether it's under the roof.
pub fn WallSet.enclose(self, point: Point) -> Bool {
  spec here = position_of(point)
  claim if are_closed(@walls) { result == is_roofed(here, @walls) }

  proof if are_closed(@walls) { roof_stays_in_its_box(@walls, @bounds, here) }
  if not @bounds.has(point) { return false }
  ray = Bounds.between(point, Point { x: @bounds.high.x, y: point.y })
  prove every this in @walls { this.bounds().meets(ray) or not is_east_of(this, here) } by {
    ray_meets_box(this, here)
  }

  var is_inside = false, next = @next_in(0, ray)
  while next < @walls.size {
    invariant next <= @walls.size and is_inside == is_roofed(here, @walls[..next])

    this = @walls[next]
    if is_due_east(this, point) { is_inside = not is_inside }
    spec tried = next
    next = @next_in(next + 1, ray)
    prove @walls[..next] == @walls[..tried + 1] + @walls[tried + 1..next]
    proof count_range(@walls[tried + 1..next], it => is_east_of(it, here))
  }

  is_inside
}

fn is_due_east(this: Segment, point: Point) -> Bool {
  claim result == is_east_of(this, position_of(point))

  rises = this.to.y > point.y
  (this.from.y > point.y) != rises and this.side(point).sign() == if rises { 1 } else { -1 }
}

// Whether any point within `distance` of the line is under the building's roof or on a wall.
pub fn WallSet.cover(self, distance: Reach, line: Segment) -> Bool {
  claim every spot: Position {
    if not result and are_closed(@walls) and is_near(spot, line, distance) {
      not is_roofed(spot, @walls)
    }
  } by {
    clear_path_has_one_side(@walls, line, distance, spot)
  }

  @pass_within(distance, line) or @enclose(line.from)
}
