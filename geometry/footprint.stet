// The ground that a building stands on, arranged so that a test only looks at the walls near it.

part proofs/footprint

import ./box_tree { BoxTree, z_order }
import ./building { Building }
import ./exact {
  Fraction, Position, along, are_within, encloses, is_near, is_on, position_of, reaches_ring,
  come_within, wall_of,
}
import ./plane { Bounds, Reach, Point, Segment }
import ./rings { Walls }

pub spec fn covers_line(building: Building, line: Segment, half_width: Int) -> Bool {
  opaque
  any spot: Position {
    is_near(spot, line, half_width) and stands_on(building, spot)
  }
}

pub spec fn stands_on(building: Building, spot: Position) -> Bool {
  is_on_yard_wall = building.courtyards.any(yard => is_on(yard.outline, spot))
  is_in_yard = building.courtyards.any(yard => encloses(yard.outline, spot))
  is_on(building.outline, spot)
    or (encloses(building.outline, spot) and (is_on_yard_wall or not is_in_yard))
}

pub type Footprint {
  pub readonly building: read Building,
  pub readonly outer: Walls,
  yards: List<Walls>,
  tree: BoxTree,
}
  claim @outer.ring == @building.outline and are_courtyards_of(@yards, @building)
  claim @tree.count == @yards.size
  claim every i, yard in @yards { @tree.box_around(i).surrounds(yard.bounds) }

// Every ring has to have a corner.
pub fn Footprint.new(building: Building) -> Footprint {
  claim result.building == building

  var yards = List<Walls>()
  for done, yard in building.courtyards {
    invariant yards.size == done
      and every i in 0..done { yards[i].ring == building.courtyards[i].outline }

    yards.push(Walls(yard.outline))
  }

  yards.sort_by_int(yard => z_order(yard.bounds.center()))
  tree = BoxTree.new(yards.size, i => yards[i].bounds)
  Footprint { building, outer: Walls(building.outline), yards, tree }
}

// Whether any point within `half_width` of the line is under the roof or on a wall. If those reach
// no wall, they're either all under the roof or all in the open.
pub fn Footprint.covers(self, line: Segment, half_width: Reach) -> Bool {
  claim result == covers_line(@building, line, half_width)

  proof start_decides(@building, line, half_width)
  if @outer.pass_within(half_width, line) { return true }
  if @outer.locate(line.from) is :outside { return false }
  @has_yard_wall_within(half_width, line) or not @has_in_a_yard(line.from)
}

pub fn Footprint.has_wall_within(self, distance: Reach, line: Segment) -> Bool {
  claim result
    == (reaches_ring(line, @building.outline, distance)
      or any yard in @building.courtyards { reaches_ring(line, yard.outline, distance) })

  @outer.pass_within(distance, line) or @has_yard_wall_within(distance, line)
}

fn Footprint.has_yard_wall_within(self, distance: Reach, line: Segment) -> Bool {
  claim result == any yard in @building.courtyards { reaches_ring(line, yard.outline, distance) }

  area = line.bounds().grown(distance)
  prove every i, yard in @yards {
    @tree.box_around(i).meets(area) or not reaches_ring(line, yard.ring, distance)
  } by {
    far_ring_is_not_reached(yard, line, distance)
  }

  @tree.any_near(area, i => @yards[i].pass_within(distance, line))
}

fn Footprint.has_in_a_yard(self, point: Point) -> Bool {
  spec here = position_of(point)
  claim result == any yard in @building.courtyards {
    is_on(yard.outline, here) or encloses(yard.outline, here)
  }

  area = Bounds.between(point, point)
  prove every i, yard in @yards {
    @tree.box_around(i).meets(area) or not (is_on(yard.ring, here) or encloses(yard.ring, here))
  } by {
    beyond_the_box(yard.ring, yard.bounds, here)
  }

  @tree.any_near(area, i => @yards[i].locate(point) is not :outside)
}
