// Why the start of a line that reaches no wall says where all of it lies.

part of footprint

import ./meeting { near_segments_have_near_boxes }
import ./rays { beyond_the_box }
import ./sides { path_stays_on_its_side }

spec fn are_courtyards_of(yards: [Walls], building: Building) -> Bool {
  (every walls in yards { building.courtyards.any(yard => yard.outline == walls.ring) })
    and every yard in building.courtyards { yards.any(walls => yard.outline == walls.ring) }
}

proof fn far_ring_is_not_reached(walls: Walls, line: Segment, distance: Reach) {
  claim walls.bounds.meets(line.bounds().grown(distance))
    or not reaches_ring(line, walls.ring, distance)

  prove every i in 0..walls.ring.size {
    walls.bounds.meets(line.bounds().grown(distance))
      or not come_within(wall_of(walls.ring, i), line, distance)
  } by {
    near_segments_have_near_boxes(wall_of(walls.ring, i), line, distance)
  }
}

// The test that `covers` makes.
pub spec fn seems_covered(building: Building, line: Segment, half_width: Int) -> Bool {
  start = position_of(line.from)
  reaches_ring(line, building.outline, half_width)
    or (encloses(building.outline, start)
      and ((any yard in building.courtyards { reaches_ring(line, yard.outline, half_width) })
        or every yard in building.courtyards { not encloses(yard.outline, start) }))
}

pub proof fn start_decides(building: Building, line: Segment, half_width: Int) {
  require half_width >= 0

  spec start = position_of(line.from)
  claim covers_line(building, line, half_width) == seems_covered(building, line, half_width)
  claim reaches_ring(line, building.outline, half_width) or not is_on(building.outline, start)
  claim every yard in building.courtyards {
    reaches_ring(line, yard.outline, half_width) or not is_on(yard.outline, start)
  }

  start_is_on_the_path(line, half_width)
  unfold covers_line(building, line, half_width)
  prove every spot: Position {
    if is_near(spot, line, half_width) { lies_with_start(building.outline, line, half_width, spot) }
  } by {
    if not reaches_ring(line, building.outline, half_width) {
      path_stays_on_its_side(building.outline, line, half_width, spot)
    }
  }

  if reaches_ring(line, building.outline, half_width) {
    // The building stands on the point of the wall that the path reaches.
    reached_wall_has_a_spot(building.outline, line, half_width)
  } else if seems_covered(building, line, half_width) {
    prove every yard in building.courtyards {
      if reaches_ring(line, yard.outline, half_width) { covers_line(building, line, half_width) }
    } by {
      reached_wall_has_a_spot(yard.outline, line, half_width)
    }
  }
}

spec fn lies_with_start(ring: [Point], line: Segment, half_width: Int, spot: Position) -> Bool {
  reaches_ring(line, ring, half_width)
    or (not is_on(ring, spot) and encloses(ring, spot) == encloses(ring, position_of(line.from)))
}

proof fn start_is_on_the_path(line: Segment, half_width: Int) {
  claim is_near(position_of(line.from), line, half_width)

  prove are_within(position_of(line.from), along(line, Fraction { part: 0, whole: 1 }), half_width)
}

proof fn reached_wall_has_a_spot(ring: [Point], line: Segment, half_width: Int) {
  require reaches_ring(line, ring, half_width)

  claim any spot: Position { is_near(spot, line, half_width) and is_on(ring, spot) }
}
