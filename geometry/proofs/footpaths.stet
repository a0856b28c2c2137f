// Why the stretches stand for the paths, and why a stretch's start says where all of it lies.

part of footpaths

import ./meeting { near_segments_have_near_boxes }
import ./rays { beyond_the_box }
import ./sides { path_stays_on_its_side }

spec fn Stretch.is_covered_by(self, building: Building) -> Bool {
  covers_line(building, @line, @half_width)
}

spec fn Stretch.is_part_of(self, path: Footpath, i: Int) -> Bool {
  0 <= i < line_count(path) and @line == line_of(path, i) and @half_width == (path.width + 1) / 2
}

spec fn are_stretches_of(stretches: [Stretch], paths: [Footpath]) -> Bool {
  opaque
  (every stretch in stretches { comes_from(stretch, paths) })
    and every path in paths { has_all_of(stretches, path) }
}

spec fn comes_from(stretch: Stretch, paths: [Footpath]) -> Bool {
  any path in paths {
    any i in 0..line_count(path) { stretch.is_part_of(path, i) }
  }
}

spec fn has_all_of(stretches: [Stretch], path: Footpath) -> Bool {
  every i in 0..line_count(path) {
    any stretch in stretches { stretch.is_part_of(path, i) }
  }
}

spec fn adds_path(before: [Stretch], after: [Stretch], path: Footpath) -> Bool {
  before.is_prefix_of(after)
    and after.size == before.size + max(line_count(path), 0)
    and every k in before.size..after.size { after[k].is_part_of(path, k - before.size) }
}

proof fn far_wall_is_clear(this: Segment, stretch: Stretch) {
  claim this.bounds().meets(stretch.bounds)
    or not come_within(this, stretch.line, stretch.half_width)

  near_segments_have_near_boxes(this, stretch.line, stretch.half_width)
}

proof fn far_stretch_is_clear(building: Building, outer: Walls, stretch: Stretch) {
  require outer.ring == building.outline

  claim stretch.bounds.meets(outer.bounds) or not stretch.is_covered_by(building)

  if not stretch.bounds.meets(outer.bounds) {
    prove every i in 0..outer.ring.size {
      not come_within(wall_of(outer.ring, i), stretch.line, stretch.half_width)
    } by {
      far_wall_is_clear(wall_of(outer.ring, i), stretch)
    }

    beyond_the_box(outer.ring, outer.bounds, stretch.line.from)
    start_decides(building, stretch.line, stretch.half_width)
  }
}

// The test that `covers` makes.
spec fn seems_covered(building: Building, line: Segment, half_width: Int) -> Bool {
  start = position_of(line.from)
  reaches_ring(line, building.outline, half_width)
    or (encloses(building.outline, start)
      and ((any yard in building.courtyards { reaches_ring(line, yard.outline, half_width) })
        or every yard in building.courtyards { not encloses(yard.outline, start) }))
}

proof fn start_decides(building: Building, line: Segment, half_width: Int) {
  require half_width >= 0

  spec start = position_of(line.from)
  claim covers_line(building, line, half_width) == seems_covered(building, line, half_width)
  claim reaches_ring(line, building.outline, half_width) or not is_on(building.outline, start)
  claim every yard in building.courtyards {
    reaches_ring(line, yard.outline, half_width) or not is_on(yard.outline, start)
  }

  start_is_on_the_path(line, half_width)
  unfold covers_line(building, line, half_width)
  prove every spot: Position {
    if is_near(spot, line, half_width) { lies_with_start(building.outline, line, half_width, spot) }
  } by {
    if not reaches_ring(line, building.outline, half_width) {
      path_stays_on_its_side(building.outline, line, half_width, spot)
    }
  }

  if reaches_ring(line, building.outline, half_width) {
    // The building stands on the point of the wall that the path reaches.
    reached_wall_has_a_spot(building.outline, line, half_width)
  } else if seems_covered(building, line, half_width) {
    prove every yard in building.courtyards {
      if reaches_ring(line, yard.outline, half_width) { covers_line(building, line, half_width) }
    } by {
      reached_wall_has_a_spot(yard.outline, line, half_width)
    }
  }
}

spec fn lies_with_start(ring: [Point], line: Segment, half_width: Int, spot: Position) -> Bool {
  reaches_ring(line, ring, half_width)
    or (not is_on(ring, spot) and encloses(ring, spot) == encloses(ring, position_of(line.from)))
}

proof fn start_is_on_the_path(line: Segment, half_width: Int) {
  claim is_near(position_of(line.from), line, half_width)

  prove are_within(position_of(line.from), along(line, Fraction { part: 0, whole: 1 }), half_width)
}

proof fn reached_wall_has_a_spot(ring: [Point], line: Segment, half_width: Int) {
  require reaches_ring(line, ring, half_width)

  claim any spot: Position { is_near(spot, line, half_width) and is_on(ring, spot) }
}
