// Facts about which side of a building's walls a spot is on, whichever rings they're from.

import ../building { Building, Courtyard }
import ../exact { Position, are_within, come_within, is_east_of, is_in, is_near, position_of }
import ../party_walls { is_by, is_roofed, ring_walls, walls_of }
import ../plane { Bounds, Point, Segment }
import ./pairs { order_is_ignored }
import ./rays { is_above, spot_in_line_and_box }
import ./sides {
  changes_at_the_strip, clear_way_is_enough, is_in_strip, no_length, same_spot_is_as_near,
  way_is_clear,
}

// Whether as many walls end at each point as start there, as they do in rings.
pub spec fn are_closed(walls: [Segment]) -> Bool {
  opaque
  is_permutation(walls.map(it => it.from), walls.map(it => it.to))
}

pub proof fn buildings_are_closed(building: Building) {
  claim are_closed(walls_of(building))

  ring_is_closed(building.outline)
  yards_are_closed(building.courtyards)
  joining_keeps_closed(
    ring_walls(building.outline),
    building.courtyards.flat_map(yard => ring_walls(yard.outline)),
  )
}

proof fn yards_are_closed(yards: [Courtyard]) {
  decreases yards.size

  claim are_closed(yards.flat_map(yard => ring_walls(yard.outline)))

  if yards.last() is some(last) {
    rest = yards[..yards.size - 1]
    yards_are_closed(rest)
    ring_is_closed(last.outline)
    joining_keeps_closed(rest.flat_map(yard => ring_walls(yard.outline)), ring_walls(last.outline))
  }
}

proof fn joining_keeps_closed(a: [Segment], b: [Segment]) {
  require are_closed(a), are_closed(b)

  claim are_closed(a + b)
}

proof fn ring_is_closed(ring: [Point]) {
  claim are_closed(ring_walls(ring))

  prove ring_walls(ring).map(it => it.from) == ring

  if ring.size > 0 {
    prove ring_walls(ring).map(it => it.to) == ring[1..] + ring[..1]
  }
}

pub proof fn ends_are_starts(walls: [Segment]) {
  require are_closed(walls)

  claim every this in walls {
    any next in walls { next.from == this.to }
  }
}

// Say that two tests differ on just those walls that enter or leave a region. As many enter as
// leave, so the two counts are both odd or both even.
pub proof fn crossings_cancel(
  walls: [Segment],
  a: fn(Segment) -> Bool,
  b: fn(Segment) -> Bool,
  is_in_region: fn(Point) -> Bool,
) {
  require are_closed(walls)
  require every this in walls {
    (a(this) != b(this)) == (is_in_region(this.from) != is_in_region(this.to))
  }

  claim walls.count(a) % 2 == walls.count(b) % 2

  all_four_are_even(walls, a, b, is_in_region)
}

proof fn all_four_are_even(
  walls: [Segment],
  a: fn(Segment) -> Bool,
  b: fn(Segment) -> Bool,
  is_in_region: fn(Point) -> Bool,
) {
  require every this in walls {
    (a(this) != b(this)) == (is_in_region(this.from) != is_in_region(this.to))
  }

  decreases walls.size

  spec ends =
    walls.map(it => it.from).count(is_in_region) + walls.map(it => it.to).count(is_in_region)
  claim (walls.count(a) + walls.count(b) + ends) % 2 == 0

  if walls.size > 0 {
    all_four_are_even(walls[..walls.size - 1], a, b, is_in_region)
  }
}

// A path that reaches no wall is either all under the roof or all in the open.
pub proof fn clear_path_has_one_side(
  walls: [Segment],
  line: Segment,
  distance: Int,
  spot: Position,
) {
  require are_closed(walls), distance >= 0, is_near(spot, line, distance)
  require every this in walls { not come_within(line, this, distance) }

  spec start = position_of(line.from)
  claim is_roofed(spot, walls) == is_roofed(start, walls)

  prove every this in walls { changes_at_the_strip(this, line.from, spot) } by {
    order_is_ignored(this, line, distance)
    way_is_clear(this, line, distance, spot)
    clear_way_is_enough(this, line.from, spot)
  }

  clear_way_has_one_side(walls, line.from, spot)
}

pub proof fn clear_way_has_one_side(walls: [Segment], start: Point, spot: Position) {
  require are_closed(walls), every this in walls { changes_at_the_strip(this, start, spot) }

  claim is_roofed(spot, walls) == is_roofed(position_of(start), walls)

  crossings_cancel(
    walls,
    this => is_east_of(this, position_of(start)),
    this => is_east_of(this, spot),
    corner => is_in_strip(corner, start, spot),
  )
}

pub spec fn are_in(walls: [Segment], box: Bounds) -> Bool {
  every this in walls { box.has(this.from) and box.has(this.to) }
}

pub proof fn walls_stay_in_their_box(walls: [Segment], box: Bounds, spot: Position) {
  require are_in(walls, box)

  claim is_in(spot, box) or not is_by(spot, walls, 0)

  prove every this in walls { is_in(spot, box) or not is_near(spot, this, 0) } by {
    spot_in_line_and_box(spot, this)
  }
}

pub proof fn roof_stays_in_its_box(walls: [Segment], box: Bounds, spot: Position) {
  require are_closed(walls), are_in(walls, box)

  claim is_in(spot, box) or not is_roofed(spot, walls)

  // From the west of the box, a ray meets every wall that's level with it. From elsewhere, it meets
  // none.
  if spot.x < box.low.x * spot.scale {
    crossings_cancel(
      walls,
      this => is_east_of(this, spot),
      _ => false,
      corner => is_above(corner, spot),
    )
  }
}

// Two positions can name one spot, with different scales.
pub proof fn same_spot_is_alike(walls: [Segment], a: Position, b: Position, distance: Int) {
  require are_within(a, b, 0)

  claim is_by(a, walls, distance) == is_by(b, walls, distance)
  claim is_roofed(a, walls) == is_roofed(b, walls)

  no_length(a.x * b.scale - b.x * a.scale, a.y * b.scale - b.y * a.scale)
  prove are_within(b, a, 0)
  prove every this in walls { is_near(a, this, distance) == is_near(b, this, distance) } by {
    same_spot_is_as_near(a, b, this, distance)
  }

  prove every this in walls { is_east_of(this, a) == is_east_of(this, b) } by {
    scale_moves_no_wall(this, a, b.scale)
    scale_moves_no_wall(this, b, a.scale)
  }
}

proof fn scale_moves_no_wall(this: Segment, spot: Position, scale: Int) {
  require scale > 0

  spec scaled = Position { x: spot.x * scale, y: spot.y * scale, scale: spot.scale * scale }
  claim is_east_of(this, spot) == is_east_of(this, scaled)
}
