// Why two buildings stand alike however their rings are drawn, and which two need no check at all.

import ../building { Building, Courtyard, is_tidied }
import ../exact {
  Fraction, Position, along, are_within, encloses, has_same_ground, is_in, is_no_longer, is_on,
  is_rotation,
}
import ../party_walls {
  have_party_wall, is_by, is_near_party_wall, is_on_party_wall, is_roofed, overlap, ring_walls,
  stand_as_drawn, walls_of,
}
import ../plane { Bounds, Point, Segment }
import ./closed { are_closed, are_in, roof_stays_in_its_box, walls_stay_in_their_box }
import ./meeting { sides_are_no_longer }
import ./nearest { scaling_keeps_length }
import ./redrawing { one_step_is_none }
import ./sides { wall_has_its_points }

// Whether the same spots are on the walls of both, and the same ones are under their roofs.
pub spec fn are_same(a: [Segment], b: [Segment]) -> Bool {
  opaque
  every spot: Position {
    is_by(spot, a, 0) == is_by(spot, b, 0) and is_roofed(spot, a) == is_roofed(spot, b)
  }
}

pub proof fn sameness_carries_over(a: [Segment], b: [Segment], c: [Segment]) {
  claim are_same(a, a) and are_same(a, b) == are_same(b, a)
  claim if are_same(a, b) and are_same(b, c) { are_same(a, c) }
}

spec fn has_same_rings(a: Building, b: Building) -> Bool {
  are_same(ring_walls(a.outline), ring_walls(b.outline))
    and a.courtyards.size == b.courtyards.size
    and every i, yard in a.courtyards {
      are_same(ring_walls(yard.outline), ring_walls(b.courtyards[i].outline))
    }
}

proof fn same_rings_are_same_walls(a: Building, b: Building) {
  require has_same_rings(a, b)

  claim are_same(walls_of(a), walls_of(b))

  same_yards_are_same_walls(a.courtyards, b.courtyards)
  joining_keeps_same(
    ring_walls(a.outline),
    ring_walls(b.outline),
    yard_walls(a.courtyards),
    yard_walls(b.courtyards),
  )
}

spec fn yard_walls(yards: [Courtyard]) -> [Segment] {
  yards.flat_map(yard => ring_walls(yard.outline))
}

proof fn same_yards_are_same_walls(a: [Courtyard], b: [Courtyard]) {
  require a.size == b.size,
    every i, yard in a { are_same(ring_walls(yard.outline), ring_walls(b[i].outline)) }
  decreases a.size

  claim are_same(yard_walls(a), yard_walls(b))

  if a.size > 0 {
    last = a.size - 1
    same_yards_are_same_walls(a[..last], b[..last])
    joining_keeps_same(
      yard_walls(a[..last]),
      yard_walls(b[..last]),
      ring_walls(a[last].outline),
      ring_walls(b[last].outline),
    )
  }
}

proof fn joining_keeps_same(a: [Segment], b: [Segment], c: [Segment], d: [Segment]) {
  require are_same(a, b), are_same(c, d)

  claim are_same(a + c, b + d)
}

proof fn same_ground_is_same_walls(a: [Point], b: [Point]) {
  require has_same_ground(a, b)

  claim are_same(ring_walls(a), ring_walls(b))

  prove every spot: Position {
    is_by(spot, ring_walls(a), 0) == is_by(spot, ring_walls(b), 0)
      and is_roofed(spot, ring_walls(a)) == is_roofed(spot, ring_walls(b))
  } by {
    words_agree(a, spot)
    words_agree(b, spot)
  }
}

proof fn words_agree(ring: [Point], spot: Position) {
  claim is_by(spot, ring_walls(ring), 0) == is_on(ring, spot)
  claim is_roofed(spot, ring_walls(ring)) == encloses(ring, spot)
}

pub proof fn tidying_keeps_walls(drawn: Building, tidy: Building) {
  require is_tidied(drawn, tidy)

  claim are_same(walls_of(drawn), walls_of(tidy))

  same_ground_is_same_walls(drawn.outline, tidy.outline)

  same_rings_are_same_walls(drawn, tidy)
}

pub spec fn has_rotated_rings(a: Building, b: Building) -> Bool {
  is_rotation(a.outline, b.outline)
    and a.courtyards.size == b.courtyards.size
    and every i, yard in a.courtyards { is_rotation(yard.outline, b.courtyards[i].outline) }
}

pub proof fn rotating_keeps_walls(a: Building, b: Building) {
  require has_rotated_rings(a, b)

  claim are_same(walls_of(a), walls_of(b)) and are_same(walls_of(b), walls_of(a))

  rotated_ring_is_same(a.outline, b.outline)

  same_rings_are_same_walls(a, b)
}

proof fn rotated_ring_is_same(rotated: [Point], ring: [Point]) {
  require is_rotation(rotated, ring)

  claim are_same(ring_walls(rotated), ring_walls(ring))

  prove every start in 0..ring.size {
    if rotated == ring[start..] + ring[..start] { are_same(ring_walls(rotated), ring_walls(ring)) }
  } by {
    (head, tail) = (ring_walls(ring)[..start], ring_walls(ring)[start..])

    prove ring_walls(rotated) == tail + head and ring_walls(ring) == head + tail
  }
}

// A spot is by some walls if it's near a spot that's on them.
proof fn near_walls_is_near_a_spot(spot: Position, walls: [Segment], distance: Int) {
  claim is_by(spot, walls, distance)
    == any other: Position { is_by(other, walls, 0) and are_within(spot, other, distance) }

  prove every other: Position {
    every this in walls {
      every at: Fraction {
        if are_within(other, along(this, at), 0) and are_within(spot, other, distance) {
          are_within(spot, along(this, at), distance)
        }
      }
    }
  } by {
    one_step_is_none(spot, other, distance, along(this, at), 0)
  }
}

proof fn same_walls_are_as_near(a: [Segment], b: [Segment], distance: Int) {
  require are_same(a, b)

  claim every spot: Position {
    is_by(spot, a, distance) == is_by(spot, b, distance)
      and is_by(spot, a, 0) == is_by(spot, b, 0)
      and is_roofed(spot, a) == is_roofed(spot, b)
  } by {
    near_walls_is_near_a_spot(spot, a, distance)
  }
}

spec fn stand_alike(
  a: [Segment],
  b: [Segment],
  c: [Segment],
  d: [Segment],
  seam: Int,
  reach: Int,
) -> Bool {
  overlap(a, b, seam) == overlap(c, d, seam)
    and have_party_wall(a, b, seam) == have_party_wall(c, d, seam)
    and every spot: Position {
      is_on_party_wall(spot, a, b, seam) == is_on_party_wall(spot, c, d, seam)
        and is_near_party_wall(spot, a, b, seam, reach)
          == is_near_party_wall(spot, c, d, seam, reach)
    }
}

proof fn same_walls_stand_alike(
  a: [Segment],
  b: [Segment],
  c: [Segment],
  d: [Segment],
  seam: Int,
  reach: Int,
) {
  require are_same(a, c), are_same(b, d)

  claim stand_alike(a, b, c, d, seam, reach)

  same_walls_are_as_near(a, c, seam)
  same_walls_are_as_near(b, d, seam)
  prove every spot: Position {
    is_on_party_wall(spot, a, b, seam) == is_on_party_wall(spot, c, d, seam)
  }
}

// Each of the four may be drawn another way.
pub proof fn redrawing_keeps_standing(
  walls: [[Segment]],
  redrawn: [[Segment]],
  seam: Int,
  tolerance: Int,
) {
  require walls.size == 4, redrawn.size == 4
  require are_same(walls[0], redrawn[0]), are_same(walls[1], redrawn[1])
  require are_same(walls[2], redrawn[2]), are_same(walls[3], redrawn[3])

  claim stand_as_drawn(walls[0], walls[1], walls[2], walls[3], seam, tolerance)
    == stand_as_drawn(redrawn[0], redrawn[1], redrawn[2], redrawn[3], seam, tolerance)

  same_walls_stand_alike(walls[0], walls[1], redrawn[0], redrawn[1], seam, tolerance + seam)
  same_walls_stand_alike(walls[2], walls[3], redrawn[2], redrawn[3], seam, tolerance + seam)
}

pub proof fn either_may_be_first(
  drawn_a: [Segment],
  drawn_b: [Segment],
  a: [Segment],
  b: [Segment],
  seam: Int,
  tolerance: Int,
) {
  claim have_party_wall(drawn_a, drawn_b, seam) == have_party_wall(drawn_b, drawn_a, seam)
  claim stand_as_drawn(drawn_a, drawn_b, a, b, seam, tolerance)
    == stand_as_drawn(drawn_b, drawn_a, b, a, seam, tolerance)

  prove every spot: Position {
    is_near_party_wall(spot, a, b, seam, tolerance + seam)
      == is_near_party_wall(spot, b, a, seam, tolerance + seam)
  }
}

pub proof fn drawn_walls_stand_as_drawn(a: [Segment], b: [Segment], seam: Int, tolerance: Int) {
  claim stand_as_drawn(a, b, a, b, seam, tolerance)
}

proof fn apart_is_enough(
  drawn_a: [Segment],
  drawn_b: [Segment],
  a: [Segment],
  b: [Segment],
  seam: Int,
  tolerance: Int,
) {
  require not have_party_wall(drawn_a, drawn_b, seam),
    not have_party_wall(a, b, seam),
    not overlap(a, b, seam)

  claim stand_as_drawn(drawn_a, drawn_b, a, b, seam, tolerance)
}

spec fn gap(low: Int, high: Int, other_low: Int, other_high: Int) -> Int {
  max(max(low - other_high, other_low - high), 0)
}

spec fn are_far_apart(a: Bounds, b: Bounds, seam: Int) -> Bool {
  not is_no_longer(
    gap(a.low.x, a.high.x, b.low.x, b.high.x),
    gap(a.low.y, a.high.y, b.low.y, b.high.y),
    seam,
  )
}

spec fn fits_in_seam(box: Bounds, seam: Int) -> Bool {
  is_no_longer(box.high.x - box.low.x, box.high.y - box.low.y, seam)
}

pub spec fn are_settled(a: Bounds, b: Bounds, seam: Int) -> Bool {
  opaque
  are_far_apart(a, b, seam) or fits_in_seam(a.union(b), seam)
}

pub proof fn settling_is_mutual(a: Bounds, b: Bounds, seam: Size) {
  claim are_settled(a, b, seam) == are_settled(b, a, seam)
  claim are_settled(a, b, seam) or b.meets(a.grown(seam))

  if not are_far_apart(a, b, seam) {
    sides_are_no_longer(
      gap(a.low.x, a.high.x, b.low.x, b.high.x),
      gap(a.low.y, a.high.y, b.low.y, b.high.y),
      seam,
    )
  }
}

pub spec fn is_building_in(walls: [Segment], box: Bounds) -> Bool {
  walls.size > 0 and are_closed(walls) and are_in(walls, box)
}

pub proof fn settled_boxes_need_no_check(
  drawn_a: [Segment],
  drawn_b: [Segment],
  a: [Segment],
  b: [Segment],
  box_a: Bounds,
  box_b: Bounds,
  seam: Int,
  tolerance: Int,
) {
  require seam >= 0, tolerance >= 0, are_settled(box_a, box_b, seam)
  require is_building_in(drawn_a, box_a), is_building_in(a, box_a)
  require is_building_in(drawn_b, box_b), is_building_in(b, box_b)

  claim stand_as_drawn(drawn_a, drawn_b, a, b, seam, tolerance)

  if are_far_apart(box_a, box_b, seam) {
    // They're apart as they were drawn, and as they come back.
    far_buildings_are_apart(drawn_a, drawn_b, box_a, box_b, seam)
    far_buildings_are_apart(a, b, box_a, box_b, seam)
    apart_is_enough(drawn_a, drawn_b, a, b, seam, tolerance)
  } else {
    box = box_a.union(box_b)
    first = along(a[0], Fraction { part: 0, whole: 1 })
    small_box_is_all_party_wall(drawn_a, drawn_b, box, seam)
    small_box_is_all_party_wall(a, b, box, seam)
    walls_stay_in_their_box(a, box, first)
    prove every spot: Position {
      if is_on_party_wall(spot, drawn_a, drawn_b, seam) {
        is_near_party_wall(spot, a, b, seam, tolerance + seam)
      }
    } by {
      spots_in_a_small_box(spot, first, box, seam, tolerance + seam)
    }
  }
}

proof fn small_box_is_all_party_wall(a: [Segment], b: [Segment], box: Bounds, seam: Int) {
  require seam >= 0, fits_in_seam(box, seam), a.size > 0, b.size > 0, are_in(a, box), are_in(b, box)

  claim not overlap(a, b, seam) and have_party_wall(a, b, seam)
  claim is_on_party_wall(along(a[0], Fraction { part: 0, whole: 1 }), a, b, seam)

  walls_in_a_small_box(a, b, box, seam)
  walls_in_a_small_box(b, a, box, seam)
  wall_has_its_points(a[0], Fraction { part: 0, whole: 1 })
}

proof fn walls_in_a_small_box(a: [Segment], b: [Segment], box: Bounds, seam: Int) {
  require seam >= 0, fits_in_seam(box, seam), b.size > 0, are_in(a, box), are_in(b, box)

  claim every spot: Position {
    if is_by(spot, a, 0) { is_by(spot, b, seam) }
  } by {
    walls_stay_in_their_box(a, box, spot)
    spots_in_a_small_box(spot, along(b[0], Fraction { part: 0, whole: 1 }), box, seam, seam)
  }
}

proof fn spots_in_a_small_box(a: Position, b: Position, box: Bounds, seam: Int, distance: Int) {
  require 0 <= seam <= distance, fits_in_seam(box, seam), is_in(a, box), is_in(b, box)

  claim are_within(a, b, distance)

  (width, height, scale) = (box.high.x - box.low.x, box.high.y - box.low.y, a.scale * b.scale)
  prove is_no_longer(width, height, distance)
  scaling_keeps_length(width, height, distance, scale)
  shorter_sides(
    a.x * b.scale - b.x * a.scale,
    a.y * b.scale - b.y * a.scale,
    scale * width,
    scale * height,
    scale * distance,
  )
}

proof fn shorter_sides(x: Int, y: Int, u: Int, v: Int, length: Int) {
  require x.abs() <= u.abs(), y.abs() <= v.abs()

  claim if is_no_longer(u, v, length) { is_no_longer(x, y, length) }
}

proof fn far_buildings_are_apart(
  a: [Segment],
  b: [Segment],
  box_a: Bounds,
  box_b: Bounds,
  seam: Int,
) {
  require are_far_apart(box_a, box_b, seam), is_building_in(a, box_a), is_building_in(b, box_b)

  claim not overlap(a, b, seam) and not have_party_wall(a, b, seam)

  far_walls_are_clear(a, b, box_a, box_b, seam)
  far_walls_are_clear(b, a, box_b, box_a, seam)
}

proof fn far_walls_are_clear(a: [Segment], b: [Segment], box_a: Bounds, box_b: Bounds, seam: Int) {
  require are_far_apart(box_a, box_b, seam), is_building_in(a, box_a), is_building_in(b, box_b)

  claim every spot: Position {
    if is_by(spot, a, 0) { not is_by(spot, b, seam) and not is_roofed(spot, b) }
  } by {
    walls_stay_in_their_box(a, box_a, spot)
    roof_stays_in_its_box(b, box_b, spot)
    near_walls_is_near_a_spot(spot, b, seam)
    prove every other: Position {
      if is_by(other, b, 0) { not are_within(spot, other, seam) }
    } by {
      spots_in_far_boxes(spot, other, box_a, box_b, seam)
    }
  }
}

proof fn spots_in_far_boxes(a: Position, b: Position, box_a: Bounds, box_b: Bounds, seam: Int) {
  require are_far_apart(box_a, box_b, seam), is_in(a, box_a), is_in(b, box_b)

  claim not are_within(a, b, seam)

  x = gap(box_a.low.x, box_a.high.x, box_b.low.x, box_b.high.x)
  y = gap(box_a.low.y, box_a.high.y, box_b.low.y, box_b.high.y)
  scale = a.scale * b.scale
  scaling_keeps_length(x, y, seam, scale)
  shorter_sides(
    scale * x,
    scale * y,
    a.x * b.scale - b.x * a.scale,
    a.y * b.scale - b.y * a.scale,
    scale * seam,
  )
}
