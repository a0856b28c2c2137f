// Why a box can be judged by the center of a disk around it, and why tidying moves no door.

part of doors

import ../exact {
  is_on, encloses, Fraction, along, come_within, is_no_longer, reaches_ring, wall_of,
}
import ./pairs { order_is_ignored, triangle_inequality }
import ./rays { beyond_the_box }
import ./nearest { scaling_keeps_length }
import ./redrawing { redrawing_keeps_near }
import ./sides { same_place }

proof fn dot_reaches_what_is_near(drawn: Building, end: Point, distance: Int) {
  require distance >= 0

  spec (dot, spot) = (Segment { from: end, to: end }, position_of(end))
  claim reaches_ring(dot, drawn.outline, distance) == is_near_ring(spot, drawn.outline, distance)
  claim every yard in drawn.courtyards {
    reaches_ring(dot, yard.outline, distance) == is_near_ring(spot, yard.outline, distance)
  } by {
    dot_reaches_ring(yard.outline, end, distance)
  }

  dot_reaches_ring(drawn.outline, end, distance)
}

proof fn dot_reaches_ring(ring: [Point], end: Point, distance: Int) {
  require distance >= 0

  spec (dot, spot) = (Segment { from: end, to: end }, position_of(end))
  claim reaches_ring(dot, ring, distance) == is_near_ring(spot, ring, distance)

  prove every i in 0..ring.size {
    come_within(wall_of(ring, i), dot, distance) == is_near(spot, wall_of(ring, i), distance)
  } by {
    dot_is_its_point(wall_of(ring, i), end, distance)
  }
}

proof fn dot_is_its_point(this: Segment, end: Point, distance: Int) {
  require distance >= 0

  spec (dot, spot) = (Segment { from: end, to: end }, position_of(end))
  claim come_within(this, dot, distance) == is_near(spot, this, distance)

  order_is_ignored(this, dot, distance)
  prove along(dot, Fraction { part: 0, whole: 1 }) == spot
  prove every s: Fraction {
    every t: Fraction {
      if are_within(along(dot, s), along(this, t), distance) {
        are_within(spot, along(this, t), distance)
      }
    }
  } by {
    same_place(along(dot, s), spot, along(this, t), distance)
  }
}

proof fn stands_in_its_box(ground: Footprint, spot: Position) {
  claim is_in(spot, ground.outer.bounds) or not stands_on(ground.building, spot)

  beyond_the_box(ground.outer.ring, ground.outer.bounds, spot)
}

proof fn disk_decides(
  approach: Approach,
  area: Bounds,
  center: Point,
  x: Int,
  y: Int,
  radius: Int,
  building: Building,
) {
  require center.x - x <= area.low.x, area.high.x <= center.x + x
  require center.y - y <= area.low.y, area.high.y <= center.y + y
  require 2 * radius >= 2 * max(x, y) + min(x, y)

  spec here = position_of(center)
  spec is_by_door = radius <= approach.reach
    and approach.doors.any(
      door => is_no_longer(center.x - door.x, center.y - door.y, approach.reach - radius)
    )
  claim approach.is_open_in(area, building)
    or (is_near(here, approach.line, approach.half_width + radius)
      and not is_by_door
      and covers_line(building, Segment { from: center, to: center }, radius))

  prove every spot: Position {
    if is_in(spot, area) and approach.is_blocked_at(spot, building) {
      is_near(here, approach.line, approach.half_width + radius)
        and not is_by_door
        and covers_line(building, Segment { from: center, to: center }, radius)
    }
  } by {
    box_is_in_disk(
      spot.x - center.x * spot.scale,
      spot.y - center.y * spot.scale,
      x,
      y,
      radius,
      spot.scale,
    )
    prove are_within(spot, here, radius) and are_within(here, spot, radius)
    prove are_within(
      spot,
      along(Segment { from: center, to: center }, Fraction { part: 0, whole: 1 }),
      radius,
    )

    // The center is at most the radius further from the path than the spot is, and the spot is at
    // most that much further from a door than the center is.
    prove every at: Fraction {
      if are_within(spot, along(approach.line, at), approach.half_width) {
        are_within(here, along(approach.line, at), approach.half_width + radius)
      }
    } by {
      distances_add_up(here, spot, radius, along(approach.line, at), approach.half_width)
    }

    prove every door in approach.doors {
      if radius <= approach.reach
          and is_no_longer(center.x - door.x, center.y - door.y, approach.reach - radius) {
        are_within(spot, position_of(door), approach.reach)
      }
    } by {
      distances_add_up(spot, here, radius, position_of(door), approach.reach - radius)
    }
  }
}

proof fn box_is_in_disk(u: Int, v: Int, x: Int, y: Int, radius: Int, scale: Int) {
  require scale > 0, -x * scale <= u <= x * scale, -y * scale <= v <= y * scale
  require 2 * radius >= 2 * max(x, y) + min(x, y)

  claim is_no_longer(u, v, radius * scale) and is_no_longer(-u, -v, radius * scale)

  prove is_no_longer(x, y, radius)

  prove u * u <= (scale * x) * (scale * x) and v * v <= (scale * y) * (scale * y)
}

pub proof fn distances_add_up(a: Position, b: Position, first: Int, c: Position, second: Int) {
  require first >= 0, second >= 0, are_within(a, b, first), are_within(b, c, second)

  claim are_within(a, c, first + second)

  (x, y, r) =
    (a.x * b.scale - b.x * a.scale, a.y * b.scale - b.y * a.scale, first * a.scale * b.scale)
  (u, v, s) =
    (b.x * c.scale - c.x * b.scale, b.y * c.scale - c.y * b.scale, second * b.scale * c.scale)
  triangle_inequality(c.scale, x, y, r, a.scale, u, v, s)
  scaling_keeps_length(
    a.x * c.scale - c.x * a.scale,
    a.y * c.scale - c.y * a.scale,
    (first + second) * a.scale * c.scale,
    b.scale,
  )
}

pub proof fn tidying_keeps_a_door(
  drawn: Building,
  tidy: Building,
  end: Point,
  half_width: Int,
  tolerance: Int,
) {
  require is_tidied(drawn, tidy)

  claim is_door_of(drawn, end, half_width, tolerance)
    == is_door_of(tidy, end, half_width, tolerance)

  // The walls are just as near to the path's end, and the building stands on the same spots.
  here = position_of(end)
  redrawing_keeps_near(drawn.outline, tidy.outline, here, tolerance)
  prove every i, yard in drawn.courtyards {
    is_near_ring(here, yard.outline, tolerance)
      == is_near_ring(here, tidy.courtyards[i].outline, tolerance)
  } by {
    redrawing_keeps_near(yard.outline, tidy.courtyards[i].outline, here, tolerance)
  }

  prove every spot: Position { stands_on(drawn, spot) == stands_on(tidy, spot) } by {
    prove every i, yard in drawn.courtyards {
      is_on(yard.outline, spot) == is_on(tidy.courtyards[i].outline, spot)
        and encloses(yard.outline, spot) == encloses(tidy.courtyards[i].outline, spot)
    }
  }
}
