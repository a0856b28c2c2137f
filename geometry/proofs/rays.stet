// Facts about counting the walls that are east of a point.

import ../exact {
  cross, encloses, have_common_point, is_east_of, is_near, is_on, position_of, rings_cross,
  rings_meet, wall_of,
}
import ../plane { Bounds, Point, Segment }
import ./meeting { ends_decide, in_line_and_box, meeting_is_seen }

pub spec fn count_east(ring: [Point], point: Point, end: Int) -> Int {
  require 0 <= end <= ring.size

  range_list(0, end).count(i => is_east_of(wall_of(ring, i), position_of(point)))
}

pub proof fn only_one_counts(ring: [Point], point: Point, first: Int, end: Int) {
  require 0 <= first < end <= ring.size
  require every i in first + 1..end { not is_east_of(wall_of(ring, i), position_of(point)) }
  decreases end

  claim count_east(ring, point, end)
    == count_east(ring, point, first) + Int(is_east_of(wall_of(ring, first), position_of(point)))

  if end > first + 1 { only_one_counts(ring, point, first, end - 1) }
}

// A wall that counts, or has the point on it, reaches the ray.
pub proof fn ray_meets_box(this: Segment, point: Point) {
  claim if is_east_of(this, position_of(point)) or is_near(position_of(point), this, 0) {
    point.x <= max(this.from.x, this.to.x)
      and min(this.from.y, this.to.y) <= point.y <= max(this.from.y, this.to.y)
  }

  in_line_and_box(point, this)
}

pub proof fn beyond_the_box(ring: [Point], bounds: Bounds, point: Point) {
  require every corner in ring { bounds.has(corner) }

  spec here = position_of(point)
  claim bounds.has(point) or not (is_on(ring, here) or encloses(ring, here))

  if not bounds.has(point) {
    prove every i in 0..ring.size { not is_near(here, wall_of(ring, i), 0) } by {
      in_line_and_box(point, wall_of(ring, i))
    }

    if point.x < bounds.low.x {
      changes_cancel(
        ring,
        ring.size,
        this => is_east_of(this, here),
        _ => false,
        corner => corner.y > point.y,
      )
    } else {
      prove every i in 0..ring.size { not is_east_of(wall_of(ring, i), here) }
    }
  }
}

pub proof fn boxes_apart(a: [Point], a_box: Bounds, b: [Point], b_box: Bounds) {
  require every corner in a { a_box.has(corner) }
  require every corner in b { b_box.has(corner) }
  require not a_box.meets(b_box)

  claim not rings_meet(a, b) and not rings_cross(a, b)
  claim every corner in a { not encloses(b, position_of(corner)) } by {
    beyond_the_box(b, b_box, corner)
  }

  prove every i in 0..a.size {
    every j in 0..b.size {
      not have_common_point(wall_of(a, i), wall_of(b, j))
        and not cross(wall_of(a, i), wall_of(b, j))
    }
  } by {
    meeting_is_seen(wall_of(a, i), wall_of(b, j))
    ends_decide(wall_of(a, i), wall_of(b, j), 0)
  }
}

// Say that two tests differ on just those walls that enter or leave a region. A ring leaves it as
// often as it enters, so the two counts are both odd or both even.
pub proof fn changes_cancel(
  ring: [Point],
  end: Int,
  a: fn(Segment) -> Bool,
  b: fn(Segment) -> Bool,
  is_in_region: fn(Point) -> Bool,
) {
  require 0 <= end <= ring.size
  require every i in 0..ring.size {
    (a(wall_of(ring, i)) != b(wall_of(ring, i)))
      == (is_in_region(wall_of(ring, i).from) != is_in_region(wall_of(ring, i).to))
  }

  decreases end

  claim (range_list(0, end).count(i => a(wall_of(ring, i))) % 2
      == range_list(0, end).count(i => b(wall_of(ring, i))) % 2)
    == (end == 0 or is_in_region(ring[0]) == is_in_region(wall_of(ring, end - 1).to))

  if end > 0 { changes_cancel(ring, end - 1, a, b, is_in_region) }
}
