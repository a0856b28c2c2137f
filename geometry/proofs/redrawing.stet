// Why a ring is the same one if it drops a repeated corner, runs the other way, or starts
// elsewhere.

import ../exact {
  encloses, has_same_ground, is_east_of, is_near_ring, is_on, Fraction, Position, along, are_close,
  are_within, have_common_point, is_near, is_rotation, is_simple_ring, stays_within, swept,
  twice_signed_area, wall_of,
}
import ../plane { Point, Segment }
import ./pairs { order_is_ignored }
import ./rays { count_east }
import ./sides { same_place }
import ./walking { wrapped }

spec fn turned_around(this: Segment) -> Segment { Segment { from: this.to, to: this.from } }

spec fn is_part_of(this: Segment, other: Segment) -> Bool {
  this == other
    or this == turned_around(other)
    or (this.from == this.to and this.from == other.from)
}

spec fn has_wall(ring: [Point], this: Segment) -> Bool {
  any j in 0..ring.size { is_part_of(this, wall_of(ring, j)) }
}

spec fn has_walls_of(ring: [Point], other: [Point]) -> Bool {
  every i in 0..other.size { has_wall(ring, wall_of(other, i)) }
}

proof fn same_walls_are_close(a: [Point], b: [Point]) {
  require has_walls_of(a, b), has_walls_of(b, a)

  claim are_close(a, b, 0)

  same_walls_stay_within(a, b)
}

proof fn same_walls_stay_within(a: [Point], b: [Point]) {
  require has_walls_of(b, a)

  claim stays_within(a, b, 0)

  prove every i in 0..a.size {
    every at: Fraction {
      any j in 0..b.size { is_near(along(wall_of(a, i), at), wall_of(b, j), 0) }
    }
  } by {
    prove every j in 0..b.size {
      if is_part_of(wall_of(a, i), wall_of(b, j)) {
        is_near(along(wall_of(a, i), at), wall_of(b, j), 0)
      }
    } by {
      part_is_on_the_whole(wall_of(a, i), wall_of(b, j), at)
    }
  }
}

proof fn part_is_on_the_whole(this: Segment, other: Segment, at: Fraction) {
  require is_part_of(this, other)

  claim is_near(along(this, at), other, 0)

  part = if this == other {
    at.part
  } else if this == turned_around(other) {
    at.whole - at.part
  } else {
    0
  }

  there = Fraction { part, whole: at.whole }
  prove along(this, at) == along(other, there)
}

// What's close to a ring is close to any other drawing of it.
pub proof fn redrawing_keeps_close(
  drawn: [Point],
  redrawn: [Point],
  other: [Point],
  distance: Int,
) {
  require are_close(drawn, redrawn, 0), are_close(redrawn, other, distance)

  claim are_close(drawn, other, distance)

  prove stays_within(drawn, other, distance) by {
    prove every i in 0..drawn.size {
      every at: Fraction { is_near_ring(along(wall_of(drawn, i), at), other, distance) }
    } by {
      two_steps(along(wall_of(drawn, i), at), redrawn, 0, other, distance)
    }
  }

  prove stays_within(other, drawn, distance) by {
    prove every i in 0..other.size {
      every at: Fraction { is_near_ring(along(wall_of(other, i), at), drawn, distance) }
    } by {
      two_steps(along(wall_of(other, i), at), redrawn, distance, drawn, 0)
    }
  }
}

pub proof fn redrawing_keeps_near(drawn: [Point], redrawn: [Point], spot: Position, distance: Int) {
  require are_close(drawn, redrawn, 0)

  claim is_near_ring(spot, drawn, distance) == is_near_ring(spot, redrawn, distance)

  if is_near_ring(spot, drawn, distance) { two_steps(spot, drawn, distance, redrawn, 0) }
}

proof fn two_steps(spot: Position, middle: [Point], first: Int, ring: [Point], second: Int) {
  require first == 0 or second == 0,
    is_near_ring(spot, middle, first),
    stays_within(middle, ring, second)

  claim is_near_ring(spot, ring, first + second)

  prove every i in 0..middle.size {
    every s: Fraction {
      if are_within(spot, along(wall_of(middle, i), s), first) {
        is_near_ring(spot, ring, first + second)
      }
    }
  } by {
    between = along(wall_of(middle, i), s)
    prove every j in 0..ring.size {
      every t: Fraction {
        if are_within(between, along(wall_of(ring, j), t), second) {
          are_within(spot, along(wall_of(ring, j), t), first + second)
        }
      }
    } by {
      one_step_is_none(spot, between, first, along(wall_of(ring, j), t), second)
    }
  }
}

pub proof fn one_step_is_none(a: Position, b: Position, first: Int, c: Position, second: Int) {
  require first == 0 or second == 0, are_within(a, b, first), are_within(b, c, second)

  claim are_within(a, c, first + second)

  if first == 0 { same_place(b, a, c, second) } else { same_place(b, c, a, first) }
}

// Whether two rings have the same points, and the same area if neither is turned around.
pub spec fn is_redrawn(ring: [Point], redrawn: [Point], sign: Int) -> Bool {
  are_close(ring, redrawn, 0)
    and has_same_ground(ring, redrawn)
    and twice_signed_area(redrawn) == sign * twice_signed_area(ring)
}

spec fn has_same_counts(a: [Point], b: [Point]) -> Bool {
  every spot: Position { count_east(a, spot, a.size) == count_east(b, spot, b.size) }
}

proof fn same_counts_are_same_ground(a: [Point], b: [Point]) {
  require are_close(a, b, 0), has_same_counts(a, b)

  claim has_same_ground(a, b)

  prove every spot: Position {
    is_on(a, spot) == is_on(b, spot) and encloses(a, spot) == encloses(b, spot)
  } by {
    redrawing_keeps_near(a, b, spot, 0)
  }
}

pub proof fn repeats_can_go(ring: [Point]) {
  claim is_redrawn(ring, ring.deduped(), 1)

  if ring.size > 0 {
    steps_are_kept(ring)
    steps_are_walls(ring, ring.deduped())
    prove every spot: Position {
      count_east(ring, spot, ring.size) == count_east(ring.deduped(), spot, ring.deduped().size)
    } by {
      repeats_are_not_east(ring, spot)
      steps_are_counted(ring, spot, ring.size - 1)
      steps_are_counted(ring.deduped(), spot, ring.deduped().size - 1)
    }
  }

  same_walls_are_close(ring, ring.deduped())
  same_counts_are_same_ground(ring, ring.deduped())
}

spec fn steps_east(points: [Point], spot: Position) -> Int {
  if points.size < 2 { return 0 }
  last = Segment { from: points[points.size - 2], to: points[points.size - 1] }
  steps_east(points[..points.size - 1], spot) + Int(is_east_of(last, spot))
}

proof fn steps_are_counted(ring: [Point], spot: Position, end: Int) {
  require 0 <= end < ring.size
  decreases end

  claim count_east(ring, spot, end) == steps_east(ring[..end + 1], spot)

  if end > 0 { steps_are_counted(ring, spot, end - 1) }
}

proof fn repeats_are_not_east(points: [Point], spot: Position) {
  require points.size > 0
  decreases points.size

  claim steps_east(points.deduped(), spot) == steps_east(points, spot)

  if points.size > 1 { repeats_are_not_east(points[..points.size - 1], spot) }
}

// These leave out the wall that closes a ring.
spec fn has_step(points: [Point], from: Point, to: Point) -> Bool {
  (any j in 1..points.size { points[j - 1] == from and points[j] == to })
    or (from == to and points.has(from))
}

spec fn has_steps_of(points: [Point], other: [Point]) -> Bool {
  points.size > 0
    and other.size > 0
    and points[0] == other[0]
    and points[points.size - 1] == other[other.size - 1]
    and every i in 1..other.size { has_step(points, other[i - 1], other[i]) }
}

proof fn steps_are_kept(points: [Point]) {
  require points.size > 0
  decreases points.size

  spec fewer = points.deduped()
  claim has_steps_of(points, fewer) and has_steps_of(fewer, points)
  claim swept(fewer) == swept(points)

  if points.size > 1 { steps_are_kept(points[..points.size - 1]) }
}

proof fn steps_are_walls(ring: [Point], other: [Point]) {
  require has_steps_of(ring, other)

  claim has_walls_of(ring, other)
}

pub proof fn closing_corner_can_go(ring: [Point]) {
  require ring.size > 1, ring[0] == ring[ring.size - 1]

  spec fewer = ring[..ring.size - 1]
  claim is_redrawn(ring, fewer, 1)

  same_walls_are_close(ring, fewer)
  prove every spot: Position {
    count_east(ring, spot, ring.size) == count_east(fewer, spot, fewer.size)
  } by {
    prove count_east(ring, spot, fewer.size) == count_east(fewer, spot, fewer.size)
  }

  same_counts_are_same_ground(ring, fewer)
}

pub proof fn turning_around(ring: [Point], turned: [Point]) {
  require ring.size > 0, turned == ring[..1] + ring[1..].reversed()

  claim is_redrawn(ring, turned, -1)

  same_walls_are_close(ring, turned)
  sweeping_back(ring, turned, ring.size - 1)
  prove every spot: Position {
    count_east(ring, spot, ring.size) == count_east(turned, spot, turned.size)
  } by {
    counting_back(ring, turned, spot, ring.size)
  }

  same_counts_are_same_ground(ring, turned)
}

proof fn counting_back(ring: [Point], turned: [Point], spot: Position, count: Int) {
  require ring.size > 0, 0 <= count <= ring.size, turned == ring[..1] + ring[1..].reversed()
  decreases count

  claim count_east(turned, spot, count)
    == count_east(ring, spot, ring.size) - count_east(ring, spot, ring.size - count)

  if count > 0 {
    counting_back(ring, turned, spot, count - 1)
    prove wall_of(turned, count - 1) == turned_around(wall_of(ring, ring.size - count))
    east_either_way(wall_of(ring, ring.size - count), spot)
  }
}

proof fn east_either_way(this: Segment, spot: Position) {
  claim is_east_of(turned_around(this), spot) == is_east_of(this, spot)
}

proof fn sweeping_back(ring: [Point], turned: [Point], count: Int) {
  require 0 <= count < ring.size, turned == ring[..1] + ring[1..].reversed()
  decreases count

  claim swept(turned[..count + 1])
    == if count == 0 {
      0
    } else {
      swept(ring[..ring.size - count + 1]) - twice_signed_area(ring)
    }

  if count > 0 { sweeping_back(ring, turned, count - 1) }
}

pub proof fn starting_elsewhere(ring: [Point], rotated: [Point]) {
  require is_rotation(rotated, ring)

  claim are_close(ring, rotated, 0) and (is_simple_ring(rotated) or not is_simple_ring(ring))

  prove every start in 0..ring.size {
    if rotated == ring[start..] + ring[..start] {
      are_close(ring, rotated, 0) and (is_simple_ring(rotated) or not is_simple_ring(ring))
    }
  } by {
    starting_at(ring, rotated, start)
  }
}

proof fn starting_at(ring: [Point], rotated: [Point], start: Int) {
  require 0 <= start < ring.size, rotated == ring[start..] + ring[..start]

  claim are_close(ring, rotated, 0) and (is_simple_ring(rotated) or not is_simple_ring(ring))

  n = ring.size
  prove every i in 0..n { wall_of(rotated, i) == wall_of(ring, wrapped(start + i, n)) }

  same_walls_are_close(ring, rotated)
  if is_simple_ring(ring) {
    prove every i in 0..n {
      every j in i + 2..n {
        (i == 0 and j == n - 1) or not have_common_point(wall_of(rotated, i), wall_of(rotated, j))
      }
    } by {
      (a, b) = (wrapped(start + i, n), wrapped(start + j, n))
      order_is_ignored(wall_of(ring, a), wall_of(ring, b), 0)
    }
  }
}
