// Why two rings are close everywhere if two walkers can go around them together, and be close each
// time that one turns a corner.

import ../exact { Fraction, along, is_near, position_of, stays_within, wall_of }
import ../plane { Point, Segment }
import ./nearest { measuring_is_right, nearest }
import ./pairs {
  Pair, close_points_are_a_pair, mixed, mixing_keeps_close, pair_at, pair_is_near,
  swapping_keeps_close,
}

// The walls of a ring in the order that they're walked. The first may come again at the end.
pub spec fn route(ring: [Point], start: Int, count: Int) -> [Segment] {
  require 0 <= start < ring.size, 0 <= count <= ring.size + 1

  claim result.size == count
  claim every i in 0..count { result[i] == wall_of(ring, wrapped(start + i, ring.size)) }

  range_list(0, count).map(i => wall_of(ring, wrapped(start + i, ring.size)))
}

pub spec fn wrapped(index: Int, size: Int) -> Int {
  if index < size { index } else { index - size }
}

// Whether the walkers can get from their first walls to the walls `i` and `j`.
pub spec fn can_walk(a: [Segment], b: [Segment], distance: Int, i: Int, j: Int) -> Bool {
  decreases max(i + j, 0)

  if not (0 <= i < a.size and 0 <= j < b.size) { return false }
  (i == 0 and j == 0)
    or (j > 0
      and is_near(position_of(b[j].from), a[i], distance)
      and can_walk(a, b, distance, i, j - 1))
    or (i > 0
      and is_near(position_of(a[i].from), b[j], distance)
      and can_walk(a, b, distance, i - 1, j))
}

pub proof fn whole_walk_is_enough(original: [Point], start: Int, changed: [Point], distance: Int) {
  require distance >= 0, 0 <= start < original.size, changed.size > 0
  require is_near(position_of(changed[0]), wall_of(original, start), distance)

  spec (n, m) = (original.size, changed.size)
  spec (a, b) = (route(original, start, n + 1), route(changed, 0, m))
  claim if can_walk(a, b, distance, n, m - 1) {
    stays_within(original, changed, distance) and stays_within(changed, original, distance)
  }

  if can_walk(a, b, distance, n, m - 1) {
    prove is_chain(a) and is_chain(b)
    foot = nearest(a[0], changed[0])
    (first, last) = (pair_at(end_at(0), foot), pair_at(end_at(1), foot))
    corner_is_a_pair(b[0], 0, a[0], distance)
    corner_is_a_pair(b[m - 1], 1, a[n], distance)
    walkers_can_swap(a, b, distance, n, m - 1)

    prove every j in 0..m {
      every at: Fraction {
        any i in 0..n {
          is_near(along(wall_of(changed, j), at), wall_of(original, i), distance)
        }
      }
    } by {
      ends_are_extreme(foot, at)
      walk_passes(b, a, distance, m - 1, n, first, last, j, at)
    }

    // The walk passes part of the wall `start` as it begins, and the rest as it ends.
    prove every i in 0..n {
      every at: Fraction {
        any j in 0..m {
          is_near(along(wall_of(original, i), at), wall_of(changed, j), distance)
        }
      }
    } by {
      is_ahead = i > start or (i == start and lead(first.swapped(), at) >= 0)
      k = if is_ahead { i - start } else { i - start + n }
      walk_passes(a, b, distance, n, m - 1, first.swapped(), last.swapped(), k, at)
    }
  }
}

spec fn is_chain(walls: [Segment]) -> Bool {
  every i in 1..walls.size { walls[i - 1].to == walls[i].from }
}

spec fn end_at(part: Int) -> Fraction { Fraction { part: part.clamp(0, 1), whole: 1 } }

// This is positive if the fraction is further along the first segment than the pair's point is.
pub spec fn lead(pair: Pair, at: Fraction) -> Int { at.part * pair.whole() - pair.a_to * at.whole }

proof fn ends_are_extreme(other: Fraction, at: Fraction) {
  claim lead(pair_at(end_at(0), other), at) >= 0 and lead(pair_at(end_at(1), other), at) <= 0
}

proof fn corner_is_a_pair(this: Segment, end: Int, other: Segment, distance: Int) {
  spec corner = if end == 0 { this.from } else { this.to }

  require 0 <= end <= 1, is_near(position_of(corner), other, distance)

  spec pair = pair_at(end_at(end), nearest(other, corner))
  claim pair.joins(this, other, distance) and pair.swapped().joins(other, this, distance)

  measuring_is_right(other, corner, distance)
  close_points_are_a_pair(this, other, end_at(end), nearest(other, corner), distance)
  swapping_keeps_close(this, other, pair, distance)
}

proof fn walkers_can_swap(a: [Segment], b: [Segment], distance: Int, i: Int, j: Int) {
  require i >= 0, j >= 0
  decreases i + j

  claim can_walk(a, b, distance, i, j) == can_walk(b, a, distance, j, i)

  if i > 0 { walkers_can_swap(a, b, distance, i - 1, j) }
  if j > 0 { walkers_can_swap(a, b, distance, i, j - 1) }
}

// Each point that the first walker passes, between the pairs `first` and `last`, is near the
// second's route. The point is on the wall `k`.
proof fn walk_passes(
  a: [Segment],
  b: [Segment],
  distance: Int,
  i: Int,
  j: Int,
  first: Pair,
  last: Pair,
  k: Int,
  at: Fraction,
) {
  require distance >= 0, is_chain(a), is_chain(b), 0 <= k <= i < a.size, 0 <= j < b.size
  require can_walk(a, b, distance, i, j)
  require first.joins(a[0], b[0], distance), last.joins(a[i], b[j], distance)
  require k > 0 or lead(first, at) >= 0, k < i or lead(last, at) <= 0
  decreases i + j

  claim any wall in b { is_near(along(a[k], at), wall, distance) }

  if i == 0 and j == 0 {
    between_close_pairs(a[0], b[0], distance, first, last, at)
  } else if j > 0
      and is_near(position_of(b[j].from), a[i], distance)
      and can_walk(a, b, distance, i, j - 1) {
    foot = nearest(a[i], b[j].from)
    (before, after) = (pair_at(end_at(1), foot).swapped(), pair_at(end_at(0), foot).swapped())
    corner_is_a_pair(b[j - 1], 1, a[i], distance)
    corner_is_a_pair(b[j], 0, a[i], distance)
    if k == i and lead(after, at) >= 0 {
      between_close_pairs(a[i], b[j], distance, after, last, at)
    } else {
      walk_passes(a, b, distance, i, j - 1, first, before, k, at)
    }
  } else {
    foot = nearest(b[j], a[i].from)
    corner_is_a_pair(a[i - 1], 1, b[j], distance)
    corner_is_a_pair(a[i], 0, b[j], distance)
    ends_are_extreme(foot, at)
    if k == i {
      between_close_pairs(a[i], b[j], distance, pair_at(end_at(0), foot), last, at)
    } else {
      walk_passes(a, b, distance, i - 1, j, first, pair_at(end_at(1), foot), k, at)
    }
  }
}

pub proof fn between_close_pairs(
  a: Segment,
  b: Segment,
  distance: Int,
  first: Pair,
  last: Pair,
  at: Fraction,
) {
  require distance >= 0, first.joins(a, b, distance), last.joins(a, b, distance)
  require lead(first, at) >= 0, lead(last, at) <= 0

  claim is_near(along(a, at), b, distance)

  (k, l) = (-lead(last, at), lead(first, at))
  if l == 0 {
    // It's the first pair's own point.
    pair_is_near(a, b, first, at, distance)
  } else {
    mix = mixed(k, first, l, last)
    mixing_keeps_close(a, b, k, first, l, last, distance)
    pair_is_near(a, b, mix, at, distance)
  }
}
