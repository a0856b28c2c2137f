// Whether one ring stays close to another, along the whole of both and not just at their corners.

import ./exact { are_close, is_near, position_of, wall_of }
import ./plane { Distance, Point }
import ./proofs/walking { can_walk, route, whole_walk_is_enough, wrapped }
import ./rings { wall }

// Looks for a way to walk once around both rings together, never more than `tolerance` apart. True
// is always right. False may be wrong for rings that double back within the tolerance, since not
// every walk is tried.
//
// The pairs of points on two walls that are close enough form a convex set. So the walkers can get
// from any such pair to any other, and only need testing where one of them turns a corner.
pub fn follows(original: [Point], changed: [Point], tolerance: Distance) -> Bool {
  require original.size > 0, changed.size > 0

  claim if result { are_close(original, changed, tolerance) }

  // Of several walls in a row that could start the walk, only two are tried. The first may be only
  // just in reach, and lead out again, so the other is the middle one.
  var first = 0
  for end in 0..=original.size {
    invariant every i in first..end {
      is_near(position_of(changed[0]), wall_of(original, i), tolerance)
    }

    if end < original.size and wall(original, end).is_within(tolerance, changed[0]) { continue }
    middle = (first + end) / 2
    if first < end and walks_around(original, first, changed, tolerance) { return true }
    if first < middle and walks_around(original, middle, changed, tolerance) { return true }
    first = end + 1
  }

  false
}

// The walk starts and ends at the first corner of `changed`, beside the wall `start` of `original`.
fn walks_around(original: [Point], start: Int, changed: [Point], tolerance: Distance) -> Bool {
  proved require 0 <= start < original.size and changed.size > 0
  proved require is_near(position_of(changed[0]), wall_of(original, start), tolerance)

  claim if result { are_close(original, changed, tolerance) } by {
    whole_walk_is_enough(original, start, changed, tolerance)
  }

  spec (ours, theirs) = (route(original, start, original.size + 1), route(changed, 0, changed.size))

  // While one walker is on the wall `at`, the other can be on any wall from `first` to `last`.
  var at = start, first = 0, last = 0
  for corners_turned in 0..=original.size {
    invariant at == wrapped(start + corners_turned, original.size)
      and 0 <= first <= last < changed.size
    invariant every j in first..=last { can_walk(ours, theirs, tolerance, corners_turned, j) }

    here = wall(original, at)
    while last + 1 < changed.size and here.is_within(tolerance, changed[last + 1]) {
      invariant every j in first..=last { can_walk(ours, theirs, tolerance, corners_turned, j) }

      last += 1
    }

    if corners_turned == original.size { break }

    while not wall(changed, last).is_within(tolerance, here.to) {
      if last == first { return false }
      last -= 1
    }

    earliest = replace(edit first, last)
    while first > earliest and wall(changed, first - 1).is_within(tolerance, here.to) {
      invariant earliest <= first <= last
      invariant every j in first..=last { is_near(position_of(here.to), theirs[j], tolerance) }

      first -= 1
    }

    at = if at + 1 < original.size { at + 1 } else { 0 }
  }

  last == changed.size - 1
}
