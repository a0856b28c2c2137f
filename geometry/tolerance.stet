// Whether one ring stays close to another, along the whole of both and not just at their corners.

import ./plane { Distance, Point }
import ./rings { wall }

// Looks for a way to walk once around both rings together, never more than `tolerance` apart. True
// is always right. False may be wrong for rings that double back within the tolerance, since not
// every walk is tried.
//
// The pairs of points on two walls that are close enough form a convex set. So the walkers can get
// from any such pair to any other, and only need testing where one of them turns a corner.
pub fn follows(original: [Point], changed: [Point], tolerance: Distance) -> Bool {
  require original.size > 0, changed.size > 0

  // Of several walls in a row that could start the walk, only the first is tried.
  var was_near = false
  for start in 0..original.size {
    is_near = wall(original, start).is_within(tolerance, changed[0])
    if is_near and not was_near and walks_around(original, start, changed, tolerance) {
      return true
    }

    was_near = is_near
  }

  false
}

// The walk starts and ends at the first corner of `changed`, beside the wall `start` of `original`.
fn walks_around(original: [Point], start: Int, changed: [Point], tolerance: Distance) -> Bool {
  // While one walker is on the wall `at`, the other can be on any wall from `first` to `last`.
  var at = start, first = 0, last = 0
  for corners_turned in 0..=original.size {
    here = wall(original, at)
    while last + 1 < changed.size and here.is_within(tolerance, changed[last + 1]) { last += 1 }
    if corners_turned == original.size { break }

    while not wall(changed, last).is_within(tolerance, here.to) {
      if last == first { return false }
      last -= 1
    }

    earliest = replace(edit first, last)
    while first > earliest and wall(changed, first - 1).is_within(tolerance, here.to) { first -= 1 }
    at = if at + 1 < original.size { at + 1 } else { 0 }
  }

  last == changed.size - 1
}
