// Why `Segment.is_within` only has to measure to one point of the segment.

import ../exact { Fraction, along, are_within, is_near, is_no_longer, position_of }
import ../plane { Point, Segment }

// The foot of the perpendicular from the point, or else the end that's nearest to that.
pub spec fn nearest(segment: Segment, point: Point) -> Fraction {
  (ux, uy) = (segment.to.x - segment.from.x, segment.to.y - segment.from.y)
  part = ux * (point.x - segment.from.x) + uy * (point.y - segment.from.y)
  whole = ux * ux + uy * uy
  if part <= 0 {
    Fraction { part: 0, whole: 1 }
  } else if part >= whole {
    Fraction { part: 1, whole: 1 }
  } else {
    Fraction { part, whole }
  }
}

// The formula that `is_within` uses, for a segment from the origin to u and a point at w.
pub spec fn formula(ux: Int, uy: Int, wx: Int, wy: Int, distance: Int) -> Bool {
  if ux * wx + uy * wy <= 0 { return is_no_longer(wx, wy, distance) }
  if ux * wx + uy * wy >= ux * ux + uy * uy { return is_no_longer(wx - ux, wy - uy, distance) }
  (ux * wy - uy * wx) * (ux * wy - uy * wx) <= (ux * ux + uy * uy) * (distance * distance)
}

pub spec fn measures_within(segment: Segment, point: Point, distance: Int) -> Bool {
  (x, y) = (segment.from.x, segment.from.y)
  formula(segment.to.x - x, segment.to.y - y, point.x - x, point.y - y, distance)
}

pub proof fn measuring_is_right(segment: Segment, point: Point, distance: Int) {
  claim measures_within(segment, point, distance) == is_near(position_of(point), segment, distance)
  claim if measures_within(segment, point, distance) {
    are_within(position_of(point), along(segment, nearest(segment, point)), distance)
  }

  (ux, uy) = (segment.to.x - segment.from.x, segment.to.y - segment.from.y)
  (wx, wy) = (point.x - segment.from.x, point.y - segment.from.y)
  if measures_within(segment, point, distance) {
    best = nearest(segment, point)
    from_start(segment, point, best, distance)
    best_is_within(ux, uy, wx, wy, best.part, best.whole, distance)
  } else {
    prove every other: Fraction {
      not are_within(position_of(point), along(segment, other), distance)
    } by {
      none_is_nearer(ux, uy, wx, wy, other.part, other.whole, distance)
    }
  }
}

proof fn from_start(segment: Segment, point: Point, at: Fraction, distance: Int) {
  claim are_within(position_of(point), along(segment, at), distance) == is_no_longer(
    at.whole * (point.x - segment.from.x) - at.part * (segment.to.x - segment.from.x),
    at.whole * (point.y - segment.from.y) - at.part * (segment.to.y - segment.from.y),
    at.whole * distance,
  )
}

proof fn best_is_within(ux: Int, uy: Int, wx: Int, wy: Int, part: Int, whole: Int, distance: Int) {
  spec foot = ux * wx + uy * wy
  spec end = ux * ux + uy * uy

  require (part, whole)
    == if foot <= 0 { (0, 1) } else if foot >= end { (1, 1) } else { (foot, end) }
  require formula(ux, uy, wx, wy, distance)

  claim is_no_longer(whole * wx - part * ux, whole * wy - part * uy, whole * distance)

  if 0 < foot < end { foot_is_within(ux, uy, wx, wy, part, whole, distance) }
}

pub proof fn foot_is_within(
  ux: Int,
  uy: Int,
  wx: Int,
  wy: Int,
  part: Int,
  whole: Int,
  distance: Int,
) {
  spec area = ux * wy - uy * wx

  require part == ux * wx + uy * wy, whole == ux * ux + uy * uy
  require area * area <= whole * (distance * distance)

  claim is_no_longer(whole * wx - part * ux, whole * wy - part * uy, whole * distance)

  prove whole * wx - part * ux == -uy * area and whole * wy - part * uy == ux * area
  mul_monotonic(area * area, whole * (distance * distance), whole)
  prove is_no_longer(-uy * area, ux * area, whole * distance)
}

proof fn none_is_nearer(ux: Int, uy: Int, wx: Int, wy: Int, part: Int, whole: Int, distance: Int) {
  require 0 <= part <= whole, whole > 0

  claim if is_no_longer(whole * wx - part * ux, whole * wy - part * uy, whole * distance) {
    formula(ux, uy, wx, wy, distance)
  }

  (x, y) = (whole * wx - part * ux, whole * wy - part * uy)
  if is_no_longer(x, y, whole * distance) {
    if ux * wx + uy * wy <= 0 {
      // The point is behind the start. Beyond the end is the same case, turned around.
      start_is_nearest(ux, uy, wx, wy, part, whole, distance)
    } else if ux * wx + uy * wy >= ux * ux + uy * uy {
      start_is_nearest(-ux, -uy, wx - ux, wy - uy, whole - part, whole, distance)
    } else {
      line_is_nearest(ux, uy, x, y, ux * wy - uy * wx, whole, distance)
    }
  }
}

proof fn start_is_nearest(
  ux: Int,
  uy: Int,
  wx: Int,
  wy: Int,
  part: Int,
  whole: Int,
  distance: Int,
) {
  require part >= 0, whole > 0, ux * wx + uy * wy <= 0
  require is_no_longer(whole * wx - part * ux, whole * wy - part * uy, whole * distance)

  claim is_no_longer(wx, wy, distance)
}

proof fn line_is_nearest(ux: Int, uy: Int, x: Int, y: Int, area: Int, whole: Int, distance: Int) {
  require whole > 0, ux * y - uy * x == whole * area, is_no_longer(x, y, whole * distance)

  claim area * area <= (ux * ux + uy * uy) * (distance * distance)

  prove (ux * y - uy * x) * (ux * y - uy * x) <= (ux * ux + uy * uy) * (x * x + y * y)

  mul_monotonic(x * x + y * y, whole * distance * whole * distance, ux * ux + uy * uy)
}

pub proof fn scaling_keeps_length(x: Int, y: Int, length: Int, scale: Int) {
  require scale > 0

  claim is_no_longer(scale * x, scale * y, scale * length) == is_no_longer(x, y, length)
}

pub proof fn huge_area_is_too_far(area: Int, length_squared: Int, distance: Int) {
  require 0 <= length_squared <= 1 << 65, 0 <= distance <= 1 << 30

  claim -(1 << 63) < area < 1 << 63 or area * area > length_squared * (distance * distance)
}
