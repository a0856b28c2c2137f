// Finds which part of a wall is near another. Its ends are seldom at whole coordinates, so floats
// make a guess, and whatever relies on a guess tests it with integers.

part proofs/spans

import ./plane { Point, Reach, Segment }

// A place on a wall is counted in this many equal parts of it.
pub const parts = 1 << 20

pub type Place = Int where 0 <= it <= parts

// The part of a wall that's between two places, and includes both.
pub data Span { from: Place, to: Place } where from <= to

pub const whole_wall = Span { from: 0, to: parts }

// Returns the point that's nearest to a place on the wall, which is less than 1 from it.
pub fn rounded_at(wall: Segment, place: Place) -> Point {
  claim is_rounded(result, wall, place)

  Point {
    x: rounded_between(wall.from.x, wall.to.x, place),
    y: rounded_between(wall.from.y, wall.to.y, place),
  }
}

fn rounded_between(from: i32, to: i32, place: Place) -> i32 {
  i32((Int(from) * (parts - place) + Int(to) * place + parts / 2).floor_div(parts))
}

pub fn Span.rounded_on(self, wall: Segment) -> Segment {
  claim @is_near(wall, result, 1) and @is_followed_by(wall, result) by {
    rounding_is_close(wall, self, result)
  }

  Segment { from: rounded_at(wall, @from), to: rounded_at(wall, @to) }
}

// Returns the parts of a wall that the spans leave out, each with its ends.
pub fn gaps_between(take spans: List<Span>) -> List<Span> {
  claim every at: Fraction {
    (old spans).any(it => it.has(at)) or result.any(it => it.has(at))
  }

  spec given = spans
  spans.sort_by(span => span.from)
  var gaps = List<Span>(), done: Place = 0
  for span in spans {
    invariant every at: Fraction {
      if done > 0 and at.part * parts <= done * at.whole {
        given.any(it => it.has(at)) or gaps.any(it => it.has(at))
      }
    }

    if done < span.from { gaps.push(Span { from: done, to: span.from }) }
    done = max(done, span.to)
  }

  if done < parts { gaps.push(Span { from: done, to: parts }) }
  gaps
}

// Returns the spans in order, with any that overlap made into one.
pub fn merged(take spans: List<Span>) -> List<Span> {
  spans.sort_by(span => span.from)
  var runs = List<Span>()
  for span in spans {
    if runs.last() is some(last) and span.from <= last.to {
      runs[runs.size - 1] = Span { from: last.from, to: max(last.to, span.to) }
    } else {
      runs.push(span)
    }
  }

  runs
}

// Whether a place on the wall is within `distance` of the other. True is always right, and so is
// false unless the distance times the other's length is over 2^43.
pub fn is_near_at(wall: Segment, place: Place, other: Segment, distance: Reach) -> Bool {
  claim if result { is_near(spot_at(wall, place), other, distance) }

  proof measuring_to_the_ends(spot_at(wall, place), other, distance)
  (ux, uy) = (Int(other.to.x) - other.from.x, Int(other.to.y) - other.from.y)
  wx = (Int(wall.from.x) - other.from.x) * parts + (Int(wall.to.x) - wall.from.x) * place
  wy = (Int(wall.from.y) - other.from.y) * parts + (Int(wall.to.y) - wall.from.y) * place
  limit = squared(distance * parts)
  ahead = i128(ux) * wx + i128(uy) * wy
  if ahead <= 0 { return squared(wx) + squared(wy) <= limit }
  length_squared = squared(ux) + squared(uy)
  if ahead >= length_squared * parts {
    return squared(wx - ux * parts) + squared(wy - uy * parts) <= limit
  }

  area = Int.of(i128(ux) * wy - i128(uy) * wx) else return false
  if length_squared.checked_mul(limit) is none or squared(area) > length_squared * limit {
    return false
  }

  proof measuring_to_the_foot(spot_at(wall, place), other, wx, wy, distance)
  true
}

inline fn squared(number: Int) -> i128 { i128(number) * number }

pub fn is_all_near(wall: Segment, other: Segment, distance: Reach) -> Bool {
  claim if result { whole_wall.is_near(wall, other, distance) } by {
    corners_are_places(wall, other, distance)
    ends_are_enough(wall, whole_wall, other, distance)
  }

  other.is_within(distance, wall.from) and other.is_within(distance, wall.to)
}

// Returns a span of the wall that's all within `distance` of the other. It's nearly always the
// longest that there is, to within a small fraction of a unit.
pub fn span_near(wall: Segment, other: Segment, distance: Reach) -> Span? {
  claim if result is some(span) { span.is_near(wall, other, distance) } by {
    if result is some(span) { ends_are_enough(wall, span, other, distance) }
  }

  proof corners_are_places(wall, other, distance)
  (has_start, has_end) = (other.is_within(distance, wall.from), other.is_within(distance, wall.to))
  if has_start and has_end { return whole_wall }

  // The points that are near a segment form a convex set, so the two ends decide.
  guess = guess_span(wall, other, distance)
  from = if has_start { some(Place(0)) } else { confirmed(guess?.from, wall, other, distance) }
  to = if has_end { some(Place(parts)) } else { confirmed(guess?.to, wall, other, distance) }
  (first, last) = (try (from else to), try (to else from))
  Span { from: min(first, last), to: max(first, last) }
}

fn confirmed(guess: Place?, wall: Segment, other: Segment, distance: Reach) -> Place? {
  place = try guess
  if is_near_at(wall, place, other, distance) { place } else { none }
}

// A guess reaches this much further than it's asked to, so that rounding doesn't lose a wall at
// just that distance. Its ends are then drawn in by `inset`, which nearly always makes up for that.
const allowance = 0.0000001
const inset = 0.03

// What's near a segment is a disk at each end and a band between them.
fn guess_span(wall: Segment, other: Segment, distance: Reach) -> Span? {
  (ahead, start, end) =
    (Arrow(wall.from, wall.to), Arrow(wall.from, other.from), Arrow(wall.from, other.to))
  radius = F64(distance) + allowance
  near = in_disk(ahead, start, radius)
    .joined(in_disk(ahead, end, radius))
    .joined(in_band(ahead, start, Arrow(other.from, other.to), radius))
  if not (near.low <= 1.0 and near.high >= 0.0) { return none }

  margin = min(inset / max(ahead.x.abs(), ahead.y.abs()), (near.high - near.low) / 2.0)
  from = place_at(near.low + margin)
  Span { from, to: max(place_at(near.high - margin), from) }
}

fn place_at(fraction: F64) -> Place { (fraction * F64(parts) + 0.5).to_int_clamped(0, parts) }

data Arrow { x: F64, y: F64 }

fn Arrow.new(from: Point, to: Point) -> Arrow {
  Arrow { x: F64(Int(to.x) - from.x), y: F64(Int(to.y) - from.y) }
}

fn Arrow.dot(self, other: Arrow) -> F64 { @x * other.x + @y * other.y }
fn Arrow.cross(self, other: Arrow) -> F64 { @x * other.y - @y * other.x }

// A part of a wall's whole line, which is 0 at the wall's start and 1 at its end.
data Interval { low: F64, high: F64 }

const nowhere = Interval { low: F64.infinity(), high: -F64.infinity() }
const everywhere = Interval { low: -F64.infinity(), high: F64.infinity() }

fn Interval.joined(self, other: Interval) -> Interval {
  Interval { low: min(@low, other.low), high: max(@high, other.high) }
}

fn in_disk(ahead: Arrow, center: Arrow, radius: F64) -> Interval {
  (length_squared, aside) = (ahead.dot(ahead), ahead.cross(center))
  spare = radius * radius * length_squared - aside * aside
  if spare <= 0.0 { return nowhere }
  (middle, half) = (ahead.dot(center), spare.sqrt())
  Interval { low: (middle - half) / length_squared, high: (middle + half) / length_squared }
}

fn in_band(ahead: Arrow, start: Arrow, band: Arrow, radius: F64) -> Interval {
  length_squared = band.dot(band)
  if length_squared == 0.0 { return nowhere }
  half = radius * length_squared.sqrt()
  across = where_between(-band.cross(start), band.cross(ahead), -half, half)
  lengthwise = where_between(-band.dot(start), band.dot(ahead), 0.0, length_squared)
  (low, high) = (max(across.low, lengthwise.low), min(across.high, lengthwise.high))
  if low <= high { Interval { low, high } } else { nowhere }
}

// Returns where a value that changes steadily along the wall is from `low` to `high`.
fn where_between(at_start: F64, change: F64, low: F64, high: F64) -> Interval {
  if change == 0.0 {
    return if low <= at_start <= high { everywhere } else { nowhere }
  }

  (first, second) = ((low - at_start) / change, (high - at_start) / change)
  Interval { low: min(first, second), high: max(first, second) }
}
