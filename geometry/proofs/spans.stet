// Why a span is near a wall if its ends are, and why rounding its ends moves no point by more
// than 1.

part of spans

import ../exact { Fraction, Position, along, are_within, is_near, is_no_longer, position_of }
import ./nearest { foot_is_within, scaling_keeps_length }
import ./pairs { close_points_are_a_pair, pair_at, triangle_inequality }
import ./walking { between_close_pairs, lead }

pub spec fn Span.has(self, at: Fraction) -> Bool {
  @from * at.whole <= at.part * parts <= @to * at.whole
}

// Whether every point of the span is within `distance` of the other.
pub spec fn Span.is_near(self, wall: Segment, other: Segment, distance: Int) -> Bool {
  opaque
  every at: Fraction { not @has(at) or is_near(along(wall, at), other, distance) }
}

// Whether every point of the line is within 1 of the span.
pub spec fn Span.is_followed_by(self, wall: Segment, line: Segment) -> Bool {
  opaque
  every on_line: Fraction {
    any at: Fraction {
      @has(at) and are_within(along(line, on_line), along(wall, at), 1)
    }
  }
}

spec fn fraction_at(place: Place) -> Fraction { Fraction { part: place, whole: parts } }
spec fn spot_at(wall: Segment, place: Place) -> Position { along(wall, fraction_at(place)) }

proof fn ends_are_enough(wall: Segment, span: Span, other: Segment, distance: Int) {
  require distance >= 0
  require is_near(spot_at(wall, span.from), other, distance),
    is_near(spot_at(wall, span.to), other, distance)

  claim span.is_near(wall, other, distance)

  prove every at: Fraction {
    not span.has(at) or is_near(along(wall, at), other, distance)
  } by {
    prove every s: Fraction {
      every t: Fraction {
        if span.has(at)
            and are_within(spot_at(wall, span.from), along(other, s), distance)
            and are_within(spot_at(wall, span.to), along(other, t), distance) {
          is_near(along(wall, at), other, distance)
        }
      }
    } by {
      between_near_ends(wall, span, other, distance, s, t, at)
    }
  }
}

proof fn between_near_ends(
  wall: Segment,
  span: Span,
  other: Segment,
  distance: Int,
  s: Fraction,
  t: Fraction,
  at: Fraction,
) {
  require distance >= 0, span.has(at)
  require are_within(spot_at(wall, span.from), along(other, s), distance)
  require are_within(spot_at(wall, span.to), along(other, t), distance)

  claim is_near(along(wall, at), other, distance)

  (first, last) = (pair_at(fraction_at(span.from), s), pair_at(fraction_at(span.to), t))
  close_points_are_a_pair(wall, other, fraction_at(span.from), s, distance)
  close_points_are_a_pair(wall, other, fraction_at(span.to), t, distance)
  prove lead(last, at) == t.whole * (at.part * parts - span.to * at.whole)
  between_close_pairs(wall, other, distance, first, last, at)
}

proof fn corners_are_places(wall: Segment, other: Segment, distance: Int) {
  claim if is_near(position_of(wall.from), other, distance) {
    is_near(spot_at(wall, 0), other, distance)
  }

  claim if is_near(position_of(wall.to), other, distance) {
    is_near(spot_at(wall, parts), other, distance)
  }
}

// The tests that `is_near_at` makes, for a spot that's at w from the other's start, times `parts`.
proof fn measuring_to_the_ends(spot: Position, other: Segment, distance: Int) {
  require spot.scale == parts

  spec (ux, uy) = (other.to.x - other.from.x, other.to.y - other.from.y)
  spec (wx, wy) = (spot.x - other.from.x * parts, spot.y - other.from.y * parts)
  spec limit = distance * parts
  claim if is_no_longer(wx, wy, limit) { is_near(spot, other, distance) }
  claim if is_no_longer(wx - ux * parts, wy - uy * parts, limit) { is_near(spot, other, distance) }

  prove are_within(spot, along(other, Fraction { part: 0, whole: 1 }), distance)
    == is_no_longer(wx, wy, limit)
  prove are_within(spot, along(other, Fraction { part: 1, whole: 1 }), distance)
    == is_no_longer(wx - ux * parts, wy - uy * parts, limit)
}

proof fn measuring_to_the_foot(spot: Position, other: Segment, wx: Int, wy: Int, distance: Int) {
  spec (ux, uy) = (other.to.x - other.from.x, other.to.y - other.from.y)
  spec (ahead, end, area) = (ux * wx + uy * wy, ux * ux + uy * uy, ux * wy - uy * wx)
  spec limit = distance * parts

  require spot.scale == parts,
    wx == spot.x - other.from.x * parts,
    wy == spot.y - other.from.y * parts
  require 0 < ahead < end * parts, area * area <= end * (limit * limit)

  claim is_near(spot, other, distance)

  foot_is_within(ux, uy, wx, wy, ahead, end, limit)
  scaling_keeps_length(end * wx - ahead * ux, end * wy - ahead * uy, end * limit, parts)
  foot_is_the_point(spot, other, ahead, end, distance)
}

proof fn foot_is_the_point(spot: Position, other: Segment, part: Int, end: Int, distance: Int) {
  spec x = end * (spot.x - other.from.x * parts) - part * (other.to.x - other.from.x)
  spec y = end * (spot.y - other.from.y * parts) - part * (other.to.y - other.from.y)

  require spot.scale == parts, 0 < part < end * parts
  require is_no_longer(parts * x, parts * y, parts * (end * (distance * parts)))

  claim is_near(spot, other, distance)

  foot = along(other, Fraction { part, whole: end * parts })
  prove are_within(spot, foot, distance)
}

// Whether a point is within half a unit of a place, along each axis.
spec fn is_rounded(point: Point, wall: Segment, place: Place) -> Bool {
  spot = spot_at(wall, place)
  -parts <= 2 * (point.x * parts - spot.x) <= parts
    and -parts <= 2 * (point.y * parts - spot.y) <= parts
}

proof fn rounding_is_close(wall: Segment, span: Span, line: Segment) {
  require is_rounded(line.from, wall, span.from), is_rounded(line.to, wall, span.to)

  claim span.is_near(wall, line, 1) and span.is_followed_by(wall, line)

  (start, end) = (spot_at(wall, span.from), spot_at(wall, span.to))
  (x, y) = (line.from.x * parts - start.x, line.from.y * parts - start.y)
  (u, v) = (line.to.x * parts - end.x, line.to.y * parts - end.y)
  halves_are_short(x, y)
  halves_are_short(u, v)
  prove are_within(start, along(line, Fraction { part: 0, whole: 1 }), 1)
  prove are_within(end, along(line, Fraction { part: 1, whole: 1 }), 1)
  ends_are_enough(wall, span, line, 1)
  prove every on_line: Fraction {
    any at: Fraction {
      span.has(at) and are_within(along(line, on_line), along(wall, at), 1)
    }
  } by {
    one_point_follows(wall, span, line, on_line)
  }
}

proof fn one_point_follows(wall: Segment, span: Span, line: Segment, on_line: Fraction) {
  spec (start, end) = (spot_at(wall, span.from), spot_at(wall, span.to))
  spec (x, y) = (line.from.x * parts - start.x, line.from.y * parts - start.y)
  spec (u, v) = (line.to.x * parts - end.x, line.to.y * parts - end.y)

  require is_no_longer(x, y, parts), is_no_longer(u, v, parts)

  claim any at: Fraction {
    span.has(at) and are_within(along(line, on_line), along(wall, at), 1)
  }

  (rest, part, whole) = (on_line.whole - on_line.part, on_line.part, on_line.whole)
  at = Fraction { part: rest * span.from + part * span.to, whole: whole * parts }
  triangle_inequality(rest, x, y, parts, part, u, v, parts)
  scaling_keeps_length(rest * x + part * u, rest * y + part * v, whole * parts, whole)
  (ours, theirs) = (along(line, on_line), along(wall, at))
  prove ours.x * theirs.scale - theirs.x * ours.scale == whole * (rest * x + part * u)
  prove ours.y * theirs.scale - theirs.y * ours.scale == whole * (rest * y + part * v)
}

proof fn halves_are_short(x: Int, y: Int) {
  require -parts <= 2 * x <= parts, -parts <= 2 * y <= parts

  claim is_no_longer(x, y, parts) and is_no_longer(-x, -y, parts)
}
