// Finds how two buildings stand, and whether two changed ones stand as they were drawn.

part proofs/standing

import ./plane { Distance, Reach, Segment, dot }
import ./spans { Place, Span, gaps_between, is_all_near, parts, span_near, whole_wall }
import ./wall_set { WallSet }

pub type Standing = apart | joined | overlapping

// Two that overlap by up to 2 more than the seam may be taken for joined, which only asks more of
// them.
pub fn standing_of(a: WallSet, b: WallSet, seam: Distance) -> Standing {
  proved require are_closed(a.walls) and are_closed(b.walls)

  claim if result is :overlapping {
    overlap(a.walls, b.walls, seam)
  } else {
    (result is :joined) == have_party_wall(a.walls, b.walls, seam)
  }

  if not come_together(a, b, seam) {
    return if has_corner_inside(a, b, seam) or has_corner_inside(b, a, seam) {
      :overlapping
    } else {
      :apart
    }
  }

  if dividing_wall(a, b, seam) is not none { return :joined }
  if intrudes(a, b, seam) or intrudes(b, a, seam) { :overlapping } else { :joined }
}

pub fn come_together(a: WallSet, b: WallSet, distance: Reach) -> Bool {
  claim result == have_party_wall(a.walls, b.walls, distance)
  claim result == pass_each_other(a.walls, b.walls, distance)
  claim result == pass_each_other(b.walls, a.walls, distance)

  proof passing_makes_a_party_wall(a.walls, b.walls, distance)
  prove every this in a.walls {
    this.bounds().meets(b.bounds.grown(distance))
      or every other in b.walls { not come_within(this, other, distance) }
  } by {
    far_wall_passes_nothing(this, b, distance)
  }

  area = b.bounds.grown(distance)
  var next = a.next_in(0, area)
  while next < a.walls.size {
    invariant every i in 0..next {
      every other in b.walls { not come_within(a.walls[i], other, distance) }
    }

    if b.pass_within(distance, a.walls[next]) { return true }
    next = a.next_in(next + 1, area)
  }

  false
}

fn has_corner_inside(a: WallSet, b: WallSet, seam: Distance) -> Bool {
  proved require are_closed(b.walls) and not pass_each_other(a.walls, b.walls, seam)

  claim result == reaches_under(a.walls, b.walls, seam)

  proof corners_decide(a.walls, b, seam)
  var next = a.next_in(0, b.bounds)
  while next < a.walls.size {
    invariant every i in 0..next {
      not a.walls[i].bounds().meets(b.bounds)
        or not is_roofed(position_of(a.walls[i].from), b.walls)
    }

    if b.enclose(a.walls[next].from) { return true }
    next = a.next_in(next + 1, b.bounds)
  }

  false
}

pub fn are_apart(a: WallSet, b: WallSet, seam: Distance) -> Bool {
  proved require are_closed(a.walls) and are_closed(b.walls)

  claim result == not (overlap(a.walls, b.walls, seam) or have_party_wall(a.walls, b.walls, seam))

  not (come_together(a, b, seam) or has_corner_inside(a, b, seam) or has_corner_inside(b, a, seam))
}

// Looks for a point of `a` that's under the other's roof, and further than the seam from its walls.
fn intrudes(a: WallSet, b: WallSet, seam: Distance) -> Bool {
  proved require are_closed(b.walls)

  claim if result { reaches_under(a.walls, b.walls, seam) }

  var next = a.next_in(0, b.bounds)
  while next < a.walls.size {
    for gap in gaps_between(spans_near(a.walls[next], b, seam + 2)) {
      if is_deep_at(a.walls[next], (gap.from + gap.to) / 2, b, seam) { return true }
    }

    next = a.next_in(next + 1, b.bounds)
  }

  false
}

fn is_deep_at(wall: Segment, place: Place, others: WallSet, seam: Distance) -> Bool {
  spec at = Fraction { part: place, whole: parts }
  claim if result and are_closed(others.walls) {
    is_near(along(wall, at), wall, 0)
      and is_roofed(along(wall, at), others.walls)
      and not is_by(along(wall, at), others.walls, seam)
  }

  span = Span { from: place, to: place }
  point = span.rounded_on(wall)
  if not others.enclose(point.from) or others.pass_within(seam + 1, point) { return false }
  proof if are_closed(others.walls) {
    rounding_takes_one(along(wall, at), point, others.walls, seam)
    clear_path_has_one_side(others.walls, point, seam + 1, along(wall, at))
  }

  true
}

// Returns spans of the wall that are within `distance` of the others.
pub fn spans_near(wall: Segment, others: WallSet, distance: Reach) -> List<Span> {
  claim every span in result { is_span_by(span, wall, others.walls, distance) }

  area = wall.bounds().grown(distance)
  var found = List<Span>(), next = others.next_in(0, area)
  while next < others.walls.size {
    if span_near(wall, others.walls[next], distance) is some(span) {
      if span == whole_wall { return [span] }
      found.push(span)
    }

    next = others.next_in(next + 1, area)
  }

  found
}

// A wall of one building, and all the walls of the other.
data Divide { wall: Segment, facing: read WallSet }

// Looks for a wall such that, at right angles to it, neither reaches more than the seam past the
// other. Most neighbors have one, and it shows at once that they don't overlap.
fn dividing_wall(a: WallSet, b: WallSet, seam: Distance) -> Divide? {
  proved require are_closed(a.walls) and are_closed(b.walls)

  claim if result is some(divide) {
    not overlap(a.walls, b.walls, seam)
      and ((a.walls.has(divide.wall) and divide.facing.walls == b.walls)
        or (b.walls.has(divide.wall) and divide.facing.walls == a.walls))
  }

  // It looks at every corner, so a large building only comes here if `stays_out` can't help.
  if seam >= 2 and a.walls.size + b.walls.size > 64 { return none }
  if wall_facing(a, b, seam) is some(wall) { return Divide { wall, facing: b } }
  Divide { wall: try wall_facing(b, a, seam), facing: a }
}

fn wall_facing(a: WallSet, b: WallSet, seam: Distance) -> Segment? {
  proved require are_closed(a.walls) and are_closed(b.walls)

  claim if result is some(wall) { a.walls.has(wall) and not overlap(a.walls, b.walls, seam) }

  area = b.bounds.grown(seam)
  var next = a.next_in(0, area)
  while next < a.walls.size {
    if divides(a.walls[next], a, b, seam) { return a.walls[next] }
    next = a.next_in(next + 1, area)
  }

  none
}

// A tidy outline has its building on the left of each wall.
fn divides(line: Segment, left: WallSet, right: WallSet, seam: Distance) -> Bool {
  proved require are_closed(left.walls) and are_closed(right.walls)

  claim if result { not overlap(left.walls, right.walls, seam) }

  // Most walls fail by far, which one corner of each is enough to show.
  var low: i128 = 0, high = line.side(right.walls[0].from)
  if high > ((Int(line.to.x) - line.from.x).abs() + (Int(line.to.y) - line.from.y).abs()) * seam {
    return false
  }

  for this in left.walls { low = min(low, line.side(this.from)) }
  for this in right.walls { high = max(high, line.side(this.from)) }

  depth = Int.of(max(high - low, 0)) else return false
  if line.from == line.to
      or i128(depth) * depth > dot(line.from, line.to, line.to) * (seam * seam) {
    return false
  }

  proof divided_walls_keep_out(left.walls, right.walls, line, low, high, seam)
  true
}

// Whether every point of `a` is within the seam of the other's walls, or else out in the open. With
// a seam under 2, it may be false of a wall that the other touches partway along.
fn stays_out(a: WallSet, b: WallSet, seam: Distance) -> Bool {
  proved require are_closed(b.walls)

  claim if result { not reaches_under(a.walls, b.walls, seam) } by {
    near_walls_decide(a.walls, b, seam)
  }

  not a.any_in(b.bounds, this => not wall_stays_out(this, b, seam))
}

fn wall_stays_out(this: Segment, b: WallSet, seam: Distance) -> Bool {
  claim if result and are_closed(b.walls) { keeps_out(this, b.walls, seam) }

  backward = Segment { from: this.to, to: this.from }
  proof either_way_keeps_out(this, b.walls, seam)
  ends_against(this, b, seam)
    or ends_against(backward, b, seam)
    or gaps_between(spans_near(this, b, seam)).all(gap => is_in_the_open(this, gap, b))
}

// Whether a wall starts in the open, and meets the others only at its end. This rounds nothing, so
// it works with a seam of 0.
fn ends_against(this: Segment, b: WallSet, seam: Distance) -> Bool {
  claim if result and are_closed(b.walls) { keeps_out(this, b.walls, seam) }

  area = this.bounds()
  prove every other in b.walls {
    other.bounds().meets(area) or not come_within(this, other, 0)
  } by {
    near_segments_have_near_boxes(this, other, 0)
  }

  var is_met = false, next = b.next_in(0, area)
  while next < b.walls.size {
    invariant every i in 0..next { is_met_only_at_the_end(this, b.walls[i]) }
    invariant not is_met or is_by(position_of(this.to), b.walls, seam)

    other = b.walls[next]
    if other.side(this.to) != 0 and this.contact(other) is not :apart { return false }
    is_met = is_met or other.is_within(seam, this.to)
    next = b.next_in(next + 1, area)
  }

  if not is_met or b.enclose(this.from) { return false }
  proof if are_closed(b.walls) { only_the_end_may_be_roofed(this, b.walls, seam) }
  true
}

fn is_in_the_open(wall: Segment, span: Span, others: WallSet) -> Bool {
  claim every at: Fraction {
    if result and are_closed(others.walls) and span.has(at) {
      not is_roofed(along(wall, at), others.walls)
    }
  }

  line = span.rounded_on(wall)
  not others.cover(1, line)
}

// Whether `a` and `b` are joined, and their party wall is within the tolerance plus the seam of all
// of the drawn one. True is always right. False may be wrong by about 3.
pub fn stay_joined(
  drawn_a: WallSet,
  drawn_b: WallSet,
  a: WallSet,
  b: WallSet,
  seam: Distance,
  tolerance: Distance,
) -> Bool {
  proved require are_closed(a.walls) and are_closed(b.walls)
  proved require have_party_wall(drawn_a.walls, drawn_b.walls, seam)

  claim if result {
    stand_as_drawn(drawn_a.walls, drawn_b.walls, a.walls, b.walls, seam, tolerance)
  }

  // A stretch of party wall is rounded, which takes 1 from how far it reaches.
  reach = Reach.of(tolerance + seam - 1) else return false
  if dividing_wall(a, b, seam) is some(divide) {
    // Most party walls are one straight stretch.
    if longest_span(divide.wall, divide.facing, seam) is some(span) {
      stretch = span.rounded_on(divide.wall)
      if is_party_beside(drawn_a, drawn_b, seam, stretch, reach)
          and is_party_beside(drawn_b, drawn_a, seam, stretch, reach) {
        proof {
          if a.walls.has(divide.wall) and divide.facing.walls == b.walls {
            near_span_is_party_wall(span, divide.wall, stretch, a.walls, b.walls, seam)
          } else {
            near_span_is_party_wall(span, divide.wall, stretch, b.walls, a.walls, seam)
          }

          stretches_are_enough(drawn_a.walls, drawn_b.walls, a.walls, b.walls, seam, tolerance, [
            stretch,
          ])
        }

        return true
      }
    }
  } else if not (stays_out(a, b, seam) and stays_out(b, a, seam)) {
    return false
  }

  // A party wall that's in several pieces is mostly shown by the long ones on one side.
  ours = party_stretches(a, b, seam)
  long = ours.filter(it => not it.from.is_within(2 * seam + 2, it.to))
  (long.size > 1 and are_near_enough(drawn_a, drawn_b, a, b, long, seam, tolerance))
    or are_near_enough(drawn_a, drawn_b, a, b, ours + party_stretches(b, a, seam), seam, tolerance)
}

fn are_near_enough(
  drawn_a: WallSet,
  drawn_b: WallSet,
  a: WallSet,
  b: WallSet,
  take stretches: List<Segment>,
  seam: Distance,
  tolerance: Distance,
) -> Bool {
  proved require have_party_wall(drawn_a.walls, drawn_b.walls, seam)
  proved require not overlap(a.walls, b.walls, seam)
  proved require every stretch in stretches { follows_party_wall(stretch, a.walls, b.walls, seam) }

  claim if result {
    stand_as_drawn(drawn_a.walls, drawn_b.walls, a.walls, b.walls, seam, tolerance)
  }

  reach = Reach.of(tolerance + seam - 1) else return false
  if stretches.is_empty() { return false }
  party = WallSet(stretches)
  is_kept = is_party_near(drawn_a, drawn_b, seam, party, reach)
    and is_party_near(drawn_b, drawn_a, seam, party, reach)
  proof if is_kept {
    stretches_are_enough(
      drawn_a.walls, drawn_b.walls, a.walls, b.walls, seam, tolerance, party.walls,
    )
  }

  is_kept
}

fn longest_span(wall: Segment, others: WallSet, seam: Distance) -> Span? {
  claim if result is some(span) { is_span_by(span, wall, others.walls, seam) }

  is_whole = others.any_in(wall.bounds().grown(seam), this => is_all_near(wall, this, seam))
  if is_whole { whole_wall } else { spans_near(wall, others, seam).max_by(it => it.to - it.from) }
}

// Returns parts of the walls of `a` that are within the seam of the other's, with rounded ends.
fn party_stretches(a: WallSet, b: WallSet, seam: Distance) -> List<Segment> {
  claim every stretch in result {
    follows_party_wall(stretch, a.walls, b.walls, seam)
      and follows_party_wall(stretch, b.walls, a.walls, seam)
  }

  area = b.bounds.grown(seam)
  var stretches = List<Segment>(), next = a.next_in(0, area)
  while next < a.walls.size {
    this = a.walls[next]
    for span in spans_near(this, b, seam) {
      stretch = span.rounded_on(this)
      proof near_span_is_party_wall(span, this, stretch, a.walls, b.walls, seam)
      stretches.push(stretch)
    }

    next = a.next_in(next + 1, area)
  }

  stretches
}

// Whether every point of `a` is within reach of `party`, or else beyond the seam from `b`.
fn is_party_near(a: WallSet, b: WallSet, seam: Distance, party: WallSet, reach: Reach) -> Bool {
  claim every this in a.walls {
    not result or is_answered(this, b.walls, seam, party.walls, reach)
  }

  proof far_walls_are_answered(a.walls, b, seam, party.walls, reach)
  not a.any_in(b.bounds.grown(seam), this => not is_wall_near(this, b, seam, party, reach))
}

fn is_wall_near(this: Segment, b: WallSet, seam: Distance, party: WallSet, reach: Reach) -> Bool {
  claim if result { is_answered(this, b.walls, seam, party.walls, reach) }

  gaps_between(spans_near(this, party, reach)).all(gap => is_clear(this, gap, b, seam))
}

// The same for a single stretch, which needs no lists.
fn is_party_beside(a: WallSet, b: WallSet, seam: Distance, party: Segment, reach: Reach) -> Bool {
  claim every this in a.walls {
    not result or is_answered(this, b.walls, seam, [party], reach)
  }

  proof far_walls_are_answered(a.walls, b, seam, [party], reach)
  not a.any_in(b.bounds.grown(seam), this => not is_wall_beside(this, b, seam, party, reach))
}

fn is_wall_beside(this: Segment, b: WallSet, seam: Distance, party: Segment, reach: Reach) -> Bool {
  claim if result { is_answered(this, b.walls, seam, [party], reach) }

  span = span_near(this, party, reach) else return is_clear(this, whole_wall, b, seam)
  (span.from == 0 or is_clear(this, Span { from: 0, to: span.from }, b, seam))
    and (span.to == parts or is_clear(this, Span { from: span.to, to: parts }, b, seam))
}

// Whether all of a span is beyond the seam from the others.
fn is_clear(wall: Segment, span: Span, others: WallSet, seam: Distance) -> Bool {
  claim every at: Fraction {
    not (result and span.has(at) and is_by(along(wall, at), others.walls, seam))
  }

  if span == whole_wall { return not others.pass_within(seam, wall) }
  line = span.rounded_on(wall)
  if others.pass_within(seam + 1, line) { return false }
  prove every at: Fraction {
    if span.has(at) { not is_by(along(wall, at), others.walls, seam) }
  } by {
    rounding_takes_one(along(wall, at), line, others.walls, seam)
  }

  true
}
