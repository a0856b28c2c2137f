// Finds how two buildings stand, and whether two changed ones stand as they were drawn.

import ./plane { Distance, Reach, Segment }
import ./spans { Span, all_gaps, parts, rounded_at, span_near, whole_wall }
import ./wall_set { WallSet }

pub type Standing = apart | joined | overlapping

// Two that overlap by up to 2 more than the seam may be taken for joined, which only asks
// more of them.
pub fn standing_of(a: WallSet, b: WallSet, seam: Distance) -> Standing {
  if not come_together(a, b, seam) {
    return if has_corner_inside(a, b) or has_corner_inside(b, a) { :overlapping } else { :apart }
  }

  if dividing_wall(a, b, seam) is not none { return :joined }
  if intrudes(a, b, seam) or intrudes(b, a, seam) { :overlapping } else { :joined }
}

pub fn come_together(a: WallSet, b: WallSet, distance: Reach) -> Bool {
  a.any_in(b.bounds.grown(distance), this => b.pass_within(distance, this))
}

fn has_corner_inside(a: WallSet, b: WallSet) -> Bool {
  a.any_in(b.bounds, this => b.enclose(this.from))
}

pub fn are_apart(a: WallSet, b: WallSet, seam: Distance) -> Bool {
  not (come_together(a, b, seam) or has_corner_inside(a, b) or has_corner_inside(b, a))
}

// Looks for a point of `a` that's under the other's roof, and further than the seam from its walls.
fn intrudes(a: WallSet, b: WallSet, seam: Distance) -> Bool {
  a.any_in(b.bounds, this => not all_gaps(spans_near(this, b, seam + 2), gap => {
    middle = rounded_at(this, (gap.from + gap.to) / 2)
    not b.enclose(middle) or b.pass_within(seam + 1, Segment { from: middle, to: middle })
  }))
}

// Returns spans of the wall that are within `distance` of the others.
pub fn spans_near(wall: Segment, others: WallSet, distance: Reach) -> List<Span> {
  area = wall.bounds().grown(distance)
  var found = List<Span>(), next = others.next_in(0, area)
  while next < others.walls.size {
    if span_near(wall, others.walls[next], distance) is some(span) {
      if span == whole_wall { return [span] }
      found.push(span)
    }

    next = others.next_in(next + 1, area)
  }

  found
}

// Returns a wall that neither reaches more than the seam past the other at right angles to. Most
// neighbors have one, and it shows at once that they don't overlap. The other's walls come with it.
fn dividing_wall(a: WallSet, b: WallSet, seam: Distance) -> Divide? {
  // It looks at every corner, so a large building only comes here if `stays_out` can't help.
  if seam >= 2 and a.walls.size + b.walls.size > 64 { return none }
  if wall_facing(a, b, seam) is some(wall) { return Divide { wall, facing: b } }
  Divide { wall: try wall_facing(b, a, seam), facing: a }
}

data Divide { wall: Segment, facing: read WallSet }

fn wall_facing(a: WallSet, b: WallSet, seam: Distance) -> Segment? {
  area = b.bounds.grown(seam)
  var next = a.next_in(0, area)
  while next < a.walls.size {
    if divides(a.walls[next], a, b, seam) { return a.walls[next] }
    next = a.next_in(next + 1, area)
  }

  none
}

// A tidy outline has its building on the left of each wall.
fn divides(line: Segment, left: WallSet, right: WallSet, seam: Distance) -> Bool {
  var rightmost: i128 = 0, leftmost = line.side(right.walls[0].from)
  for this in left.walls { rightmost = min(rightmost, line.side(this.from)) }
  for this in right.walls { leftmost = max(leftmost, line.side(this.from)) }
  depth = Int.of(max(leftmost - rightmost, 0)) else return false
  i128(depth) * depth <= plane.dot(line.from, line.to, line.to) * (seam * seam)
}

// Whether every point of `a` is within the seam of the other's walls, or else out in the open. With
// a seam under 2, this is false of nearly any two that touch.
fn stays_out(a: WallSet, b: WallSet, seam: Distance) -> Bool {
  not a.any_in(b.bounds, this => {
    not all_gaps(spans_near(this, b, seam), gap => not b.cover(1, gap.rounded_on(this)))
  })
}

// Whether `a` and `b` are joined, and their party wall is within the tolerance plus the seam of all
// of the drawn one. True is always right. False may be wrong by about 3.
pub fn stay_joined(
  drawn_a: WallSet,
  drawn_b: WallSet,
  a: WallSet,
  b: WallSet,
  seam: Distance,
  tolerance: Distance,
) -> Bool {
  // A stretch of party wall is rounded, which takes 1 from how far it reaches.
  reach = Reach.of(tolerance + seam - 1) else return false
  if dividing_wall(a, b, seam) is some(divide) {
    // Most party walls are one straight stretch.
    if longest_span(divide.wall, divide.facing, seam) is some(span)
        and is_party_beside(drawn_a, drawn_b, seam, span.rounded_on(divide.wall), reach)
        and is_party_beside(drawn_b, drawn_a, seam, span.rounded_on(divide.wall), reach) {
      return true
    }
  } else if not (stays_out(a, b, seam) and stays_out(b, a, seam)) {
    return false
  }

  stretches = party_stretches(a, b, seam) + party_stretches(b, a, seam)
  if stretches.is_empty() { return false }
  party = WallSet(stretches)
  is_party_near(drawn_a, drawn_b, seam, party, reach)
    and is_party_near(drawn_b, drawn_a, seam, party, reach)
}

fn longest_span(wall: Segment, others: WallSet, seam: Distance) -> Span? {
  is_whole = others.any_in(wall.bounds().grown(seam), this => {
    this.is_within(seam, wall.from) and this.is_within(seam, wall.to)
  })

  if is_whole { whole_wall } else { spans_near(wall, others, seam).max_by(it => it.to - it.from) }
}

// Returns parts of the walls of `a` that are within the seam of the other's, with rounded ends.
fn party_stretches(a: WallSet, b: WallSet, seam: Distance) -> List<Segment> {
  area = b.bounds.grown(seam)
  var stretches = List<Segment>(), next = a.next_in(0, area)
  while next < a.walls.size {
    this = a.walls[next]
    for span in spans_near(this, b, seam) { stretches.push(span.rounded_on(this)) }
    next = a.next_in(next + 1, area)
  }

  stretches
}

// Whether every point of `a` is within reach of `party`, or else beyond the seam from `b`.
fn is_party_near(a: WallSet, b: WallSet, seam: Distance, party: WallSet, reach: Reach) -> Bool {
  not a.any_in(b.bounds.grown(seam), this => {
    not all_gaps(spans_near(this, party, reach), gap => is_clear(this, gap, b, seam))
  })
}

// The same for a single stretch, which needs no lists.
fn is_party_beside(a: WallSet, b: WallSet, seam: Distance, party: Segment, reach: Reach) -> Bool {
  not a.any_in(b.bounds.grown(seam), this => {
    span = span_near(this, party, reach) else return not is_clear(this, whole_wall, b, seam)
    (span.from > 0 and not is_clear(this, Span { from: 0, to: span.from }, b, seam))
      or (span.to < parts and not is_clear(this, Span { from: span.to, to: parts }, b, seam))
  })
}

// Whether all of a span is beyond the seam from the others.
fn is_clear(wall: Segment, span: Span, others: WallSet, seam: Distance) -> Bool {
  if span == whole_wall { return not others.pass_within(seam, wall) }
  not others.pass_within(seam + 1, span.rounded_on(wall))
}
