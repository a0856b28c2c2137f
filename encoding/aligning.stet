// Moves walls that are on grid lines to other ones, to meet one neighbor or keep clear of another.
// These are only proposals.

import ../format/frame { Cell, Frame, Spot, snapped }
import ../format/shape { Ring, Shape, Yard, from_lowest }
import ../geometry/building { Building }
import ../geometry/plane { Distance, Point, Segment }
import ../geometry/rings { wall }
import ../geometry/spans { Span }
import ./pinches { Pinch }
import ./ties { Ties }

// A straight part of a party wall, where it has to go. A short one `is_needed` if the two only meet
// at points.
pub data Target { from: Spot, to: Spot, is_needed: Bool }

pub fn targets_for(model: Building, ties: Ties, frame: Frame) -> List<Target> {
  ties.partners.flat_map(partner => {
    alone = Ties { ..ties, partners: [partner], apart: [] }
    var ends = List<Point>()
    add_ends(edit ends, model.outline, alone)
    for yard in model.courtyards { add_ends(edit ends, yard.outline, alone) }
    pairs = frame.project(ends).chunks(2).map(pair => (pair[0], pair[1]))
    is_needed = pairs.all(((from, to)) => max((to.u - from.u).abs(), (to.v - from.v).abs()) <= 1.0)
    pairs.map(((from, to)) => Target { from, to, is_needed })
  })
}

fn add_ends(edit ends: List<Point>, ring: [Point], ties: Ties) {
  for i in 0..ring.size {
    this = wall(ring, i)
    for span in ties.spans_on(this) {
      // At its very end, a long one may be nearer to the partner's wall around the corner.
      whole = span.rounded_on(this)
      is_long = not whole.from.is_within(2 * (ties.reach() + ties.tolerance), whole.to)
      inset = if is_long { (span.to - span.from) / 4 } else { 0 }
      part = Span { from: span.from + inset, to: span.to - inset }.rounded_on(this)
      if ties.target_of(part.from) is some(from) and ties.target_of(part.to) is some(to) {
        ends.extend([from, to])
      }
    }
  }
}

// A wall that runs beside `line` has to stay from `low` to `high` across it.
pub type Limit { line: Line, low: F64, high: F64 }

// Each of the two houses keeps to its own side of the gap, so it doesn't matter which is first.
pub fn Limit.new(pinch: Pinch, frame: Frame, seam: Distance) -> Limit {
  [ours, theirs, center] =
    frame.project([pinch.ours, pinch.theirs, pinch.center]) else panic("there's a spot for each")
  is_along_u = (theirs.v - ours.v).abs() > (theirs.u - ours.u).abs()
  axis = Line { is_along_u, across: 0.0, low: 0.0, high: 0.0 }
  ((start, across), (end, _), (_, beyond)) =
    (axis.measure(ours), axis.measure(center), axis.measure(theirs))
  line = Line { is_along_u, across, low: min(start, end), high: max(start, end) }
  (middle, margin) = ((across + beyond) / 2.0, (F64(seam) / 2.0 + 1.5) / F64(frame.step))
  if across < beyond {
    Limit { line, low: -F64.infinity(), high: middle - margin }
  } else {
    Limit { line, low: middle + margin, high: F64.infinity() }
  }
}

// Matching every corner lines the fronts up too, which helps if the seam is too small for rounding.
pub type Match = walls | walls_and_corners

// `slack` is how many cells a wall may be from its target. A wall that has none moves in by a cell
// if it's `in_the_way`.
pub data Aligner { frame: Frame, targets: [Target], limits: [Limit], slack: F64, matches: Match }

pub fn Aligner.aligned(self, shape: Shape, in_the_way: fn(Segment) -> Bool) -> Shape {
  courtyards = shape.courtyards.map(yard => Yard { ..yard, ring: @ring(yard.ring, -1, in_the_way) })
  Shape(@ring(shape.outline, 1, in_the_way), courtyards)
}

// `leftward` is 1 if the roof is to the left of each wall, and -1 if it's to the right.
fn Aligner.ring(self, ring: Ring, leftward: Int, in_the_way: fn(Segment) -> Bool) -> Ring {
  var moved = copy ring
  for i, from in ring {
    next = (i + 1) % ring.size
    (to, is_along_u) = (ring[next], from.v == ring[next].v)
    if not is_along_u and from.u != to.u { continue }
    inward = leftward * if is_along_u { (to.u - from.u).sign() } else { (from.v - to.v).sign() }
    this = Line(from, to, is_along_u)
    wanted = @target_line(this) else {
      own = if is_along_u { from.v } else { from.u }
      if @middle_of(from, to) is some(middle) and in_the_way(middle) { own + inward } else { own }
    }

    line = @within_limits(wanted, this)
    for corner in [i, next] {
      if is_along_u { moved[corner].v = line } else { moved[corner].u = line }
    }
  }

  from_lowest(moved)
}

// A wall that runs from `low` to `high` along one axis, and lies at `across` on the other.
data Line { is_along_u: Bool, across: F64, low: F64, high: F64 }

fn Line.new(from: Cell, to: Cell, is_along_u: Bool) -> Line {
  (across, start, end) = if is_along_u { (from.v, from.u, to.u) } else { (from.u, from.v, to.v) }
  Line { is_along_u, across: F64(across), low: F64(min(start, end)), high: F64(max(start, end)) }
}

// Returns how far along the line's axis a spot is, and how far across it.
fn Line.measure(self, spot: Spot) -> (F64, F64) {
  if @is_along_u { (spot.u, spot.v) } else { (spot.v, spot.u) }
}

// Returns the grid line of the target that runs beside a wall for longest.
fn Aligner.target_line(self, line: Line) -> Int? {
  var best: Int? = none, longest = -@slack
  for target in @targets {
    ((start, first), (end, last)) = (line.measure(target.from), line.measure(target.to))
    if max((first - line.across).abs(), (last - line.across).abs()) > @slack { continue }
    shared = min(max(start, end), line.high) - max(min(start, end), line.low)
    if shared <= 1.0 and @matches is :walls and not target.is_needed { continue }
    if shared > longest { (best, longest) = (snapped((first + last) / 2.0), shared) }
  }

  best
}

// Returns the grid line that's nearest to the wanted one, of those that the wall may be on.
fn Aligner.within_limits(self, wanted: Int, wall: Line) -> Int {
  var line = F64(wanted)
  for limit in @limits {
    is_beside = limit.line.is_along_u == wall.is_along_u
      and (limit.line.across - wall.across).abs() <= @slack
      and min(limit.line.high, wall.high) - max(limit.line.low, wall.low) > 2.0
    if is_beside { line = line.clamp(limit.low.ceil(), limit.high.floor()) }
  }

  snapped(line)
}

// Leaves out a wall's ends, which are in the way whenever the wall around the corner is.
fn Aligner.middle_of(self, from: Cell, to: Cell) -> Segment? {
  (u, v) = (((to.u - from.u) / 3).clamp(-2, 2), ((to.v - from.v) / 3).clamp(-2, 2))
  Segment {
    from: try @frame.to_map(from.u + u, from.v + v),
    to: try @frame.to_map(to.u - u, to.v - v),
  }
}
