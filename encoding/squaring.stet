// Finds an outline's main direction, and proposes a ring that has only right angles.

import math { pi }
import ../format/frame { Angle, Cell, Spot, angle_count, snapped }
import ../format/shape { Ring, from_lowest }
import ../geometry/plane { Point, Segment }
import ../geometry/rings { wall }

// Returns none if no direction stands out, as with a round tower.
//
// Multiplying each wall's angle by four makes walls at right angles point the same way, so they can
// be averaged. Each counts by the square of its length, since a long wall's angle is more exact.
pub fn main_direction(ring: [Point]) -> Angle? { mean_direction(ring.size, i => wall(ring, i)) }

pub fn direction_of(walls: [Segment]) -> Angle? { mean_direction(walls.size, i => walls[i]) }

fn mean_direction(count: Size, wall_at: fn(Size) -> Segment) -> Angle? {
  var x = 0.0, y = 0.0, total = 0.0
  for i in 0..count {
    this = wall_at(i)
    (dx, dy) = (F64(Int(this.to.x) - this.from.x), F64(Int(this.to.y) - this.from.y))
    (doubled_x, doubled_y, weight) = (dx * dx - dy * dy, 2.0 * dx * dy, dx * dx + dy * dy)
    x += (doubled_x * doubled_x - doubled_y * doubled_y) / weight
    y += 2.0 * doubled_x * doubled_y / weight
    total += weight
  }

  if not (x * x + y * y > (0.2 * total).powi(2)) { return none }
  snapped(y.atan2(x) / (2.0 * pi) * F64(angle_count)).floor_mod(angle_count)
}

// A wall lies along an axis if it's within about 11 degrees of it.
const steepest_slope = 0.2

// This much of a ring's length has to lie along the axes. Otherwise a small round tower could be
// squared within the tolerance, and nobody would recognize it.
const least_aligned = 0.75

// Walls in a row that will become one. Across their direction they lie from `low` to `high`, and
// along it they go a distance of `travel`, which is negative if that's backward.
data Run { is_along_u: Bool, low: F64, high: F64, travel: F64 }

fn Run.joined(self, next: Run) -> Run {
  Run {
    ..self,
    low: min(@low, next.low),
    high: max(@high, next.high),
    travel: @travel + next.travel,
  }
}

// The middle of a run is the line that's least far from all of its corners.
fn Run.line(self) -> Int { snapped((@low + @high) / 2.0) }

// Returns none if the ring is too far from square. Both limits are in cells.
pub fn squared(ring: [Spot], tolerance: F64, largest_jog: F64) -> Ring? {
  var runs = try runs_of(ring)
  if runs.any(run => run.high - run.low > 2.0 * tolerance) { return none }

  // A pass can't see a jog where the list ends, so the second one starts halfway around.
  for _ in 0..2 {
    if runs.size <= 4 { break }
    half = runs.size / 2
    runs = without_jogs(runs[half..] + runs[..half], largest_jog)
  }

  if runs.size < 4 { return none }
  var before = runs[runs.size - 1].line()
  corners = runs.map(run => {
    line = run.line()
    crossed = replace(edit before, line)
    if run.is_along_u { Cell { u: crossed, v: line } } else { Cell { u: line, v: crossed } }
  })

  from_lowest(corners)
}

// Puts each wall that leans by at most `most` cells along an axis, and leaves the others slanting.
// Of two in a row that run the same way, it's only the longer.
pub fn with_straight_walls(ring: [Spot], most: F64) -> List<Spot> {
  moves = List.filled_by(ring.size, i => {
    to = ring[(i + 1) % ring.size]
    ((to.u - ring[i].u).abs(), (to.v - ring[i].v).abs())
  })

  var straight = copy ring
  for i, (du, dv) in moves {
    next = (i + 1) % ring.size
    around = [moves[(i + ring.size - 1) % ring.size], moves[next]]
    if is_along(du, dv, most) and not around.any(((u, v)) => u > du and is_along(u, v, most)) {
      middle = (ring[i].v + ring[next].v) / 2.0
      (straight[i].v, straight[next].v) = (middle, middle)
    } else if is_along(dv, du, most)
        and not around.any(((u, v)) => v > dv and is_along(v, u, most)) {
      middle = (ring[i].u + ring[next].u) / 2.0
      (straight[i].u, straight[next].u) = (middle, middle)
    }
  }

  straight
}

fn is_along(along: F64, across: F64, most: F64) -> Bool {
  across <= min(most, steepest_slope * along)
}

// Returns how far the worst of a ring's walls leans, in cells, or none if it's far from square.
pub fn lean_of(ring: [Spot]) -> F64? {
  var lean = 0.0
  for run in try runs_of(ring) { lean = max(lean, run.high - run.low) }
  lean
}

// Whether a wall that's along neither axis goes more than `size` cells along both.
pub fn has_cut_corner(ring: [Spot], size: F64) -> Bool {
  any i in 0..ring.size {
    to = ring[(i + 1) % ring.size]
    (du, dv) = ((to.u - ring[i].u).abs(), (to.v - ring[i].v).abs())
    min(du, dv) > max(size, steepest_slope * max(du, dv))
  }
}

// Returns runs that lie along u and v in turn, all the way around.
fn runs_of(ring: [Spot]) -> List<Run>? {
  var runs = List<Run>(), length = 0.0, aligned = 0.0
  for i, from in ring {
    to = ring[if i + 1 < ring.size { i + 1 } else { 0 }]
    (du, dv) = (to.u - from.u, to.v - from.v)
    (along, across) = (max(du.abs(), dv.abs()), min(du.abs(), dv.abs()))
    length += along
    if across <= steepest_slope * along { aligned += along }

    run = if du.abs() >= dv.abs() {
      Run { is_along_u: true, low: min(from.v, to.v), high: max(from.v, to.v), travel: du }
    } else {
      Run { is_along_u: false, low: min(from.u, to.u), high: max(from.u, to.u), travel: dv }
    }

    if runs.size > 0 and runs[runs.size - 1].is_along_u == run.is_along_u {
      runs[runs.size - 1] = runs[runs.size - 1].joined(run)
    } else {
      runs.push(run)
    }
  }

  if aligned < least_aligned * length { return none }
  if runs.size % 2 == 1 and runs.pop() is some(last) and runs.size > 0 {
    runs[0] = last.joined(runs[0])
  }

  runs
}

// A jog is a short step between two runs that go the same way. If they go opposite ways, it's the
// end of a narrow wing or slot, which has to stay.
fn without_jogs(runs: [Run], largest_jog: F64) -> List<Run> {
  var kept = List<Run>()
  for run in runs {
    if kept.size >= 2 {
      earlier = kept[kept.size - 2]
      both = earlier.joined(run)
      if earlier.travel * run.travel > 0.0 and both.high - both.low <= largest_jog {
        kept.truncate(kept.size - 2)
        kept.push(both)
        continue
      }
    }

    kept.push(run)
  }

  kept
}
