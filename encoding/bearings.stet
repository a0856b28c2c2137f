// Works out which way a building runs, and how far it would move if it took another's angle.

import math { pi }
import ../format/frame { Angle, Frame, angle_count }
import ../format/tile { turn_between }
import ../geometry/plane { Bounds, Distance, Point, Segment }
import ../geometry/rings { wall }
import ./smoothing { without_stairs }
import ./squaring { direction_of, lean_of, main_direction }
import ./survey { Survey }

// A leaning outline may still be squared, but that takes much of the tolerance.
pub type Squareness = square | leaning | crooked

// One that `shares_a_grid` is in a terrace that's worth squaring.
pub data Bearing { angle: Angle, squareness: Squareness, shares_a_grid: Bool = false }

pub fn bearing_of(survey: Survey, index: Size) -> Bearing? {
  building = survey.plots[index].tidy
  smooth = without_stairs(building, survey.tolerance)
  outline = if smooth is some(it) { it.outline[..] } else { building.outline[..] }
  own = main_direction(outline)
  if own is some(angle) and lean_of(Frame(:coarse, angle, 1).project(outline)) is some(lean) {
    if lean <= F64(survey.tolerance) / 2.0 { return Bearing { angle, squareness: :square } }
    if lean <= F64(survey.tolerance) * 2.0 { return Bearing { angle, squareness: :leaning } }
  }

  Bearing {
    angle: direction_of(walls_to_line_up(outline, survey, index)) else try own,
    squareness: :crooked,
  }
}

// Returns the walls of a crooked house that most need to lie along its grid. A neighbor can only
// end partway along a wall that does, while two corners that are shared can go anywhere.
fn walls_to_line_up(outline: [Point], survey: Survey, index: Size) -> List<Segment> {
  // With no party walls, it's those that face a narrow gap.
  is_joined = survey.neighbors[index].any(it => it.is_joined)
  reach = survey.seam + if is_joined { 1 } else { survey.tolerance / 2 }
  var shared = List<Segment>(), partial = List<Segment>()
  for i in 0..outline.size {
    this = wall(outline, i)
    neighbor = survey.neighbors[index].first_where(it => {
      it.is_close and survey.plots[it.index].walls.reach(reach, this.bounds().center())
    }) else continue

    theirs = survey.plots[neighbor.index].walls
    is_shared = [this.from, this.to].all(end => theirs.have_corner_within(survey.seam, end))
    if is_shared { shared.push(this) } else { partial.push(this) }
  }

  if partial.is_empty() { shared } else { partial }
}

// Returns about how far a turn moves the ends of the building that's in a box.
pub fn sway(box: Bounds, turn: F64) -> F64 {
  turn.abs() * (pi / 2.0 / F64(angle_count)) * F64(box.longer_side()) / 2.0
}

// Returns the street's angle if turning the building in a box to it moves its ends by under half
// the tolerance, and otherwise the building's own.
pub fn angle_beside(street: Angle, box: Bounds, own: Angle, tolerance: Distance) -> Angle {
  moved = sway(box, F64(turn_between(street, own)))
  if moved < F64(tolerance) / 2.0 { street } else { own }
}
