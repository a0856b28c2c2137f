// Chooses how each building is stored when a seam is set.
//
// Buildings that are close to another get their forms first, with no regard to tiles. Frames share
// the map's origin, so houses that are fitted at one angle meet on the same grid lines. Each tile
// then looks for copies among those forms, and fits its other buildings as it would with no seam.

import math { pi }
import ../format/frame { Angle, Frame, Grid, angle_count, snapped }
import ../format/tile { turn_between }
import ../geometry/plane { Bounds, Point, Segment, dot }
import ../geometry/rings { wall }
import ./copying { Recent }
import ./fitting { approximate_alone }
import ./joining
import ./neighborhood { Neighborhood }
import ./rules { Rules }
import ./smoothing { without_stairs }
import ./squaring { direction_of, has_cut_corner, lean_of, main_direction }
import ./survey { Plot, Survey }

pub fn fit_close_buildings(survey: Survey, rules: Rules) -> Neighborhood {
  claim identical(result.survey, survey) and identical(result.rules, rules)

  var neighborhood = Neighborhood(survey, rules)
  var bearings = List.filled_by(survey.plots.size, index => {
    if survey.is_crowded(index) { bearing_of(survey, index) } else { none }
  })

  // The members of a terrace all take its angle.
  var is_taken = List.filled(survey.plots.size, false), in_terraces = List<Size>()
  for first in 0..survey.plots.size {
    terrace = terrace_from(first, survey, bearings, edit is_taken) else continue
    for index in terrace.members {
      if edit bearings[index] is some(bearing) { bearing.angle = terrace.angle }
    }

    if terrace.is_worth_squaring { in_terraces.extend(terrace.members) }
  }

  // An arcade's neighbors have to know from the start that its walls can't move.
  for index, plot in survey.plots {
    is_arcade = survey.is_crowded(index)
      and rules.footpaths.are_blocked_by(plot.tidy, plot.tidy, rules.tolerance)
      and approximate_alone(plot.tidy, rules) is none
    if is_arcade { _ = neighborhood.hold(index) }
  }

  // A house has to meet those that come before it, so the squarest go first. One that fails here
  // parts two terraces, which are then free to have different angles.
  var recent = Recent {}
  for plan in [Plan.square, :leaning] {
    for index in in_terraces {
      if bearings[index] is some(bearing) and bearing.plan == plan {
        _ = joining.put_on_grid(
          edit neighborhood,
          index,
          :square,
          :coarse,
          bearing.angle,
          edit recent,
        )
      }
    }
  }

  var are_squarable = List.filled_by(survey.plots.size, index => {
    neighborhood.forms[index] is :undecided
      and bearings[index]?.plan is some(:square | :leaning)
      and approximate_alone(survey.plots[index].tidy, rules)?.method == :squared
  })

  // To square a cut corner now, a house would have to leave the grid that joins it to its row.
  // Left free on that grid, it still has the right angles that were drawn.
  for index in in_terraces {
    if are_squarable[index] and is_cut_in_a_row(survey, index, bearings) {
      are_squarable[index] = false
    }
  }

  fit_the_rest(edit neighborhood, bearings, index => are_squarable[index])
  for index in in_terraces {
    angle = bearings[index]?.angle else continue
    _ = [Grid.coarse, :fine].any(grid => {
      joining.put_on_grid(edit neighborhood, index, :lined_up, grid, angle, edit recent)
    })
  }

  fit_the_rest(edit neighborhood, bearings, _ => true)
  neighborhood
}

// A leaning outline may still be squared, but that takes much of the tolerance.
type Plan = square | leaning | crooked

data Bearing { angle: Angle, plan: Plan }

fn bearing_of(survey: Survey, index: Size) -> Bearing? {
  building = survey.plots[index].tidy
  smooth = without_stairs(building, survey.tolerance)
  outline = if smooth is some(it) { it.outline[..] } else { building.outline[..] }
  own = main_direction(outline)
  if own is some(angle) and lean_of(Frame(:coarse, angle, 1).project(outline)) is some(lean) {
    if lean <= F64(survey.tolerance) / 2.0 { return Bearing { angle, plan: :square } }
    if lean <= F64(survey.tolerance) * 2.0 { return Bearing { angle, plan: :leaning } }
  }

  Bearing { angle: direction_of(party_walls(outline, survey, index)) else try own, plan: :crooked }
}

fn is_cut_in_a_row(survey: Survey, index: Size, bearings: [Bearing?]) -> Bool {
  angle = bearings[index]?.angle else return false
  spots = Frame(:coarse, angle, 1).project(survey.plots[index].tidy.outline)
  has_cut_corner(spots, F64(survey.tolerance))
    and survey.is_in_a_single_row(index)
    and survey.neighbors[index].any(it => it.is_joined)
}

// Returns the walls of a crooked house that most need to lie along its grid. A neighbor can only
// end partway along a wall that does, while two corners that are shared can go anywhere.
fn party_walls(outline: [Point], survey: Survey, index: Size) -> List<Segment> {
  // With no party walls, it's those that face a narrow gap.
  is_joined = survey.neighbors[index].any(it => it.is_joined)
  reach = survey.seam + if is_joined { 1 } else { survey.tolerance / 2 }
  var shared = List<Segment>(), partial = List<Segment>()
  for i in 0..outline.size {
    this = wall(outline, i)
    neighbor = survey.neighbors[index].first_where(it => {
      it.is_close and survey.plots[it.index].walls.reach(reach, this.bounds().center())
    }) else continue

    theirs = survey.plots[neighbor.index].walls
    is_shared = [this.from, this.to].all(end => theirs.have_corner_within(survey.seam, end))
    if is_shared { shared.push(this) } else { partial.push(this) }
  }

  if partial.is_empty() { shared } else { partial }
}

// Close buildings that run nearly the same way, in the order that they're to be fitted.
data Terrace { members: List<Size>, angle: Angle, is_worth_squaring: Bool }

// The house between two angles takes about three times the bits of a free one on a shared grid. So
// a curved street is only cut into terraces if they have this many members.
const fewest_on_a_curve = 8

// Returns none if the first is already in a terrace, or none of its neighbors runs its way.
fn terrace_from(
  first: Size,
  survey: Survey,
  bearings: [Bearing?],
  edit is_taken: [Bool],
) -> Terrace? {
  start = try bearings[first]?.angle
  if is_taken[first] { return none }
  is_taken[first] = true
  tolerance = F64(survey.tolerance)

  var members: List<Size> = [first], done = 0, total_turn = 0.0
  while done < members.size {
    for neighbor in survey.neighbors[members[done]] {
      if not neighbor.is_close or is_taken[neighbor.index] { continue }
      turn = F64(turn_between(start, bearings[neighbor.index]?.angle else continue))
      if sway(survey.plots[neighbor.index], turn - total_turn / F64(members.size)) <= tolerance {
        is_taken[neighbor.index] = true
        members.push(neighbor.index)
        total_turn += turn
      }
    }

    done += 1
  }

  if members.size == 1 { return none }

  // The angle is a mean, since a small error in it adds up along a row. A crooked house only counts
  // if they all are.
  is_crooked = members.all(index => bearings[index]?.plan == :crooked)
  turns = members.filter_map(index => {
    bearing = try bearings[index]
    if bearing.plan is :crooked and not is_crooked { return none }
    (index, F64(turn_between(start, bearing.angle)))
  })

  mean = turns.sum(it => it.1) / F64(turns.size)
  total_sway = turns.first_items(fewest_on_a_curve)
    .sum(((index, turn)) => sway(survey.plots[index], turn - mean))
  is_straight = total_sway <= tolerance / 4.0 * F64(turns.size)
  Terrace {
    members: from_the_middle(members, survey),
    angle: (start + snapped(mean)).floor_mod(angle_count),
    is_worth_squaring: is_straight or members.size >= fewest_on_a_curve,
  }
}

// A grid is seldom at just the street's angle, so a wall that runs the length of a block strays
// from its grid line. Starting in the middle lets it run twice as far. Each house then comes after
// one that it's joined to, if it can, and so takes the same line.
fn from_the_middle(members: [Size], survey: Survey) -> List<Size> {
  if members.all(index => survey.is_in_a_single_row(index)) { return copy members }
  centers = members.map(index => survey.plots[index].walls.bounds.center())
  middle = Bounds.around(centers).center()
  nearest = centers.find_min_by(it => dot(middle, it, it)) else panic("a terrace has members")
  var ordered = List<Size>(), left = Set.of(members), done = 0
  for first in [members[nearest]] + members {
    if left.swap_remove(first) { ordered.push(first) }
    while done < ordered.size {
      for neighbor in survey.neighbors[ordered[done]] {
        if neighbor.is_joined and left.swap_remove(neighbor.index) { ordered.push(neighbor.index) }
      }

      done += 1
    }
  }

  ordered
}

// Returns about how far a turn moves a building's ends.
fn sway(plot: Plot, turn: F64) -> F64 {
  length = plot.walls.bounds.longer_side()
  turn.abs() * (pi / 2.0 / F64(angle_count)) * F64(length) / 2.0
}

// Goes from neighbor to neighbor, so that each building can take the frame of the one before.
fn fit_the_rest(edit neighborhood: Neighborhood, bearings: [Bearing?], is_due: fn(Size) -> Bool) {
  var waiting = List<Size>()
  for index, form in neighborhood.forms {
    if form is :undecided and is_due(index) { waiting.push(index) }
  }

  var has_retried = List.filled(bearings.size, false)
  waiting.sort_by_int(index => Int(neighborhood.partner_frames(index).size > 0))
  while waiting.pop() is some(index) {
    if neighborhood.forms[index] is not :undecided { continue }
    if not joining.fit(edit neighborhood, index, bearings[index]?.angle else 0) {
      // Its neighbors may have left it no way to meet them, so it gets one chance to go first.
      undone = if has_retried[index] { [] } else { make_way(edit neighborhood, index, bearings) }
      if not undone.is_empty() {
        has_retried[index] = true
        waiting.append(undone + [index])
        continue
      }

      waiting.append(neighborhood.hold(index))
    }

    for neighbor in neighborhood.survey.neighbors[index] {
      if neighbor.is_joined and is_due(neighbor.index) { waiting.push(neighbor.index) }
    }
  }
}

// Takes away the forms that are likely to be in a house's way, and returns whose they were. In a
// single row, a square house has moved too little for that.
fn make_way(edit neighborhood: Neighborhood, index: Size, bearings: [Bearing?]) -> List<Size> {
  survey = neighborhood.survey
  var undone = List<Size>()
  if not survey.corners_matter { return undone }
  is_single = survey.is_in_a_single_row(index)
  for neighbor in survey.neighbors[index] {
    if not neighbor.is_close or (is_single and bearings[neighbor.index]?.plan == :square) {
      continue
    }

    if neighborhood.undo(neighbor.index) { undone.push(neighbor.index) }
  }

  undone
}
