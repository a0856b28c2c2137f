// Gives a form to each building that's close to another, when a seam is set.
//
// This comes first, with no regard to tiles. Frames share the map's origin, so houses that are
// fitted at one angle meet on the same grid lines. Each tile then looks for copies among those
// forms, and fits its other buildings as it would with no seam.

import ../format/frame { Frame, Grid }
import ./bearings { Bearing, Squareness }
import ./copying { Recent }
import ./fitting { approximate_alone }
import ./joining
import ./neighborhood { Neighborhood }
import ./rules { Rules }
import ./squaring { has_cut_corner }
import ./survey { Survey }
import ./terraces { Terraces, find_terraces }

// A house has to meet those that were fitted before it, and may lose its right angles to do so. So
// the stages go from the walls that can't move at all to those that have the least to lose. Each
// takes only the buildings that are still undecided.
pub fn fit_close_buildings(survey: Survey, rules: Rules) -> Neighborhood {
  claim identical(result.survey, survey) and identical(result.rules, rules)

  terraces = find_terraces(survey)
  var neighborhood = Neighborhood(survey, rules), recent = Recent {}
  hold_arcades(edit neighborhood)
  square_terraces(edit neighborhood, terraces, edit recent)
  square_other_houses(edit neighborhood, terraces.bearings)
  line_up_terraces(edit neighborhood, terraces, edit recent)
  fit_one_by_one(edit neighborhood, terraces.bearings, _ => true)
  neighborhood
}

// An arcade has a path through it, so the rules allow it no change.
fn hold_arcades(edit neighborhood: Neighborhood) {
  (survey, rules) = (neighborhood.survey, neighborhood.rules)
  for index, plot in survey.plots {
    is_arcade = survey.is_crowded(index)
      and rules.footpaths.are_blocked_by(plot.tidy, plot.tidy, rules.tolerance)
      and approximate_alone(plot.tidy, rules) is none
    if is_arcade { _ = neighborhood.hold(index) }
  }
}

// Squares houses on their terrace's grid, the squarest first. One that fails here parts two
// terraces, which are then free to have different angles.
fn square_terraces(edit neighborhood: Neighborhood, terraces: Terraces, edit recent: Recent) {
  for squareness in [Squareness.square, :leaning] {
    for index in terraces.on_grids {
      if terraces.bearings[index] is some(it) and it.squareness == squareness {
        _ = joining.put_on_grid(edit neighborhood, index, :square, :coarse, it.angle, edit recent)
      }
    }
  }
}

// Fits the other houses that have right angles to lose, before a crooked neighbor can take them.
fn square_other_houses(edit neighborhood: Neighborhood, bearings: [Bearing?]) {
  are_due = List.filled_by(bearings.size, index => {
    neighborhood.forms[index] is :undecided
      and bearings[index] is some(bearing)
      and would_be_squared(neighborhood, index, bearing)
      and not is_cut_in_a_row(neighborhood.survey, index, bearing)
  })

  fit_one_by_one(edit neighborhood, bearings, index => are_due[index])
}

fn would_be_squared(neighborhood: Neighborhood, index: Size, bearing: Bearing) -> Bool {
  tidy = neighborhood.survey.plots[index].tidy
  bearing.squareness is not :crooked
    and approximate_alone(tidy, neighborhood.rules)?.method == :squared
}

// To square such a cut corner, a house would have to leave the grid that joins it to its row. Lined
// up on that grid, it still has the right angles that were drawn.
fn is_cut_in_a_row(survey: Survey, index: Size, bearing: Bearing) -> Bool {
  if not bearing.shares_a_grid { return false }
  spots = Frame(:coarse, bearing.angle, 1).project(survey.plots[index].tidy.outline)
  has_cut_corner(spots, F64(survey.tolerance))
    and survey.is_in_a_single_row(index)
    and survey.neighbors[index].any(it => it.is_joined)
}

// Puts the party walls of a terrace's crooked houses on its grid lines.
fn line_up_terraces(edit neighborhood: Neighborhood, terraces: Terraces, edit recent: Recent) {
  for index in terraces.on_grids {
    angle = terraces.bearings[index]?.angle else continue
    _ = [Grid.coarse, :fine].any(grid => {
      joining.put_on_grid(edit neighborhood, index, :lined_up, grid, angle, edit recent)
    })
  }
}

// Goes from neighbor to neighbor, so that each building can take the frame of the one before. One
// that can't meet its neighbors is held, and they're fitted again to meet it.
fn fit_one_by_one(edit neighborhood: Neighborhood, bearings: [Bearing?], is_due: fn(Size) -> Bool) {
  var waiting = List<Size>()
  for index, form in neighborhood.forms {
    if form is :undecided and is_due(index) { waiting.push(index) }
  }

  var has_retried = List.filled(bearings.size, false)
  waiting.sort_by_int(index => Int(neighborhood.partner_frames(index).size > 0))
  while waiting.pop() is some(index) {
    if neighborhood.forms[index] is not :undecided { continue }
    if not joining.fit(edit neighborhood, index, bearings[index]?.angle else 0) {
      // Its neighbors may have left it no way to meet them, so it gets one chance to go first.
      undone = if has_retried[index] { [] } else { make_way(edit neighborhood, index, bearings) }
      if not undone.is_empty() {
        has_retried[index] = true
        waiting.append(undone + [index])
        continue
      }

      waiting.append(neighborhood.hold(index))
    }

    for neighbor in neighborhood.survey.neighbors[index] {
      if neighbor.is_joined and is_due(neighbor.index) { waiting.push(neighbor.index) }
    }
  }
}

// Takes away the forms that are likely to be in a house's way, and returns whose they were. In a
// single row, a square house has moved too little for that.
fn make_way(edit neighborhood: Neighborhood, index: Size, bearings: [Bearing?]) -> List<Size> {
  survey = neighborhood.survey
  var undone = List<Size>()
  if not survey.corners_matter { return undone }
  is_single = survey.is_in_a_single_row(index)
  for neighbor in survey.neighbors[index] {
    if not neighbor.is_close or (is_single and bearings[neighbor.index]?.squareness == :square) {
      continue
    }

    if neighborhood.undo(neighbor.index) { undone.push(neighbor.index) }
  }

  undone
}
