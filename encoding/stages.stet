// Chooses how each building is stored when a seam is set.
//
// Buildings that are close to another get their forms first, with no regard to tiles. Frames share
// the map's origin, so houses that are fitted at one angle meet on the same grid lines. Each tile
// then looks for copies among those forms, and fits its other buildings as it would with no seam.

import ../format/frame { Frame, Grid }
import ./bearings { Bearing, Squareness }
import ./copying { Recent }
import ./fitting { approximate_alone }
import ./joining
import ./neighborhood { Neighborhood }
import ./rules { Rules }
import ./squaring { has_cut_corner }
import ./survey { Survey }
import ./terraces { Terraces, find_terraces }

pub fn fit_close_buildings(survey: Survey, rules: Rules) -> Neighborhood {
  claim identical(result.survey, survey) and identical(result.rules, rules)

  var neighborhood = Neighborhood(survey, rules)
  Terraces { bearings, on_grids } = find_terraces(survey)

  // An arcade's neighbors have to know from the start that its walls can't move.
  for index, plot in survey.plots {
    is_arcade = survey.is_crowded(index)
      and rules.footpaths.are_blocked_by(plot.tidy, plot.tidy, rules.tolerance)
      and approximate_alone(plot.tidy, rules) is none
    if is_arcade { _ = neighborhood.hold(index) }
  }

  // A house has to meet those that come before it, so the squarest go first. One that fails here
  // parts two terraces, which are then free to have different angles.
  var recent = Recent {}
  for squareness in [Squareness.square, :leaning] {
    for index in on_grids {
      if bearings[index] is some(bearing) and bearing.squareness == squareness {
        _ = joining.put_on_grid(
          edit neighborhood,
          index,
          :square,
          :coarse,
          bearing.angle,
          edit recent,
        )
      }
    }
  }

  var are_squarable = List.filled_by(survey.plots.size, index => {
    neighborhood.forms[index] is :undecided
      and bearings[index]?.squareness is some(:square | :leaning)
      and approximate_alone(survey.plots[index].tidy, rules)?.method == :squared
  })

  // To square a cut corner now, a house would have to leave the grid that joins it to its row.
  // Left free on that grid, it still has the right angles that were drawn.
  for index in on_grids {
    if are_squarable[index] and is_cut_in_a_row(survey, index, bearings) {
      are_squarable[index] = false
    }
  }

  fit_the_rest(edit neighborhood, bearings, index => are_squarable[index])
  for index in on_grids {
    angle = bearings[index]?.angle else continue
    _ = [Grid.coarse, :fine].any(grid => {
      joining.put_on_grid(edit neighborhood, index, :lined_up, grid, angle, edit recent)
    })
  }

  fit_the_rest(edit neighborhood, bearings, _ => true)
  neighborhood
}

fn is_cut_in_a_row(survey: Survey, index: Size, bearings: [Bearing?]) -> Bool {
  angle = bearings[index]?.angle else return false
  spots = Frame(:coarse, angle, 1).project(survey.plots[index].tidy.outline)
  has_cut_corner(spots, F64(survey.tolerance))
    and survey.is_in_a_single_row(index)
    and survey.neighbors[index].any(it => it.is_joined)
}

// Goes from neighbor to neighbor, so that each building can take the frame of the one before.
fn fit_the_rest(edit neighborhood: Neighborhood, bearings: [Bearing?], is_due: fn(Size) -> Bool) {
  var waiting = List<Size>()
  for index, form in neighborhood.forms {
    if form is :undecided and is_due(index) { waiting.push(index) }
  }

  var has_retried = List.filled(bearings.size, false)
  waiting.sort_by_int(index => Int(neighborhood.partner_frames(index).size > 0))
  while waiting.pop() is some(index) {
    if neighborhood.forms[index] is not :undecided { continue }
    if not joining.fit(edit neighborhood, index, bearings[index]?.angle else 0) {
      // Its neighbors may have left it no way to meet them, so it gets one chance to go first.
      undone = if has_retried[index] { [] } else { make_way(edit neighborhood, index, bearings) }
      if not undone.is_empty() {
        has_retried[index] = true
        waiting.append(undone + [index])
        continue
      }

      waiting.append(neighborhood.hold(index))
    }

    for neighbor in neighborhood.survey.neighbors[index] {
      if neighbor.is_joined and is_due(neighbor.index) { waiting.push(neighbor.index) }
    }
  }
}

// Takes away the forms that are likely to be in a house's way, and returns whose they were. In a
// single row, a square house has moved too little for that.
fn make_way(edit neighborhood: Neighborhood, index: Size, bearings: [Bearing?]) -> List<Size> {
  survey = neighborhood.survey
  var undone = List<Size>()
  if not survey.corners_matter { return undone }
  is_single = survey.is_in_a_single_row(index)
  for neighbor in survey.neighbors[index] {
    if not neighbor.is_close or (is_single and bearings[neighbor.index]?.squareness == :square) {
      continue
    }

    if neighborhood.undo(neighbor.index) { undone.push(neighbor.index) }
  }

  undone
}
