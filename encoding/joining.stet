// Finds a form for one building that's close to others, given the forms that they have so far.

import ../format/frame { Angle, Frame, Grid }
import ../format/shape { Pose, Shape, is_square }
import ../format/tile { can_be_copied }
import ../geometry/building { Building }
import ../geometry/plane { Bounds, Distance, Point, Reach, Segment }
import ../geometry/wall_set { WallSet }
import ./aligning { Aligner, Limit, Match, targets_for }
import ./bearings { angle_beside }
import ./choice { Choice, Method, allowed }
import ./copying { Pins, Recent, Wanted, centered_in }
import ./fitting { approximate_alone }
import ./jogs { loses_a_jog, possible_jogs }
import ./junctions { shape_through_junctions }
import ./meeting { Bends, shape_that_meets }
import ./neighborhood { Neighborhood }
import ./proposing { Style, coarse_step, propose, suits_its_grid }
import ./smoothing { without_stairs }
import ./squaring { main_direction }
import ./survey { Survey }
import ./ties { Partner, Ties }

// What proposals are made from. Its walls may be `blur` from the drawn ones.
data Model { index: Size, building: Building, blur: Distance }

// Whether `gives_form` is true of one of the building's models.
fn with_a_model(
  edit neighborhood: Neighborhood,
  index: Size,
  gives_form: fn(edit Neighborhood, Model) -> Bool,
) -> Bool {
  (original, rules) = (neighborhood.survey.plots[index].tidy, neighborhood.rules)
  building = rules.essentials(original)
  blur = rules.tolerance / 2
  smooth = without_stairs(building, rules.tolerance)
  has_form = (smooth is some(it)
      and gives_form(edit neighborhood, Model { index, building: it, blur }))
    or gives_form(edit neighborhood, Model { index, building, blur: 0 })
  if not has_form { return false }

  // A neighbor's angle can make a jog look too large to remove. If so, it's taken out of the model.
  if form_without_jog(neighborhood, index) is some(alone) {
    is_rid = squared_finely(smooth else building, rules.tolerance) is some(square)
      and gives_form(edit neighborhood, Model { index, building: square, blur })
      and form_without_jog(neighborhood, index) is none
    is_awaited = neighborhood.survey.neighbors[index].any(it => neighborhood.has_yet_to_meet(it))
    if not is_rid and not is_awaited { _ = neighborhood.offer(index, alone) }
  }

  true
}

// Returns the form that a building would have alone, if that's rid of a jog that it has now.
fn form_without_jog(neighborhood: Neighborhood, index: Size) -> Choice? {
  :changed(change) = neighborhood.forms[index] else return none
  (stored, rules) = (change.choice.stored, neighborhood.rules)
  original = neighborhood.survey.plots[index].tidy

  // A short wall that wasn't drawn is a bend, which is there to meet a neighbor.
  if possible_jogs(stored, rules.tolerance).is_empty()
      or possible_jogs(original, rules.tolerance).is_empty() {
    return none
  }

  alone = try approximate_alone(original, rules)
  if loses_a_jog(alone.stored, stored, rules.tolerance) { alone } else { none }
}

// Squares a building at its own angle, on a grid that's too fine to move its walls.
fn squared_finely(building: Building, tolerance: Distance) -> Building? {
  frame = Frame(:coarse, try main_direction(building.outline), 1)
  shape = try propose(building, frame, :square, tolerance)
  shape.trace(building.id, Pose { frame, anchor: shape.low })
}

// Whether a house is one of several that surround a held one. A form that only just met the drawn
// walls would leave the others no way to, so they all go right through its corners.
fn is_pinned(neighborhood: Neighborhood, index: Size) -> Bool {
  survey = neighborhood.survey
  survey.neighbors[index].any(it => it.is_joined and neighborhood.forms[it.index] is :held)
    and not survey.seam_absorbs_rounding()
    and not survey.is_in_a_single_row(index)
}

// Returns whether an undecided building could be put on a terrace's grid, squared or lined up.
pub fn put_on_grid(
  edit neighborhood: Neighborhood,
  index: Size,
  style: Style,
  grid: Grid,
  angle: Angle,
  edit recent: Recent,
) -> Bool {
  neighborhood.forms[index] is :undecided
    and not is_pinned(neighborhood, index)
    and with_a_model(edit neighborhood, index, (edit it, model) => {
      offer_aligned(edit it, model, style, grid, angle, edit recent)
    })
}

// Returns whether the building could be given a form that meets its neighbors.
pub fn fit(edit neighborhood: Neighborhood, index: Size, terrace_angle: Angle) -> Bool {
  survey = neighborhood.survey
  tidy = survey.plots[index].tidy
  partner = neighborhood.partner_frames(index).min_by(frame => Int(frame.grid))
  shared = partner?.angle else terrace_angle

  // Walls on grids at different angles only meet if the seam is about as wide as a cell.
  may_turn = partner is none or survey.seam_absorbs_rounding()
  nearby = angle_beside(shared, survey.plots[index].walls.bounds, terrace_angle, survey.tolerance)
  var angles = List<Angle>()
  for angle in [nearby, terrace_angle, main_direction(tidy.outline) else terrace_angle] {
    if angle == shared or may_turn { _ = angles.push_unique(angle) }
  }

  var recent = Recent {}
  with_a_model(edit neighborhood, index, (edit it, model) => {
    if is_pinned(it, index) and offer_through_junctions(edit it, model) { return true }

    is_squared = [Grid.coarse, :fine].any(grid => {
      angles.any(angle => offer_aligned(edit it, model, :square, grid, angle, edit recent))
    })

    // Only the exact grid can meet any wall, such as a drawn one or one at another angle.
    is_squared
      or Grid.all.any(grid => offer_free(edit it, model, grid, shared))
      or (survey.corners_matter and offer_through_junctions(edit it, model))
  })
}

fn offer_aligned(
  edit neighborhood: Neighborhood,
  model: Model,
  style: Style,
  grid: Grid,
  angle: Angle,
  edit recent: Recent,
) -> Bool {
  tolerance = neighborhood.rules.tolerance
  frame = Frame(grid, angle, coarse_step(tolerance))
  var last = propose(model.building, frame, style, tolerance) else return false
  limits = limits_for(neighborhood.survey, model.index, frame)
  slack = F64(tolerance) / F64(frame.step) + 1.0
  if not limits.is_empty() {
    last = Aligner { frame, targets: [], limits, slack, matches: :walls }.aligned(last, _ => false)
  }

  if offer_shared(edit neighborhood, model, last, frame, style, edit recent) { return true }

  targets = targets_for(model.building, ties_of(neighborhood, model, frame), frame)
  plain = last
  for matches in Match.all {
    shape = Aligner { frame, targets, limits, slack, matches }.aligned(
      plain,
      wall => is_in_the_way(neighborhood, model.index, wall),
    )
    if shape == last { continue }
    if offer_shared(edit neighborhood, model, shape, frame, style, edit recent) { return true }
    last = shape
  }

  false
}

// Offers an earlier house's shape if one has the same party walls, and otherwise the house's own.
fn offer_shared(
  edit neighborhood: Neighborhood,
  model: Model,
  own: Shape,
  frame: Frame,
  style: Style,
  edit recent: Recent,
) -> Bool {
  tolerance = neighborhood.rules.tolerance
  method = style.method
  if not is_worth_sharing(own) { return offer(edit neighborhood, model, own, frame, method) }
  pins = pins_of(neighborhood.survey, model.index, frame)
  wanted = Wanted(own, frame, model.building.outline, tolerance / frame.step, pins)

  is_copy = recent.any_fits(wanted, shape => {
    offer(edit neighborhood, model, shape, frame, method, :borrowed)
  })

  if is_copy { return true }

  // A shape that's going to be repeated suits more houses if it's rounded about its own middle.
  if recent.has_one_like(own)
      and centered_in(own, frame, model.building) is some(centered)
      and propose(centered, frame, style, tolerance) is some(rounded)
      and wanted.in_place(rounded) is some(shape)
      and offer(edit neighborhood, model, shape, frame, method) {
    recent.add(shape, frame)
    return true
  }

  if not offer(edit neighborhood, model, own, frame, method) { return false }
  recent.add(own, frame)
  true
}

// A rectangle has few enough sizes that a terrace repeats them anyway.
fn is_worth_sharing(shape: Shape) -> Bool {
  can_be_copied(shape)
    and not (shape.outline.size == 4 and is_square(shape.outline) and shape.courtyards.is_empty())
}

// Returns the axes along which a house has a close neighbor.
fn pins_of(survey: Survey, index: Size, frame: Frame) -> Pins {
  var pins = Pins {}
  ours = frame.to_cell(survey.plots[index].walls.bounds.center())
  for neighbor in survey.neighbors[index] {
    if not neighbor.is_close { continue }
    theirs = frame.to_cell(survey.plots[neighbor.index].walls.bounds.center())
    if (theirs.u - ours.u).abs() >= (theirs.v - ours.v).abs() {
      pins.u = true
    } else {
      pins.v = true
    }
  }

  pins
}

// A joined neighbor's pinches count too, since it will have to take the wall that the two share.
fn limits_for(survey: Survey, index: Size, frame: Frame) -> List<Limit> {
  var limits = List<Limit>()
  if survey.pinches.is_empty() { return limits }
  joined = survey.neighbors[index].filter(it => it.is_joined).map(it => it.index)
  for house in [index] + joined {
    pinches = survey.pinches.get(house) else continue
    for pinch in pinches { limits.push(Limit(pinch, frame, survey.seam)) }
  }

  limits
}

fn offer_free(edit neighborhood: Neighborhood, model: Model, grid: Grid, angle: Angle) -> Bool {
  frame = Frame(grid, angle, coarse_step(neighborhood.rules.tolerance))
  var last: Shape? = none
  for bends in Bends.all {
    ties = ties_of(neighborhood, model, frame)
    shape = shape_that_meets(model.building, ties, frame, bends) else continue
    if last == shape or not suits_its_grid(shape.outline, :free, grid) { continue }
    if offer(edit neighborhood, model, shape, frame, :free) { return true }
    last = shape
  }

  false
}

// Junctions can be anywhere, so only the exact grid can go through them.
fn offer_through_junctions(edit neighborhood: Neighborhood, model: Model) -> Bool {
  frame = Frame(:exact, 0, 1)
  ties = ties_of(neighborhood, model, frame)
  shape = shape_through_junctions(model.building, ties, frame) else return false
  offer(edit neighborhood, model, shape, frame, :free)
}

// Whether a shape was proposed for this house, or for an earlier one.
type Origin = own | borrowed

fn offer(
  edit neighborhood: Neighborhood,
  model: Model,
  shape: Shape,
  frame: Frame,
  method: Method,
  origin: Origin = :own,
) -> Bool {
  pose = Pose { frame, anchor: shape.low }
  original = neighborhood.survey.plots[model.index].tidy
  stored = allowed(shape, pose, original, neighborhood.rules) else return false

  // A free shape of its own has followed its neighbors wherever they went. Any other has to leave
  // the next house a way to meet it, and a borrowed one can't take all of the tolerance.
  has_followed = method is :free and origin is :own
  tolerance = neighborhood.rules.tolerance
  leeway = if origin is :borrowed { 4 * tolerance / 5 } else { tolerance }
  if not has_followed and strands_a_neighbor(neighborhood, model, stored, leeway) { return false }

  neighborhood.offer(model.index, Choice { source: :own(shape), pose, method, stored })
}

// Whether a form would leave a joined neighbor that's undecided with no way to meet it. A corner
// that one is waiting at may move by `leeway`.
fn strands_a_neighbor(
  neighborhood: Neighborhood,
  model: Model,
  stored: Building,
  leeway: Distance,
) -> Bool {
  survey = neighborhood.survey
  if not survey.neighbors[model.index].any(it => neighborhood.has_yet_to_meet(it)) { return false }

  // A corner can move by the tolerance along each of its walls, which is too far to follow.
  drawn = survey.plots[model.index].walls
  is_too_far = stored.outline.any(corner => {
    not drawn.have_corner_within(leeway, corner)
      and is_awaited_at(neighborhood, model.index, corner, survey.seam + survey.tolerance)
  })

  if is_too_far or survey.is_in_a_single_row(model.index) { return is_too_far }

  // Where three meet, as behind two rows that are back to back, the first two can't leave a step.
  walls = WallSet.of(stored)
  model.building.outline.any(corner => {
    area = Bounds.between(corner, corner).grown(survey.tolerance)
    is_awaited_at(neighborhood, model.index, corner, survey.seam)
      and survey.neighbors[model.index].any(neighbor => {
        theirs = neighborhood.walls_of(neighbor.index)
        neighborhood.forms[neighbor.index] is not :undecided
          and survey.plots[neighbor.index].walls.have_corner_within(survey.seam, corner)
          and not walls.any_in(area, this => {
            area.has(this.from) and theirs.have_corner_within(survey.seam + 2, this.from)
          })
      })
  })
}

// Whether a joined neighbor that's undecided was drawn within `distance` of the point.
fn is_awaited_at(neighborhood: Neighborhood, index: Size, point: Point, distance: Reach) -> Bool {
  neighborhood.survey.neighbors[index].any(neighbor => {
    neighborhood.has_yet_to_meet(neighbor)
      and neighborhood.walls_of(neighbor.index).reach(distance, point)
  })
}

fn ties_of(neighborhood: Neighborhood, model: Model, frame: Frame) -> Ties {
  survey = neighborhood.survey
  partners = survey.neighbors[model.index].filter_map(neighbor => {
    if not neighbor.is_joined or neighborhood.forms[neighbor.index] is :undecided { return none }
    drawn = survey.walls_facing(neighbor.index, model.index)
    is_held = neighborhood.forms[neighbor.index] is :held
    Partner { drawn, stored: if is_held { drawn } else { neighborhood.walls_of(neighbor.index) } }
  })

  apart = survey.neighbors[model.index].filter_map(neighbor => {
    if neighbor.is_joined or not neighbor.is_close { return none }
    Partner {
      drawn: survey.plots[neighbor.index].walls,
      stored: neighborhood.walls_of(neighbor.index),
    }
  })

  Ties {
    partners,
    apart,
    seam: survey.seam,
    tolerance: survey.tolerance,
    blur: model.blur,
    step: frame.step,
  }
}

// Whether a wall would cover a footpath, or close the gap to a neighbor.
fn is_in_the_way(neighborhood: Neighborhood, index: Size, wall: Segment) -> Bool {
  survey = neighborhood.survey
  neighborhood.rules.footpaths.are_blocked_by_wall(wall, survey.plots[index].tidy, survey.tolerance)
    or survey.neighbors[index].any(neighbor => {
      not neighbor.is_joined and neighborhood.walls_of(neighbor.index).cover(survey.seam, wall)
    })
}
