// Holds the form that each building of the map has so far, and only takes one that stands with its
// neighbors' forms as the drawn buildings did. Any other code can only make offers.

part proofs/neighborhood

import ../format/frame { Frame }
import ../geometry/building { Building }
import ../geometry/plane { Point }
import ../geometry/standing { are_apart, stay_joined }
import ../geometry/wall_set { WallSet }
import ./choice { Choice }
import ./rules { Rules }
import ./survey { Neighbor, Plot, Survey, needs_no_check }

// Which walls a building's neighbors have to reckon with.
// - `undecided`: it's close to another building, and has yet to be fitted.
// - `lone`: it's close to no other, so it's left as drawn until its tile is filled.
// - `held`: its neighbors have to meet its drawn walls, since a path goes through it or it couldn't
//   meet theirs.
// - `changed`: it has a choice that suits its neighbors.
//
// None of them means that it's stored exactly. That's only settled in filling.stet, where a lone or
// a held building may still be changed.
pub type Form = undecided | lone | held | changed(Change)

// Even a squared building can be as it was drawn, if its corners were on the grid already.
pub data Change { choice: Choice, walls: WallSet, is_as_drawn: Bool }

pub type Neighborhood {
  pub readonly survey: read Survey,
  pub readonly rules: read Rules,
  pub readonly forms: List<Form>,
}
  claim are_sound(@forms, @survey, @rules)

  // Any two that have forms stand as they were drawn, whether or not they're neighbors.
  claim all_stand_as_drawn(@forms, @survey)

pub fn Neighborhood.new(survey: Survey, rules: Rules) -> Neighborhood {
  claim identical(result.survey, survey) and identical(result.rules, rules)

  forms = List.filled_by(survey.plots.size, index => {
    if survey.is_crowded(index) { Form.undecided } else { :lone }
  })

  proof unchanged_forms_stand_as_drawn(forms, survey)
  Neighborhood { survey, rules, forms }
}

// Returns the drawn walls, unless the building has been changed.
pub fn Neighborhood.walls_of(self, index: Size) -> read WallSet {
  claim result.walls == @forms[index].walls_on(@survey.plots[index])

  if @forms[index] is :changed(change) and not change.is_as_drawn { return change.walls }
  @survey.plots[index].walls
}

fn Neighborhood.is_as_drawn(self, index: Size) -> Bool {
  @forms[index] is not :changed(change) or change.is_as_drawn
}

pub fn Neighborhood.has_yet_to_meet(self, neighbor: Neighbor) -> Bool {
  neighbor.is_joined and @forms[neighbor.index] is :undecided
}

// Returns the frames of the joined neighbors that have been changed.
pub fn Neighborhood.partner_frames(self, index: Size) -> List<Frame> {
  @survey.neighbors[index].filter_map(neighbor => {
    :changed(change) = @forms[neighbor.index] else return none
    if neighbor.is_joined { change.choice.pose.frame } else { none }
  })
}

// Holds a building to its drawn walls. Any neighbor whose form doesn't suit those loses it, and is
// undecided again. Those neighbors are returned.
pub fn Neighborhood.hold(edit self, index: Size) -> List<Size> {
  claim identical(@survey, old @survey) and identical(@rules, old @rules)

  drawn = @survey.plots[index].walls
  var undone = List<Size>()
  for neighbor in @survey.neighbors[index] {
    invariant are_sound(@forms, @survey, @rules) and all_stand_as_drawn(@forms, @survey)

    if @clashes(index, drawn, true, neighbor) {
      @forms[neighbor.index] = :undecided
      undone.push(neighbor.index)
    }
  }

  proof neighbors_are_enough(@forms, @survey, @rules, index, Form.held)
  @forms[index] = :held
  undone
}

// Takes a changed building's form away, so that it can be fitted again. Returns whether it had one.
pub fn Neighborhood.undo(edit self, index: Size) -> Bool {
  claim identical(@survey, old @survey) and identical(@rules, old @rules)

  if @forms[index] is not :changed(_) { return false }
  @forms[index] = :undecided
  true
}

// Returns whether the choice was taken.
pub fn Neighborhood.offer(edit self, index: Size, take choice: Choice) -> Bool {
  proved require index < @forms.size and is_promised(choice.stored, @survey.plots[index], @rules)

  claim identical(@survey, old @survey) and identical(@rules, old @rules)
  claim @forms.size == old @forms.size
    and every i in 0..@forms.size { i == index or identical(@forms[i], (old @forms)[i]) }

  plot = @survey.plots[index]
  if edit @forms[index] is :changed(change) and are_alike(choice.stored, change.choice.stored) {
    proof sameness_carries_over(
      walls_of(choice.stored),
      walls_of(change.choice.stored),
      change.walls_on(plot),
    )
    change.choice = choice
    return true
  }

  walls = WallSet.of(choice.stored)
  if not (plot.room.has(walls.bounds.low) and plot.room.has(walls.bounds.high)) { return false }

  is_as_drawn = are_alike(choice.stored, plot.tidy)
  ours = if is_as_drawn { plot.walls } else { walls }
  for neighbor in @survey.neighbors[index] {
    if @clashes(index, ours, is_as_drawn, neighbor) { return false }
  }

  form = Form.changed(Change { choice, walls, is_as_drawn })
  proof neighbors_are_enough(@forms, @survey, @rules, index, form)
  @forms[index] = form
  true
}

// An undecided neighbor that's joined will have to meet these walls. One that's apart and close is
// left the ground that it was drawn on.
fn Neighborhood.clashes(
  self,
  index: Size,
  ours: WallSet,
  is_as_drawn: Bool,
  neighbor: Neighbor,
) -> Bool {
  proved require index < @forms.size and @survey.neighbors[index].has(neighbor)
  proved require are_closed(ours.walls)
    and (not is_as_drawn or ours.walls == @survey.plots[index].walls.walls)

  claim result or suits(@forms, @survey, index, ours.walls, neighbor.index)

  (seam, tolerance) = (@survey.seam, @survey.tolerance)
  (drawn, their_drawn) = (@survey.plots[index].walls, @survey.plots[neighbor.index].walls)
  proof drawn_walls_stand_as_drawn(drawn.walls, their_drawn.walls, seam, tolerance)
  if is_as_drawn and @is_as_drawn(neighbor.index) { return false }
  if @forms[neighbor.index] is :undecided and (neighbor.is_joined or not neighbor.is_close) {
    return false
  }

  theirs = @walls_of(neighbor.index)
  if neighbor.is_joined {
    return not stay_joined(drawn, their_drawn, ours, theirs, seam, tolerance)
  }

  if not are_apart(ours, theirs, seam) { return true }
  false
}

// Whether each ring has the same corners, though it may start at a different one.
fn are_alike(a: Building, b: Building) -> Bool {
  claim if result { are_same(walls_of(a), walls_of(b)) } by { rotating_keeps_walls(a, b) }

  is_same_ring(a.outline, b.outline)
    and a.courtyards.size == b.courtyards.size
    and a.courtyards.size.all_below(i => {
      is_same_ring(a.courtyards[i].outline, b.courtyards[i].outline)
    })
}

fn is_same_ring(ring: [Point], other: [Point]) -> Bool {
  claim if result { is_rotation(ring, other) }

  start = other.find(ring[0]) else return false
  split = other.size - start
  ring.size == other.size and ring[..split] == other[start..] and ring[split..] == other[..start]
}
