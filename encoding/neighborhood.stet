// Holds the form that each building of the map has so far, and only takes one that stands with its
// neighbors' forms as the drawn buildings did. Any other code can only make offers.

import ../format/frame { Frame }
import ../geometry/building { Building }
import ../geometry/plane { Point }
import ../geometry/standing { are_apart, stay_joined }
import ../geometry/wall_set { WallSet }
import ./fitting { Choice }
import ./rules { Rules }
import ./survey { Neighbor, Survey }

pub type Form = undecided | exact | changed(Change)

// Even a squared building can be as it was drawn, if its corners were on the grid already.
pub data Change { choice: Choice, walls: WallSet, is_as_drawn: Bool }

pub type Neighborhood {
  pub readonly survey: read Survey,
  pub readonly rules: read Rules,
  pub readonly forms: List<Form>,
}

// A building that's close to no other starts as exact, since it needn't wait for a neighbor.
pub fn Neighborhood.new(survey: Survey, rules: Rules) -> Neighborhood {
  forms = List.filled_by(survey.plots.size, index => {
    if survey.is_crowded(index) { Form.undecided } else { :exact }
  })

  Neighborhood { survey, rules, forms }
}

// Returns the drawn walls, unless the building has been changed.
pub fn Neighborhood.walls_of(self, index: Size) -> read WallSet {
  if @forms[index] is :changed(change) and not change.is_as_drawn { return change.walls }
  @survey.plots[index].walls
}

fn Neighborhood.is_as_drawn(self, index: Size) -> Bool {
  @forms[index] is not :changed(change) or change.is_as_drawn
}

pub fn Neighborhood.has_yet_to_meet(self, neighbor: Neighbor) -> Bool {
  neighbor.is_joined and @forms[neighbor.index] is :undecided
}

// Returns the frames of the joined neighbors that have been changed.
pub fn Neighborhood.partner_frames(self, index: Size) -> List<Frame> {
  @survey.neighbors[index].filter_map(neighbor => {
    :changed(change) = @forms[neighbor.index] else return none
    if neighbor.is_joined { change.choice.pose.frame } else { none }
  })
}

// Any neighbor whose form doesn't suit the drawn walls loses it, and is undecided again. Those are
// returned.
pub fn Neighborhood.make_exact(edit self, index: Size) -> List<Size> {
  var undone = List<Size>()
  for neighbor in @survey.neighbors[index] {
    if @clashes(index, @survey.plots[index].walls, true, neighbor) {
      @forms[neighbor.index] = :undecided
      undone.push(neighbor.index)
    }
  }

  @forms[index] = :exact
  undone
}

// Returns whether the choice was taken. The rules have to allow it.
pub fn Neighborhood.offer(edit self, index: Size, take choice: Choice) -> Bool {
  if edit @forms[index] is :changed(change) and are_alike(choice.stored, change.choice.stored) {
    change.choice = choice
    return true
  }

  plot = @survey.plots[index]
  walls = WallSet.of(choice.stored)
  if not (plot.room.has(walls.bounds.low) and plot.room.has(walls.bounds.high)) { return false }

  is_as_drawn = are_alike(choice.stored, plot.tidy)
  if @survey.neighbors[index].any(neighbor => @clashes(index, walls, is_as_drawn, neighbor)) {
    return false
  }

  @forms[index] = :changed(Change { choice, walls, is_as_drawn })
  true
}

// An undecided neighbor that's joined will have to meet these walls. One that's apart is left the
// ground that it was drawn on.
fn Neighborhood.clashes(
  self,
  index: Size,
  ours: WallSet,
  is_as_drawn: Bool,
  neighbor: Neighbor,
) -> Bool {
  if is_as_drawn and @is_as_drawn(neighbor.index) { return false }
  if @has_yet_to_meet(neighbor) { return false }
  theirs = @walls_of(neighbor.index)
  if not neighbor.is_joined { return not are_apart(ours, theirs, @survey.seam) }
  (our_plot, their_plot) = (@survey.plots[index], @survey.plots[neighbor.index])
  not stay_joined(our_plot.walls, their_plot.walls, ours, theirs, @survey.seam, @survey.tolerance)
}

// Whether each ring has the same corners, though it may start at a different one.
fn are_alike(a: Building, b: Building) -> Bool {
  is_same_ring(a.outline, b.outline)
    and a.courtyards.size == b.courtyards.size
    and a.courtyards.size.all_below(i => {
      is_same_ring(a.courtyards[i].outline, b.courtyards[i].outline)
    })
}

fn is_same_ring(ring: [Point], other: [Point]) -> Bool {
  start = other.find(ring[0]) else return false
  split = other.size - start
  ring.size == other.size and ring[..split] == other[start..] and ring[split..] == other[..start]
}
