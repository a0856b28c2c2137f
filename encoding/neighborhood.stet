// Holds the form that each building of the map has so far, and only takes one that stands with its
// neighbors' forms as the drawn buildings did. Any other code can only make offers.

import ../geometry/building { Building }
import ../geometry/plane { Point }
import ../geometry/standing { are_apart, stay_joined }
import ../geometry/wall_set { WallSet }
import ./fitting { Choice }
import ./rules { Rules }
import ./survey { Neighbor, Survey }

pub type Form = exact | changed(Change)

// Even a squared building can be as it was drawn, if its corners were on the grid already.
pub data Change { choice: Choice, walls: WallSet, is_as_drawn: Bool }

pub type Neighborhood {
  pub readonly survey: read Survey,
  pub readonly rules: read Rules,
  pub readonly forms: List<Form>,
}

pub fn Neighborhood.new(survey: Survey, rules: Rules) -> Neighborhood {
  Neighborhood { survey, rules, forms: List.filled(survey.plots.size, Form.exact) }
}

// Returns whether the choice was taken. The rules have to allow it.
pub fn Neighborhood.offer(edit self, index: Size, take choice: Choice) -> Bool {
  plot = @survey.plots[index]
  walls = WallSet.of(choice.stored)
  if not (plot.room.has(walls.bounds.low) and plot.room.has(walls.bounds.high)) { return false }

  is_as_drawn = are_alike(choice.stored, plot.tidy)
  if @survey.neighbors[index].any(neighbor => @clashes(index, walls, is_as_drawn, neighbor)) {
    return false
  }

  @forms[index] = :changed(Change { choice, walls, is_as_drawn })
  true
}

fn Neighborhood.clashes(
  self,
  index: Size,
  walls: WallSet,
  is_as_drawn: Bool,
  neighbor: Neighbor,
) -> Bool {
  match @forms[neighbor.index] {
    :changed(change) if not change.is_as_drawn => not @keeps(index, walls, neighbor, change.walls)
    :changed(_) | :exact => {
      not (is_as_drawn or @keeps(index, walls, neighbor, @survey.plots[neighbor.index].walls))
    }
  }
}

fn Neighborhood.keeps(
  self,
  index: Size,
  ours: WallSet,
  neighbor: Neighbor,
  theirs: WallSet,
) -> Bool {
  if not neighbor.is_joined { return are_apart(ours, theirs, @survey.seam) }
  (our_plot, their_plot) = (@survey.plots[index], @survey.plots[neighbor.index])
  stay_joined(our_plot.walls, their_plot.walls, ours, theirs, @survey.seam, @survey.tolerance)
}

// Whether each ring has the same corners, though it may start at a different one.
fn are_alike(a: Building, b: Building) -> Bool {
  is_same_ring(a.outline, b.outline)
    and a.courtyards.size == b.courtyards.size
    and a.courtyards.size.all_below(i => {
      is_same_ring(a.courtyards[i].outline, b.courtyards[i].outline)
    })
}

fn is_same_ring(ring: [Point], other: [Point]) -> Bool {
  start = other.find(ring[0]) else return false
  ring == other[start..] + other[..start]
}
