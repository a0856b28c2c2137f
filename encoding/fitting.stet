// Chooses how each building of a tile is stored. It tries the cheapest way first, and takes the
// first that the rules allow. If they allow none, the building is stored exactly as it was drawn.

import math { pi }
import ../format/frame { Angle, Frame, Grid, Step, angle_count }
import ../format/shape { Mirror, Pose, Shape, is_square }
import ../format/tile { Placement, can_be_copied, turn_between }
import ../geometry/building { Building, has_simple_rings }
import ../geometry/exact { twice_signed_area }
import ../geometry/plane { Bounds, Distance }
import ./choice { Choice, Method, allowed }
import ./copying { Wanted }
import ./drawn_corners { exactly }
import ./jogs { loses_a_jog, possible_jogs }
import ./promises { has_same_corners, same_corners_are_as_drawn, stands_for }
import ./proposing { Style, coarse_step, propose }
import ./rules { Rules }
import ./smoothing { without_stairs }
import ./squaring { main_direction }

// The buildings of one tile so far. The first two lists have an item for each shape, and the rest
// for each building.
pub type Layout {
  pub readonly step: Step,
  street: Angle = 0,
  pub readonly shapes: List<Shape> = [],
  last_uses: List<Size> = [],
  pub readonly placements: List<Placement> = [],
  pub readonly methods: List<Method> = [],
  pub readonly stored: List<Building> = [],
}

pub fn Layout.new(tolerance: Distance) -> Layout { Layout { step: coarse_step(tolerance) } }

// Adds a building that's tidy and has no flaw.
pub fn Layout.add(edit self, original: Building, rules: Rules) {
  // It's added once under its identifier, and the earlier buildings stay as they were.
  claim @stored.size == old @stored.size + 1 and @stored[..old @stored.size] == old @stored
  claim @stored[old @stored.size].id == original.id

  // No proposal gets past the rules.
  claim @stored[old @stored.size] == exactly(original, @step).stored
    or rules.allows(original, @stored[old @stored.size])

  // Either way, it's what the caller was promised.
  claim if has_simple_rings(original)
      and original.courtyards.all(yard => twice_signed_area(yard.outline) >= 0) {
    stands_for(@stored[old @stored.size], original, rules)
  }

  choice = @approximate(original, rules) else exactly(original, @step)
  proof if has_same_corners(choice.stored, original) {
    same_corners_are_as_drawn(choice.stored, original)
  }

  @push(choice)
}

pub fn Layout.push(edit self, take choice: Choice) {
  claim @stored == old @stored + [(old choice).stored]

  Choice { source, pose, method, stored } = take choice
  if pose.frame.grid is not :exact { @street = pose.frame.angle }
  shape = match take source {
    :copied(index) => index
    :own(new_shape) => {
      @shapes.push(new_shape)
      @last_uses.push(0)
      @shapes.size - 1
    }
  }

  @last_uses[shape] = @placements.size
  @placements.push(Placement { id: stored.id, shape, pose })
  @methods.push(method)
  @stored.push(stored)
}

// An attempt that `shares_angle` takes the last building's angle if that's near its own, which
// saves writing a turn.
table Attempt      | grid: Grid | style: Style | shares_angle: Bool {
  square_on_street | :coarse    | :square      | true
  square           | :coarse    | :square      | false
  fine_square      | :fine      | :square      | false
  free             | :coarse    | :free        | true
  fine_free        | :fine      | :free        | true
}

pub fn Layout.approximate(self, original: Building, rules: Rules) -> Choice? {
  claim if result is some(choice) {
    choice.stored.id == original.id and rules.allows(original, choice.stored)
  }

  essentials = rules.essentials(original)
  if without_stairs(essentials, rules.tolerance) is some(smooth)
      and @fit(smooth, original, rules) is some(choice) {
    return choice
  }

  @fit(essentials, original, rules)
}

// Makes its proposals from `model`, and has the rules judge them against the original.
fn Layout.fit(self, model: Building, original: Building, rules: Rules) -> Choice? {
  claim if result is some(choice) {
    choice.stored.id == original.id and rules.allows(original, choice.stored)
  }

  own_angle = main_direction(model.outline) else @street
  on_street = angle_beside(@street, original, own_angle, rules.tolerance)
  var best = @fit_at(own_angle, on_street, model, original, rules)

  // A tile's first building is fitted alone, and may take the map's axes. A ring that's squared
  // then is squared among neighbors too. The outline has already been tried at its own angle.
  alone = Layout { step: @step }
  on_axes = angle_beside(alone.street, original, own_angle, rules.tolerance)
  var best_angle = on_street
  square_rings = @count_square_rings(best)
  if on_axes != on_street
      and square_rings <= model.courtyards.size
      and (square_rings > 0 or on_axes != own_angle) {
    other = alone.fit_at(own_angle, on_axes, model, original, rules)
    if alone.count_square_rings(other) > square_rings { (best, best_angle) = (other, on_axes) }
  }

  // At a borrowed angle its walls slant, which can make a jog look too large to remove, and a
  // borrowed shape can fit where its own would be simplified further. So either gives way if a jog
  // goes when the building is fitted alone, or at its own angle.
  for angle in [on_axes, own_angle].first_items(if on_axes == own_angle { 1 } else { 2 }) {
    if angle == best_angle and best?.source is not some(:copied(_)) { continue }
    stored = best?.stored else original
    if possible_jogs(stored, rules.tolerance).is_empty() { break }
    other = alone.fit_at(own_angle, angle, model, original, rules) else continue
    if loses_a_jog(other.stored, stored, rules.tolerance) { (best, best_angle) = (other, angle) }
  }

  best
}

fn Layout.count_square_rings(self, choice: Choice?) -> Int {
  shape = match choice?.source {
    some(:own(own)) => own
    some(:copied(index)) => @shapes[index]
    none => return 0
  }

  Int(is_square(shape.outline)) + shape.courtyards.count(yard => is_square(yard.ring))
}

fn Layout.fit_at(
  self,
  own_angle: Angle,
  shared_angle: Angle,
  model: Building,
  original: Building,
  rules: Rules,
) -> Choice? {
  claim if result is some(choice) {
    choice.stored.id == original.id and rules.allows(original, choice.stored)
  }

  for attempt in Attempt.all {
    if attempt is :square and shared_angle == own_angle { continue }  // That was just tried.
    frame = Frame(attempt.grid, if attempt.shares_angle { shared_angle } else { own_angle }, @step)
    shape = propose(model, frame, attempt.style, rules.tolerance) else continue
    if can_be_copied(shape) {
      wanted = Wanted(shape, frame, original.outline, rules.tolerance / frame.step)
      found = @find_copy(wanted, original.id, stored => rules.allows(original, stored))
      if found is not none { return found }
    }

    pose = Pose { frame, anchor: shape.low }
    stored = allowed(shape, pose, original, rules) else continue
    return Choice { source: :own(shape), pose, method: attempt.style.method, stored }
  }

  none
}

// Returns a copy that has just the same walls as a choice with its own shape.
pub fn Layout.copy_for(self, own: Choice, original: Building, rules: Rules) -> Choice? {
  claim if result is some(choice) {
    choice.stored == own.stored or rules.allows(original, choice.stored)
  }

  :own(shape) = own.source else return none
  if not can_be_copied(shape) { return none }
  @find_copy(Wanted(shape, own.pose.frame, own.stored.outline, 0), original.id, stored => {
    stored == own.stored or rules.allows(original, stored)
  })
}

// Naming a shape from further back than this would take nearly as many bits as a rectangle does.
const neighbor_count = 64

// Tries the shapes of the latest buildings first, since those take the fewest bits to name. The
// wanted shape has to be one that can be copied. A match has as many corners, so it can be too.
fn Layout.find_copy(self, wanted: Wanted, id: u64, is_allowed: fn(Building) -> Bool) -> Choice? {
  claim if result is some(choice) { choice.stored.id == id and is_allowed(choice.stored) }

  for index in reverse max(@placements.size - neighbor_count, 0)..@placements.size {
    neighbor = @placements[index]
    if neighbor.pose.frame.step != wanted.frame.step or @last_uses[neighbor.shape] != index {
      continue
    }

    pose = wanted.pose_for(@shapes[neighbor.shape]) else continue
    stored = @shapes[neighbor.shape].trace(id, pose) else continue
    if not is_allowed(stored) { continue }
    method: Method = if pose.mirror == Mirror {} { :shifted_copy } else { :mirrored_copy }
    return Choice { source: :copied(neighbor.shape), pose, method, stored }
  }

  none
}

// Returns the street's angle if turning a building to it moves its ends by under half the
// tolerance, and otherwise the building's own.
pub fn angle_beside(street: Angle, original: Building, own: Angle, tolerance: Distance) -> Angle {
  length = Bounds.around(original.outline).longer_side()
  radians = F64(turn_between(street, own).abs()) * (pi / 2.0 / F64(angle_count))
  if radians * F64(length) < F64(tolerance) { street } else { own }
}
