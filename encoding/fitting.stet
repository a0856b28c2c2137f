// Searches for the way to store one building in a tile. It tries the cheapest way first, and takes
// the first that the rules allow.

import math { pi }
import ../format/frame { Angle, Frame, Grid, angle_count }
import ../format/shape { Pose }
import ../format/tile { can_be_copied, turn_between }
import ../geometry/building { Building }
import ../geometry/plane { Bounds, Distance }
import ./choice { Choice, allowed }
import ./copying { Wanted }
import ./jogs { loses_a_jog, possible_jogs }
import ./layout { Layout }
import ./proposing { Style, propose }
import ./rules { Rules }
import ./smoothing { without_stairs }
import ./squaring { main_direction }

// An attempt that `shares_angle` takes the last building's angle if that's near its own, which
// saves writing a turn.
table Attempt      | grid: Grid | style: Style | shares_angle: Bool {
  square_on_street | :coarse    | :square      | true
  square           | :coarse    | :square      | false
  fine_square      | :fine      | :square      | false
  free             | :coarse    | :free        | true
  fine_free        | :fine      | :free        | true
}

// Returns how a building would be stored if it had no neighbors, unless that's exactly.
pub fn approximate_alone(original: Building, rules: Rules) -> Choice? {
  approximate(Layout(rules.tolerance), original, rules)
}

// Returns none if the rules allow no change to the building.
pub fn approximate(layout: Layout, original: Building, rules: Rules) -> Choice? {
  claim if result is some(choice) {
    choice.stored.id == original.id and rules.allows(original, choice.stored)
  }

  essentials = rules.essentials(original)
  if without_stairs(essentials, rules.tolerance) is some(smooth)
      and fit(layout, smooth, original, rules) is some(choice) {
    return choice
  }

  fit(layout, essentials, original, rules)
}

// Makes its proposals from `model`, and has the rules judge them against the original.
fn fit(layout: Layout, model: Building, original: Building, rules: Rules) -> Choice? {
  claim if result is some(choice) {
    choice.stored.id == original.id and rules.allows(original, choice.stored)
  }

  own_angle = main_direction(model.outline) else layout.street
  on_street = angle_beside(layout.street, original, own_angle, rules.tolerance)
  var best = fit_at(layout, own_angle, on_street, model, original, rules)

  // A tile's first building is fitted alone, and may take the map's axes. A ring that's squared
  // then is squared among neighbors too. The outline has already been tried at its own angle.
  alone = Layout(rules.tolerance)
  on_axes = angle_beside(alone.street, original, own_angle, rules.tolerance)
  var best_angle = on_street
  square_rings = layout.count_square_rings(best)
  if on_axes != on_street
      and square_rings <= model.courtyards.size
      and (square_rings > 0 or on_axes != own_angle) {
    other = fit_at(alone, own_angle, on_axes, model, original, rules)
    if alone.count_square_rings(other) > square_rings { (best, best_angle) = (other, on_axes) }
  }

  // At a borrowed angle its walls slant, which can make a jog look too large to remove, and a
  // borrowed shape can fit where its own would be simplified further. So either gives way if a jog
  // goes when the building is fitted alone, or at its own angle.
  for angle in [on_axes, own_angle].first_items(if on_axes == own_angle { 1 } else { 2 }) {
    if angle == best_angle and best?.source is not some(:copied(_)) { continue }
    stored = best?.stored else original
    if possible_jogs(stored, rules.tolerance).is_empty() { break }
    other = fit_at(alone, own_angle, angle, model, original, rules) else continue
    if loses_a_jog(other.stored, stored, rules.tolerance) { (best, best_angle) = (other, angle) }
  }

  best
}

fn fit_at(
  layout: Layout,
  own_angle: Angle,
  shared_angle: Angle,
  model: Building,
  original: Building,
  rules: Rules,
) -> Choice? {
  claim if result is some(choice) {
    choice.stored.id == original.id and rules.allows(original, choice.stored)
  }

  for attempt in Attempt.all {
    if attempt is :square and shared_angle == own_angle { continue }  // That was just tried.
    frame =
      Frame(attempt.grid, if attempt.shares_angle { shared_angle } else { own_angle }, layout.step)
    shape = propose(model, frame, attempt.style, rules.tolerance) else continue
    if can_be_copied(shape) {
      wanted = Wanted(shape, frame, original.outline, rules.tolerance / frame.step)
      found = layout.find_copy(wanted, original.id, stored => rules.allows(original, stored))
      if found is not none { return found }
    }

    pose = Pose { frame, anchor: shape.low }
    stored = allowed(shape, pose, original, rules) else continue
    return Choice { source: :own(shape), pose, method: attempt.style.method, stored }
  }

  none
}

// Returns the street's angle if turning a building to it moves its ends by under half the
// tolerance, and otherwise the building's own.
pub fn angle_beside(street: Angle, original: Building, own: Angle, tolerance: Distance) -> Angle {
  length = Bounds.around(original.outline).longer_side()
  radians = F64(turn_between(street, own).abs()) * (pi / 2.0 / F64(angle_count))
  if radians * F64(length) < F64(tolerance) { street } else { own }
}
