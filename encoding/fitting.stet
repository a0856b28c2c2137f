// Searches for the way to store one building in a tile. It tries the cheapest way first, and takes
// the first that the rules allow.

import ../format/frame { Angle, Frame, Grid }
import ../format/shape { Pose }
import ../format/tile { can_be_copied }
import ../geometry/building { Building }
import ../geometry/plane { Bounds }
import ./bearings { angle_beside }
import ./choice { Choice, allowed }
import ./copying { Wanted }
import ./jogs { loses_a_jog, possible_jogs }
import ./layout { Layout }
import ./proposing { Style, propose }
import ./rules { Rules }
import ./smoothing { without_stairs }
import ./squaring { main_direction }

// An attempt that `shares_angle` takes the last building's angle if that's near its own, which
// saves writing a turn.
table Attempt      | grid: Grid | style: Style | shares_angle: Bool {
  square_on_street | :coarse    | :square      | true
  square           | :coarse    | :square      | false
  fine_square      | :fine      | :square      | false
  free             | :coarse    | :free        | true
  fine_free        | :fine      | :free        | true
}

// Returns how a building would be stored if it had no neighbors, unless that's exactly.
pub fn approximate_alone(original: Building, rules: Rules) -> Choice? {
  approximate(Layout(rules.tolerance), original, rules)
}

// Returns none if the rules allow no change to the building.
pub fn approximate(layout: Layout, original: Building, rules: Rules) -> Choice? {
  claim if result is some(choice) {
    choice.stored.id == original.id and rules.allows(original, choice.stored)
  }

  essentials = rules.essentials(original)
  if without_stairs(essentials, rules.tolerance) is some(smooth)
      and fit(layout, smooth, original, rules) is some(choice) {
    return choice
  }

  fit(layout, essentials, original, rules)
}

// Proposals are made from `model`, and the rules judge them against `original`.
data Search { model: read Building, original: read Building, rules: read Rules, own_angle: Angle }

// What a search found when it was given this angle to share.
data Found { choice: Choice?, shared_angle: Angle }

spec fn Search.allows(self, found: Found) -> Bool {
  found.choice is not some(choice)
    or (choice.stored.id == @original.id and @rules.allows(@original, choice.stored))
}

// Borrowing a neighbor's angle or shape saves bytes, but mustn't cost a building its right angles
// or leave it a jog. So if it may have, the building is fitted again in an empty tile.
fn fit(layout: Layout, model: Building, original: Building, rules: Rules) -> Choice? {
  claim if result is some(choice) {
    choice.stored.id == original.id and rules.allows(original, choice.stored)
  }

  own_angle = main_direction(model.outline) else layout.street
  search = Search { model, original, rules, own_angle }
  box = Bounds.around(original.outline)
  var best = search.run(layout, angle_beside(layout.street, box, own_angle, rules.tolerance))

  // An empty tile's street runs along the map's axes.
  empty = Layout(rules.tolerance)
  lone_angle = angle_beside(empty.street, box, own_angle, rules.tolerance)

  square_rings = layout.count_square_rings(best.choice)
  if search.may_square_more(best, square_rings, lone_angle) {
    other = search.run(empty, lone_angle)
    if empty.count_square_rings(other.choice) > square_rings { best = other }
  }

  search.shed_jogs(edit best, empty, lone_angle)
  take best.choice
}

// Whether another angle could square more of the building's rings than the `square_rings` so far.
fn Search.may_square_more(self, found: Found, square_rings: Int, angle: Angle) -> Bool {
  if angle == found.shared_angle or square_rings == 1 + @model.courtyards.size { return false }

  // Every run tries the building's own angle before it gives up on right angles.
  has_given_up = square_rings == 0
  not (has_given_up and angle == @own_angle)
}

// At a borrowed angle a building's walls slant, which can make a jog look too large to remove, and
// a borrowed shape can fit where its own would be simplified further. So either gives way if a jog
// goes at the angle that the building takes alone, or at its own.
fn Search.shed_jogs(self, edit best: Found, empty: Layout, lone_angle: Angle) {
  proved require @allows(best)

  claim @allows(best)

  tolerance = @rules.tolerance
  angles = [lone_angle, @own_angle]
  for angle in angles.first_items(if lone_angle == @own_angle { 1 } else { 2 }) {
    if best.would_repeat_at(angle) { continue }
    stored = best.choice?.stored else @original
    if possible_jogs(stored, tolerance).is_empty() { return }
    other = @run(empty, angle)
    if other.choice is some(choice) and loses_a_jog(choice.stored, stored, tolerance) {
      best = other
    }
  }
}

// Whether a run in an empty tile at this angle would only find the same again.
fn Found.would_repeat_at(self, angle: Angle) -> Bool {
  angle == @shared_angle and @choice?.source is not some(:copied(_))
}

// Makes each attempt in turn, first as a copy and then with a shape of the building's own.
fn Search.run(self, layout: Layout, shared_angle: Angle) -> Found {
  claim @allows(result)

  for attempt in Attempt.all {
    if attempt is :square and shared_angle == @own_angle { continue }  // That was just tried.
    angle = if attempt.shares_angle { shared_angle } else { @own_angle }
    frame = Frame(attempt.grid, angle, layout.step)
    shape = propose(@model, frame, attempt.style, @rules.tolerance) else continue
    if can_be_copied(shape) {
      wanted = Wanted(shape, frame, @original.outline, @rules.tolerance / frame.step)
      choice = layout.find_copy(wanted, @original.id, stored => @rules.allows(@original, stored))
      if choice is not none { return Found { choice, shared_angle } }
    }

    pose = Pose { frame, anchor: shape.low }
    stored = allowed(shape, pose, @original, @rules) else continue
    own = Choice { source: :own(shape), pose, method: attempt.style.method, stored }
    return Found { choice: own, shared_angle }
  }

  Found { choice: none, shared_angle }
}
