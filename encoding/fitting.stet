// Chooses how each building of a tile is stored. It tries the cheapest way first, and takes the
// first that the rules allow. If they allow none, the building is stored exactly as it was drawn.

import math { pi }
import /format/frame { Angle, Cell, Frame, Grid, Step, angle_count }
import /format/shape { Pose, Ring, Shape, Yard, from_lowest }
import /format/tile { Placement, turn_between }
import /geometry/building { Building }
import /geometry/plane { Bounds, Distance, Point }
import ./rules { Rules }
import ./simplifying { simplified }
import ./squaring { main_direction, squared }

pub type Method = squared | free | exact

// `stored` is the building as a phone will see it.
data Choice { shape: Shape, pose: Pose, method: Method, stored: Building }

// The buildings of one tile so far. The last three lists have an item for each building.
pub type Layout {
  pub readonly step: Step,
  street: Angle = 0,
  pub readonly shapes: List<Shape> = [],
  pub readonly placements: List<Placement> = [],
  pub readonly methods: List<Method> = [],
  pub readonly stored: List<Building> = [],
}

// Snapping a corner to the coarse grid uses up to half of the tolerance.
pub fn Layout.new(tolerance: Distance) -> Layout { Layout { step: max(2 * tolerance / 3, 1) } }

// Adds a building that's tidy and has no flaw.
pub fn Layout.add(edit self, original: Building, rules: Rules) {
  choice = @approximate(original, rules) else exactly(original, @step)
  Choice { shape, pose, method, stored } = take choice
  if pose.frame.grid is not :exact { @street = pose.frame.angle }
  @placements.push(Placement { id: original.id, shape: @shapes.size, pose })
  @shapes.push(shape)
  @methods.push(method)
  @stored.push(stored)
}

table Attempt      | grid: Grid | is_square: Bool {
  square_on_street | :coarse    | true
  square           | :coarse    | true
  fine_square      | :fine      | true
  free             | :coarse    | false
  fine_free        | :fine      | false
}

fn Layout.approximate(self, original: Building, rules: Rules) -> Choice? {
  essentials = rules.essentials(original)
  own_angle = main_direction(original.outline) else @street
  for attempt in Attempt.all {
    is_on_street = attempt is :square_on_street
    if is_on_street and not can_share_angle(original, own_angle, @street, rules.tolerance) {
      continue
    }

    frame = Frame(attempt.grid, if is_on_street { @street } else { own_angle }, @step)
    shape = propose(essentials, frame, attempt, rules.tolerance) else continue
    pose = Pose { frame, anchor: shape.low }
    stored = allowed(shape, pose, original, rules) else continue
    return Choice { shape, pose, method: if attempt.is_square { :squared } else { :free }, stored }
  }

  none
}

// Returns the building that a shape would give, if the rules allow it in place of the original.
fn allowed(shape: Shape, pose: Pose, original: Building, rules: Rules) -> Building? {
  stored = try shape.trace(original.id, pose)
  if rules.allows(original, stored) { stored } else { none }
}

// Whether turning a building to its neighbor's angle moves its ends by under half the tolerance.
fn can_share_angle(original: Building, own: Angle, street: Angle, tolerance: Distance) -> Bool {
  bounds = Bounds.around(original.outline)
  length = max(Int(bounds.high.x) - bounds.low.x, Int(bounds.high.y) - bounds.low.y)
  radians = F64(turn_between(street, own).abs()) * (pi / 2.0 / F64(angle_count))
  own != street and radians * F64(length) < F64(tolerance)
}

// A free outline with more corners than this is likely a curve, which the coarse grid makes lumpy.
const most_coarse_corners = 10

fn propose(drawn: Building, frame: Frame, attempt: Attempt, tolerance: Distance) -> Shape? {
  cells = F64(tolerance) / F64(frame.step)

  // The fine grid is tried when the coarse one was refused, so it's more cautious in other ways
  // too.
  (largest_jog, slack) = if attempt.grid is :coarse {
    (cells, cells / 3.0)
  } else {
    (cells / 2.0, cells / 4.0)
  }

  spots = frame.project(drawn.outline)
  outline = try if attempt.is_square {
    squared(spots, cells, largest_jog)
  } else {
    simplified(spots, slack)
  }

  if attempt is :free and outline.size > most_coarse_corners { return none }

  var courtyards = List<Yard>()
  for yard in drawn.courtyards {
    yard_spots = frame.project(yard.outline)
    square = if attempt.is_square { squared(yard_spots, cells, largest_jog) } else { none }
    ring = square else try simplified(yard_spots, slack)
    courtyards.push(Yard { ring, is_important: yard.is_important })
  }

  Shape(outline, courtyards)
}

fn exactly(original: Building, step: Step) -> Choice {
  courtyards = original.courtyards.map(yard => {
    Yard { ring: exact_ring(yard.outline), is_important: yard.is_important }
  })

  shape = Shape(exact_ring(original.outline), courtyards)
  pose = Pose { frame: Frame(:exact, 0, step), anchor: shape.low }
  stored = shape.trace(original.id, pose) else panic("the original is on the map")
  Choice { shape, pose, method: :exact, stored }
}

fn exact_ring(ring: [Point]) -> Ring {
  from_lowest(ring.map(point => Cell { u: point.x, v: point.y }))
}
