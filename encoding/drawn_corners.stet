// The two ways to store a building without moving a corner. Both use the map's own grid.

part proofs/drawn_corners

import ../format/frame { Cell, Frame, Step }
import ../format/shape { Pose, Ring, Shape, Yard, from_lowest }
import ../geometry/building { Building }
import ../geometry/plane { Point }
import ./choice { Choice, allowed }
import ./proposing { redrawn }
import ./rules { Rules }
import ./simplifying { simplified }

// Keeps every corner and every courtyard. This is the only choice that the rules needn't allow, and
// the only one that a caller sees as exact.
pub fn exactly(original: Building, step: Step) -> Choice {
  claim result.stored.id == original.id and has_same_corners(result.stored, original)

  courtyards = original.courtyards.map(yard => {
    Yard { ring: exact_ring(yard.outline), is_important: yard.is_important }
  })

  shape = Shape(exact_ring(original.outline), courtyards)
  pose = Pose { frame: Frame(:exact, 0, step), anchor: shape.low }
  stored = shape.trace(original.id, pose) else panic("the original is on the map")
  proof traced_in_place(shape, pose, shape.outline, original.outline, stored.outline)

  Choice { source: :own(shape), pose, method: :exact, stored }
}

fn exact_ring(ring: [Point]) -> Ring {
  claim is_rotation_in_cells(result, ring)

  from_lowest(ring.map(point => Cell { u: point.x, v: point.y }))
}

// Keeps the corners, less any along a straight wall, but fills in the courtyards that may be.
// That's a change, so the rules have to allow it, and a caller sees it as free.
pub fn free_in_place(original: Building, rules: Rules) -> Choice? {
  claim if result is some(choice) { rules.allows(original, choice.stored) }

  frame = Frame(:exact, 0, 1)
  shape = try redrawn(rules.essentials(original), ring => simplified(frame.project(ring), 0.0))
  pose = Pose { frame, anchor: shape.low }
  stored = try allowed(shape, pose, original, rules)
  Choice { source: :own(shape), pose, method: :free, stored }
}
