// One way to store a building, which a tile can take as it is.

import ../format/shape { Pose, Shape }
import ../geometry/building { Building }
import ./rules { Rules }

pub type Method = squared | shifted_copy | mirrored_copy | free | exact

// A copy has the position of its shape in the layout.
pub type Source = own(Shape) | copied(Size)

// `stored` is the building as a phone will see it.
pub data Choice { source: Source, pose: Pose, method: Method, stored: Building }

// Returns the building that a shape would give, if the rules allow it in place of the original.
pub fn allowed(shape: Shape, pose: Pose, original: Building, rules: Rules) -> Building? {
  stored = try shape.trace(original.id, pose)
  if rules.allows(original, stored) { stored } else { none }
}
