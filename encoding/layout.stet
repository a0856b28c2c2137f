// Holds what a tile will be written from, and finds shapes in it to copy.

import ../format/frame { Angle, Step }
import ../format/shape { Mirror, Shape, is_square }
import ../format/tile { Placement, can_be_copied }
import ../geometry/building { Building }
import ../geometry/plane { Distance }
import ./choice { Choice, Method }
import ./copying { Wanted }
import ./proposing { coarse_step }
import ./rules { Rules }

// The buildings of one tile so far. The first two lists have an item for each shape, and the rest
// for each building.
pub type Layout {
  pub readonly step: Step,

  // The angle of the latest building that has one.
  pub readonly street: Angle = 0,
  pub readonly shapes: List<Shape> = [],
  last_uses: List<Size> = [],
  pub readonly placements: List<Placement> = [],
  pub readonly methods: List<Method> = [],
  pub readonly stored: List<Building> = [],
}

pub fn Layout.new(tolerance: Distance) -> Layout { Layout { step: coarse_step(tolerance) } }

pub fn Layout.push(edit self, take choice: Choice) {
  claim @stored == old @stored + [(old choice).stored]

  Choice { source, pose, method, stored } = take choice
  if pose.frame.grid is not :exact { @street = pose.frame.angle }
  shape = match take source {
    :copied(index) => index
    :own(new_shape) => {
      @shapes.push(new_shape)
      @last_uses.push(0)
      @shapes.size - 1
    }
  }

  @last_uses[shape] = @placements.size
  @placements.push(Placement { id: stored.id, shape, pose })
  @methods.push(method)
  @stored.push(stored)
}

pub fn Layout.count_square_rings(self, choice: Choice?) -> Int {
  shape = match choice?.source {
    some(:own(own)) => own
    some(:copied(index)) => @shapes[index]
    none => return 0
  }

  Int(is_square(shape.outline)) + shape.courtyards.count(yard => is_square(yard.ring))
}

// Returns a copy that has just the same walls as a choice with its own shape.
pub fn Layout.copy_for(self, own: Choice, original: Building, rules: Rules) -> Choice? {
  claim if result is some(choice) {
    choice.stored == own.stored or rules.allows(original, choice.stored)
  }

  :own(shape) = own.source else return none
  if not can_be_copied(shape) { return none }
  @find_copy(Wanted(shape, own.pose.frame, own.stored.outline, 0), original.id, stored => {
    stored == own.stored or rules.allows(original, stored)
  })
}

// Naming a shape from further back than this would take nearly as many bits as a rectangle does.
const neighbor_count = 64

// Tries the shapes of the latest buildings first, since those take the fewest bits to name. The
// wanted shape has to be one that can be copied. A match has as many corners, so it can be too.
pub fn Layout.find_copy(
  self,
  wanted: Wanted,
  id: u64,
  is_allowed: fn(Building) -> Bool,
) -> Choice? {
  claim if result is some(choice) { choice.stored.id == id and is_allowed(choice.stored) }

  for index in reverse max(@placements.size - neighbor_count, 0)..@placements.size {
    neighbor = @placements[index]
    if neighbor.pose.frame.step != wanted.frame.step or @last_uses[neighbor.shape] != index {
      continue
    }

    pose = wanted.pose_for(@shapes[neighbor.shape]) else continue
    stored = @shapes[neighbor.shape].trace(id, pose) else continue
    if not is_allowed(stored) { continue }
    method: Method = if pose.mirror == Mirror {} { :shifted_copy } else { :mirrored_copy }
    return Choice { source: :copied(neighbor.shape), pose, method, stored }
  }

  none
}
