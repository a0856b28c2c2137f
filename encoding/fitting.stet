// Chooses how each building of a tile is stored.

import /format/frame { Cell, Frame, Step }
import /format/shape { Pose, Ring, Shape, Yard, from_lowest }
import /format/tile { Placement }
import /geometry/building { Building }
import /geometry/plane { Point }

// The buildings of one tile so far. `outlines` has each as a phone will see it.
pub type Layout {
  pub readonly step: Step,
  pub readonly shapes: List<Shape> = [],
  pub readonly placements: List<Placement> = [],
  pub readonly outlines: List<Building> = [],
}

pub fn Layout.new(step: Step) -> Layout { Layout { step } }

// Adds a building that's tidy and has no flaw.
pub fn Layout.add(edit self, original: Building) {
  courtyards = original.courtyards.map(yard => {
    Yard { ring: exact_ring(yard.outline), is_important: yard.is_important }
  })

  shape = Shape(exact_ring(original.outline), courtyards)
  pose = Pose { frame: Frame(:exact, 0, @step), anchor: shape.low }
  @outlines.push(shape.trace(original.id, pose) else panic("the original is on the map"))
  @placements.push(Placement { id: original.id, shape: @shapes.size, pose })
  @shapes.push(shape)
}

fn exact_ring(ring: [Point]) -> Ring {
  from_lowest(ring.map(point => Cell { u: point.x, v: point.y }))
}
