// Why an exact building comes back with the corners that were drawn.

part of drawn_corners

import ../../format/shape { Mirror }
import ../../geometry/exact { is_rotation }
import ../promises { has_same_corners }

spec fn is_rotation_in_cells(cells: [Cell], ring: [Point]) -> Bool {
  any start in 0..ring.size { are_at(cells, ring[start..] + ring[..start]) }
}

spec fn are_at(cells: [Cell], points: [Point]) -> Bool {
  cells.size == points.size
    and every i, cell in cells { cell.u == points[i].x and cell.v == points[i].y }
}

proof fn traced_in_place(shape: Shape, pose: Pose, cells: [Cell], ring: [Point], traced: [Point]) {
  require pose.frame.grid is :exact, pose.anchor == shape.low, pose.mirror == Mirror {}
  require is_rotation_in_cells(cells, ring), shape.is_traced_as(cells, pose, traced)

  claim is_rotation(traced, ring)
}
