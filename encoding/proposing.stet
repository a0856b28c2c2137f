// Proposes a building's own shape in a frame. The rules have yet to judge it.

import ../format/frame { Cell, Frame, Grid, Step }
import ../format/shape { Ring, Shape, Yard }
import ../geometry/building { Building }
import ../geometry/plane { Distance, Point }
import ./choice { Method }
import ./simplifying { main_corners, on_the_grid, simplified }
import ./squaring { squared, with_straight_walls }

// Snapping a corner to the coarse grid uses up to half of the tolerance.
pub fn coarse_step(tolerance: Distance) -> Step { max(2 * tolerance / 3, 1) }

// A `lined_up` shape is for a crooked house in a terrace. Its party walls lie on grid lines, as a
// squared one's do, so a neighbor can end anywhere along them.
pub table Style | method: Method {
  square        | :squared
  free          | :free
  lined_up      | :free
}

pub fn propose(drawn: Building, frame: Frame, style: Style, tolerance: Distance) -> Shape? {
  cells = F64(tolerance) / F64(frame.step)

  // The fine grid is tried when the coarse one was refused, so it's more cautious in other ways
  // too. A lined-up shape only takes it for a curve.
  is_cautious = frame.grid is :fine and style is not :lined_up
  (largest_jog, slack) = if is_cautious { (cells / 2.0, cells / 4.0) } else { (cells, cells / 3.0) }

  spots = frame.project(drawn.outline)
  outline = try match style {
    :square => squared(spots, cells, largest_jog)
    :free => simplified(spots, slack)
    :lined_up => {
      corners = main_corners(spots, slack).map(i => spots[i])
      on_the_grid(with_straight_walls(corners, 0.7 * cells))
    }
  }

  if not suits_its_grid(outline, style, frame.grid) { return none }

  var courtyards = List<Yard>()
  for yard in drawn.courtyards {
    yard_spots = frame.project(yard.outline)
    square = if style is :free { none } else { squared(yard_spots, cells, largest_jog) }
    ring = square else try simplified(yard_spots, slack)
    courtyards.push(Yard { ring, is_important: yard.is_important })
  }

  Shape(outline, courtyards)
}

// An outline with more free walls than this is likely a curve, which the coarse grid makes lumpy.
const most_coarse_walls = 10

// A curve never takes the coarse grid. Anything else that's lined up has to, since that's where its
// terrace's grid lines are.
pub inline fn suits_its_grid(outline: [Cell], style: Style, grid: Grid) -> Bool {
  free_walls = match style {
    :square => 0
    :free => outline.size
    :lined_up => count_slanting_walls(outline)
  }

  if free_walls > most_coarse_walls { return grid is not :coarse }
  grid is :coarse or style is not :lined_up
}

fn count_slanting_walls(ring: [Cell]) -> Int {
  var slanting = 0, before = ring[ring.size - 1]
  for cell in ring {
    slanting += Int(cell.u != before.u and cell.v != before.v)
    before = cell
  }

  slanting
}

// Returns the shape that has each of a building's rings redrawn, or none if one of them can't be.
pub fn redrawn(building: Building, redraw: fn([Point]) -> Ring?) -> Shape? {
  var courtyards = List<Yard>()
  for yard in building.courtyards {
    courtyards.push(Yard { ring: try redraw(yard.outline), is_important: yard.is_important })
  }

  Shape(try redraw(building.outline), courtyards)
}
