// Where two rings touch, each takes up a wedge of the ground around that point. If the wedges
// overlap then so do the rings, even if no wall crosses another and no corner is inside.

import ./plane { Point, Segment, dot }

// The ground around `tip`, going counterclockwise from the direction of `first` to that of `last`.
pub data Wedge { tip: Point, first: Point, last: Point }

// Returns the rest of the ground around the tip.
pub fn Wedge.outside(self) -> Wedge { Wedge { tip: @tip, first: @last, last: @first } }

// Whether two wedges with the same tip share more than an edge.
pub fn Wedge.overlaps(self, other: Wedge) -> Bool { @faces(other.first) or other.faces(@first) }

// The first edge counts, and the last doesn't.
fn Wedge.faces(self, point: Point) -> Bool {
  first_edge = Segment { from: @tip, to: @first }
  if first_edge.side(point) == 0 and dot(@tip, @first, point) > 0 { return true }

  is_after_first = first_edge.side(point) > 0
  is_before_last = Segment { from: @tip, to: @last }.side(point) < 0
  is_narrow = first_edge.side(@last) > 0
  if is_narrow { is_after_first and is_before_last } else { is_after_first or is_before_last }
}
