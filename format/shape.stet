// A shape is a building's rings in the cells of a frame, with no place on the map.
//
// A ring is written as one of two kinds. The first number is `square_corners`, which is 0 for a
// free ring, and otherwise 1 for four corners, 2 for six, and so on.
//
// - A square ring's walls run along u and v in turn, so each is a single length. The first two run
//   forward and have no sign, and the last two aren't written, since they have to close the ring.
// - A free ring has its number of corners less 3, and then the change in u and in v along each wall
//   but the last.
//
// A shape is its outline, the number of courtyards, and then for each courtyard a bit that says if
// it's important, how far its first corner is from the outline's, and its ring.

import ../geometry/building { Building, Courtyard }
import ../geometry/plane { Point }
import ./damage { Damaged }
import ./frame { Cell, Frame }
import ./numbers { Offset, Reader, Writer }

pub type Ring = List<Cell> where it.size > 0
pub data Yard { ring: Ring, is_important: Bool }

// The outline fits in the box from `low` to `high`.
pub type Shape {
  pub readonly outline: Ring,
  pub readonly courtyards: List<Yard>,
  pub readonly low: Cell,
  pub readonly high: Cell,
}
  claim every cell in @outline { @low.u <= cell.u <= @high.u and @low.v <= cell.v <= @high.v }

pub fn Shape.new(take outline: Ring, take courtyards: List<Yard>) -> Shape {
  var low = outline[0], high = outline[0]
  for cell in outline {
    low = Cell { u: min(low.u, cell.u), v: min(low.v, cell.v) }
    high = Cell { u: max(high.u, cell.u), v: max(high.v, cell.v) }
  }

  Shape { outline, courtyards, low, high }
}

// Starts a ring at the leftmost of its lowest corners. If the ring is counterclockwise and has only
// right angles, it can then be written as a square one.
pub fn from_lowest(take ring: Ring) -> Ring {
  claim any start in 0..ring.size { result == ring[start..] + ring[..start] }

  spec before = ring
  start = ring.find_min_by(cell => (cell.v, cell.u)) else panic("a ring has a corner")
  ring[..start].reverse()
  ring[start..].reverse()
  ring.reverse()
  prove ring == before[start..] + before[..start]
  ring
}

pub fn is_square(ring: [Cell]) -> Bool {
  if ring.size < 4 or ring.size % 2 == 1 { return false }
  ring[0].u < ring[1].u and ring[1].v < ring[2].v and ring.size.all_below(i => {
    next = ring[if i + 1 < ring.size { i + 1 } else { 0 }]
    (ring[i].v == next.v) == (i % 2 == 0) and (ring[i].u == next.u) == (i % 2 == 1)
  })
}

// The flips come first, within the shape's box. Swapping u and v then mirrors it about a diagonal.
pub data Mirror { flips_u: Bool = false, flips_v: Bool = false, swaps: Bool = false }

pub fn Mirror.from_code(code: Int) -> Mirror {
  require 0 <= code < 8

  Mirror { flips_u: code & 1 != 0, flips_v: code & 2 != 0, swaps: code & 4 != 0 }
}

pub fn Mirror.code(self) -> Int { Int(@flips_u) + 2 * Int(@flips_v) + 4 * Int(@swaps) }

// Whether it makes a counterclockwise ring run clockwise.
pub fn Mirror.reverses(self) -> Bool { @flips_u != (@flips_v != @swaps) }

// Returns how far a cell is from the low corner of the shape's box, once the shape is mirrored.
pub inline fn Shape.offset_of(self, cell: Cell, mirror: Mirror) -> (Int, Int) {
  u = if mirror.flips_u { @high.u - cell.u } else { cell.u - @low.u }
  v = if mirror.flips_v { @high.v - cell.v } else { cell.v - @low.v }
  if mirror.swaps { (v, u) } else { (u, v) }
}

// Puts a shape on the map, with the low corner of its box at the anchor.
pub data Pose { frame: Frame, anchor: Cell, mirror: Mirror = Mirror {} }

// Returns none if a corner would be off the map.
pub fn Shape.trace(self, id: u64, pose: Pose) -> Building? {
  claim if result is some(traced) { traced.id == id and traced.outline.size == @outline.size }
  claim if result is some(traced) { @is_traced_as(@outline, pose, traced.outline) }
  claim if result is some(traced) { @are_traced_as(@courtyards, pose, traced.courtyards) }

  var courtyards = List<Courtyard>()
  for yard in @courtyards {
    outline = try @trace_ring(yard.ring, pose)
    courtyards.push(Courtyard { outline, is_important: yard.is_important })
  }

  Building { id, outline: try @trace_ring(@outline, pose), courtyards }
}

fn Shape.trace_ring(self, ring: Ring, pose: Pose) -> List<Point>? {
  claim if result is some(traced) { traced.size == ring.size }
  claim if result is some(traced) { @is_traced_as(ring, pose, traced) }

  var points = List.filled(ring.size, Point { x: 0, y: 0 })
  for i, cell in ring { points[i] = try @point_of(cell, pose) }
  if pose.mirror.reverses() { points.reverse() }
  points
}

pub inline fn Shape.point_of(self, cell: Cell, pose: Pose) -> Point? {
  (u, v) = @offset_of(cell, pose.mirror)
  pose.frame.to_map(pose.anchor.u + u, pose.anchor.v + v)
}

// Whether each point is where the pose puts the ring's corner, in an order that keeps its
// direction.
pub spec fn Shape.is_traced_as(self, ring: [Cell], pose: Pose, points: [Point]) -> Bool {
  points.size == ring.size and every i, point in points {
    @point_of(ring[if pose.mirror.reverses() { ring.size - 1 - i } else { i }], pose) == point
  }
}

pub spec fn Shape.are_traced_as(self, yards: [Yard], pose: Pose, traced: [Courtyard]) -> Bool {
  traced.size == yards.size and every i, yard in yards {
    traced[i].is_important == yard.is_important
      and @is_traced_as(yard.ring, pose, traced[i].outline)
  }
}

pub fn Shape.write(self, edit writer: Writer) {
  write_ring(@outline, edit writer)
  writer.put(:courtyard_count, u64(@courtyards.size))
  for yard in @courtyards {
    writer.put_bit(yard.is_important)
    writer.put_signed(:courtyard_offset, yard.ring[0].u - @outline[0].u)
    writer.put_signed(:courtyard_offset, yard.ring[0].v - @outline[0].v)
    write_ring(yard.ring, edit writer)
  }
}

fn write_ring(ring: Ring, edit writer: Writer) {
  require ring.size >= 3

  if is_square(ring) {
    writer.put(:square_corners, u64(ring.size / 2 - 1))
    writer.put(:wall, u64(ring[1].u - ring[0].u))
    writer.put(:wall, u64(ring[2].v - ring[1].v))
    for i in 2..ring.size - 2 by 2 {
      writer.put_signed(:wall, ring[i + 1].u - ring[i].u)
      writer.put_signed(:wall, ring[i + 2].v - ring[i + 1].v)
    }
  } else {
    writer.put(:square_corners, 0)
    writer.put(:free_corners, u64(ring.size - 3))
    for i in 1..ring.size {
      writer.put_signed(:free_wall, ring[i].u - ring[i - 1].u)
      writer.put_signed(:free_wall, ring[i].v - ring[i - 1].v)
    }
  }
}

// Each courtyard, and each wall after a ring's first two, takes at least a bit. So however large a
// count is, a short input runs out before it fills memory.
pub fn Shape.read(edit reader: Reader) -> Shape fails Damaged {
  origin = Cell { u: 0, v: 0 }
  outline = read_ring(edit reader, origin)
  var courtyards = List<Yard>()
  for _ in 0..reader.amount(:courtyard_count) {
    is_important = reader.bit()
    start = Cell { u: reader.signed(:courtyard_offset), v: reader.signed(:courtyard_offset) }
    courtyards.push(Yard { ring: read_ring(edit reader, start), is_important })
  }

  Shape(outline, courtyards)
}

fn read_ring(edit reader: Reader, start: Cell) -> Ring fails Damaged {
  var ring: Ring = [start], at = start
  pairs = reader.amount(:square_corners)
  if pairs == 0 {
    for _ in 0..reader.amount(:free_corners) + 2 {
      at = along_wall(at, reader.signed(:free_wall), reader.signed(:free_wall))
      ring.push(at)
    }

    return ring
  }

  for pair in 0..pairs {
    at = along_wall(at, if pair == 0 { reader.amount(:wall) } else { reader.signed(:wall) }, 0)
    ring.push(at)
    at = along_wall(at, 0, if pair == 0 { reader.amount(:wall) } else { reader.signed(:wall) })
    ring.push(at)
  }

  ring.push(Cell { u: start.u, v: at.v })
  ring
}

inline fn along_wall(from: Cell, u: Offset, v: Offset) -> Cell fails Damaged {
  if u == 0 and v == 0 { fail :malformed }
  moved(from, u, v)
}

pub inline fn moved(from: Cell, u: Offset, v: Offset) -> Cell fails Damaged {
  Cell {
    u: Offset.of(from.u + u) else fail :malformed,
    v: Offset.of(from.v + v) else fail :malformed,
  }
}
