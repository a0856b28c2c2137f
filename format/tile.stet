// Writes and reads one tile, which needs nothing from any other. Its bytes are:
//
//   1 byte    the version, which is 1
//   varints   the lowest x and y (zigzag), the width and height, the coarse step, and the number of
//             buildings
//   bits      the codes and numbers that numbers.stet describes
//   4 bytes   the CRC-32 of all that, lowest byte first
//
// Each building is written in terms of the one before:
//
//   id_gap, id_falls   how far its identifier is from the last one, or at first from 0
//   grid               0 for coarse, 1 for fine and 2 for exact
//   turn               the change in the street's angle, modulo a quarter turn. Left out if exact
//   move_u, move_v     how far its anchor is from the last anchor, or at first from the tile's low
//                      corner, in cells of its own frame
//   source             0 if its own shape follows, or else how many buildings back its shape was
//                      last used
//   mirror             for a copy, how that shape is mirrored from the way it was first written

import crc
import cursor
import leb128
import ../geometry/building { Building }
import ../geometry/plane { Bounds, Point, whole_map }
import ./damage { Damaged }
import ./frame { Angle, Frame, Grid, Step, angle_count, moves_by_steps }
import ./numbers { Reader, Writer }
import ./shape { Mirror, Pose, Shape, moved }

const version = 1

// A copy takes a few bits, so without these limits a small tile could fill a phone's memory.
pub const most_buildings = 4096
pub const most_copied_corners = 128

pub type BuildingCount = Int where 1 <= it <= most_buildings

pub data Header { bounds: Bounds, step: Step, count: BuildingCount }

// `shape` is a position in the tile's shapes, which are listed in the order of their first use.
// That first use isn't mirrored.
pub data Placement { id: u64, shape: Size, pose: Pose }

pub fn can_be_copied(shape: Shape) -> Bool {
  var corners = shape.outline.size
  for yard in shape.courtyards {
    if corners > most_copied_corners { break }
    corners += yard.ring.size
  }

  corners <= most_copied_corners
}

// What the next building is written in terms of.
data Previous { id: u64 = 0, street: Angle = 0, anchor: Point }

pub fn write(bounds: Bounds, step: Step, shapes: [Shape], placements: [Placement]) -> List<u8> {
  require 1 <= placements.size <= most_buildings

  var bytes: List<u8> = [version]
  leb128.put_zigzag(edit bytes, bounds.low.x)
  leb128.put_zigzag(edit bytes, bounds.low.y)
  leb128.put(edit bytes, u64(Int(bounds.high.x) - bounds.low.x))
  leb128.put(edit bytes, u64(Int(bounds.high.y) - bounds.low.y))
  leb128.put(edit bytes, u64(step))
  leb128.put(edit bytes, u64(placements.size))

  var writer = Writer(), previous = Previous { anchor: bounds.low }, last_uses = List<Int>()
  for index, placement in placements {
    write_id(edit writer, edit previous, placement.id)
    write_pose(edit writer, edit previous, placement.pose)
    if placement.shape == last_uses.size {
      writer.put(:source, 0)
      shapes[placement.shape].write(edit writer)
      last_uses.push(index)
    } else {
      writer.put(:source, u64(index - last_uses[placement.shape]))
      writer.put(:mirror, u64(placement.pose.mirror.code()))
      last_uses[placement.shape] = index
    }
  }

  bytes = writer.finish(bytes)
  bytes.put_le32(crc.crc32(0, bytes))
  bytes
}

fn write_id(edit writer: Writer, edit previous: Previous, id: u64) {
  writer.put(:id_gap, max(id, previous.id) - min(id, previous.id))
  writer.put(:id_falls, u64(Int(id < previous.id)))
  previous.id = id
}

fn write_pose(edit writer: Writer, edit previous: Previous, pose: Pose) {
  frame = pose.frame
  writer.put(:grid, u64(Int(frame.grid)))
  if frame.grid is not :exact {
    writer.put_signed(:turn, turn_between(previous.street, frame.angle))
    previous.street = frame.angle
  }

  from = frame.to_cell(previous.anchor)
  writer.put_signed(:move_u, pose.anchor.u - from.u)
  writer.put_signed(:move_v, pose.anchor.v - from.v)
  previous.anchor = frame.to_map(pose.anchor.u, pose.anchor.v) else previous.anchor
}

// Returns the shortest turn from one angle to another. A quarter turn leaves a street grid the
// same.
pub fn turn_between(from: Angle, to: Angle) -> Int {
  (to - from + angle_count / 2).floor_mod(angle_count) - angle_count / 2
}

// Whether the bytes begin with this version, and end with the checksum of the rest.
pub spec fn is_sealed(bytes: [u8]) -> Bool {
  bytes.size > 4
    and bytes[0] == 1
    and bytes.le32(bytes.size - 4) == crc.crc32(0, bytes[..bytes.size - 4])
}

// Returns the header of a tile whose checksum is right, and the bytes of its numbers.
pub fn read_header(bytes: [u8]) -> (Header, [u8]) fails Damaged {
  if bytes.size < 5 { fail :bad_checksum }
  body = bytes[..bytes.size - 4]
  if crc.crc32(0, body) != bytes.load_le32(body.size) { fail :bad_checksum }
  if body[0] != version { fail :unknown_version(body[0]) }

  var input = cursor.new(body[1..])
  header = parse_header(edit input) catch _ { fail :malformed }
  (header else fail :malformed, input.rest)
}

fn parse_header(edit input: cursor.Cursor) -> Header? fails cursor.Error {
  low = Point { x: try i32.of(input.zigzag_varint()), y: try i32.of(input.zigzag_varint()) }
  high = Point {
    x: try i32.of(low.x + input.varint_size()),
    y: try i32.of(low.y + input.varint_size()),
  }

  step = try Step.of(input.varint_size())
  Header {
    bounds: Bounds.between(low, high),
    step,
    count: try BuildingCount.of(input.varint_size()),
  }
}

// Returns the buildings whose bounds meet the view. The others' numbers are read, since later
// buildings may copy them, but their corners aren't worked out.
pub fn read(bytes: [u8], view: Bounds) -> List<Building> fails Damaged {
  claim if succeeds { result.size <= most_buildings }
  claim if succeeds {
    every it in result {
      it.outline.size > 0 and Bounds.around(it.outline).meets(view)
    }
  }

  (header, packed) = read_header(bytes)
  if not header.bounds.meets(view) { return [] }
  read_contents(header, packed).in_view(view)
}

// What `write` was given.
type Contents { shapes: List<Shape>, placements: List<Placement> }
  claim every placement in @placements { placement.shape < @shapes.size }

fn read_contents(header: Header, packed: [u8]) -> Contents fails Damaged {
  claim if succeeds { result.placements.size == header.count }

  // Bytes that are left over are never ignored.
  claim if succeeds { Reader.finish returned _ }

  var reader = Reader(packed), previous = Previous { anchor: header.bounds.low }
  var shapes = List<Shape>(), placements = List<Placement>()
  placements.reserve(header.count)
  for _ in 0..header.count {
    id = read_id(edit reader, edit previous)
    var pose = read_pose(edit reader, edit previous, header.step)
    source = reader.amount(:source)
    if source == 0 {
      placements.push(Placement { id, shape: shapes.size, pose })
      shapes.push(Shape.read(edit reader))
    } else {
      shape = placements.get(placements.size - source)?.shape else fail :malformed
      code = reader.amount(:mirror)
      if code >= 8 or not can_be_copied(shapes[shape]) { fail :malformed }
      pose.mirror = Mirror.from_code(code)
      placements.push(Placement { id, shape, pose })
    }
  }

  reader.finish()
  Contents { shapes, placements }
}

spec fn Contents.traced(self, placement: Placement) -> Building? {
  (try @shapes.get(placement.shape)).trace(placement.id, placement.pose)
}

fn Contents.in_view(self, view: Bounds) -> List<Building> fails Damaged {
  claim if succeeds {
    result == @placements.filter_map(it => @traced(it)).filter(it => it.is_in_view(view))
  }

  claim if fails {
    any placement in @placements { @traced(placement) is none }
  }

  claim if succeeds and view == whole_map {
    every placement in @placements { @traced(placement) is not none }
  }

  var found = List<Building>()
  for done, placement in @placements {
    invariant found
      == @placements[..done].filter_map(it => @traced(it)).filter(it => it.is_in_view(view))

    shape = @shapes[placement.shape]
    if not may_reach(shape, placement.pose, view) { continue }
    building = shape.trace(placement.id, placement.pose) else fail :malformed
    if Bounds.around(building.outline).meets(view) { found.push(building) }
  }

  found
}

fn read_id(edit reader: Reader, edit previous: Previous) -> u64 fails Damaged {
  gap = reader.wide(:id_gap)
  previous.id = match reader.amount(:id_falls) {
    0 => previous.id.checked_add(gap) else fail :malformed
    1 => previous.id.checked_sub(gap) else fail :malformed
    else => fail :malformed
  }

  previous.id
}

fn read_pose(edit reader: Reader, edit previous: Previous, step: Step) -> Pose fails Damaged {
  grid = Grid.all.get(reader.amount(:grid)) else fail :malformed
  if grid is not :exact {
    previous.street = (previous.street + reader.signed(:turn)).floor_mod(angle_count)
  }

  frame = Frame(grid, previous.street, step)
  anchor = moved(frame.to_cell(previous.anchor), reader.signed(:move_u), reader.signed(:move_v))

  // At the very edge of the map, an anchor can be off it even though its building isn't.
  previous.anchor = frame.to_map(anchor.u, anchor.v) else previous.anchor
  Pose { frame, anchor }
}

// Whether the view is near enough to the anchor for the shape to reach it, however it's turned.
fn may_reach(shape: Shape, pose: Pose, view: Bounds) -> Bool {
  // A building that's in view is never skipped.
  claim every building: Building {
    if shape.is_traced_as(shape.outline, pose, building.outline) and building.is_in_view(view) {
      result
    }
  }

  claim if view == whole_map { result }

  anchor = pose.frame.to_map(pose.anchor.u, pose.anchor.v) else return true
  reach = (shape.high.u - shape.low.u + shape.high.v - shape.low.v) * pose.frame.step + 1

  // So a view that holds the anchor is always near enough.
  prove reach > 0
  prove every cell in shape.outline {
    if shape.point_of(cell, pose) is some(point) {
      -reach <= point.x - anchor.x <= reach and -reach <= point.y - anchor.y <= reach
    }
  } by {
    (u, v) = shape.offset_of(cell, pose.mirror)
    moves_by_steps(pose.frame, pose.anchor, u, v)
  }

  view.low.x - reach <= anchor.x <= view.high.x + reach
    and view.low.y - reach <= anchor.y <= view.high.y + reach
}
