import codec
import ../tests/drawing { at, cells, rectangle, ring }
import ./frame { Cell }
import ./numbers { Field }
import ./shape { Yard }

fn pose(grid: Grid, street: Angle, u: Int, v: Int, code: Int = 0) -> Pose {
  Pose { frame: Frame(grid, street, 10), anchor: Cell { u, v }, mirror: Mirror.from_code(code) }
}

const area = Bounds.between(at(-1000, -1000), at(2000, 2000))

// This has every part of the format.
fn sample() -> List<u8> {
  yard = Yard { ring: cells([2, 2, 6, 2, 6, 5, 2, 5]), is_important: true }
  shapes = [
    Shape(cells([0, 0, 30, 0, 30, 10, 10, 10, 10, 20, 0, 20]), [yard]),
    Shape(cells([0, 0, 50, 5, 20, 40]), []),
  ]

  write(area, 10, shapes, [
    Placement { id: 70, shape: 0, pose: pose(:coarse, 0, 0, 0) },
    Placement { id: u64.max_value(), shape: 1, pose: pose(:exact, 0, -501, 3) },
    Placement { id: 0, shape: 0, pose: pose(:coarse, 0, 100, 0, 4) },
    Placement { id: 9, shape: 1, pose: pose(:fine, 256, 400, 0) },
  ])
}

fn sealed(body: [u8]) -> List<u8> { concat([body, crc.crc32(0, body).le_bytes()]) }

test "a tile reads back as the buildings that were placed in it" {
  buildings = read(sample(), whole_map)
  expect read_header(sample()).0 == Header { bounds: area, step: 10, count: 4 }
  expect buildings.map(building => building.id) == [70, u64.max_value(), 0, 9]
  expect buildings.map(building => building.outline) == [
    ring([0, 0, 300, 0, 300, 100, 100, 100, 100, 200, 0, 200]),
    ring([-501, 3, -451, 8, -481, 43]),
    ring([1200, 0, 1200, 100, 1100, 100, 1100, 300, 1000, 300, 1000, 0]),
    ring([849, 849, 944, 965, 806, 976]),
  ]

  expect buildings[0].courtyards[0].outline == rectangle(20, 20, 40, 30)
  expect buildings[2].courtyards[0].is_important
}

test "a view gets a copy even if the original is out of sight" {
  view = Bounds.between(at(1200, 300), at(1500, 500))
  expect read(sample(), view).map(building => building.id) == [0]
  expect read(sample(), Bounds.between(at(1201, 300), at(1500, 500))) == []
}

test "a tile that's cut short or has a flipped bit is refused" {
  var bytes = sample()
  for size in 0..bytes.size { expect read(bytes[..size], whole_map) fails :bad_checksum }
  for bit in 0..8 * bytes.size {
    bytes[bit / 8] ^= u8(1) << (bit % 8)
    expect read(bytes, whole_map) fails :bad_checksum
    bytes[bit / 8] ^= u8(1) << (bit % 8)
  }
}

test "a later version is refused" {
  expect read(sealed([2, 0, 0]), whole_map) fails :unknown_version(2)
}

test "a forged tile is read or refused, and doesn't panic" (changes: List<(u8, u8)>) {
  var body = sample()
  body.truncate(body.size - 4)
  for (place, value) in changes {
    body[1 + place % (body.size - 1)] = value
    _ = read(sealed(body), whole_map) catch e {
      expect e == :malformed
      continue
    }
  }
}

test "a tile with anything after its last building is refused, even if its checksum is right" {
  bytes = sample()
  body = bytes[..bytes.size - 4]
  view = each(whole_map, Bounds.between(at(0, 0), at(0, 0)))
  expect read(sealed(body), view) succeeds
  expect read(sealed(concat([body, [each(u8(0), 1, 255)]])), view) fails :malformed
  expect read(sealed(bytes), view) fails :malformed
}

// Returns a tile whose header has the lowest x and y (zigzag), the width and height, the step and
// the count. A number that's written is followed by a plus sign if its field has one.
fn forged(header: [u64], written: [(Field, u64)]) -> List<u8> {
  var bytes: List<u8> = [1], writer = Writer()
  for number in header { leb128.put(edit bytes, number) }
  for (field, value) in written {
    writer.put(field, value)
    if field is :move_u | :move_v and value > 0 { writer.put_bit(false) }
  }

  sealed(writer.finish(bytes))
}

const two_houses: [(Field, u64)] = [
  (:id_gap, 5),
  (:id_falls, 0),
  (:grid, 2),
  (:move_u, 0),
  (:move_v, 0),
  (:source, 0),
  (:square_corners, 1),
  (:wall, 8),
  (:wall, 6),
  (:courtyard_count, 0),
  (:id_gap, 5),
  (:id_falls, 1),
  (:grid, 2),
  (:move_u, 20),
  (:move_v, 0),
  (:source, 1),
  (:mirror, 7),
]

test "a number that means nothing in its place is refused" {
  header: [u64] = [0, 0, 26, 8, 1, 2]
  expect read(forged(header, two_houses), whole_map).map(house => house.id) == [5, 0]

  (place, value) = each(
    (7, u64(0)),    // a wall of no length
    (7, 1 << 31),   // a corner off the map
    (10, 6),        // an identifier below 0
    (11, 2),        // neither a rise nor a fall
    (12, 3),        // a fourth grid
    (13, 1 << 34),  // an anchor beyond any frame
    (15, 2),        // a copy from before the first building
    (16, 8),        // a ninth mirror
  )

  var written = copy two_houses
  written[place].1 = value
  expect read(forged(header, written), whole_map) fails :malformed
}

test "an identifier can't rise past the largest" {
  var written = copy two_houses
  (written[10].1, written[11].1) = (u64.max_value() - 5, 0)
  expect read(forged([0, 0, 26, 8, 1, 2], written), whole_map)[1].id == u64.max_value()
  written[10].1 += 1
  expect read(forged([0, 0, 26, 8, 1, 2], written), whole_map) fails :malformed
}

test "a header is refused if its box is off the map, or its step or count is out of range" {
  var header: List<u64> = [0, 0, (1 << 31) - 1, (1 << 31) - 1, 1_000_000, 4096]
  expect read_header(forged(header, [])) succeeds

  (place, value) = each(
    (0, u64(1) << 32),
    (1, 1 << 32),
    (2, 1 << 31),
    (3, 1 << 31),
    (4, 0),
    (4, 1_000_001),
    (5, 0),
    (5, 4097),
  )

  header[place] = value
  expect read_header(forged(header, [])) fails :malformed
}

test "the padding of the last byte has to be zeros" {
  var body = forged([0, 0, 26, 8, 1, 2], two_houses)
  body.truncate(body.size - 4)
  body[body.size - 1] |= 0x80
  expect read(sealed(body), whole_map) fails :malformed
}

test "courtyards count toward the corners that a copy may have" {
  yard = Yard { ring: cells([2, 2, 6, 2, 6, 5, 2, 5]), is_important: false }
  count = each(31, 32, 40)
  shape = Shape(cells([0, 0, 30, 0, 30, 10, 0, 10]), List.filled(count, yard))
  expect can_be_copied(shape) == (count == 31)
}

test "a copy of a shape with too many corners is refused" {
  corners = each(most_copied_corners, most_copied_corners + 1)
  shape = Shape(List.filled_by(corners, i => Cell { u: i, v: i * i }), [])
  placement = Placement { id: 1, shape: 0, pose: pose(:exact, 0, 0, 0) }
  bytes = write(area, 10, [shape], [placement, placement])
  if corners == 128 {
    expect read(bytes, whole_map).size == 2
  } else {
    expect read(bytes, whole_map) fails :malformed
  }
}

// Phones keep their tiles, so a change to these bytes needs a new version.
test "the format hasn't changed" {
  expect codec.hex(sample())
    == "01cf0fcf0fb817b8170a0404a0000100000000000000000000000000000000000000000410480082"
      + "4880440000007248280220040180041004010c0204104804028040110020286cd1c020281b8814c9"
      + "728a92c159b9ffffffffffff7fbbbe8954f606feffffffffffffff6141290a10c96c0180a59adc"
}

test "an anchor may be off the map, but a corner may not" {
  // At 45 degrees, the low corner of this triangle's box is 700 below its lowest wall.
  shape = Shape(cells([100, 0, 100, 100, 0, 100]), [])
  edge = Frame(:coarse, 256, 10).to_cell(at(0, Int(i32.min_value())))
  overhang = each(25, 75)
  placements = [
    Placement { id: 1, shape: 0, pose: pose(:coarse, 256, edge.u - overhang, edge.v - overhang) },
    Placement { id: 2, shape: 0, pose: pose(:exact, 0, 0, 0) },
  ]

  bytes = write(whole_map, 10, [shape], placements)
  if overhang == 25 {
    expect read(bytes, whole_map)[1].outline == ring([100, 0, 100, 100, 0, 100])
  } else {
    expect read(bytes, whole_map) fails :malformed
  }
}

// Tracing the second house would fail, so this shows that it isn't tried.
test "a building far from the view isn't traced, and a tile that's out of view isn't read" {
  shapes = [Shape(cells([0, 0, 30, 0, 0, 30]), [])]
  edge = Int(i32.max_value()) - 10
  (u, v) = each((edge, 0), (0, edge))
  bytes = write(area, 10, shapes, [
    Placement { id: 1, shape: 0, pose: pose(:exact, 0, 0, 0) },
    Placement { id: 2, shape: 0, pose: pose(:exact, 0, u, v) },
  ])

  expect read(bytes, whole_map) fails :malformed
  expect read(bytes, area).map(house => house.id) == [1]
  expect read(forged([0, 0, 26, 8, 1, 2], []), Bounds.between(at(27, 0), at(40, 8))) == []
}
