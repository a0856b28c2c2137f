import ../geometry/rings
import ../tests/drawing { cells, ring }

const ell = [0, 0, 30, 0, 30, 10, 10, 10, 10, 20, 0, 20]

fn written(shape: Shape) -> List<u8> {
  var writer = Writer()
  shape.write(edit writer)
  writer.finish([])
}

test "a square ring is written as all but two of its walls' lengths" {
  var reader = Reader(written(Shape(cells(ell), [])))
  expect reader.amount(:square_corners) == 2
  expect [reader.amount(:wall), reader.amount(:wall)] == [30, 10]
  expect [reader.signed(:wall), reader.signed(:wall)] == [-20, 10]
  expect reader.amount(:courtyard_count) == 0
  expect reader.finish() succeeds
}

test "a shape reads back, with either kind of ring" {
  free = cells([0, 0, 30, 1, 25, 18, -2, 20])
  courtyards = [
    Yard { ring: cells([2, 2, 6, 2, 6, 5, 2, 5]), is_important: false },
    Yard { ring: cells([12, 2, 16, 3, 13, 7]), is_important: true },
  ]

  shape = Shape(each(cells(ell), free), courtyards)
  var reader = Reader(written(shape))
  expect Shape.read(edit reader) == shape
}

test "a ring with only right angles is square once it starts at its lowest corner" {
  turned = cells(ell[6..] + ell[..6])
  expect not is_square(turned) and from_lowest(turned) == cells(ell) and is_square(cells(ell))
  expect not is_square(cells([0, 0, 30, 0, 30, 10, 1, 10]))
}

test "the eight mirrors are all different, and keep the anchor and the direction" {
  shape = Shape(cells(ell), [])
  frame = Frame(:coarse, 0, 10)
  var seen = Set<List<Point>>()
  for code in 0..8 {
    pose = Pose { frame, anchor: Cell { u: 5, v: 7 }, mirror: Mirror.from_code(code) }
    traced = shape.trace(1, pose) else panic("it's on the map")
    expect pose.mirror.code() == code and rings.twice_area(traced.outline) == 80_000
    expect rings.Walls(traced.outline).bounds.low == Point { x: 50, y: 70 }
    seen.add(traced.outline.sorted_by(point => (point.x, point.y)))
    if code == 1 {
      expect traced.outline == ring([350, 270, 250, 270, 250, 170, 50, 170, 50, 70, 350, 70])
    }
  }

  expect seen.size == 8
}

test "a huge count of walls that take no bits is refused" {
  var writer = Writer()
  writer.put(:square_corners, each(u64(0), 1 << 33))
  writer.put(:free_corners, 1 << 33)
  writer.put(:wall, each(u64(0), 1))
  var reader = Reader(writer.finish([]))
  expect Shape.read(edit reader) fails :malformed
}
