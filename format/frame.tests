import crc

test "the exact grid is the map itself" (point: Point, street: Angle, step: Step) {
  frame = Frame(:exact, street, step)
  expect frame.to_cell(point) == Cell { u: point.x, v: point.y }
  expect frame.to_map(point.x, point.y) == point
}

test "a point is within a step of its cell" (point: Point, street: Angle, step: Step) {
  frame = Frame(:coarse, street, step)
  inland = Point { x: point.x / 2, y: point.y / 2 }
  cell = frame.to_cell(inland)
  expect frame.to_map(cell.u, cell.v) is some(back) and back.is_within(step, inland)
}

test "a cell is rounded only once" {
  expect Frame(:coarse, 28, 2).to_cell(Point { x: 1, y: -174621908 })
    == Cell { u: -7491045, v: -86989005 }
}

test "a frame is turned counterclockwise, and ends where the map does" {
  frame = Frame(:coarse, angle_count / 2, 10)
  expect frame.to_map(100, 0) == Point { x: 707, y: 707 }
  expect frame.to_map(0, 100) == Point { x: -707, y: 707 }
  expect frame.to_map(1 << 30, 0) is none
}

// If a compiler worked out different sines, it would move the corners in tiles that already exist.
test "the sines never change" {
  var bytes = List<u8>()
  for sine in sines { bytes.put_le64(u64(sine)) }
  expect crc.crc32(0, bytes) == 0xe5b39f3f
}
