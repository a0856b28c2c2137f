import ../format/frame { Frame }
import ../geometry/plane { Point }
import ../tests/drawing { at, circle, ring }
import ../tests/plain

// Cells are 10 wide here, and the slack is 20.
fn simplified_points(points: [Point]) -> List<Point>? {
  cells = try simplified(Frame(:coarse, 0, 10).project(points), 2.0)
  cells.map(cell => at(10 * cell.u, 10 * cell.v))
}

test "points along a wall are dropped, even the first" {
  wedge = ring([500, 12, 1001, 2, 700, 410, 398, 803, 0, 0])
  expect simplified_points(wedge) == ring([0, 0, 1000, 0, 400, 800])
}

test "a round tower keeps enough corners to stay round" {
  tower = circle(0, 0, 1000, each(64, 600))
  simple = simplified_points(tower) else panic("a tower is a ring")
  expect 16 <= simple.size <= 32 and plain.greatest_gap(tower, simple) <= 20.0 + 7.1
}

test "a sliver has no simpler ring" {
  expect simplified_points(ring([0, 0, 1000, 0, 500, 15])) is none
  expect simplified_points(ring([0, 0, 2, 0, 0, 2])) is none
}
