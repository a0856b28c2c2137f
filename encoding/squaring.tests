import ../format/frame { Frame }
import ../tests/drawing { at, circle, rectangle, ring, turned }

// Cells are 10 wide here. The tolerance is 50, and so is the largest jog.
fn squared_points(points: [Point]) -> List<Point>? {
  cells = try squared(Frame(:coarse, 0, 10).project(points), 5.0, 5.0)
  cells.map(cell => at(10 * cell.u, 10 * cell.v))
}

test "the main direction is the street's, whichever way the house faces" {
  angle = each(0, 1, 100, 256, 511)
  degrees = 90.0 * (F64(angle) / 512.0 + each(0.0, 1.0, 2.0))
  chamfered = ring([0, 0, 9000, 0, 9000, 4000, 8000, 5000, 0, 5000])
  expect main_direction(turned(chamfered, degrees)) == angle
  expect main_direction(circle(0, 0, 900, 24)) is none
}

test "nearly right angles are squared" {
  skewed = ring([0, -10, 500, 4, 1010, 10, 990, 620, 0, 580])
  expect squared_points(skewed) == rectangle(0, 0, 1000, 600)
}

test "tiny jogs are removed, wherever the ring starts" {
  jogged = ring([
    0, -20, 400, -20, 400, 20, 1000, 20, 1000, 610, 300, 610, 300, 590, 280, 590, 280, 610, 0, 610,
  ])
  start = each(0..10)
  expect squared_points(jogged[start..] + jogged[..start]) == rectangle(0, 0, 1000, 600)
}

test "a larger step stays, and so does a narrow wing" {
  stepped = ring([0, 0, 1000, 0, 1000, 600, 500, 600, 500, 660, 0, 660])
  winged = ring([0, 0, 1000, 0, 1000, 600, 30, 600, 30, 900, 0, 900])
  expect squared_points(stepped) == stepped and squared_points(winged) == winged
}

test "a tower, a wedge and a wall that leans too far aren't squared" {
  expect squared_points(circle(0, 0, 100, each(6, 8, 32))) is none
  expect squared_points(ring([0, 0, 1000, 0, 1000, 60])) is none
  expect squared_points(ring([0, 0, 1000, 0, 1000, 600, 0, 710])) is none
}
