// Short ways to write down outlines in tests.

import ../geometry/plane { Point }

pub fn at(x: Int, y: Int) -> Point { Point { x: i32(x), y: i32(y) } }

// Takes x and y for each corner in turn.
pub fn ring(numbers: [Int]) -> List<Point> { numbers.chunks(2).map(pair => at(pair[0], pair[1])) }

pub fn rectangle(x: Int, y: Int, width: Int, height: Int) -> List<Point> {
  ring([x, y, x + width, y, x + width, y + height, x, y + height])
}

pub fn circle(x: Int, y: Int, radius: Int, corners: Size) -> List<Point> {
  List.filled_by(corners, i => turned([at(radius, 0)], 360.0 * F64(i) / F64(corners), x, y)[0])
}

// Turns points counterclockwise about the origin, and then moves the origin to x and y.
pub fn turned(points: [Point], degrees: F64, x: Int = 0, y: Int = 0) -> List<Point> {
  (cos, sin) = (degrees.to_radians().cos(), degrees.to_radians().sin())
  points.map(point => {
    (u, v) = (F64(point.x), F64(point.y))
    at(x + nearest(u * cos - v * sin), y + nearest(u * sin + v * cos))
  })
}

fn nearest(number: F64) -> Int { number.round().to_int() else panic("a coordinate is finite") }
