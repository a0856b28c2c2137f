// Short ways to write down outlines and houses in tests.

import ../format/frame { Cell }
import ../format/shape { Ring }
import ../geometry/building { Building }
import ../geometry/plane { Point, Segment }

pub fn at(x: Int, y: Int) -> Point { Point { x: i32(x), y: i32(y) } }

// Returns the point that's `u` along a street that slants by about 37 degrees, and `v` away from
// it.
pub fn slanted(u: Int, v: Int) -> Point { at((8 * u - 6 * v) / 10, (6 * u + 8 * v) / 10) }

pub fn segment(x0: Int, y0: Int, x1: Int, y1: Int) -> Segment {
  Segment { from: at(x0, y0), to: at(x1, y1) }
}

// Takes x and y for each corner in turn.
pub fn ring(numbers: [Int]) -> List<Point> { numbers.chunks(2).map(pair => at(pair[0], pair[1])) }

// Takes u and v for each corner in turn.
pub fn cells(numbers: [Int]) -> Ring {
  numbers.chunks(2).map(pair => Cell { u: pair[0], v: pair[1] })
}

// Their identifiers count from 1.
pub fn houses(outlines: [List<Point>]) -> List<Building> {
  List.filled_by(outlines.size, i => Building { id: u64(i + 1), outline: outlines[i] })
}

pub fn rectangle(x: Int, y: Int, width: Int, height: Int) -> List<Point> {
  ring([x, y, x + width, y, x + width, y + height, x, y + height])
}

pub fn circle(x: Int, y: Int, radius: Int, corners: Size) -> List<Point> {
  List.filled_by(corners, i => turned([at(radius, 0)], 360.0 * F64(i) / F64(corners), x, y)[0])
}

// Turns points counterclockwise about the origin, and then moves the origin to x and y.
pub fn turned(points: [Point], degrees: F64, x: Int = 0, y: Int = 0) -> List<Point> {
  (cos, sin) = (degrees.to_radians().cos(), degrees.to_radians().sin())
  points.map(point => {
    (u, v) = (F64(point.x), F64(point.y))
    at(x + nearest(u * cos - v * sin), y + nearest(u * sin + v * cos))
  })
}

// Adds corners along each wall, about `gap` apart.
pub fn dotted(outline: [Point], gap: Int) -> List<Point> {
  var points = List<Point>()
  for i, from in outline {
    to = outline[(i + 1) % outline.size]
    (x, y) = (Int(to.x) - from.x, Int(to.y) - from.y)
    count = max((x * x + y * y).isqrt() / gap, 1)
    for k in 0..count {
      points.push(at(from.x + x * k / count, from.y + y * k / count))
    }
  }

  points
}

// Follows an outline along the edges of pixels, as a program that traces a picture does. Near a
// sharp corner, the result may touch itself.
pub fn traced(outline: [Point], pixel: Int) -> List<Point> {
  var stairs = List<Point>()
  for point in dotted(outline, max(pixel / 3, 1)) {
    next = at(Int(point.x).floor_div(pixel) * pixel, Int(point.y).floor_div(pixel) * pixel)
    if stairs.last() is some(last) { step_to(edit stairs, at(next.x, last.y)) }
    step_to(edit stairs, next)
  }

  stairs
}

fn step_to(edit stairs: List<Point>, next: Point) {
  if stairs.get(stairs.size - 2) == next {
    _ = stairs.pop()
  } else if stairs.last() != next {
    stairs.push(next)
  }
}

fn nearest(number: F64) -> Int { number.round().to_int() else panic("a coordinate is finite") }
