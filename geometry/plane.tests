import ../tests/drawing { at, segment }

test "segments cross, touch or stay apart" {
  wall = segment(0, 0, 10, 0)
  expect wall.contact(segment(5, -1, 5, 1)) == :crossing
  expect wall.contact(segment(5, 0, 5, 1)) == :touching
  expect wall.contact(segment(10, 0, 20, 0)) == :touching
  expect wall.contact(segment(2, 0, 3, 0)) == :touching
  expect wall.contact(segment(4, 0, 4, 0)) == :touching
  expect wall.contact(segment(11, 0, 20, 0)) == :apart
  expect wall.contact(segment(9, 2, 12, -1)) == :apart
}

test "a box's longer side may be either one, and may span the map" {
  expect segment(3, 9, 10, 5).bounds().longer_side() == 7
  expect segment(3, 9, 10, -5).bounds().longer_side() == 14
  expect whole_map.longer_side() == (1 << 32) - 1
}

test "a distance includes its limit, beside a segment and beyond its ends" {
  wall = segment(0, 0, 40, 30)
  for point in [at(17, 19), at(-3, -4), at(45, 30)] {
    expect wall.is_within(5, point) and not wall.is_within(4, point)
  }
}

test "the answers are exact from one end of the map to the other" {
  (low, high) = (i32.min_value(), i32.max_value())
  diagonal = segment(low, low, high, high)
  expect diagonal.is_within(0, at(7, 7)) and not diagonal.is_within(0, at(7, 8))
  expect not diagonal.is_within(1_000_000, at(low, high))
  expect diagonal.contact(segment(low, high, high, low)) == :crossing
  expect diagonal.contact(segment(low, low + 1, high - 1, high)) == :apart
  expect diagonal.bounds().grown(9) == diagonal.bounds()
}

// On a grid this small, segments that have no point in common are at least a fifth of a unit apart.
test "segments meet exactly when samples along them do" {
  points = List.filled_by(9, i => at(i % 3, i / 3))
  segments = points.flat_map(from => points.map(to => Segment { from, to }))
  for a in segments {
    for b in segments {
      is_met = 17.any_below(i => 17.any_below(j => gap(a, i, b, j) < 0.15))
      expect (a.contact(b) is not :apart) == is_met
      expect a.passes_within(0, b) == is_met
    }
  }
}

// Returns the distance between two points, each some sixteenths of the way along its segment.
fn gap(a: Segment, i: Int, b: Segment, j: Int) -> F64 {
  x = (16 - i) * a.from.x + i * a.to.x - (16 - j) * b.from.x - j * b.to.x
  y = (16 - i) * a.from.y + i * a.to.y - (16 - j) * b.from.y - j * b.to.y
  F64(x * x + y * y).sqrt() / 16.0
}
