import random
import ../tests/drawing { at, segment }
import ../tests/plain { Line, spot }

fn near_part(wall: Segment, other: Segment, distance: Reach) -> Segment? {
  span_near(wall, other, distance).map(span => span.rounded_on(wall))
}

test "a wall at just the distance is near, and so is one that touches at a distance of 0" {
  long = segment(0, 0, 800, 600)
  expect near_part(long, segment(77, 64, 397, 304), 5) == segment(80, 60, 400, 300)
  expect near_part(long, segment(77, 64, 397, 304), 4) is none
  expect near_part(long, segment(80, 60, 400, 300), 0) == segment(80, 60, 400, 300)
  expect near_part(long, segment(800, 600, 900, 0), 0) == segment(800, 600, 800, 600)
}

test "a place is measured on a wall as long as the map" {
  (low, high) = (Int(i32.min_value()), Int(i32.max_value()))
  (wall, other) = (segment(low, low, high, low + 10), segment(low, low, high, low))
  expect is_near_at(wall, parts / 2, other, 5) and not is_near_at(wall, parts / 2 + 1, other, 5)
  expect not is_near_at(segment(low, high, high, high), 7, other, 1 << 30)
}

test "a span has the places that are near, and leaves out only the barely near" (seed: u32) {
  var rng = random.new(seed)
  ends = List.filled_by(4, _ => at(rng.below(40), rng.below(40)))
  (wall, other) = (Segment { from: ends[0], to: ends[1] }, Segment { from: ends[2], to: ends[3] })
  distance = rng.below(12)
  span = span_near(wall, other, distance)
  for place in 0..=parts by parts / 64 {
    here = Line { a: spot(ends[0]), b: spot(ends[1]) }.at(F64(place) / F64(parts))
    excess = Line { a: spot(ends[2]), b: spot(ends[3]) }.distance_to(here) - F64(distance)
    is_held = span is some(it) and it.from <= place <= it.to
    expect if is_held { excess < plain.rounding } else { excess > -0.05 }
  }
}
