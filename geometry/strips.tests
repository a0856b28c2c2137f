import random
import ../tests/drawing { at, circle, dotted, rectangle, ring }
import ../tests/plain

// Whether this is the least whole width that the ring fits in.
fn has_width(corners: [Point], width: Distance) -> Bool {
  is_narrow(corners, width) and not is_narrow(corners, width - 1)
}

test "a ring is measured as a whole, in any direction, from any corner and either way round" {
  (corners, width) = each(
    (rectangle(500, 1000, 2000, 150), 150),
    (dotted(rectangle(0, 0, 150, 2000), 50), 150),
    (ring([600, 400, 2200, 1600, 2110, 1720, 510, 520]), 150),
    (ring([500, 1000, 2500, 1000, 1500, 1140]), 140),
    (ring([500, 500, 2000, 500, 2000, 600, 600, 600, 600, 2000, 500, 2000]), 1132),
  )

  for start in 0..corners.size {
    rotated = corners[start..] + corners[..start]
    expect has_width(rotated, width) and has_width(rotated.reversed(), width)
  }
}

test "a ring as long as the map is measured exactly" {
  (low, high) = (Int(i32.min_value()), Int(i32.max_value()))
  expect has_width(rectangle(low, low, high - low, 1_000_000), 1_000_000)
  expect has_width(ring([low, low, high, high, high - 1, high]), 1)
  expect not is_narrow(rectangle(low, low, high - low, high - low), 1_000_000)
  expect not is_narrow(circle(0, 0, high, 30), 1_000_000)

  // Moving one end by 1 makes this triangle wider by under a ten-millionth.
  (x, y) = (2_000_000_000, 1_500_000_000)
  apex = at(-x - 599_200, -y + 800_600)
  expect has_width([at(-x, -y), at(x, y), apex], 1_000_000)
  expect not is_narrow([at(-x, -y), at(x - 1, y - 1), apex], 1_000_000)
}

// On a small grid, many corners are in line and many walls are parallel.
test "the width is the plain model's" (seed: u32) {
  var rng = random.new(seed)
  for _ in 0..30 {
    (length, depth) = (rng.between(2, 1 << rng.between(1, 7)), rng.between(2, 12))
    slope = rng.between(-2, 2)
    corners = List.filled_by(rng.between(3, 14), _ => {
      x = rng.below(length)
      at(x, slope * x + rng.below(depth))
    })

    if plain.area(corners) == 0.0 { continue }
    width = plain.width(corners)
    for limit in 0..=depth { expect is_narrow(corners, limit) == (width <= F64(limit)) }
  }
}
