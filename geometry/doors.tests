import ../tests/drawing { at, rectangle, ring }
import ./building { Courtyard }

const block = Building {
  id: 1,
  outline: rectangle(0, 0, 1000, 1000),
  courtyards: [Courtyard { outline: rectangle(400, 400, 200, 200) }],
}

test "a door is within the tolerance of a wall, and its round end reaches the building" {
  (x, wall, indoors) = each((500, 0, 1), (500, 400, -1))
  half_width = each(0, 20, 80)
  for depth in -99..=99 {
    is_door = has_door_at(Footprint(block), at(x, wall + indoors * depth), half_width, 50)
    expect is_door == (-min(half_width, 50) <= depth <= 50)
  }
}

fn stays_open(line: [Int], doors: [Int], outline: [Point], scale: Int = 1) -> Bool {
  [from, to] = ring(line) else panic("a line has two ends")
  approach = Approach {
    line: Segment { from, to },
    half_width: 50 * scale,
    doors: ring(doors),
    reach: 150 * scale,
  }

  approach.stays_open(Footprint(Building { id: 1, outline }))
}

test "a wall may come forward until it meets the path's edge beyond a door's reach" {
  // The edge leaves the reach 141 in front of the door if the path is straight, and 64 if it
  // slants.
  (start, most) = each((0, 141), (-400, 64))
  expect stays_open([start, -400, 0, 0], [0, 0], rectangle(-900, 5 - most, 1800, 900))
  expect not stays_open([start, -400, 0, 0], [0, 0], rectangle(-900, -1 - most, 1800, 900))
}

test "the rest of the path stays open, under a whole building too" {
  expect not stays_open([0, 0, 0, 900], [0, 0], rectangle(-10, 500, 20, 20))
  expect not stays_open([0, 0, 0, 900], [0, 0], rectangle(-500, -500, 2000, 2000))
  expect not stays_open([0, 200, 0, 900], [], rectangle(-500, 0, 1000, 200))
}

test "two doors can share a short path between them, and not a longer one" {
  length = each(270, 290)
  wing = rectangle(-500, 0, 1000, length)
  expect stays_open([0, 0, 0, length], [0, 0, 0, length], wing) == (length == 270)
}

test "a slot as long as the map is judged quickly, though a narrow gap is then too fine to see" {
  (low, high, gap) = (Int(i32.min_value()), Int(i32.max_value()), each(4, 300_000))
  (side, end) = (300_000 + gap, high - 9)
  slot = ring([-side, low, -side, end, side, end, side, low])
  slotted = slot + ring([high, low, high, high, low, high, low, low])
  expect stays_open([0, low, 0, end], [0, end], slotted, 6000) == (gap > 4)
}
