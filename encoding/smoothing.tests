import ../tests/drawing { circle, dotted, rectangle, ring, traced, turned }
import ../tests/plain

test "stairs become a few walls, between corners that were drawn" {
  plan = turned(rectangle(0, 0, 2000, 1200), 30.0)
  stairs = traced(plan, each(5, 15, 30))
  walls = straightened(stairs, 50) else panic("it has stairs")
  expect walls.size <= 12 and walls.all(corner => stairs.has(corner))
  expect plain.greatest_gap(plan, walls) <= 50.0
}

test "a curve, a single jog and steps over the tolerance aren't stairs" {
  outline = each(
    circle(0, 0, 80, 12),
    dotted(turned(rectangle(0, 0, 2000, 1200), 30.0), 20),
    ring([0, 0, 400, 0, 400, 25, 1000, 25, 1000, 600, 0, 600]),
    traced(turned(rectangle(0, 0, 2000, 1200), 30.0), 51),
  )

  expect without_stairs(Building { id: 1, outline }, 50) is none
}

test "a courtyard's stairs are straightened, even if the outline has none" {
  courtyards = [
    Courtyard { outline: rectangle(-900, -900, 100, 100) },
    Courtyard { outline: traced(turned(rectangle(0, 0, 500, 400), 30.0), 10), is_important: true },
  ]

  drawn = Building { id: 1, outline: rectangle(-1000, -1000, 2000, 2000), courtyards }
  smooth = without_stairs(drawn, 50) else panic("it has stairs")
  expect smooth.outline == drawn.outline and smooth.courtyards[0] == courtyards[0]
  expect smooth.courtyards[1].is_important and smooth.courtyards[1].outline.size == 4
}
