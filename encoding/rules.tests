import ../geometry/footpaths { Footpath }
import ../tests/drawing { rectangle, ring }

fn rules(paths: [Footpath] = []) -> Rules {
  Rules { tolerance: 50, small_courtyard_area: 10_000, footpaths: Footpaths(paths) }
}

fn house(outline: [Point], courtyards: [Courtyard] = []) -> Building {
  Building { id: 1, outline, courtyards }
}

const walls = rectangle(0, 0, 1000, 600)

test "a change is allowed within the tolerance, and under the same identifier" {
  expect rules().allows(house(walls), house(rectangle(0, -50, 1000, 650)))
  expect not rules().allows(house(walls), house(rectangle(0, -51, 1000, 651)))
  expect not rules().allows(house(walls), Building { id: 2, outline: walls })
}

test "a change may come up to a footpath, but not onto it" {
  path = Footpath { points: ring([-500, -120, 1500, -120]), width: 200 }
  expect rules([path]).allows(house(walls), house(rectangle(0, -19, 1000, 619)))
  expect not rules([path]).allows(house(walls), house(rectangle(0, -20, 1000, 620)))
}

test "a close outline is refused if it crosses itself or is inside out" {
  looped = ring([0, 0, 1010, 0, 1000, -10, 1000, 600, 0, 600])
  expect not rules().allows(house(walls), house(looped))
  expect not rules()
    .allows(house(ring([0, 0, 900, 0, 400, 9])), house(ring([0, 0, 900, 0, 400, -9])))
}

test "only a courtyard that's small and unmarked may be filled in" {
  (height, is_important) = (each(100, 101), each(false, true))
  original = house(walls, [Courtyard { outline: rectangle(200, 200, 100, height), is_important }])
  expect rules().allows(original, house(walls)) == (height == 100 and not is_important)
  expect rules().allows(original, rules().essentials(original))
}

test "a courtyard isn't filled in over a footpath" {
  original = house(walls, [Courtyard { outline: rectangle(200, 200, 100, 100) }])
  expect not rules([Footpath { points: ring([240, 250, 260, 250]) }]).allows(original, house(walls))
}

test "an important courtyard can't stray, lose its mark or reach the outer wall" {
  original = house(walls, [Courtyard { outline: rectangle(20, 200, 90, 90), is_important: true }])
  changed = each(
    Courtyard { outline: rectangle(71, 200, 90, 90), is_important: true },
    Courtyard { outline: rectangle(20, 200, 90, 90), is_important: false },
    Courtyard { outline: rectangle(0, 200, 90, 90), is_important: true },
  )

  expect not rules().allows(original, house(walls, [changed]))
}
