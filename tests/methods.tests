// Which way each kind of building is stored.

import walkmap { Building, Courtyard, Footpath, Method, Options, Point }
import ./drawing { at, circle, houses, rectangle, ring, traced, turned }
import ./outcomes { encoded }

fn house(outline: [Point], id: u64 = 1) -> Building { Building { id, outline } }

fn methods(outlines: [List<Point>], paths: [Footpath] = []) -> List<Method> {
  encoded(houses(outlines), paths).methods
}

test "a roughly drawn house on a slanting street becomes a rectangle" {
  rough = ring([0, 0, 400, 8, 400, -15, 1010, -10, 995, 615, 5, 590])
  outcome = encoded([house(turned(rough, each(0.0, 17.0, 89.9, 200.0), 5000, -3000))])
  expect outcome.methods == [:squared] and outcome.stored[0].outline.size == 4
}

test "a house that was traced from pixels becomes a rectangle along its street" {
  stairs = traced(turned(rectangle(0, 0, 2000, 1200), each(3.0, 10.0, 30.0, 45.0)), 15)
  outcome = encoded([house(stairs)])
  expect outcome.methods == [:squared] and outcome.stored[0].outline.size == 4
}

test "a round tower and an irregular landmark use free coordinates" {
  tower = encoded([house(circle(0, 0, each(200, 900), 48))])
  expect tower.methods == [:free] and 8 <= tower.stored[0].outline.size < 48
  expect methods([ring([0, 0, 3000, 0, 2500, 1900, 900, 2600, -700, 1100])]) == [:free]
}

test "squaring is rejected if it exceeds the tolerance" {
  expect methods([ring([0, 0, 2000, 0, 2000, 1000, 0, 1040])]) == [:squared]
  expect methods([ring([0, 0, 2000, 0, 2000, 1000, 0, 1250])]) == [:free]
}

test "squaring is rejected if it covers a footpath" {
  // The path lies along the lower end of the leaning wall, which squaring would raise.
  leaning = house(ring([0, 0, 1000, 0, 1000, 3000, 0, 2930]))
  path = Footpath { points: ring([-500, 3045, 100, 3045]), width: 200 }
  expect encoded([leaning]).methods[0] == :squared
  expect encoded([leaning], [path]).methods[0] is :free | :exact
}

test "a building that a path runs through is stored as it was drawn" {
  shaft = Courtyard { outline: rectangle(100, 100, 90, 90) }
  arcade = Building { id: 1, outline: ring([3, 0, 1001, 7, 998, 603, 0, 611]), courtyards: [shaft] }
  outcome = encoded([arcade], [Footpath { points: ring([500, -100, 500, 900]) }])
  expect outcome.methods == [:exact] and outcome.stored == [arcade]
}

test "a small courtyard is filled in unless it's important, however small it is" {
  width = each(1, 20, 200)
  courtyards = [
    Courtyard { outline: rectangle(100, 100, 200, 200) },
    Courtyard { outline: circle(1500, 1500, 500, 24) },
    Courtyard { outline: rectangle(2500, 100, width, 20), is_important: true },
  ]

  outcome = encoded([Building { id: 1, outline: rectangle(0, 0, 3000, 3000), courtyards }])
  (method, result) = (outcome.methods[0], outcome.stored[0])
  expect result.courtyards.count(yard => yard.is_important) == 1

  // No grid can hold the narrowest, so that building is stored whole, just as it was drawn.
  expect (method, result.courtyards.size) == if width == 1 { (:exact, 3) } else { (:squared, 2) }
}

test "a small courtyard with a footpath in it comes back, and its house is still squared" {
  courtyards = [400, 700].map(y => Courtyard { outline: rectangle(400, y, 200, 200) })
  drawn = Building { id: 1, outline: ring([0, 0, 1005, 6, 998, 1203, -4, 1195]), courtyards }
  outcome = encoded([drawn], [Footpath { points: ring([480, 500, 520, 500]), width: 50 }])
  expect outcome.methods == [:squared] and outcome.stored[0].courtyards.size == 1
  expect outcome.stored[0].courtyards[0].outline.all(corner => corner.y < 650)
}

const ell = ring([0, 0, 900, 0, 900, 700, 400, 700, 400, 1300, 0, 1300])
const bay = ring([0, 0, 200, 0, 350, -250, 550, -250, 700, 0, 1400, 0, 1000, 1300, 0, 1300])

test "a similar neighbor is a shifted copy, and its mirror image is a mirrored one" {
  (first, own) = each((ell, Method.squared), (bay, Method.free))
  similar = first.map(point => at(point.x + 2000 + point.y / 200, point.y + 5))
  mirrored = first.map(point => at(6000 - point.x, point.y))
  degrees = each(0.0, 33.0)
  street = [first, similar, mirrored].map(outline => turned(outline, degrees))
  expect methods(street) == [own, :shifted_copy, :mirrored_copy]
}

test "a house around the corner or across the street is a copy too" {
  expect methods([ell, turned(ell, each(90.0, 180.0, 270.0), 3000, 3000)])[1] == :mirrored_copy
  expect methods([ell, turned(ell, 40.0, 3000, 3000)])[1] == :shifted_copy
}

test "copying is rejected if it exceeds the tolerance" {
  first = rectangle(0, 0, 990, 660)
  expect methods([first, rectangle(1980, 0, 990, 700)])[1] == :shifted_copy
  expect methods([first, rectangle(1980, -25, 1040, 735)])[1] == :squared
}

test "copying is rejected if it covers a footpath" {
  street = [rectangle(0, 0, 990, 660), rectangle(1980, 0, 990, 627)]
  paths = [-20, 650].map(y => Footpath { points: ring([1500, y, 3500, y]) })
  expect methods(street)[1] == :shifted_copy and methods(street, paths)[1] == :squared
}

test "a neighbor isn't copied if that would lose an important courtyard or its mark" {
  block = rectangle(0, 0, 2000, 2000)
  yard = Courtyard { outline: rectangle(600, 600, 800, 800) }
  first = Building { id: 1, outline: block, courtyards: each([], [yard]) }
  second = Building {
    id: 2,
    outline: turned(block, 0.0, 3000, 0),
    courtyards: [Courtyard { outline: turned(yard.outline, 0.0, 3000, 0), is_important: true }],
  }

  outcome = encoded([first, second])
  expect outcome.methods[1] == :squared and outcome.stored[1].courtyards[0].is_important
}

test "a twin with too many corners to copy gets its own shape" {
  points = each(32, 200)
  star = List.filled_by(points, i => circle(0, 0, 9000 + 900 * (i % 2), points)[i])
  twins = methods([star, turned(star, 0.0, 32_400, 0)])
  expect twins[1] == if points == 32 { :shifted_copy } else { :free }
}

test "a tiny jog goes, with a neighbor at a slightly different angle and without" {
  jogged = house(ring([4000, 0, 5600, 0, 5600, 1000, 4800, 1000, 4800, 1020, 4000, 1020]), 2)
  neighbor = house(ring([0, 0, 3000, 75, 2975, 1075, -25, 1000]))
  expect encoded(each([jogged], [neighbor, jogged])).stored.all(it => it.outline.size == 4)
}

test "a tiny jog goes from a house that lies a little off the map's axes" {
  jogged = house(ring([0, 0, 1600, -40, 1624, 960, 825, 980, 825, 1000, 25, 1020]))
  expect encoded([jogged]).stored[0].outline.size == 4
}

test "a jog doesn't stay because a neighbor's shape fits, or because of how its grid rounds" {
  (neighbor, jogged) = each(
    (
      ring([87664, -6424, 87754, -5538, 87097, -5471, 87107, -5373, 86878, -5349, 86778, -6334]),
      ring([89778, -6330, 90711, -6400, 90767, -5580, 90076, -5416, 90081, -5389, 89853, -5335]),
    ),
    (
      turned(rectangle(0, 0, 3000, 1000), 1.58, 83_000, 0),
      ring([87003, 38, 88233, 66, 88211, 944, 87208, 1043, 87203, 1066, 86968, 1093]),
    ),
  )

  expect encoded([house(neighbor), house(jogged, 2)]).stored[1].outline.size == 5
}
