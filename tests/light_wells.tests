// Narrow courtyards are filled in. Each map here is also checked against every rule, by the plain
// model.

import random
import walkmap { Building, Courtyard, Footpath, Method, Options, Point }
import ./drawing { at, rectangle, ring, turned }
import ./outcomes { Outcome, encoded, is_squared_or_copied }
import ./plain
import ./plain_rules { may_go }
import ./plain_seams { how_they_stand }

const usual = Options { light_well_width: 150 }
const walls = ring([0, 0, 3005, 6, 2998, 2403, -4, 2395])
const slot = rectangle(500, 1000, 2000, 100)

fn house(yards: [List<Point>]) -> Building {
  Building { id: 1, outline: walls, courtyards: yards.map(outline => Courtyard { outline }) }
}

fn Outcome.expect_rectangles(self) {
  expect @methods.all(it => it is :squared) and @stored.all(it => it.outline.size == 4)
}

// Says of each of the house's courtyards whether it comes back.
fn come_back(yards: [List<Point>], options: Options = usual) -> List<Bool> {
  outcome = encoded([house(yards)], [], options)
  outcome.expect_rectangles()
  kept = outcome.stored[0].courtyards
  yards.map(yard => kept.any(it => plain.greatest_gap(yard, it.outline) <= 50.0))
}

test "a slot is filled in and takes no bytes, unless the width is 0" {
  expect come_back([slot]) == [false]
  filled = walkmap.encode([house([slot])], [], usual)
  expect filled[0].bytes.size == 39 and filled == walkmap.encode([house([])], [])

  expect come_back([slot], Options { light_well_width: 0 }) == [true]
  expect walkmap.encode([house([slot])], [], Options { light_well_width: 0 })[0].bytes.size == 45
}

test "exactly the width counts" {
  expect come_back([rectangle(500, 1000, 2000, 150)]) == [false]
  expect come_back([rectangle(500, 1000, 2000, 151)]) == [true]
}

test "exactly the width counts on a slant" {
  slanting = ring([600, 400, 2200, 1600, 2110, 1720, 510, 520])
  expect come_back([slanting]) == [false]
  expect come_back([slanting], Options { light_well_width: 149 }) == [true]
}

test "a thin triangle is filled in, whichever way its corners run, and if one is repeated" {
  triangle = ring([500, 1000, 2500, 1000, 1500, 1140])
  expect come_back([each(triangle, triangle.reversed(), triangle + [triangle[0]])]) == [false]
}

test "a bent courtyard with narrow arms comes back" {
  bent = ring([500, 500, 2000, 500, 2000, 600, 600, 600, 600, 2000, 500, 2000])
  expect come_back([bent]) == [true]
}

test "a courtyard needn't be both small and narrow" {
  yards = [slot, rectangle(500, 1500, 400, 400), rectangle(1500, 1500, 300, 300)]
  expect come_back(yards) == [false, true, false]
  expect come_back(yards, Options { ..usual, small_courtyard_area: 0 }) == [false, true, true]
}

test "a slot is filled in while its house stays joined to a neighbor" {
  neighbor = Building { id: 2, outline: ring([3005, 6, 3805, 10, 3800, 2400, 2998, 2403]) }
  outcome = encoded([house([slot]), neighbor], [], Options { ..usual, seam: 2 })
  outcome.expect_rectangles()
  stored = outcome.stored
  expect stored[0].courtyards == [] and how_they_stand(stored[0], stored[1], 2) == :joined
}

test "a light well stays if it's important, or has a footpath in it" {
  marked = Building { ..house([]), courtyards: [Courtyard { outline: slot, is_important: true }] }
  path = Footpath { points: ring([800, 1050, 2200, 1050]), width: 20 }
  for outcome in [encoded([marked], [], usual), encoded([house([slot])], [path], usual)] {
    outcome.expect_rectangles()
    expect outcome.stored[0].courtyards.size == 1
  }
}

test "a light well with a kiosk in it stays if a seam is set, and an empty one is still filled in" {
  buildings = [
    house([slot, rectangle(500, 1500, 2000, 150)]),
    Building { id: 2, outline: rectangle(1000, 1545, 400, 70) },
  ]

  with_seam = encoded(buildings, [], Options { ..usual, seam: 2 })
  with_seam.expect_rectangles()
  stored = with_seam.stored
  expect stored[0].courtyards.size == 1 and how_they_stand(stored[0], stored[1], 2) == :apart

  without = encoded(buildings, [], usual)
  without.expect_rectangles()
  expect without.stored[0].courtyards == []
}

test "a building that's stored exactly keeps its light well" {
  arcade = Footpath { points: ring([200, -500, 200, 3000]), width: 100 }
  outcome = encoded([house([slot])], [arcade], usual)
  expect outcome.methods[0] == :exact
  expect outcome.stored[0].courtyards == [Courtyard { outline: slot }]
}

test "houses that differ only in their light wells are copies" {
  other = Building {
    id: 2,
    outline: turned(walls, 0.0, 4000, 0),
    courtyards: [Courtyard { outline: rectangle(5000, 200, 120, 2000) }],
  }

  outcome = encoded([house([slot]), other], [], usual)
  expect outcome.methods == [Method.squared, :shifted_copy]
  expect outcome.stored.all(it => it.courtyards == [])
}

test "just those courtyards are filled in that the plain model says" (seed: u32) {
  var rng = random.new(seed), drawn = house([])
  while drawn.courtyards.size < 8 {
    depth = rng.between(50, 400)
    plan = List.filled_by(rng.between(3, 6), _ => at(rng.between(-500, 500), rng.below(depth)))
    outline = turned(plan, 360.0 * rng.float(), rng.between(750, 2250), rng.between(750, 1650))
    drawn.courtyards.push(Courtyard { outline, is_important: rng.chance(0.1) })
    if walkmap.find_flaw(drawn) is not none { _ = drawn.courtyards.pop() }
  }

  options = Options {
    light_well_width: rng.below(250),
    small_courtyard_area: rng.below(20_000),
    seam: if rng.chance(0.5) { 2 } else { none },
  }

  outcome = encoded([drawn], [], options)
  is_exact = outcome.methods[0] is :exact
  expect outcome.stored[0].courtyards.size
    == drawn.courtyards.count(yard => is_exact or not may_go(yard, [], options))
}

const against_the_wall = rectangle(1400, 200, 100, 2000)

fn beside_a_neighbor(yard: Courtyard) -> List<Building> {
  [
    Building { id: 1, outline: rectangle(0, 0, 1500, 2400), courtyards: [yard] },
    Building { id: 2, outline: rectangle(1500, 0, 1500, 2400) },
  ]
}

test "a light well or a small courtyard against a party wall is filled in" {
  (outline, seam) = each(
    (against_the_wall, 2),
    (rectangle(1200, 1000, 300, 300), 2),
    (rectangle(1385, 200, 100, 2000), 20),
  )

  buildings = beside_a_neighbor(Courtyard { outline })
  outcome = encoded(buildings, [], Options { ..usual, seam })
  expect outcome.methods.all(is_squared_or_copied)
  expect outcome.stored.all(it => it.courtyards == [])
}

test "a light well against a party wall stays if it's important, or has a kiosk in it" {
  kiosk = Building { id: 3, outline: rectangle(1420, 1000, 60, 400) }
  buildings = each(
    beside_a_neighbor(Courtyard { outline: against_the_wall, is_important: true }),
    beside_a_neighbor(Courtyard { outline: against_the_wall }) + [kiosk],
  )

  outcome = encoded(buildings, [], Options { ..usual, seam: each(2, 200) })
  expect outcome.stored.sum(it => it.courtyards.size) == 1
}

// The house's east wall is at x = 1500, and its well is near that. One next door has a well there
// too.
type Visitor = next_door | wing_in_the_well | kiosk_in_the_well

test "a well by the outer wall only stays for a building that's in it, or in its house" (
  seed: u32,
) {
  set_time_limit(120s)
  var rng = random.new(seed)
  (seam, visitor) = ([2, 5, 20, 45][rng.below(4)], Visitor.all[rng.below(3)])

  // Turning a plan rounds its corners, so it's only tried right at the limits along the axes.
  (degrees, margin) = if rng.chance(0.5) { (0.0, 0) } else { (360.0 * rng.float(), 2) }
  inset = if visitor is :wing_in_the_well { margin } else { margin + rng.below(2 * seam) }
  (south, length) = (rng.between(5, 600), rng.between(600, 1700))
  plans = match visitor {
    :next_door => {
      west = 1500 + rng.between(margin - seam, 2 * seam)
      [rectangle(west, rng.between(-300, 300), 1500, 2400), rectangle(west + 2, 900, 90, 900)][..]
    }
    :wing_in_the_well => [rectangle(1500 - seam - 1 - margin, south + 200, 900, 200)]
    :kiosk_in_the_well => [rectangle(1430 - inset, south + 200, rng.between(40, 65), 200)]
  }

  buildings = [[rectangle(0, 0, 1500, 2400), rectangle(1360 - inset, south, 140, length)], plans]
  drawn = List.filled_by(2, i => Building {
    id: u64(i),
    outline: turned(buildings[i][0], degrees),
    courtyards: buildings[i][1..].map(plan => Courtyard { outline: turned(plan, degrees) }),
  })

  outcome = encoded(drawn, [], Options { ..usual, seam })
  expect outcome.stored.sum(it => it.courtyards.size) == Int(visitor is not :next_door)
  expect visitor is not :next_door or outcome.methods.all(is_squared_or_copied)
}
