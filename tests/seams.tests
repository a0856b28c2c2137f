// With a seam, neighbors stay together and gaps stay open. Each map here is also checked against
// every rule, by the plain model.

import random
import walkmap { Building, Courtyard, Footpath, Options }
import ../demo/town
import ./drawing { at, dotted, houses, rectangle, ring, slanted, traced, turned }
import ./outcomes { Outcome, encoded, encoded_size, is_squared_or_copied }
import ./plain
import ./plain_seams { how_they_stand }

const usual = Options { seam: 2 }

fn Outcome.is_joined_in_a_row(self, seam: Int = 2) -> Bool {
  (@stored.size - 1).all_below(i => how_they_stand(@stored[i], @stored[i + 1], seam) is :joined)
}

const across_a_gap = houses([
  ring([0, 0, 745, 6, 743, 1203, -4, 1195]),
  ring([785, 4, 1507, 0, 1491, 1198, 783, 1204]),
])

test "a gap that closes with no seam stays open, unless it's within the seam" {
  expect encoded(across_a_gap).is_joined_in_a_row()
  outcome = encoded(across_a_gap, [], usual)
  expect how_they_stand(outcome.stored[0], outcome.stored[1], 2) == :apart
  expect not outcome.methods.has(:exact)
  expect encoded(across_a_gap, [], Options { seam: 45 }).is_joined_in_a_row(45)
}

test "a courtyard with a kiosk in it comes back, and an empty one is still filled in" {
  yards = [rectangle(350, 400, 300, 300), rectangle(350, 800, 300, 300)].first_items(each(1, 2))
  house = Building {
    id: 1,
    outline: ring([0, 0, 1005, 6, 998, 1203, -4, 1195]),
    courtyards: yards.map(outline => Courtyard { outline }),
  }

  kiosk = Building { id: 2, outline: rectangle(420, 470, 160, 160) }
  outcome = encoded([house, kiosk], [], Options { seam: 2, buildings_per_tile: each(1, 256) })
  expect outcome.methods == [:squared, :squared] and outcome.stored[0].courtyards.size == 1
  expect how_they_stand(outcome.stored[0], outcome.stored[1], 2) == :apart
  expect encoded([house], [], usual).stored[0].courtyards == []
}

test "two that were drawn overlapping are accepted, and squared" {
  overlapping = houses([
    ring([0, 0, 805, 6, 798, 1203, -4, 1195]),
    ring([500, 300, 1505, 306, 1498, 903, 496, 895]),
  ])

  expect encoded(overlapping, [], usual).methods == [:squared, :squared]
}

test "two parts with one identifier stay joined" {
  parts = across_a_gap.map(it => Building { ..it, id: 7 })
  stored = walkmap.decode(walkmap.encode(parts, [], Options { seam: 45 })[0].bytes)
  expect plain_seams.broken_pairs(parts, stored.sorted_by(it => it.outline[0].x), 45, 50) == []
}

test "an empty map has no tiles, with a seam too" { expect walkmap.encode([], [], usual) == [] }

test "three houses that share corners are squared and joined, in any order and any tiles" {
  outlines = [
    ring([8, 8, 805, 98, 666, 1095, -111, 992]),
    ring([805, 98, 1607, 204, 1486, 1196, 666, 1095]),
    ring([1607, 204, 2333, 289, 2212, 1300, 1486, 1196]),
  ]

  order = each([0, 1, 2], [0, 2, 1], [1, 0, 2], [1, 2, 0], [2, 0, 1], [2, 1, 0])
  given = order.map(i => houses(outlines)[i])
  outcome = encoded(given, [], Options { seam: 2, buildings_per_tile: each(256, 1) })
  expect outcome.is_joined_in_a_row() and outcome.methods.all(is_squared_or_copied)
  expect outcome.stored.all(it => it.outline.size == 4)
}

test "a shallow house stays against the middle of a deep one, and both are squared" {
  shallow = ring([674, 293, 1474, 393, 1371, 1193, 571, 1093])
  deep = ring([0, 0, 700, 90, 520, 1490, -180, 1400])
  outcome = encoded(houses(each([shallow, deep], [deep, shallow])), [], usual)
  expect outcome.is_joined_in_a_row() and outcome.methods == [:squared, :squared]
}

fn row(count: Size) -> List<Building> {
  var start = 0
  houses(List.filled_by(count, i => {
    (a, b) = (start, start + [610, 745, 530, 880][i % 4])
    start = b
    [slanted(a, 0), slanted(b, 0), slanted(b, 1000), slanted(a, 1000)]
  }))
}

expect row(1)[0].outline == ring([0, 0, 488, 366, -112, 1166, -600, 800])

test "a row of 200 stays joined in at most half as many bytes again, and is mostly copies" {
  set_time_limit(120s)
  expect encoded(row(200)).bytes == 329
  outcome = encoded(row(200), [], usual)
  expect outcome.is_joined_in_a_row() and outcome.bytes <= 493
  expect outcome.methods.count(method => method is :shifted_copy | :mirrored_copy) > 170
  expect encoded(row(200), [], Options { seam: 2, buildings_per_tile: 7 }).is_joined_in_a_row()
}

test "an arcade is exact, and its row stays joined and is squared beyond its neighbors" {
  passage = Footpath { points: ring([2696, 1522, 1616, 2962]), width: 100 }
  outcome = encoded(row(9), [passage], Options { seam: 2, buildings_per_tile: each(256, 1) })
  expect outcome.is_joined_in_a_row()
  expect outcome.methods[4] == :exact and outcome.methods.count(it => it is :exact) == 1
  expect (outcome.methods[..3] + outcome.methods[6..]).all(is_squared_or_copied)
}

// Each house is turned by `degrees` from the last.
fn crescent(count: Size, degrees: F64) -> List<Building> {
  radius = (700.0 / degrees.to_radians()).to_int_clamped()
  houses(List.filled_by(count, i => {
    side = ring([radius, 0, radius + 1000, 0])
    turned(side, degrees * F64(i)) + turned(side, degrees * F64(i + 1)).reversed()
  }))
}

test "a crescent stays joined in free coordinates" {
  outcome = encoded(crescent(20, each(8.0, 12.0)), [], usual)
  expect outcome.is_joined_in_a_row() and outcome.methods.has(:free)
  expect not outcome.methods.has(:exact) and outcome.stored.all(it => it.outline.size == 4)
}

test "a town keeps the rules with a seam of 20, in at most half as many bytes again" {
  set_time_limit(120s)
  map = town.with_districts(4, each(1, 2))
  paths = each(map.footpaths, map.footpaths + map.door_paths)
  alone = encoded_size(map.buildings, paths)
  expect 2 * encoded(map.buildings, paths, Options { seam: 20 }).bytes <= 3 * alone
}

test "a street that bends gently is squared in stretches, with free houses between them" {
  outcome = encoded(crescent(50, each(0.3, 1.0)), [], usual)
  expect outcome.is_joined_in_a_row() and not outcome.methods.has(:exact)
  expect outcome.methods.count(is_squared_or_copied) >= 35
}

// Houses share corners on all sides, and each corner is off its plan by up to 5.
fn block(across: Size, deep: Size, edit rng: random.Rng) -> List<Building> {
  corners = List.filled_by(deep + 1, j => List.filled_by(across + 1, i => {
    slanted(700 * i + rng.between(-5, 5), 1000 * j + rng.between(-5, 5))
  }))

  houses(List.filled_by(across * deep, number => {
    (i, j) = (number % across, number / across)
    [corners[j][i], corners[j][i + 1], corners[j + 1][i + 1], corners[j + 1][i]]
  }))
}

test "rows that stand back to back are squared, and stay joined even across their corners" {
  set_time_limit(120s)
  var rng = random.new(1)
  (across, deep) = each((100, 2), (14, 14))
  drawn = block(across, deep, edit rng)
  outcome = encoded(drawn, [], usual)
  expect outcome.methods.count(is_squared_or_copied) >= 180 and not outcome.methods.has(:exact)
  expect 2 * outcome.bytes <= 3 * walkmap.encode(drawn, [])[0].bytes.size
}

// Each house has a jog in its back wall, and leans by up to 2 degrees about its front.
test "a house loses the tiny jog that it would lose alone, in a terrace or close beside others" (
  seed: u32,
) {
  set_time_limit(120s)
  var rng = random.new(seed)
  (street, gap) = (360.0 * rng.float(), [0, 100][seed % 2])
  leans = List.filled_by(21, _ => rng.between(-15, 15))
  drawn = houses(List.filled_by(20, i => {
    (left, right, jog) = (leans[i], 1400 - gap + leans[i + 1], rng.between(5, 40))
    plan = ring([0, 0, 1400 - gap, 0, right, 1000, 700, 1000, 700, 1000 + jog, left, 1000 + jog])
    turned(turned(plan, if gap > 0 { 3.0 * rng.float() - 1.5 } else { 0.0 }, 1400 * i, 0), street)
  }))

  outcome = encoded(drawn, [], usual)
  expect outcome.stored.map(it => it.outline.size) == List.filled(20, 4)
}

// A row whose houses have their own depths, or a survey's errors, or many corners along each wall.
type Irregularity = uneven | rough | dotted | traced

fn irregular_row(kind: Irregularity, edit rng: random.Rng) -> List<Building> {
  row(8).map(house => {
    [a, b, c, d] = house.outline else panic("a house has four corners")
    var outline = match kind {
      :uneven => {
        (front, back) = (rng.below(30), rng.below(30))
        [a, b].map(it => at(it.x + 6 * front, it.y - 8 * front))
          + [c, d].map(it => at(it.x - 6 * back, it.y + 8 * back))
      }
      :rough => house.outline.map(it => at(it.x + rng.between(-6, 6), it.y + rng.between(-6, 6)))
      :dotted => dotted(house.outline, 100)
      :traced => traced(house.outline, 10)
    }

    // Tracing can make a corner touch itself, and such a map is refused.
    while walkmap.find_flaw(Building { ..house, outline }) is not none {
      outline = traced(house.outline, rng.between(5, 12))
    }

    Building { ..house, outline }
  })
}

// The path goes through the fourth house.
fn expect_the_arcade_to_stop(kind: Irregularity, seed: Int) {
  var rng = random.new(seed)
  passage = Footpath { points: [slanted(2400, -900), slanted(2400, 1900)], width: 100 }
  options = Options { seam: if kind is :uneven | :dotted { 2 } else { 20 } }
  methods = encoded(irregular_row(kind, edit rng), [passage], options).methods
  expect methods[3] == :exact and not (methods[..2] + methods[5..]).has(:exact)

  // Each exact house has one on either side that may be free.
  for i, method in methods {
    expect is_squared_or_copied(method) or methods[max(i - 1, 0)..min(i + 2, 8)].has(:exact)
  }
}

test "an arcade makes no house exact that doesn't touch it, in an uneven or a rough row" (
  seed: u32,
) {
  set_time_limit(120s)
  expect_the_arcade_to_stop(if seed % 2 == 0 { :uneven } else { :rough }, seed)
}

test "an arcade stops at a house that's hard to meet, and in a row whose walls have many corners" {
  set_time_limit(120s)
  (kind, seed) =
    each((Irregularity.uneven, 783_362_762), (Irregularity.dotted, 3), (Irregularity.traced, 3))
  expect_the_arcade_to_stop(kind, seed)
}

test "a building that fills a courtyard, or is drawn twice, stays joined and is squared" {
  yard = turned(rectangle(300, 300, 310, 290), 20.0)
  outline = turned(rectangle(0, 0, 1000, 1200), 20.0)
  house = Building { id: 1, outline, courtyards: [Courtyard { outline: yard }] }
  outcome = encoded(
    [house, each(Building { id: 2, outline: yard }, Building { ..house, id: 2 })],
    [],
    usual,
  )
  expect outcome.is_joined_in_a_row() and outcome.methods.all(is_squared_or_copied)
}

test "a terrace stays squared beside a sidewalk that its grid would cover" {
  sidewalk = Footpath { points: [slanted(-500, -110), slanted(50_000, -110)], width: 200 }
  shift = each(0, 10, 20)
  moved = row(60).map(it => Building { ..it, outline: turned(it.outline, 0.0, 0, shift) })
  path = Footpath { ..sidewalk, points: turned(sidewalk.points, 0.0, 0, shift) }
  expect encoded(moved, [path], usual).methods.all(is_squared_or_copied)
}

test "a terrace that's on the grid already is copied with a tolerance of 0" {
  drawn = houses(List.filled_by(20, i => rectangle(600 * i, 0, 600, 1000)))
  options = Options { tolerance: 0, seam: each(0, 2) }
  expect encoded(drawn, [], options).bytes == encoded(drawn, [], Options { tolerance: 0 }).bytes
}

test "houses that share the corners of a stepped wall are squared, even with a seam of 0" {
  steps = List.filled_by(21, i => {
    [(0, 0), (0, 500), (200, 500), (200, 1000)].map(((u, v)) => slanted(690 * i + u, v))
  })

  drawn = houses(List.filled_by(20, i => steps[i + 1] + steps[i].reversed()))
  outcome = encoded(drawn, [], Options { seam: each(0, 2) })
  expect outcome.methods.all(is_squared_or_copied)
}

test "a house that keeps its drawn corners to meet its neighbors is free, and loses its courtyard" {
  var drawn = houses([
    ring([-100, 90, 1060, 0, 1020, 940, -90, 990]),
    ring([1060, 0, 2020, 110, 1960, 940, 1020, 940]),
    ring([2020, 110, 3030, 30, 2890, 1040, 1960, 940]),
  ])

  for i, edit house in drawn {
    house.courtyards = [Courtyard { outline: rectangle(1000 * i + 450, 250, 100, 500) }]
  }

  outcome = encoded(drawn, [], Options { seam: 0 })
  expect outcome.methods == [:free, :free, :free] and outcome.bytes == 78
  expect plain.is_same_ring(outcome.stored[0].outline, drawn[0].outline)
  expect outcome.stored.all(it => it.courtyards == [])
}
