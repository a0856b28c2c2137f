// With a seam, neighbors stay together and gaps stay open. Each map here is also checked against
// every rule, by the plain model.

import walkmap { Building, Courtyard, Footpath, Method, Options, Point }
import ./drawing { rectangle, ring }
import ./plain_seams { how_they_stand }
import ./rules { expect_rules_hold }

const usual = Options { seam: 2 }

// What came back, in the order of the identifiers.
data Outcome { methods: List<Method>, stored: List<Building>, bytes: Int }

fn encoded(buildings: [Building], paths: [Footpath] = [], options: Options = usual) -> Outcome {
  tiles = expect_rules_hold(buildings, paths, options)
  Outcome {
    methods: tiles.flat_map(tile => tile.contents).sorted_by(it => it.id).map(it => it.method),
    stored: tiles.flat_map(tile => walkmap.decode(tile.bytes)).sorted_by(it => it.id),
    bytes: tiles.sum(tile => tile.bytes.size),
  }
}

fn houses(outlines: [List<Point>]) -> List<Building> {
  List.filled_by(outlines.size, i => Building { id: u64(i + 1), outline: outlines[i] })
}

fn Outcome.is_joined_in_a_row(self, seam: Int = 2) -> Bool {
  (@stored.size - 1).all_below(i => how_they_stand(@stored[i], @stored[i + 1], seam) is :joined)
}

const across_a_gap = houses([
  ring([0, 0, 745, 6, 743, 1203, -4, 1195]),
  ring([785, 4, 1507, 0, 1491, 1198, 783, 1204]),
])

test "a gap that closes with no seam stays open, unless it's within the seam" {
  expect encoded(across_a_gap, [], Options {}).is_joined_in_a_row()
  outcome = encoded(across_a_gap)
  expect how_they_stand(outcome.stored[0], outcome.stored[1], 2) == :apart
  expect encoded(across_a_gap, [], Options { seam: 45 }).is_joined_in_a_row(45)
}

test "a courtyard with a kiosk in it comes back, and an empty one is still filled in" {
  yards = [rectangle(350, 400, 300, 300), rectangle(350, 800, 300, 300)].first_items(each(1, 2))
  house = Building {
    id: 1,
    outline: ring([0, 0, 1005, 6, 998, 1203, -4, 1195]),
    courtyards: yards.map(outline => Courtyard { outline }),
  }

  kiosk = Building { id: 2, outline: rectangle(420, 470, 160, 160) }
  outcome = encoded([house, kiosk], [], Options { seam: 2, buildings_per_tile: each(1, 256) })
  expect outcome.methods == [:squared, :squared] and outcome.stored[0].courtyards.size == 1
  expect how_they_stand(outcome.stored[0], outcome.stored[1], 2) == :apart
  expect encoded([house]).stored[0].courtyards == []
}

test "two that were drawn overlapping are accepted, and squared" {
  overlapping = houses([
    ring([0, 0, 805, 6, 798, 1203, -4, 1195]),
    ring([500, 300, 1505, 306, 1498, 903, 496, 895]),
  ])

  expect encoded(overlapping).methods == [:squared, :squared]
}

test "two parts with one identifier stay joined" {
  parts = across_a_gap.map(it => Building { ..it, id: 7 })
  stored = walkmap.decode(walkmap.encode(parts, [], Options { seam: 45 })[0].bytes)
  expect plain_seams.broken_pairs(parts, stored.sorted_by(it => it.outline[0].x), 45, 50) == []
}

test "an empty map has no tiles, with a seam too" { expect walkmap.encode([], [], usual) == [] }
