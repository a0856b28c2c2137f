// Uses the package as a caller would, to see that buildings come back.

import random
import walkmap { Bounds, Building, Courtyard, Options }
import ./drawing { at, circle, rectangle, ring }

const lossless = Options { tolerance: 0, small_courtyard_area: 0 }

fn row_of_houses(count: Size) -> List<Building> {
  List.filled_by(count, i => Building { id: u64(i), outline: rectangle(1000 * i, 0, 800, 1200) })
}

test "an empty map has no tiles" { expect walkmap.encode([], []) == [] }

test "each identifier comes back as often as it went in" (ids: List<u64>) {
  houses = row_of_houses(ids.size).map(house => Building { ..house, id: ids[Int(house.id)] })
  tiles = walkmap.encode(houses, [], Options { buildings_per_tile: 5 })
  decoded = tiles.flat_map(tile => walkmap.decode(tile.bytes))
  expect decoded.map(house => house.id).sorted() == ids.sorted()
  for tile in tiles { expect walkmap.bounds_of(tile.bytes) == tile.bounds }
}

test "a ring may be clockwise, and may repeat its first corner" {
  outline = ring([0, 0, 0, 500, 900, 500, 900, 500, 900, 0, 0, 0])
  courtyards = [Courtyard { outline: ring([0, 250, 100, 300, 100, 200]), is_important: true }]
  [tile] =
    walkmap.encode([Building { id: 4, outline, courtyards }], [], lossless) else panic("one tile")
  [decoded] = walkmap.decode(tile.bytes) else panic("one building")
  expect decoded.outline == rectangle(0, 0, 900, 500)
  expect decoded.courtyards[0].outline == ring([100, 200, 100, 300, 0, 250])
}

test "a building as large as the map is stored" {
  (low, high) = (Int(i32.min_value()), Int(i32.max_value()))
  outline = each(rectangle(low, low, high - low, high - low), ring([low, low, high, low, 0, high]))
  [tile] = walkmap.encode([Building { id: 1, outline }], [], lossless) else panic("one tile")
  expect walkmap.decode(tile.bytes) == [Building { id: 1, outline }]
}

test "a building that crosses itself is refused by name" {
  bow_tie = Building { id: 77, outline: ring([0, 0, 500, 500, 500, 0, 0, 500]) }
  expect walkmap.find_flaw(bow_tie) == :bad_outline
  _ = walkmap.encode(row_of_houses(2) + [bow_tie], []) catch e {
    expect e == walkmap.BadBuilding { index: 2, id: 77, flaw: :bad_outline }
    expect "{e}".starts_with("building 77 can't be stored, since its outline crosses")
    return
  }

  expect false
}

test "a courtyard that overlaps another or leaves the outline is refused, even if walls line up" {
  notched =
    ring([0, 0, 9000, 0, 9000, 9000, 6000, 9000, 6000, 5000, 4000, 5000, 4000, 9000, 0, 9000])
  first = rectangle(1000, 1000, 2000, 2000)
  second = each(
    first,
    rectangle(2000, 1000, 2000, 2000),
    rectangle(4000, 5000, 2000, 4000),
    rectangle(4000, 3000, 2000, 4000),
  )

  courtyards = [first, second].map(outline => Courtyard { outline, is_important: true })
  block = Building { id: 1, outline: notched, courtyards }
  expect walkmap.encode([block], []) fails walkmap.BadBuilding { flaw: :misplaced_courtyard(1), .. }
}

test "a view gets a tower whose center is far outside it" {
  tower = Building { id: 99, outline: circle(0, 20_000, 9000, 24) }
  tiles = walkmap.encode(row_of_houses(30) + [tower], [], Options { buildings_per_tile: 4 })
  view = Bounds.between(at(1500, 1000), at(3500, 12_000))
  seen = tiles.flat_map(tile => walkmap.decode_view(tile.bytes, view))
  expect seen.map(house => house.id).sorted() == [1, 2, 3, 99]
}

test "the largest tile is read back, and one more building makes a second" {
  set_time_limit(120s)
  count = each(4096, 4097)
  tiles = walkmap.encode(row_of_houses(count), [], Options { buildings_per_tile: 4096 })
  expect tiles.size == count - 4095
  expect tiles.sum(tile => walkmap.decode(tile.bytes).size) == count
}

test "the largest tolerance and path are handled across the whole map" {
  (low, high) = (Int(i32.min_value()), Int(i32.max_value()))
  outlines = [
    rectangle(low, low, high - low, high - low),
    circle(0, 0, high, 30),
    rectangle(high - 1, low, 1, 1),
  ]
  buildings = outlines.map(outline => Building { id: 1, outline })
  path = walkmap.Footpath { points: ring([low, high, high, low]), width: 1_000_000 }
  tiles = walkmap.encode(buildings, each([], [path]), Options { tolerance: each(1, 1_000_000) })
  expect walkmap.decode(tiles[0].bytes).size == 3
}

test "the default options are those in the README" {
  expect Options {} == Options {
    tolerance: 50,
    small_courtyard_area: 100_000,
    light_well_width: 0,
    buildings_per_tile: 256,
    seam: none,
  }
}

// The rules are proved for the calls of `encode` that return. This looks for one that doesn't.
test "buildings of any size, anywhere on the map, are stored at any tolerance and seam" (
  seed: u32,
) {
  var rng = random.new(seed), buildings = List<Building>()
  size = min(1 << rng.between(2, 32), (1 << 32) - 1)
  while buildings.size < 12 {
    corners = List.filled_by(rng.between(3, 5), _ => (rng.below(size), rng.below(size)))
    plan = if rng.chance(0.5) { corners } else { squared_off(corners) }
    for _ in 0..rng.between(1, 3) {
      (x, y) = (place_for(size, edit rng), place_for(size, edit rng))
      is_mirrored = rng.chance(0.3)
      outline = plan.map(((u, v)) => if is_mirrored { at(x + v, y + u) } else { at(x + u, y + v) })
      drawn = Building { id: rng.next(), outline }
      if walkmap.find_flaw(drawn) is none { buildings.push(drawn) }
    }
  }

  tolerance = min(rng.below(1 << rng.below(22)), 1_000_000)
  options = Options { tolerance, buildings_per_tile: rng.between(1, 16) }
  with_seam = Options { ..options, seam: min(rng.below(1 << rng.below(22)), 1_000_000) }
  for given in [options, with_seam] {
    tiles = walkmap.encode(buildings, [], given)
    expect tiles.sum(tile => walkmap.decode(tile.bytes).size) == buildings.size
  }
}

fn squared_off(corners: [(Int, Int)]) -> List<(Int, Int)> {
  List.filled_by(2 * corners.size, i => (corners[(i + 1) / 2 % corners.size].0, corners[i / 2].1))
}

// Returns a coordinate at either edge of the map, or between them, that leaves room for `size`.
fn place_for(size: Int, edit rng: random.Rng) -> Int {
  room = (1 << 32) - size
  i32.min_value() + [0, room, rng.below(room)][rng.below(3)]
}
