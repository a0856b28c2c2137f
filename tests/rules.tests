// The rules in NOTES.md hold on whole maps, from towns to jumbles at the map's edge.

import random
import walkmap { Bounds, Building, Courtyard, Footpath, Options, Point }
import ../demo/town
import ./drawing { at, dotted, rectangle, turned }
import ./outcomes { encoded_size }
import ./plain
import ./plain_rules { expect_rules_hold }

test "the rules hold in a town, at any tolerance" (seed: u32) {
  set_time_limit(120s)
  map = town.with_districts(2, seed)
  tolerance = [0, 1, 10, 50, 200, 1_000_000][seed % 6]
  options = Options { tolerance, buildings_per_tile: 40 }
  _ = expect_rules_hold(map.buildings, map.footpaths, options)
  _ = expect_rules_hold(map.buildings, map.footpaths + map.door_paths, options)
}

fn any_seam(edit rng: random.Rng) -> walkmap.Distance {
  [0, 1, 2, 2, 5, 20, 20, 45, 300, 3000, 1_000_000][rng.below(11)]
}

test "the rules hold in a town, with any seam" (seed: u32) {
  set_time_limit(120s)
  var rng = random.new(seed)
  map = town.with_districts(1, seed)
  options = Options {
    tolerance: [0, 1, 10, 50, 50, 200, 1_000_000][rng.below(7)],
    buildings_per_tile: rng.between(1, 30),
    seam: any_seam(edit rng),
  }

  paths = if rng.chance(0.5) { map.footpaths } else { map.footpaths + map.door_paths }
  _ = expect_rules_hold(map.buildings, paths, options)
}

// Corners are on or near a grid of 40, so buildings share walls, meet at corners, stand in each
// other's courtyards and crooks, overlap, and just miss each other.
test "the rules hold in a jumble, with any seam, even at the map's edge" (seed: u32) {
  set_time_limit(120s)
  var rng = random.new(seed), buildings = List<Building>()
  origin = [0, Int(i32.min_value()) + 500, Int(i32.max_value()) - 900][rng.below(3)]
  (degrees, error) = ([0.0, 25.0][rng.below(2)], [0, 0, 1, 4][rng.below(4)])
  while buildings.size < 12 {
    (x, y) = (40 * rng.below(8), 40 * rng.below(8))
    plans = match rng.below(6) {
      0 => [rectangle(0, 0, 5, 5), rectangle(1, 1, rng.between(1, 3), rng.between(1, 3))][..]
      1..=2 => [cramped_ring(edit rng, 5)]
      else => [rectangle(0, 0, rng.between(1, 3), rng.between(1, 3))]
    }

    rings = plans.map(plan => {
      placed = plan.map(it => near(at(x + 40 * it.x, y + 40 * it.y), error, edit rng))
      turned(placed, degrees, origin, origin)
    })

    courtyards = rings[1..].map(outline => Courtyard { outline })
    drawn = Building { id: rng.next(), outline: rings[0], courtyards }
    if walkmap.find_flaw(drawn) is none { buildings.push(drawn) }
  }

  path = Footpath { points: List.filled_by(2, _ => near(at(origin, origin + 200), 200, edit rng)) }
  options = Options {
    tolerance: rng.below(30),
    buildings_per_tile: rng.between(1, 12),
    seam: any_seam(edit rng),
  }

  _ = expect_rules_hold(buildings, [path], options)
  by_width = Options { ..options, small_courtyard_area: 0, light_well_width: rng.between(35, 125) }
  _ = expect_rules_hold(buildings, [path], by_width)
}

// Returns a ring with few cells to spare, which has thin wings, slots and spikes.
fn cramped_ring(edit rng: random.Rng, size: Int) -> List<Point> {
  corners = List.filled_by(rng.between(3, 6), _ => at(rng.below(size), rng.below(size)))
  if rng.chance(0.3) { return corners }
  var stairs = List<Point>()
  for i, corner in corners {
    stairs.extend([corner, at(corners[(i + 1) % corners.size].x, corner.y)])
  }

  stairs
}

test "the rules hold for cramped buildings among footpaths, even at the map's edge" (seed: u32) {
  set_time_limit(120s)
  var rng = random.new(seed), buildings = List<Building>(), paths = List<Footpath>()
  origin = [0, Int(i32.min_value()) + 25, Int(i32.max_value()) - 4030][rng.below(3)]
  while buildings.size < 40 {
    (x, degrees) = (origin + 100 * buildings.size, if rng.chance(0.5) { 0.0 } else { 25.0 })
    courtyards = List.filled_by(rng.below(3), _ => {
      yard = turned(cramped_ring(edit rng, 12), 0.0, rng.below(45), rng.below(45))
      Courtyard { outline: turned(yard, degrees, x, origin), is_important: rng.chance(0.5) }
    })

    outline = if rng.chance(0.2) { rectangle(0, 0, 59, 59) } else { cramped_ring(edit rng, 60) }
    drawn = Building { id: rng.next(), outline: turned(outline, degrees, x, origin), courtyards }
    if walkmap.find_flaw(drawn) is not none { continue }
    buildings.push(drawn)
    points = List.filled_by(rng.below(3), _ => at(x + rng.below(70), origin + rng.below(70)))
    paths.push(Footpath { points, width: rng.below(5) })
  }

  options = Options { tolerance: rng.below(25), small_courtyard_area: rng.below(40) }
  _ = expect_rules_hold(buildings, paths, options)
}

// Each path starts near a wall and wanders off in any direction, so only some have doors, and many
// run along the wall, through the building or back past their own door.
test "the rules hold for paths that end at the walls of cramped buildings" (seed: u32) {
  set_time_limit(120s)
  var rng = random.new(seed), buildings = List<Building>(), paths = List<Footpath>()
  options = Options { tolerance: rng.between(4, 25), small_courtyard_area: rng.below(2000) }
  while buildings.size < 20 {
    (x, degrees) = (300 * buildings.size, if rng.chance(0.5) { 0.0 } else { 25.0 })
    outline = if rng.chance(0.5) { rectangle(0, 0, 200, 200) } else { cramped_ring(edit rng, 250) }
    yard = rectangle(rng.below(150), rng.below(150), rng.between(10, 60), rng.between(10, 60))
    rings = [outline, yard].first_items(rng.between(1, 2)).map(ring => turned(ring, degrees, x, 0))
    courtyards = rings[1..].map(ring => Courtyard { outline: ring })
    drawn = Building { id: rng.next(), outline: rings[0], courtyards }
    if walkmap.find_flaw(drawn) is not none { continue }
    buildings.push(drawn)

    on_wall = rng.choice(dotted(rings[rng.below(rings.size)], 10)) else panic("a ring has corners")
    var points: List<Point> = [near(on_wall, options.tolerance, edit rng)]
    for _ in 0..rng.below(4) { points.push(near(points[points.size - 1], 50, edit rng)) }
    if rng.chance(0.5) { points.reverse() }
    paths.push(Footpath { points, width: rng.below(30) })
  }

  _ = expect_rules_hold(buildings, paths, options)
}

fn near(point: Point, most: Int, edit rng: random.Rng) -> Point {
  at(point.x + rng.between(-most, most), point.y + rng.between(-most, most))
}

// Each courtyard nearly fills a quarter of its block, so a small move takes it to another ring, or
// onto the path that's inside it.
test "the rules hold for blocks that are crowded with courtyards" (seed: u32) {
  set_time_limit(120s)
  var rng = random.new(seed), buildings = List<Building>(), paths = List<Footpath>()
  while buildings.size < 20 {
    (x, degrees) = (200 * buildings.size, if rng.chance(0.7) { 0.0 } else { 25.0 })
    var courtyards = List<Courtyard>(), path = Footpath { points: [] }
    for quarter in 0..rng.between(2, 4) {
      (u, v) = (10 + quarter % 2 * 30 + rng.below(3), 10 + quarter / 2 * 30 + rng.below(3))
      outline = turned(rectangle(u, v, rng.between(26, 29), rng.between(26, 29)), degrees, x, 0)
      courtyards.push(Courtyard { outline, is_important: rng.chance(0.5) })
      if rng.chance(0.3) {
        path.points = turned([at(u + 2, v + 9), at(u + 9, v + 2)], degrees, x, 0)
      }
    }

    outline = turned(rectangle(0, 0, rng.between(70, 80), 80), degrees, x, 0)
    drawn = Building { id: rng.next(), outline, courtyards }
    if walkmap.find_flaw(drawn) is not none { continue }
    buildings.push(drawn)
    paths.push(path)
  }

  options = Options { tolerance: rng.between(2, 15), small_courtyard_area: rng.below(800) }
  _ = expect_rules_hold(buildings, paths, options)
  with_wells = Options { ..options, light_well_width: rng.between(25, 29) }
  _ = expect_rules_hold(buildings, paths, with_wells)
}

test "a view gets exactly the buildings whose bounds meet it" (seed: u32) {
  set_time_limit(120s)
  var rng = random.new(seed)
  map = town.with_districts(2, seed)
  for tile in walkmap.encode(map.buildings, map.footpaths, Options { buildings_per_tile: 40 }) {
    all = walkmap.decode(tile.bytes)
    expect all.all(it => it.outline.all(corner => tile.bounds.has(corner)))
    for building in all {
      // A view that starts at a building's corner often meets it only there.
      low = rng.choice(building.outline) else panic("an outline has corners")
      high = at(low.x + rng.below(2) * rng.below(6000), low.y + rng.below(2) * rng.below(6000))
      expect walkmap.decode_view(tile.bytes, Bounds.between(low, high)) == all.filter(it => {
        it.outline.any(p => p.x >= low.x)
          and it.outline.any(p => p.x <= high.x)
          and it.outline.any(p => p.y >= low.y)
          and it.outline.any(p => p.y <= high.y)
      })
    }
  }
}

test "a view gets a long, thin building by any corner of its bounds, and not from beyond" (
  seed: u32,
) {
  var rng = random.new(seed)
  (length, width) = (rng.between(2000, 900_000), rng.between(150, 300))
  wall = [at(0, 0), at(length, 0), at(length, 2 * width), at(length - 400, width), at(0, width)]
  buildings = List.filled_by(8, i => {
    degrees = if i < 4 { 90.0 * F64(i) } else { 360.0 * rng.float() }
    Building { id: u64(i), outline: turned(wall, degrees, 2_000_000 * i, rng.below(1000)) }
  })

  bytes = walkmap.encode(buildings, [], Options { tolerance: [0, 3, 50][seed % 3] })[0].bytes
  for building in walkmap.decode(bytes) {
    (xs, ys) =
      (building.outline.map(it => it.x).sorted(), building.outline.map(it => it.y).sorted())
    for (x, outward_x) in [(xs[0], -1), (xs[xs.size - 1], 1)] {
      for (y, outward_y) in [(ys[0], -1), (ys[ys.size - 1], 1)] {
        expect seen_from(at(x, y), bytes) == [building]
        expect seen_from(at(x + outward_x, y), bytes) == []
        expect seen_from(at(x, y + outward_y), bytes) == []
      }
    }
  }
}

fn seen_from(point: Point, bytes: [u8]) -> List<Building> {
  walkmap.decode_view(bytes, Bounds.between(point, point))
}

// Storing everything exactly would keep the rules too, so this says that the coder does its job.
test "a town takes under 60 bits a building, and few are stored exactly" {
  map = town.with_districts(6, 1)
  tiles = expect_rules_hold(map.buildings, map.footpaths, Options {})
  entries = tiles.flat_map(tile => tile.contents)
  expect 8 * tiles.sum(tile => tile.bytes.size) < 60 * entries.size
  expect 25 * entries.count(entry => entry.method is :exact) < entries.size
  expect 3 * entries.count(entry => entry.method is :shifted_copy | :mirrored_copy) > entries.size
}

test "a path to every door of a town adds at most a tenth to its bytes" {
  set_time_limit(120s)
  map = town.with_districts(6, each(1, 2, 3))
  expect map.buildings.size.all_below(i => plain.covers(map.buildings[i], map.door_paths[i]))
  without = encoded_size(map.buildings, map.footpaths)
  with_doors = encoded_size(map.buildings, map.footpaths + map.door_paths)
  expect 10 * with_doors <= 11 * without
}
