// Times a city of about a million buildings, and then single buildings that are very large.

import math { tau }
import walkmap { Bounds, Building, Courtyard, Footpath, Method, Options, Point }
import ../demo/town

fn main() {
  time_city()
  time_landmark("a round wall", Building { id: 1, outline: round_wall(200_000) })
  time_landmark("a comb", Building { id: 1, outline: comb(50_000) })
  time_landmark("a palace", palace(200))
  time_landmark("a palace with a door in each courtyard", palace(200), palace_paths(200))
}

fn time_city() {
  map = town.with_districts(205, 1)
  count = map.buildings.size
  corners = map.buildings.sum(it => it.outline.size + it.courtyards.sum(yard => yard.outline.size))
  Console.print("{count} buildings, {corners} corners and {map.footpaths.size} footpaths")

  for tolerance in [0, 25, 100, 50] {
    start = Clock.monotonic()
    tiles = walkmap.encode(map.buildings, map.footpaths, Options { tolerance })
    took = Clock.monotonic() - start
    bytes = F64(tiles.sum(tile => tile.bytes.size)) / F64(count)
    Console.print("tolerance {tolerance}: {bytes.to_fixed(2)} bytes each, encoded in {took}")
    if tolerance == 50 { time_decoding(tiles) }
  }

  time_encoding("with a path to every door", map.buildings, map.footpaths + map.door_paths)
  for seam in [2, 20] {
    time_encoding("with a seam of {seam}", map.buildings, map.footpaths, Options { seam })
  }
}

fn time_encoding(
  name: Str,
  buildings: [Building],
  paths: [Footpath],
  options: Options = Options {},
) {
  start = Clock.monotonic()
  tiles = walkmap.encode(buildings, paths, options)
  took = Clock.monotonic() - start
  bytes = F64(tiles.sum(tile => tile.bytes.size)) / F64(buildings.size)
  Console.print("{name}: {bytes.to_fixed(2)} bytes each, encoded in {took}")
}

fn time_decoding(tiles: [walkmap.Tile]) {
  for method in Method.all {
    count = tiles.sum(tile => tile.contents.count(entry => entry.method == method))
    Console.print("  {method.name}: {count}")
  }

  var start = Clock.monotonic(), decoded = 0
  for tile in tiles { decoded += walkmap.decode(tile.bytes).size }
  Console.print("decoded {decoded} from {tiles.size} tiles in {Clock.monotonic() - start}")

  (start, decoded) = (Clock.monotonic(), 0)
  for i in 0..1000 {
    low = Point { x: i32(2500 * i), y: i32(2500 * (i * 37 % 1000)) }
    view = Bounds.between(low, Point { x: low.x + 20_000, y: low.y + 40_000 })
    for tile in tiles {
      if tile.bounds.meets(view) { decoded += walkmap.decode_view(tile.bytes, view).size }
    }
  }

  took = (Clock.monotonic() - start) / 1000
  Console.print("a view of 200 by 400 m has {decoded / 1000} buildings, and takes {took}")
}

fn time_landmark(name: Str, building: Building, paths: [Footpath] = []) {
  start = Clock.monotonic()
  tile = walkmap.encode([building], paths)[0]
  method = tile.contents[0].method.name
  Console.print("{name}: {method}, {tile.bytes.size} bytes, in {Clock.monotonic() - start}")
}

fn at(x: Int, y: Int) -> Point { Point { x: i32(x), y: i32(y) } }

fn round_wall(corners: Size) -> List<Point> {
  List.filled_by(corners, i => {
    angle = tau * F64(i) / F64(corners)
    at((1e6 * angle.cos()).to_int_clamped(), (1e6 * angle.sin()).to_int_clamped())
  })
}

fn comb(teeth: Size) -> List<Point> {
  var outline: List<Point> = [at(600 * teeth, 0)]
  for x in reverse 1..=teeth {
    outline.extend([at(600 * x, 900), at(600 * x - 300, 900), at(600 * x - 300, 300)])
    outline.push(at(600 * x - 600, 300))
  }

  outline + [at(0, 0)]
}

// It has `across` times `across` courtyards.
fn palace(across: Size) -> Building {
  courtyards = List.filled_by(across * across, i => {
    Courtyard { outline: square(i % across * 1000 + 200, i / across * 1000 + 200, 600) }
  })

  Building { id: 1, outline: square(0, 0, 1000 * across), courtyards }
}

fn palace_paths(across: Size) -> List<Footpath> {
  List.filled_by(across * across, i => {
    (x, y) = (i % across * 1000 + 500, i / across * 1000 + 200)
    Footpath { points: [at(x, y + 300), at(x, y)], width: 100 }
  })
}

fn square(x: Int, y: Int, side: Int) -> List<Point> {
  [at(x, y), at(x + side, y), at(x + side, y + side), at(x, y + side)]
}
