import random
import ../tests/drawing { at, dotted, rectangle, ring, segment, turned }
import ../tests/plain
import ./building { Courtyard }

const block = Building {
  id: 1,
  outline: ring([0, 0, 100, 0, 100, 100, 50, 120, 0, 100]),
  courtyards: [Courtyard { outline: rectangle(30, 30, 40, 40) }],
}

fn is_covered(numbers: [Int], width: Distance = 0) -> Bool {
  Footpaths([Footpath { points: ring(numbers), width }]).are_covered_by(block)
}

test "a path is covered if it runs through a building, or lies wholly under it" {
  expect is_covered([-50, 10, 150, 10]) and is_covered([10, 10, 20, 10]) and is_covered([10, 10])
  expect is_covered([-50, -50, -50, 10, 0, 10])
  expect not is_covered([-50, -50, -50, 10, -1, 10]) and not is_covered([])
}

test "a path's width counts, in the street and in a courtyard" {
  expect is_covered([-50, -10, 150, -10], 19) and not is_covered([-50, -10, 150, -10], 18)
  expect is_covered([40, 50, 60, 50], 20) and not is_covered([40, 50, 60, 50], 18)
}

test "a path is covered by the wall of any courtyard, and is in the open in any" {
  courtyards = [10, 40, 70].map(x => Courtyard { outline: rectangle(x, 10, 20, 20) })
  palace = Building { ..block, courtyards }
  (x, reach) = (each(20, 50, 80), each(9, 10, 15))
  path = Footpath { points: ring([x, 20, x, 20 + reach]) }
  expect Footpaths([path]).are_covered_by(palace) == (reach >= 10)
}

// There are enough walls and courtyards for them to be looked up in trees.
test "a path in a palace is judged as the plain model does" (seed: u32) {
  var rng = random.new(seed)
  var courtyards = List.filled_by(25, i => {
    Courtyard { outline: dotted(rectangle(10 + i % 5 * 50, 10 + i / 5 * 50, 40, 40), 8) }
  })

  rng.shuffle(edit courtyards)
  palace = Building { id: 1, outline: dotted(rectangle(0, 0, 260, 260), 20), courtyards }
  for _ in 0..10 {
    (x, y) = (rng.between(-30, 280), rng.between(-30, 280))
    path = Footpath {
      points: ring([x, y, x + rng.below(9), y + rng.below(9)]),
      width: rng.below(9),
    }

    expect Footpaths([path]).are_covered_by(palace) == plain.covers(palace, path)
  }
}

test "many paths are judged as the plain model does" (seed: u32) {
  var rng = random.new(seed)
  paths = List.filled_by(60, _ => {
    (x, y) = (rng.between(-150, 250), rng.between(-150, 250))
    points = List.filled_by(rng.below(4), _ => at(x + rng.below(40), y + rng.below(40)))
    Footpath { points, width: rng.below(12) }
  })

  clear = paths.filter(path => not plain.covers(block, path))
  building_count = rng.below(1000)
  expect not Footpaths(clear, building_count).are_covered_by(block)
  for path in paths {
    footpaths = Footpaths(clear + [path], building_count)
    expect footpaths.are_covered_by(block) == plain.covers(block, path)
  }
}

// Each box that meets a house's is then tested against all of its walls.
test "a house is only compared with the paths near it, at any angle and length" (seed: u32) {
  var rng = random.new(seed)
  (streets, degrees) = (rng.between(20, 60), 360.0 * rng.float())
  paths = List.filled_by(2 * streets, i => {
    (across, lines) = (i / 2 * 2000, if rng.chance(0.5) { 1 } else { rng.between(2, streets) })
    points = List.filled_by(lines + 1, k => at(2000 * streets * k / lines, across))
    turn = if i % 2 == 0 { points } else { points.map(point => at(point.y, point.x)) }
    Footpath { points: turned(turn, degrees), width: 200 }
  })

  footpaths = Footpaths(paths, streets * streets)
  var compared = 0
  for _ in 0..50 {
    (u, v) = (rng.below(streets) * 2000 + 400, rng.below(streets) * 2000 + 400)
    house = Bounds.around(turned(rectangle(u, v, 1200, 1200), degrees))
    compared += footpaths.pieces.count(piece => piece.bounds.meets(house))
  }

  expect compared <= 50 * 12
}

test "one wall blocks a path that it crosses, unless that's by its building's door" {
  house = Building { id: 1, outline: rectangle(0, 0, 800, 1200) }
  paths = Footpaths([Footpath { points: ring([400, -400, 400, 0]), width: 100 }])
  expect not paths.are_blocked_by_wall(segment(0, -20, 800, -20), house, 50)
  expect paths.are_blocked_by_wall(segment(0, -200, 800, -200), house, 50)
  expect not paths.are_blocked_by_wall(segment(0, -200, 300, -200), house, 50)
}
