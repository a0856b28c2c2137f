// A path that ends at a door costs its building nothing, and gives up no other ground.

import walkmap { Building, Courtyard, Footpath }
import ./drawing { rectangle, ring, turned }
import ./outcomes { encoded }
import ./plain

const house = Building { id: 1, outline: ring([0, 0, 805, 6, 798, 1203, -4, 1195]) }

fn path(numbers: [Int], width: walkmap.Distance = 100) -> Footpath {
  Footpath { points: ring(numbers), width }
}

test "a house with a path to its door is stored as it is without one" {
  to_door = each(
    path([400, -400, 400, 3]),
    path([400, 3, 400, -400]),
    path([400, -400, 400, -20]),
    path([0, -400, 400, 3]),
    path([400, -400, 400, 3], 0),
    path([400, -400, 400, 50]),
    path([0, -400, 400, 3], 400),
    path([300, -400, 350, -90, 390, -30, 400, 3]),
    path([400, 3]),
    path([200, 2, 200, -300, 600, -300, 600, 4]),
  )

  outcome = encoded([house], [to_door])
  expect outcome.methods == [:squared] and outcome.stored[0].outline.size == 4
  expect outcome.stored == encoded([house]).stored
}

test "a path through a house, or to the middle of it, makes it exact" {
  expect encoded([house], [path([400, -400, 400, each(1600, 1199, 600)])]).methods == [:exact]
}

test "a sidewalk stays clear, even beside a door" {
  drawn = Building { id: 1, outline: ring([0, 10, 805, 14, 798, 1203, -4, 1195]) }
  sidewalk = path(each([-500, -95, 1500, -95], [390, -95, 410, -95][..]), 200)
  outcome = encoded([drawn], [sidewalk, path([400, -95, 400, 12])])
  expect outcome.methods == [:squared] and not plain.covers(outcome.stored[0], sidewalk)
}

test "a path up a narrow slot stays open on its way to the door" {
  outline = ring([0, 0, 448, 0, 448, 800, 552, 800, 552, 0, 1000, 0, 1000, 1200, 0, 1200])
  result = encoded([Building { id: 1, outline }], [path([500, -400, 500, 800])]).stored[0]
  expect not plain.covers(result, path([500, -400, 500, 650]))
}

test "a small courtyard comes back if it has a path, even one that's all by its doors" {
  courtyards = [Courtyard { outline: rectangle(400, 400, 200, 200) }]
  drawn = Building { id: 1, outline: ring([0, 0, 1005, 6, 998, 1203, -4, 1195]), courtyards }
  outcome = encoded([drawn], [path([400, 500, 600, 500])])
  expect outcome.methods == [:squared] and outcome.stored[0].courtyards.size == 1
  expect encoded([drawn]).stored[0].courtyards == []
}

test "a neighbor stays clear of all of a path whose door isn't its own" {
  neighbor = Building { id: 2, outline: ring([-500, -900, 347, -900, 347, -20, -500, -20]) }
  to_door = path([400, -100, 400, 3])
  outcome = encoded([house, neighbor], [to_door])
  expect outcome.methods[0] == :squared and not plain.covers(outcome.stored[1], to_door)
}

test "a path that stops just short of a wall has no door there" {
  drawn = Building { id: 1, outline: rectangle(0, 10, 800, 1200) }
  short = path([400, -400, 400, 4], 10)
  expect plain.covers(encoded([drawn]).stored[0], short)
  expect not plain.covers(encoded([drawn], [short]).stored[0], short)
}

test "a terrace with a path to each door is copied just as it is without them" {
  degrees = each(0.0, 33.0)
  terrace = List.filled_by(50, i => {
    Building { id: u64(i), outline: turned(rectangle(610 * i, 0, 610, 1100), degrees) }
  })

  paths = List.filled_by(50, i => {
    Footpath { points: turned(ring([610 * i + 150, -500, 610 * i + 150, 0]), degrees), width: 100 }
  })

  expect walkmap.encode(terrace, paths) == walkmap.encode(terrace, [])
}
