// A path that ends at a door costs its building nothing, and gives up no other ground.

import walkmap { Building, Courtyard, Footpath, Method }
import ./drawing { rectangle, ring, turned }
import ./plain

const house = Building { id: 1, outline: ring([0, 0, 805, 6, 798, 1203, -4, 1195]) }

fn path(numbers: [Int], width: walkmap.Distance = 100) -> Footpath {
  Footpath { points: ring(numbers), width }
}

// Returns the method and the result for the building whose identifier is `id`.
fn stored(buildings: [Building], paths: [Footpath], id: u64 = 1) -> (Method, Building) {
  tile = walkmap.encode(buildings, paths)[0]
  i = tile.contents.find_where(entry => entry.id == id) else panic("it comes back")
  (tile.contents[i].method, walkmap.decode(tile.bytes)[i])
}

test "a house with a path to its door is stored as it is without one" {
  to_door = each(
    path([400, -400, 400, 3]),
    path([400, 3, 400, -400]),
    path([400, -400, 400, -20]),
    path([0, -400, 400, 3]),
    path([400, -400, 400, 3], 0),
    path([400, -400, 400, 50]),
    path([0, -400, 400, 3], 400),
    path([300, -400, 350, -90, 390, -30, 400, 3]),
    path([400, 3]),
    path([200, 2, 200, -300, 600, -300, 600, 4]),
  )

  (method, result) = stored([house], [to_door])
  expect (method, result.outline.size) == (:squared, 4) and result == stored([house], []).1
}

test "a path through a house, or to the middle of it, makes it exact" {
  expect stored([house], [path([400, -400, 400, each(1600, 1199, 600)])]).0 == :exact
}

test "a sidewalk stays clear, even beside a door" {
  drawn = Building { id: 1, outline: ring([0, 10, 805, 14, 798, 1203, -4, 1195]) }
  sidewalk = path(each([-500, -95, 1500, -95], [390, -95, 410, -95][..]), 200)
  (method, result) = stored([drawn], [sidewalk, path([400, -95, 400, 12])])
  expect method == :squared and not plain.covers(result, sidewalk)
}

test "a path up a narrow slot stays open on its way to the door" {
  outline = ring([0, 0, 448, 0, 448, 800, 552, 800, 552, 0, 1000, 0, 1000, 1200, 0, 1200])
  (_, result) = stored([Building { id: 1, outline }], [path([500, -400, 500, 800])])
  expect not plain.covers(result, path([500, -400, 500, 650]))
}

test "a small courtyard comes back if it has a path, even one that's all by its doors" {
  courtyards = [Courtyard { outline: rectangle(400, 400, 200, 200) }]
  drawn = Building { id: 1, outline: ring([0, 0, 1005, 6, 998, 1203, -4, 1195]), courtyards }
  (method, result) = stored([drawn], [path([400, 500, 600, 500])])
  expect (method, result.courtyards.size) == (:squared, 1)
  expect stored([drawn], []).1.courtyards == []
}

test "a neighbor stays clear of all of a path whose door isn't its own" {
  neighbor = Building { id: 2, outline: ring([-500, -900, 347, -900, 347, -20, -500, -20]) }
  to_door = path([400, -100, 400, 3])
  expect stored([house, neighbor], [to_door]).0 == :squared
  expect not plain.covers(stored([house, neighbor], [to_door], 2).1, to_door)
}

test "a path that stops just short of a wall has no door there" {
  drawn = Building { id: 1, outline: rectangle(0, 10, 800, 1200) }
  short = path([400, -400, 400, 4], 10)
  expect plain.covers(stored([drawn], []).1, short)
  expect not plain.covers(stored([drawn], [short]).1, short)
}

test "a terrace with a path to each door is copied just as it is without them" {
  degrees = each(0.0, 33.0)
  terrace = List.filled_by(50, i => {
    Building { id: u64(i), outline: turned(rectangle(610 * i, 0, 610, 1100), degrees) }
  })

  paths = List.filled_by(50, i => {
    Footpath { points: turned(ring([610 * i + 150, -500, 610 * i + 150, 0]), degrees), width: 100 }
  })

  expect walkmap.encode(terrace, paths) == walkmap.encode(terrace, [])
}
