// Maps that come back worse than a user might hope, each beside a like one that doesn't.

import walkmap { Footpath, Method, Options }
import ./drawing { houses, rectangle, ring }
import ./outcomes { encoded }
import ./plain_seams { how_they_stand }

const rough_house = houses([ring([0, 0, 805, 6, 798, 1203, -4, 1195])])

test "a path of width 0 can miss its door, where one of width 2 doesn't" {
  house = houses([ring([5000, 0, 5788, 1173, 4959, 1731, 4170, 558])])
  points = ring([5726, 363, 5394, 586])
  expect encoded(house, [Footpath { points }]).methods == [:exact]
  expect encoded(house, [Footpath { points, width: 2 }]).methods == [:squared]
}

test "a wide path that reaches its door at a shallow angle makes the house exact" {
  shallow = Footpath { points: ring([-540, -339, 400, 3]), width: 200 }
  steeper = Footpath { points: ring([-466, -497, 400, 3]), width: 200 }
  expect encoded(rough_house, [shallow]).methods == [:exact]
  expect encoded(rough_house, [steeper]).methods == [:squared]
}

test "a sidewalk that all but touches a wall makes the house exact" {
  house = houses([ring([-24, 32, 616, 512, -104, 1472, -744, 992])])
  points = ring([-362, -350, 1238, 850])
  expect encoded(house, [Footpath { points, width: 200 }]).methods == [:exact]
  expect encoded(house, [Footpath { points, width: 190 }]).methods == [:squared]
}

test "houses that overlap by a little more than the seam can come back with an alley" {
  pair = houses([rectangle(0, 0, 610, 1000), rectangle(605, 0, 633, 1000)])
  expect how_they_stand(pair[0], pair[1], 2) == :overlap
  parted = encoded(pair, [], Options { seam: 2 }).stored
  expect how_they_stand(parted[0], parted[1], 32) == :apart
  expect how_they_stand(parted[0], parted[1], 33) == :joined

  wider = encoded(pair, [], Options { seam: 5 })
  expect wider.methods == [:squared, :squared]
  expect how_they_stand(wider.stored[0], wider.stored[1], 5) == :joined
}

test "a small round bay comes back as a box, unless it's larger or the tolerance is smaller" {
  small = ring([700, 2000, 641, 2141, 500, 2200, 359, 2141, 300, 2000])
  large = ring([800, 2000, 712, 2212, 500, 2300, 288, 2212, 200, 2000])
  (bay, tolerance, method, corners) =
    each((small, 50, Method.squared, 8), (large, 50, Method.free, 9), (small, 25, Method.free, 9))

  hall = houses([ring([0, 0, 1000, 0, 1000, 2000]) + bay + ring([0, 2000])])
  outcome = encoded(hall, [], Options { tolerance })
  expect outcome.methods == [method] and outcome.stored[0].outline.size == corners
}

test "a tolerance that's larger than a house makes it exact, in more bytes" {
  usual = encoded(rough_house)
  expect usual.methods == [:squared] and usual.bytes == 40

  loose = encoded(rough_house, [], Options { tolerance: 1_000_000 })
  expect loose.methods == [:exact] and loose.bytes == 50
}
