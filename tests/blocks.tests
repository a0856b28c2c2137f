// Rows that stand back to back, where three or four houses meet at a corner. Each map here is also
// checked against every rule, by the plain model.

import random
import walkmap { Building, Footpath, Options, Point }
import ./drawing { at, houses, rectangle, ring, slanted, turned }
import ./outcomes { encoded, is_squared_or_copied }
import ./plain
import ./plain_seams { how_they_stand }

// The second row is behind the first, and is `offset` further along the street.
fn two_rows(count: Size, width: Int, offset: Int, place: fn(Int, Int) -> Point) -> List<Building> {
  houses(List.filled_by(2 * count, number => {
    (u, v) = (number % count * width + number / count * offset, number / count * -1000)
    rectangle(u, v, width, 1000).map(corner => place(corner.x, corner.y))
  }))
}

test "rows whose party walls don't quite line up are squared" {
  set_time_limit(120s)
  outcome = encoded(two_rows(50, 450, 25, slanted), [], Options { seam: 2 })
  expect outcome.methods.all(is_squared_or_copied) and outcome.bytes <= 366
}

test "an arcade through two rows makes just its two houses exact" {
  set_time_limit(120s)
  (count, most_bytes) = each((20, 290), (100, 585))
  drawn = two_rows(count, 825, 0, slanted)
  expect drawn[0].outline == ring([0, 0, 660, 495, 60, 1295, -600, 800])
  passage = Footpath { points: ring([2700, 3900, 4500, 1500]), width: 100 }
  outcome = encoded(drawn, [passage], Options { seam: 2 })
  expect outcome.bytes <= most_bytes
  for i, method in outcome.methods {
    expect (method is :exact) == (i % count == 5)
    expect is_squared_or_copied(method) or i % count is 4..=6
  }
}

test "a path into one house of two rows makes just that house exact" {
  path = Footpath { points: ring([3300, 1500, 3300, 500]), width: 100 }
  methods = encoded(two_rows(20, 600, 0, at), [path], Options { seam: 2 }).methods
  expect methods[5] == :exact and methods.count(it => it is :exact) == 1
}

// Every house has one width, or nearly, or a width and a depth of its own.
type Lots = even | nearly_even | uneven

// Returns the plans of straight rows of 8, one row after the other. Their party walls are in line,
// or miss by about the seam, or by about a cell of the grid.
fn planned_rows(rows: Size, edit rng: random.Rng) -> List<List<Point>> {
  (lots, width) = (Lots.all[rng.below(3)], rng.between(400, 1000))
  most = [0, 6, 70][rng.below(3)]
  var plans = List<List<Point>>()
  for side in [1, -1].first_items(rows) {
    var u = rng.between(-most, most)
    for _ in 0..8 {
      (across, deep) = match lots {
        :even => (width, 1000)
        :nearly_even => (width + rng.between(-10, 10), 1000)
        :uneven => (rng.between(500, 900), rng.between(800, 1400))
      }

      plans.push(rectangle(u, min(side * deep, 0), across, deep))
      u += across
    }
  }

  plans
}

// Puts plans anywhere, and mostly on a slant.
data Location { degrees: F64, x: Int, y: Int }

fn Location.new(edit rng: random.Rng) -> Location {
  degrees = if rng.chance(0.1) { 0.0 } else { 360.0 * rng.float() }
  Location { degrees, x: rng.below(5000), y: rng.below(5000) }
}

fn Location.put(self, plan: [Point]) -> List<Point> { turned(plan, @degrees, @x, @y) }

// With a seam of 20, the survey may be rough. The houses are given in any order.
fn surveyed(
  plans: [List<Point>],
  location: Location,
  seam: Int,
  edit rng: random.Rng,
) -> List<Building> {
  error = if seam == 20 and rng.chance(0.5) { 6 } else { 0 }
  var drawn = houses(plans.map(plan => location.put(plan.map(corner => {
    at(corner.x + rng.between(-error, error), corner.y + rng.between(-error, error))
  }))))

  if rng.chance(0.3) { rng.shuffle(edit drawn) }
  drawn
}

test "no house is exact in rows that stand back to back, however their walls line up" (seed: u32) {
  set_time_limit(120s)
  var rng = random.new(seed)
  seam = [2, 2, 20][rng.below(3)]
  drawn = surveyed(planned_rows(2, edit rng), Location(edit rng), seam, edit rng)
  methods = encoded(drawn, [], Options { seam }).methods
  expect not methods.has(:exact)
  expect seam == 20 or methods.all(is_squared_or_copied)
}

test "an arcade never makes a house exact that doesn't touch it, in one row or two" (seed: u32) {
  set_time_limit(120s)
  var rng = random.new(seed)
  (seam, location) = ([2, 2, 20][rng.below(3)], Location(edit rng))
  plans = planned_rows([1, 2, 2, 2][rng.below(4)], edit rng)
  drawn = surveyed(plans, location, seam, edit rng)

  // The path goes into the middle of a house of the first row, or right through both rows.
  house = plans[rng.below(8)]
  u = (house[0].x + house[1].x) / 2
  path = Footpath {
    points: location.put([at(u, 2000), at(u, [400, -2000][rng.below(2)])]),
    width: 100,
  }

  methods = encoded(drawn, [path], Options { seam }).methods
  for building in drawn {
    method = methods[Int(building.id) - 1]
    expect method is not :exact or touches_one_on(path, building, drawn, seam)

    // Nor do they keep their drawn walls as free houses. A path that only just misses one may.
    expect is_squared_or_copied(method)
      or seam == 20
      or touches_one_on(Footpath { ..path, width: 200 }, building, drawn, seam)
  }
}

fn touches_one_on(path: Footpath, building: Building, all: [Building], seam: Int) -> Bool {
  all.any(it => plain.covers(it, path) and how_they_stand(it, building, seam) is not :apart)
}
