// What a seam costs in a straight row, whatever shape its houses are. bench/long_terrace.stet
// checks the time.

import random
import walkmap { Options, Point }
import ./drawing { at, houses, ring, slanted, turned }
import ./outcomes { encoded, encoded_size }

const cut_corner = ring([0, 0, 700, 0, 700, 800, 500, 1000, 0, 1000])
const bay_window = ring([0, 0, 100, 0, 250, -150, 550, -150, 700, 0, 800, 0, 800, 1000, 0, 1000])
const slanting_back = ring([0, 0, 800, 0, 800, 1300, 0, 1000])

const notches = ring([0, 0, 1200, 0, 1200, 500, 1100, 500, 1100, 900, 1200, 900, 1200, 1500])
  + ring([0, 1500, 0, 900, 100, 900, 100, 500, 0, 500])

test "a seam adds at most half to a row of houses that aren't plain rectangles" {
  set_time_limit(120s)
  (plan, step, most_bytes) = each(
    (cut_corner, 700, 424),
    (bay_window, 800, 429),
    (slanting_back, 800, 480),
    (notches, 1200, 466),
  )

  row = houses(List.filled_by(200, i => plan.map(it => slanted(it.x + step * i, it.y))))
  expect encoded(row, [], Options { seam: each(2, 20) }).bytes <= most_bytes
}

test "a seam adds at most half to a row with cut corners, over every angle" {
  set_time_limit(120s)
  rows = List.filled_by(90, degrees => {
    houses(List.filled_by(200, i => turned(turned(cut_corner, 0.0, 700 * i, 0), F64(degrees))))
  })

  expect rows.sum(row => encoded_size(row)) <= 25_287
  expect rows.sum(row => encoded_size(row, [], Options { seam: 2 })) <= 37_930
}

test "a seam adds at most half to a row whose cut corners can only just be squared" {
  set_time_limit(120s)
  cut = each(70, 80, 90, 100)
  plan = ring([0, 0, 700, 0, 700, 1000 - cut, 700 - cut, 1000, 0, 1000])
  rows = List.filled_by(18, turn => {
    houses(List.filled_by(200, i => turned(turned(plan, 0.0, 700 * i, 0), 5.0 * F64(turn))))
  })

  options = Options { seam: each(2, 20) }
  expect 2 * rows.sum(row => encoded_size(row, [], options))
    <= 3 * rows.sum(row => encoded_size(row))
}

// A house with some of these: a bay window, notches, and a back that's cut, slanting or pointed.
// A smaller slant can leave it only just squared, which README.md gives other limits for.
fn any_plan(width: Int, edit rng: random.Rng) -> List<Point> {
  (depth, reach) = (rng.between(900, 1500), rng.between(200, 300))
  bay = ring([100, 0, 250, -reach, width - 250, -reach, width - 100, 0])
  backs = [
    ring([width, depth, 0, depth]),
    ring([width, depth - reach, width - reach, depth, 0, depth]),
    ring([width, depth + reach, 0, depth]),
    ring([width, depth, width / 2, depth + reach, 0, depth]),
  ]

  notch =
    ring([0, 500, 100, 500, 100, 250, 0, 250]).first_items(if rng.chance(0.2) { 4 } else { 0 })
  ring([0, 0])
    + bay.first_items(if rng.chance(0.3) { 4 } else { 0 })
    + ring([width, 0])
    + notch.reversed().map(it => at(width - it.x, it.y))
    + backs[rng.below(4)]
    + notch
}

test "a seam adds at most half to a straight row of any one house, at any angle" (seed: u32) {
  set_time_limit(120s)
  var rng = random.new(seed)
  (width, degrees) = (rng.between(700, 1200), 360.0 * rng.float())
  (plan, x, y) = (any_plan(width, edit rng), rng.below(5000), rng.below(5000))
  row = houses(List.filled_by(200, i => turned(turned(plan, 0.0, width * i, 0), degrees, x, y)))
  expect 2 * encoded_size(row, [], Options { seam: [2, 20][seed % 2] }) <= 3 * encoded_size(row)
}
