// Checks that a seam adds at most half to the bytes of a row of 100,000 joined houses, and at most
// triples the time to encode it, whatever shape they are.

import walkmap { Building, Options, Point }

const count = 100_000

const bay_window: List<Int> = [
  0, 0, 100, 0, 250, -150, 550, -150, 700, 0, 800, 0, 800, 1000, 0, 1000,
]

const notches: List<Int> = [
  0, 0, 1200, 0, 1200, 500, 1100, 500, 1100, 900, 1200, 900, 1200, 1500, 0, 1500, 0, 900, 100, 900,
  100, 500, 0, 500,
]

fn at(u: Int, v: Int) -> Point {
  Point { x: i32((8 * u - 6 * v) / 10), y: i32((6 * u + 8 * v) / 10) }
}

// Each house has one of the plans in turn. A plan has u and v for each corner.
fn row(plans: [List<Int>]) -> List<Building> {
  var start = 0
  List.filled_by(count, i => {
    corners = plans[i % plans.size].chunks(2)
    outline = corners.map(corner => at(start + corner[0], corner[1]))
    start += corners.map(corner => corner[0]).max() else panic("a plan has corners")
    Building { id: u64(i), outline }
  })
}

fn cost(houses: [Building], options: Options) -> (Int, Duration) {
  start = Clock.monotonic()
  tiles = walkmap.encode(houses, [], options)
  (tiles.sum(tile => tile.bytes.size), Clock.monotonic() - start)
}

fn keeps_the_limits(name: Str, houses: [Building], seam: walkmap.Distance, most: Int?) -> Bool {
  // A busy machine can slow any one run, so it's the best of each that counts.
  var alone = 1h, joined = 1h
  for _ in 0..20 {
    (bytes, time) = cost(houses, Options {})
    (joined_bytes, joined_time) = cost(houses, Options { seam })
    (alone, joined) = (min(alone, time), min(joined, joined_time))
    Console.print(
      "{name}, seam {seam}: {joined_bytes} bytes in {joined}, against {bytes} in {alone}"
    )
    if 2 * joined_bytes > 3 * bytes or (most is some(limit) and joined_bytes > limit) {
      return false
    }

    if joined <= alone * 3 { return true }
  }

  false
}

fn main() -> u8 {
  rectangles: List<List<Int>> = [610, 745, 530, 880].map(w => [0, 0, w, 0, w, 1000, 0, 1000])
  kinds: List<(Str, List<List<Int>>, Int?)> = [
    ("rectangles", rectangles, none),
    ("cut corners", [[0, 0, 700, 0, 700, 800, 500, 1000, 0, 1000]], 228_850),
    ("bay windows", [bay_window], none),
    ("slanting backs", [[0, 0, 800, 0, 800, 1300, 0, 1000]], none),
    ("notches", [notches], none),
  ]

  for (name, plans, most_bytes) in kinds {
    houses = row(plans)
    if not [2, 20].all(seam => keeps_the_limits(name, houses, seam, most_bytes)) { return 1 }
  }

  0
}
