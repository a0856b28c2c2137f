// Checks that a seam adds at most half to the bytes of a row of 100,000 joined houses, and at most
// triples the time to encode it.

import walkmap { Building, Options, Point }

const count = 100_000

fn at(u: Int, v: Int) -> Point {
  Point { x: i32((8 * u - 6 * v) / 10), y: i32((6 * u + 8 * v) / 10) }
}

fn row() -> List<Building> {
  var start = 0
  List.filled_by(count, i => {
    (a, b) = (start, start + [610, 745, 530, 880][i % 4])
    start = b
    Building { id: u64(i), outline: [at(a, 0), at(b, 0), at(b, 1000), at(a, 1000)] }
  })
}

fn cost(houses: [Building], options: Options) -> (Int, Duration) {
  start = Clock.monotonic()
  tiles = walkmap.encode(houses, [], options)
  (tiles.sum(tile => tile.bytes.size), Clock.monotonic() - start)
}

fn main() -> u8 {
  houses = row()

  // A busy machine can slow any one run, so it's the best of each that counts.
  var alone = 1h, joined = 1h
  for _ in 0..20 {
    (bytes, time) = cost(houses, Options {})
    (joined_bytes, joined_time) = cost(houses, Options { seam: 2 })
    (alone, joined) = (min(alone, time), min(joined, joined_time))
    Console.print("{joined_bytes} bytes in {joined} with a seam, and {bytes} in {alone} without")
    if 2 * joined_bytes <= 3 * bytes and joined <= alone * 3 { return 0 }
  }

  1
}
