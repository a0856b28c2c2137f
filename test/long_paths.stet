// Checks that a city takes about as long to encode whether each of its sidewalks is one straight
// line or has a point at every block. It's a script because a test's clock is simulated.

import walkmap { Building, Footpath, Point }

const streets = 250
const houses_per_block = 5

// The streets run at about 28 degrees, which makes a long path's box cover much of the city.
fn at(u: Int, v: Int) -> Point {
  Point { x: i32((15 * u - 8 * v) / 17), y: i32((8 * u + 15 * v) / 17) }
}

fn house(number: Size) -> Building {
  (u, v) = (number % streets * 1500, number / streets * 2000)
  outline = [at(u, v), at(u + 900, v), at(u + 900, v + 1200), at(u, v + 1200)]
  Building { id: u64(number), outline }
}

fn sidewalks(houses_per_line: Size) -> List<Footpath> {
  List.filled_by(streets, street => {
    points = List.filled_by(streets / houses_per_line + 1, i => {
      at(i * houses_per_line * 1500, street * 2000 - 200)
    })

    Footpath { points, width: 200 }
  })
}

fn time_to_encode(houses: [Building], paths: [Footpath]) -> Duration {
  start = Clock.monotonic()
  _ = walkmap.encode(houses, paths)
  Clock.monotonic() - start
}

fn main() -> u8 {
  houses = List.filled_by(streets * streets, number => house(number))

  // A busy machine can slow any one run.
  for _ in 0..3 {
    by_block = time_to_encode(houses, sidewalks(houses_per_block))
    whole = time_to_encode(houses, sidewalks(streets))
    Console.print("{by_block} with a point at every block, and {whole} without")
    if whole < by_block * 3 { return 0 }
  }

  1
}
