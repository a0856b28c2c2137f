import random
import ../tests/drawing { at, circle, rectangle }
import ./building { Courtyard }
import ./footprint { Footprint }

test "a courtyard's walls count, and a courtyard isn't under the roof" {
  courtyards = [Courtyard { outline: rectangle(30, 30, 40, 40) }]
  block = WallSet.of(Building { id: 1, outline: rectangle(0, 0, 100, 100), courtyards })
  expect block.enclose(at(10, 30)) and not block.enclose(at(50, 50))

  in_the_yard = Segment { from: at(40, 50), to: at(55, 50) }
  expect block.cover(10, in_the_yard) and not block.cover(9, in_the_yard)
}

test "a building's walls cover just what its footprint does" (seed: u32) {
  var rng = random.new(seed)
  courtyards = [20, 55].map(x => Courtyard { outline: circle(x, 40, 12, rng.between(3, 12)) })
  building = Building { id: 1, outline: circle(40, 40, 50, rng.between(6, 30)), courtyards }
  (walls, ground) = (WallSet.of(building), Footprint(building))
  for _ in 0..50 {
    (x, y, distance) = (rng.between(-20, 100), rng.between(-20, 100), rng.below(4))
    line = Segment { from: at(x, y), to: at(x + rng.between(-9, 9), y + rng.between(-9, 9)) }
    expect walls.cover(distance, line) == ground.covers(line, distance)
  }
}
