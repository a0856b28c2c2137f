// Draws buildings from known plans, in the ways that real maps do, and expects the plans back. The
// claims only keep a building within the tolerance, which a ragged outline can be too.

import random
import walkmap { Building, Courtyard, Method, Point }
import ./drawing { at, circle, dotted, rectangle, ring, traced, turned }

type Drawing = surveyed | surveyed_every_meter | traced_from_pixels

// A plan's first ring is its outline, and the rest are courtyards.
type Plan = List<List<Point>>

// Puts a plan anywhere and at any angle, and returns how it's stored.
fn stored(plan: Plan, drawing: Drawing, edit rng: random.Rng) -> (Method, Building) {
  loop {
    (degrees, x, y) = (360.0 * rng.float(), rng.below(100_000), rng.below(100_000))
    pixel = rng.between(3, 15)
    rings = plan.map(planned => {
      placed = turned(planned, degrees, x, y)
      match drawing {
        :surveyed => with_errors(placed, edit rng)
        :surveyed_every_meter => with_errors(dotted(placed, 100), edit rng)
        :traced_from_pixels => traced(placed, pixel)
      }
    })

    courtyards = rings[1..].map(outline => Courtyard { outline })
    drawn = Building { id: 1, outline: rings[0], courtyards }
    if walkmap.find_flaw(drawn) is not none { continue }
    tile = walkmap.encode([drawn], [])[0]
    return (tile.contents[0].method, walkmap.decode(tile.bytes)[0])
  }
}

fn with_errors(points: [Point], edit rng: random.Rng) -> List<Point> {
  points.map(point => at(point.x + rng.between(-4, 4), point.y + rng.between(-4, 4)))
}

test "a square plan comes back squared, with just its own corners, however it was drawn" (
  seed: u32,
) {
  set_time_limit(120s)
  var rng = random.new(seed)
  (width, depth) = (rng.between(1200, 2000), rng.between(1200, 2000))
  (wing, front) = (rng.between(300, 400), rng.between(400, 800))
  block = rectangle(0, 0, width, depth)
  plans: List<Plan> = [
    [block],
    [ring([0, 0, width, 0, width, front, wing, front, wing, depth, 0, depth])],
    [block, rectangle(wing, wing, width - 2 * wing, depth - 2 * wing)],
  ]

  for plan in plans {
    for drawing in Drawing.all {
      (method, result) = stored(plan, drawing, edit rng)
      corners = [result.outline.size] + result.courtyards.map(yard => yard.outline.size)
      expect (method, corners) == (:squared, plan.map(planned => planned.size))
    }
  }
}

test "a tower and a wedge come back in a few free corners, however they were drawn" (seed: u32) {
  set_time_limit(120s)
  var rng = random.new(seed)
  tower = circle(0, 0, rng.between(400, 900), 48)
  wedge = ring([0, 0, 2000, 0, rng.between(700, 1300), rng.between(1200, 1800)])
  for (outline, fewest, most) in [(tower, 8, 40), (wedge, 3, 8)] {
    for drawing in Drawing.all {
      (method, result) = stored([outline], drawing, edit rng)
      expect method == :free and fewest <= result.outline.size <= most
    }
  }
}
