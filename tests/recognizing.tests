// Draws buildings from known plans, in the ways that real maps do, and expects the plans back. The
// claims only keep a building within the tolerance, which a ragged outline can be too.

import random
import walkmap { Building, Courtyard, Options, Point }
import ./drawing { at, circle, dotted, houses, rectangle, ring, traced, turned }
import ./outcomes { Outcome, encoded }
import ./plain

type Drawing = surveyed | surveyed_every_meter | traced_from_pixels

// A plan's first ring is its outline, and the rest are courtyards.
type Plan = List<List<Point>>

// Puts a plan anywhere and at any angle.
fn drawn_from(plan: Plan, drawing: Drawing, edit rng: random.Rng) -> Building {
  loop {
    (degrees, x, y) = (360.0 * rng.float(), rng.below(100_000), rng.below(100_000))
    pixel = rng.between(3, 15)
    rings = plan.map(planned => {
      placed = turned(planned, degrees, x, y)
      match drawing {
        :surveyed => with_errors(placed, edit rng)
        :surveyed_every_meter => with_errors(dotted(placed, 100), edit rng)
        :traced_from_pixels => traced(placed, pixel)
      }
    })

    courtyards = rings[1..].map(outline => Courtyard { outline })
    drawn = Building { id: 1, outline: rings[0], courtyards }
    if walkmap.find_flaw(drawn) is none { return drawn }
  }
}

fn with_errors(points: [Point], edit rng: random.Rng) -> List<Point> {
  points.map(point => at(point.x + rng.between(-4, 4), point.y + rng.between(-4, 4)))
}

test "a square plan comes back squared, with just its own corners, however it was drawn" (
  seed: u32,
) {
  set_time_limit(120s)
  var rng = random.new(seed)
  (width, depth) = (rng.between(1200, 2000), rng.between(1200, 2000))
  (wing, front) = (rng.between(300, 400), rng.between(400, 800))
  block = rectangle(0, 0, width, depth)
  plans: List<Plan> = [
    [block],
    [ring([0, 0, width, 0, width, front, wing, front, wing, depth, 0, depth])],
    [block, rectangle(wing, wing, width - 2 * wing, depth - 2 * wing)],
  ]

  for plan in plans {
    for drawing in Drawing.all {
      outcome = Outcome.of(walkmap.encode([drawn_from(plan, drawing, edit rng)], []))
      result = outcome.stored[0]
      corners = [result.outline.size] + result.courtyards.map(yard => yard.outline.size)
      expect outcome.methods == [:squared] and corners == plan.map(planned => planned.size)
    }
  }
}

test "a tower and a wedge come back in a few free corners, however they were drawn" (seed: u32) {
  set_time_limit(120s)
  var rng = random.new(seed)
  tower = circle(0, 0, rng.between(400, 900), 48)
  wedge = ring([0, 0, 2000, 0, rng.between(700, 1300), rng.between(1200, 1800)])
  for (outline, fewest, most) in [(tower, 8, 40), (wedge, 3, 8)] {
    for drawing in Drawing.all {
      outcome = Outcome.of(walkmap.encode([drawn_from([outline], drawing, edit rng)], []))
      expect outcome.methods == [:free] and fewest <= outcome.stored[0].outline.size <= most
    }
  }
}

// Puts the outlines in a row, each turned by up to 2 degrees from a street at any angle or along
// the map's axes.
fn crooked_street(outlines: [List<Point>], edit rng: random.Rng) -> List<Building> {
  street = if rng.chance(0.5) { 0.0 } else { 360.0 * rng.float() }
  List.filled_by(outlines.size, i => {
    in_row = turned(outlines[i], 4.0 * rng.float() - 2.0, 3000 * i, rng.below(100))
    Building { id: u64(i), outline: turned(in_row, street) }
  })
}

fn corner_counts(street: [Building]) -> List<Int> {
  Outcome.of(walkmap.encode(street, [])).stored.map(it => it.outline.size)
}

// A block with a jog in its back wall, which rises by `lean` from one end to the other.
fn jogged_block(jog: Int, lean: Int, edit rng: random.Rng) -> List<Point> {
  (width, depth) = (rng.between(800, 2000), rng.between(800, 1400))
  x = rng.between(200, width - 200)
  y = depth + lean * x / width
  ring([0, 0, width, 0, width, depth + lean, x, y, x, y + jog, 0, depth + jog])
}

test "tiny jogs go and real steps stay, however each house of a street is turned" (seed: u32) {
  set_time_limit(120s)
  var rng = random.new(seed)
  jogs = List.filled_by(40, _ => {
    if rng.chance(0.8) { rng.between(5, 40) } else { rng.between(70, 200) }
  })

  street = crooked_street(jogs.map(jog => jogged_block(jog, 0, edit rng)), edit rng)
  expected = jogs.map(jog => if jog <= 40 { 4 } else { 6 })
  expect corner_counts(street) == expected
  expect street.flat_map(house => corner_counts([house])) == expected
}

// Whether these lose their jogs is a close thing, and some can't be squared.
test "a house that loses its jog when it's alone loses it among neighbors too" (seed: u32) {
  set_time_limit(120s)
  var rng = random.new(seed)
  outlines = List.filled_by(40, _ => {
    lean = if rng.chance(0.5) { 0 } else { rng.between(-150, 150) }
    with_errors(jogged_block(rng.between(15, 55), lean, edit rng), edit rng)
  })

  street = crooked_street(outlines, edit rng)
  for i, count in corner_counts(street) { expect count < 6 or corner_counts([street[i]])[0] >= 6 }
}

test "a rectangle doesn't become a copy of a crooked neighbor" {
  street = each(
    [ring([0, 0, 800, 0, 770, 1140, -80, 1200])]
      + List.filled_by(9, i => rectangle(1000 * (i + 1), 0, 800, 1200)),
    [ring([0, 0, 200, 0, 290, 120, 30, 200]), rectangle(500, 0, 200, 200)],
  )

  stored = encoded(houses(street), [], Options { seam: each(none, 2, 20) }).stored
  expect stored[1..].all(it => it.outline.size == 4 and plain.has_right_angles(it.outline))
}

// Houses of one size, each true or crooked at random, and with a courtyard if there's room. They
// stand far apart, close together, or wall to wall, where a crooked one keeps its front corners.
fn mixed_street(edit rng: random.Rng) -> List<Building> {
  (width, depth) = (rng.between(200, 1200), rng.between(200, 1400))
  (gap, degrees) = ([0, 60, 400][rng.below(3)], [3.0, 360.0][rng.below(2)] * rng.float())
  List.filled_by(12, i => {
    most = if rng.chance(0.4) { min(width, depth) / 6 } else { 0 }
    plans = [
      rectangle(0, 0, width, depth),
      rectangle(250, 250, width - 500, depth - 500),
    ].first_items(if min(width, depth) >= 900 { 2 } else { 1 })
    rings = plans.map(plan => {
      (left, right, rise) = (rng.between(0, most), rng.between(0, most), rng.between(-most, most))
      backs = [at(plan[2].x - right, plan[2].y + rise / 2), at(plan[3].x + left, plan[3].y)]
      turned(turned(plan[..2] + backs, 0.0, (width + gap) * i, 0), degrees)
    })

    Building {
      id: u64(i),
      outline: rings[0],
      courtyards: rings[1..].map(outline => Courtyard { outline }),
    }
  })
}

fn is_square(building: Building) -> Bool {
  plain.has_right_angles(building.outline)
    and building.courtyards.all(yard => plain.has_right_angles(yard.outline))
}

test "a crooked neighbor never costs a building its right angles" (seed: u32) {
  set_time_limit(120s)
  var rng = random.new(seed)
  street = mixed_street(edit rng).filter(it => walkmap.find_flaw(it) is none)
  for i, stored in encoded(street).stored {
    expect is_square(stored)
      or walkmap.encode([street[i]], [])[0].contents[0].method is not :squared
      or not is_square(encoded([street[i]]).stored[0])
  }

  // A seam may need a house that's only nearly square to meet the ones that are.
  for i, stored in encoded(street, [], Options { seam: [2, 20][seed % 2] }).stored {
    expect is_square(stored) or not is_square(street[i])
  }
}
