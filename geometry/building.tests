import random
import ../tests/drawing { at, dotted, rectangle, ring }
import ../tests/plain

fn block(yards: [List<Point>]) -> Building {
  courtyards = yards.map(outline => Courtyard { outline })
  Building { id: 1, outline: rectangle(0, 0, 100, 100), courtyards }
}

test "each flaw is named" {
  yard = rectangle(10, 10, 30, 30)
  expect find_flaw(block([yard, rectangle(50, 10, 30, 30)]), :apart) is none
  expect find_flaw(Building { id: 1, outline: [] }, :may_touch) == :bad_outline
  expect find_flaw(block([yard, []]), :may_touch) == :bad_courtyard(1)
  expect find_flaw(block([ring([1, 1, 5, 5, 5, 1, 1, 5])]), :may_touch) == :bad_courtyard(0)

  misplaced = each(
    rectangle(200, 10, 5, 5),
    rectangle(90, 10, 30, 5),
    rectangle(-5, -5, 200, 200),
    rectangle(20, 5, 5, 50),
    rectangle(20, 20, 5, 5),
    rectangle(5, 5, 50, 50),
  )

  expect find_flaw(block([yard, misplaced]), :may_touch) == :misplaced_courtyard(1)
}

test "only a courtyard that was supplied may touch the outline" {
  touching = block([ring([0, 50, 20, 40, 20, 60])])
  expect find_flaw(touching, :may_touch) is none
  expect find_flaw(touching, :apart) == :misplaced_courtyard(0)
}

test "only courtyards that were supplied may touch each other, along a wall or at a corner" {
  neighbor =
    each(rectangle(40, 20, 30, 30), rectangle(40, 40, 9, 9), ring([40, 20, 60, 10, 60, 30]))
  touching = block([rectangle(10, 10, 30, 30), rectangle(80, 80, 9, 9), neighbor])
  expect find_flaw(touching, :may_touch) is none
  expect find_flaw(touching, :apart) == :misplaced_courtyard(2)
}

test "a courtyard that's drawn twice is refused, from any corner and with any added along its walls" {
  yard = ring([10, 10, 50, 10, 50, 50, 30, 20, 10, 50])
  (first, second) = (
    each(yard, dotted(yard[..3], 20)[..5] + yard[3..]),
    each(yard, yard[..1] + [at(11, 10)] + yard[1..]),
  )
  start = each(0..5)
  twice = block([first, second[start..] + second[..start]])
  expect find_flaw(twice, :may_touch) == :misplaced_courtyard(1)
}

// There are enough courtyards for them to be looked up in a tree.
test "one more courtyard among many is judged as the plain model does" (seed: u32) {
  var rng = random.new(seed)
  yards = List.filled_by(20, i => rectangle(5 + i % 5 * 20, 5 + i / 5 * 25, 10, 10))
  side = rng.between(1, 14)
  extra = rectangle(rng.between(-5, 100), rng.between(-5, 100), side, side)
  place = rng.below(21)
  building = block(yards[..place] + [extra] + yards[place..])
  expect (find_flaw(building, :apart) is none) == plain.has_rings_apart(building)
}

// Returns a ring whose corners are often those of others, so that their walls touch and line up.
fn ring_among(others: [Point], edit rng: random.Rng) -> List<Point> {
  loop {
    corners = List.filled_by(rng.between(2, 4), _ => {
      shared = if rng.chance(0.5) { rng.choice(others) } else { none }
      shared else at(rng.below(5), rng.below(5))
    })

    stairs = List.filled_by(2 * corners.size, i => {
      at(corners[(i + 1) / 2 % corners.size].x, corners[i / 2].y)
    })

    outline = rings.tidied(if rng.chance(0.5) { corners } else { stairs })
    if plain.is_simple(outline) { return outline }
  }
}

test "supplied courtyards are accepted exactly when they are inside and share no ground" (
  seed: u32,
) {
  set_time_limit(120s)
  var rng = random.new(seed)
  for _ in 0..100 {
    outline = if rng.chance(0.5) { rectangle(0, 0, 4, 4) } else { ring_among([], edit rng) }
    var building = Building { id: 1, outline }, corners = copy outline
    while building.courtyards.size < 3 and find_flaw(building, :may_touch) is none {
      yard = ring_among(corners, edit rng)
      corners.extend(yard)
      building.courtyards.push(Courtyard { outline: yard })
      expect (find_flaw(building, :may_touch) is none) == plain.has_no_overlap(building)
    }
  }
}

test "every ring of up to five corners on a small grid is judged as the plain model does" {
  for count in 0..=5 {
    for code in 0..9.pow(count) {
      outline = List.filled_by(count, i => at(code / 9.pow(i) % 3, code / 9.pow(i) / 3 % 3))
      expect (find_flaw(Building { id: 1, outline }, :apart) is none) == plain.is_simple(outline)
    }
  }
}
