import random
import ../tests/drawing { at, rectangle, ring }
import ../tests/plain_seams { are_kept, how_they_stand }
import ./building { Building, Courtyard, find_flaw, tidied }
import ./plane { Point }

fn walls(outline: [Point]) -> WallSet { WallSet.of(Building { id: 1, outline }) }

const house = rectangle(0, 0, 600, 1000)

test "exactly the seam counts as joined, whether it's a gap or an overlap" {
  (x, expected) = each((621, Standing.apart), (620, :joined), (580, :joined), (577, :overlapping))
  expect standing_of(walls(house), walls(rectangle(x, 0, 600, 1000)), 20) == expected
}

test "a kiosk is apart in a courtyard, and overlaps under the roof" {
  kiosk = walls(rectangle(250, 250, 100, 100))
  courtyards = [Courtyard { outline: rectangle(200, 200, 200, 200) }]
  expect standing_of(WallSet.of(Building { id: 1, outline: house, courtyards }), kiosk, 2) == :apart
  expect standing_of(walls(house), kiosk, 2) == :overlapping
}

test "two that cross overlap with no corner inside, and twins are joined" {
  expect standing_of(walls(house), walls(rectangle(-100, 400, 800, 200)), 2) == :overlapping
  expect standing_of(walls(house), walls(house), each(0, 2)) == :joined
}

test "meeting at one end isn't enough, and nor is meeting at both" {
  (ours, theirs) = (walls(house), walls(rectangle(600, 0, 600, 1000)))
  (changed, is_kept) = each(
    (ring([600, 40, 1200, 0, 1200, 1000, 600, 960]), true),
    (ring([600, 60, 1200, 0, 1200, 1000, 600, 1000]), false),
    (ring([600, 0, 1200, 0, 1200, 1000, 630, 1000]), false),
    (ring([600, 0, 1200, 0, 1200, 1000, 600, 1000, 630, 500]), false),
    (ring([600, 0, 1200, 0, 1200, 1000, 600, 1000, 590, 500]), false),
  )

  expect stay_joined(ours, theirs, ours, walls(changed), each(0, 2), 50) == is_kept
}

test "a house stays joined in the crook of another" {
  ell = walls(ring([0, 0, 900, 0, 900, 400, 400, 400, 400, 900, 0, 900]))
  tucked = walls(rectangle(400, 400, 300, 300))
  expect stay_joined(ell, tucked, ell, walls(rectangle(399, 401, 330, 280)), 2, 50)
  expect not stay_joined(ell, tucked, ell, walls(rectangle(397, 401, 330, 280)), 2, 50)
}

// Its corners are near a grid of 20, so that the walls of two of them often nearly line up.
fn small_building(edit rng: random.Rng, x: Int) -> Building {
  loop {
    corners = List.filled_by(rng.between(2, 4), _ => at(x + 20 * rng.below(4), 20 * rng.below(4)))
    stairs = List.filled_by(2 * corners.size, i => {
      at(corners[(i + 1) / 2 % corners.size].x, corners[i / 2].y)
    })

    outline = if rng.chance(0.3) { corners } else { stairs }
    yards = if rng.chance(0.3) { [rectangle(x + 10, 10, 30, 30)][..] } else { [] }
    courtyards = yards.map(yard => Courtyard { outline: yard })
    drawn = shaken(Building { id: 1, outline, courtyards }, edit rng) else continue
    return drawn
  }
}

fn shaken(building: Building, edit rng: random.Rng) -> Building? {
  most = [0, 1, 4][rng.below(3)]
  outline = building.outline.map(corner => {
    at(corner.x + rng.between(-most, most), corner.y + rng.between(-most, most))
  })

  tidy = tidied(Building { ..building, outline })
  if find_flaw(tidy, :may_touch) is none { tidy } else { none }
}

test "two buildings stand as the plain model says, and no change that it refuses is passed" (
  seed: u32,
) {
  set_time_limit(120s)
  var rng = random.new(seed)
  for _ in 0..10 {
    (seam, tolerance) = ([0, 1, 2, 5, 20][rng.below(5)], rng.below(12))
    (a, b) = (small_building(edit rng, 0), small_building(edit rng, 20 * rng.below(4)))
    (drawn_a, drawn_b) = (WallSet.of(a), WallSet.of(b))
    standing = standing_of(drawn_a, drawn_b, seam)
    expect match standing {
      :apart => how_they_stand(a, b, seam) is :apart
      :joined =>
        how_they_stand(a, b, seam) is not :apart and how_they_stand(a, b, seam + 2) is :joined
      :overlapping => how_they_stand(a, b, seam) is :overlap
    }

    changed = (shaken(a, edit rng) else a, shaken(b, edit rng) else b)
    (ours, theirs) = (WallSet.of(changed.0), WallSet.of(changed.1))
    expect are_apart(ours, theirs, seam) == (how_they_stand(changed.0, changed.1, seam) is :apart)
    if standing is :joined and stay_joined(drawn_a, drawn_b, ours, theirs, seam, tolerance) {
      expect how_they_stand(changed.0, changed.1, seam) is :joined
      expect are_kept((a, b), changed, seam, tolerance)
    }
  }
}
