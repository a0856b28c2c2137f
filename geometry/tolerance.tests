import random
import ../tests/drawing { at, circle, rectangle, ring }
import ../tests/plain

const house = rectangle(0, 0, 1000, 600)

test "the tolerance includes its limit, wherever a ring starts" {
  start = each(0..4)
  shifted = rectangle(30, 40, 1000, 600)
  expect follows(house[start..] + house[..start], shifted, 50)
  expect not follows(house[start..] + house[..start], shifted, 49)
}

test "a jog, lost or invented, has to be within the tolerance" {
  jogged = ring([0, 0, 400, 0, 400, -20, 500, -20, 500, 0, 1000, 0, 1000, 600, 0, 600])
  expect follows(jogged, house, 20) and follows(house, jogged, 20)
  expect not follows(jogged, house, 19) and not follows(house, jogged, 19)
}

test "a jog that's only just in reach of the first corner doesn't stop the walk" {
  jogged = ring([0, 10, 430, 10, 430, 0, 1000, 0, 1000, 600, 0, 600])
  expect follows(jogged, ring([each(479, 480, 481), 1, 1000, 0, 1000, 600, 0, 600, 0, 10]), 50)
}

test "a wall can't take a short cut between corners that are both close" {
  // Every corner of each is on a wall of the other, but one has a diagonal.
  zed = ring([0, 0, 1000, 600, 1000, 0, 0, 600])
  expect not follows(house, zed, 50) and not follows(zed, house, 50)
}

test "a round tower follows one with fewer corners" {
  expect follows(circle(0, 0, 500, 200), circle(0, 0, 500, 16), 12)
  expect not follows(circle(0, 0, 500, 200), circle(0, 0, 500, 16), 8)
}

test "a ring that follows another is close to it everywhere" (seed: u32) {
  var rng = random.new(seed), accepted = 0
  for _ in 0..100 {
    a = List.filled_by(rng.between(3, 6), _ => at(rng.below(30), rng.below(30)))
    b = List.filled_by(rng.between(3, 6), _ => at(rng.below(30), rng.below(30)))
    tolerance = rng.between(5, 20)
    expect follows(a, a, 0)
    if follows(a, b, tolerance) {
      expect plain.greatest_gap(a, b) <= F64(tolerance) + plain.rounding
      accepted += 1
    }
  }

  expect accepted > 0
}
