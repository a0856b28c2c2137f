// Why a strip that has a ring's corners has all of its walls.

part of strips

import ../exact { Fraction, along, are_within, is_near, wall_of }
import ./sides { no_length }

spec fn Strip.has_corner(self, corner: Point) -> Bool {
  0 <= turn(@edge, corner) <= turn(@edge, @far)
}

proof fn corners_decide(strip: Strip, ring: [Point]) {
  require every corner in ring { strip.has_corner(corner) }

  claim strip.holds(ring)

  prove every i in 0..ring.size {
    every spot: Position { not is_near(spot, wall_of(ring, i), 0) or strip.has(spot) }
  } by {
    wall_stays_between(strip, wall_of(ring, i), spot)
  }
}

proof fn wall_stays_between(strip: Strip, this: Segment, spot: Position) {
  require strip.has_corner(this.from), strip.has_corner(this.to)

  claim every at: Fraction { not are_within(spot, along(this, at), 0) or strip.has(spot) } by {
    if are_within(spot, along(this, at), 0) {
      turn_is_a_mean(strip.edge, this, at, spot)
      mean_is_between(
        turn(strip.edge, this.from),
        turn(strip.edge, this.to),
        turn(strip.edge, strip.far),
        at,
        turn_to_spot(strip.edge, spot),
        spot.scale,
      )
    }
  }
}

spec fn weighted(from: Int, to: Int, at: Fraction) -> Int {
  (at.whole - at.part) * from + at.part * to
}

proof fn turn_is_a_mean(edge: Segment, this: Segment, at: Fraction, spot: Position) {
  require are_within(spot, along(this, at), 0)

  claim turn_to_spot(edge, spot) * at.whole
    == weighted(turn(edge, this.from), turn(edge, this.to), at) * spot.scale

  there = along(this, at)
  no_length(
    spot.x * there.scale - there.x * spot.scale,
    spot.y * there.scale - there.y * spot.scale,
  )
}

proof fn mean_is_between(from: Int, to: Int, most: Int, at: Fraction, mean: Int, scale: Int) {
  require 0 <= from <= most, 0 <= to <= most, scale > 0
  require mean * at.whole == weighted(from, to, at) * scale

  claim 0 <= mean <= most * scale
}
