// Why the stretches stand for the paths, and why their pieces find them.

part of footpaths

import ./meeting { sides_are_no_longer }
import ./pairs { Pair, pairs_say_it_all }
import ./rays { beyond_the_box }

spec fn Stretch.is_covered_by(self, building: Building) -> Bool {
  covers_line(building, @line, @half_width)
}

spec fn Stretch.is_listed_if_covered(self, covered: [Stretch], building: Building) -> Bool {
  covered.has(self) or not @is_covered_by(building)
}

spec fn Stretch.is_left_open(self, changed: Building, drawn: Building, tolerance: Int) -> Bool {
  every spot: Position {
    if is_near(spot, @line, @half_width) and stands_on(changed, spot) {
      @ends.any(
        end => is_door_of(drawn, end, @half_width, tolerance)
          and are_within(spot, position_of(end), tolerance + @width)
      )
    }
  }
}

spec fn Stretch.is_part_of(self, path: Footpath, i: Int) -> Bool {
  0 <= i < line_count(path)
    and @line == line_of(path, i)
    and @half_width == (path.width + 1) / 2
    and @width == path.width
    and @ends[0] == path.points[0]
    and @ends[1] == path.points[path.points.size - 1]
}

spec fn are_stretches_of(stretches: [Stretch], paths: [Footpath]) -> Bool {
  opaque
  (every stretch in stretches { comes_from(stretch, paths) })
    and every path in paths { has_all_of(stretches, path) }
}

spec fn comes_from(stretch: Stretch, paths: [Footpath]) -> Bool {
  any path in paths {
    any i in 0..line_count(path) { stretch.is_part_of(path, i) }
  }
}

spec fn has_all_of(stretches: [Stretch], path: Footpath) -> Bool {
  every i in 0..line_count(path) {
    any stretch in stretches { stretch.is_part_of(path, i) }
  }
}

spec fn adds_path(before: [Stretch], after: [Stretch], path: Footpath) -> Bool {
  before.is_prefix_of(after)
    and after.size == before.size + max(line_count(path), 0)
    and every k in before.size..after.size { after[k].is_part_of(path, k - before.size) }
}

// Every stretch that a building covers can be found by a piece.
spec fn are_pieces_of(pieces: [Piece], stretches: [Stretch]) -> Bool {
  (every piece in pieces { piece.stretch < stretches.size })
    and every i, stretch in stretches { is_found_by(pieces, stretch, i) }
}

spec fn is_found_by(pieces: [Piece], stretch: Stretch, index: Int) -> Bool {
  every area: Bounds {
    if stretch.reaches(area) {
      any piece in pieces { piece.stretch == index and piece.bounds.meets(area) }
    }
  }
}

// Whether some point of the stretch's line is within its half width of the area, along each axis.
spec fn Stretch.reaches(self, area: Bounds) -> Bool {
  any at: Fraction { is_beside(along(@line, at), area, @half_width) }
}

spec fn is_beside(spot: Position, area: Bounds, margin: Int) -> Bool {
  (area.low.x - margin) * spot.scale <= spot.x <= (area.high.x + margin) * spot.scale
    and (area.low.y - margin) * spot.scale <= spot.y <= (area.high.y + margin) * spot.scale
}

proof fn far_stretch_is_clear(building: Building, outer: Walls, stretch: Stretch) {
  require outer.ring == building.outline

  claim stretch.reaches(outer.bounds) or not stretch.is_covered_by(building)

  if not stretch.reaches(outer.bounds) {
    prove every i in 0..outer.ring.size {
      not come_within(wall_of(outer.ring, i), stretch.line, stretch.half_width)
    } by {
      near_wall_is_reached(wall_of(outer.ring, i), outer.bounds, stretch)
    }

    start = along(stretch.line, Fraction { part: 0, whole: 1 })
    prove not is_beside(start, outer.bounds, stretch.half_width)
    beyond_the_box(outer.ring, outer.bounds, position_of(stretch.line.from))
    start_decides(building, stretch.line, stretch.half_width)
  }
}

proof fn near_wall_is_reached(this: Segment, area: Bounds, stretch: Stretch) {
  require area.has(this.from), area.has(this.to)

  claim if come_within(this, stretch.line, stretch.half_width) { stretch.reaches(area) }

  pairs_say_it_all(this, stretch.line, stretch.half_width)
  prove every pair: Pair {
    if pair.joins(this, stretch.line, stretch.half_width) { stretch.reaches(area) }
  } by {
    pair_is_beside(this, stretch.line, pair, area, stretch.half_width)
  }
}

proof fn pair_is_beside(a: Segment, b: Segment, pair: Pair, area: Bounds, margin: Int) {
  require margin >= 0, area.has(a.from), area.has(a.to), pair.joins(a, b, margin)

  claim is_beside(along(b, Fraction { part: pair.b_to, whole: pair.whole() }), area, margin)

  sides_are_no_longer(pair.gap_x(a, b), pair.gap_y(a, b), pair.whole() * margin)
  mean_is_between(pair.a_from, a.from.x, pair.a_to, a.to.x, area.low.x, area.high.x)
  mean_is_between(pair.a_from, a.from.y, pair.a_to, a.to.y, area.low.y, area.high.y)
}

proof fn mean_is_between(k: Int, a: Int, l: Int, b: Int, low: Int, high: Int) {
  require k >= 0, l >= 0, low <= a <= high, low <= b <= high

  claim low * (k + l) <= k * a + l * b <= high * (k + l)
}

proof fn pieces_cover_it(pieces: [Piece], first: Size, stretch: Stretch, index: Size, count: Size) {
  require count > 0, pieces.size == first + count
  require every k in 0..count {
    pieces[first + k] == Piece { stretch: index, bounds: stretch.piece_bounds(k, count) }
  }

  claim is_found_by(pieces, stretch, index)

  prove every area: Bounds {
    every at: Fraction {
      if is_beside(along(stretch.line, at), area, stretch.half_width) {
        pieces[first + piece_at(at, count)].bounds.meets(area)
      }
    }
  } by {
    piece_holds_its_points(stretch, count, at, area)
  }
}

spec fn piece_at(at: Fraction, count: Int) -> Int {
  require count > 0

  claim 0 <= result < count and result * at.whole <= at.part * count <= (result + 1) * at.whole

  min(at.part * count / at.whole, count - 1)
}

proof fn piece_holds_its_points(stretch: Stretch, count: Size, at: Fraction, area: Bounds) {
  require count > 0, is_beside(along(stretch.line, at), area, stretch.half_width)

  claim stretch.piece_bounds(piece_at(at, count), count).meets(area)

  (from, to, margin) = (stretch.line.from, stretch.line.to, stretch.half_width)
  cuts_are_around(from.x, to.x, count, at, area.low.x - margin, area.high.x + margin)
  cuts_are_around(from.y, to.y, count, at, area.low.y - margin, area.high.y + margin)
}

// Along one axis, if a point is from `low` to `high`, then its piece reaches that range.
proof fn cuts_are_around(from: i32, to: i32, count: Size, at: Fraction, low: Int, high: Int) {
  spec point = (at.whole - at.part) * from + at.part * to

  require count > 0, low * at.whole <= point <= high * at.whole

  spec k = piece_at(at, count)
  spec (start, end) = (between(from, to, k, count), between(from, to, k + 1, count))
  spec (least, most) = (min(start, end), max(start, end) + 1)
  claim least <= high and low <= most

  // The point is a weighted mean of the piece's ends, before those are rounded.
  (first, second) = (from * (count - k) + to * k, from * (count - k - 1) + to * (k + 1))
  (before, after) = (at.part * count - k * at.whole, (k + 1) * at.whole - at.part * count)
  prove point * count == after * first + before * second
  mean_is_between(after, first, before, second, least * count, most * count)
}

proof fn roof_covers_what_is_inside(roofed: Building, paths: [Footpath]) {
  require roofed.courtyards.is_empty()

  claim has_path_in(roofed.outline, paths) == any path in paths { covers_path(roofed, path) }
}

pub proof fn same_ground_has_same_paths(a: [Point], b: [Point], paths: [Footpath]) {
  require has_same_ground(a, b)

  claim has_path_in(a, paths) == has_path_in(b, paths)
}

proof fn open_stretches_are_enough(
  stretches: [Stretch],
  paths: [Footpath],
  changed: Building,
  drawn: Building,
  tolerance: Int,
) {
  require are_stretches_of(stretches, paths)

  claim if stretches.all(
    it => not it.is_covered_by(changed) or it.is_left_open(changed, drawn, tolerance)
  ) {
    every path in paths { not blocks_path(changed, drawn, path, tolerance) }
  }
}

pub proof fn tidying_keeps_doors(
  changed: Building,
  drawn: Building,
  tidy: Building,
  path: Footpath,
  tolerance: Int,
) {
  require is_tidied(drawn, tidy)

  claim blocks_path(changed, drawn, path, tolerance) == blocks_path(changed, tidy, path, tolerance)

  prove every end in path.points {
    is_door_of(drawn, end, (path.width + 1) / 2, tolerance)
      == is_door_of(tidy, end, (path.width + 1) / 2, tolerance)
  } by {
    tidying_keeps_a_door(drawn, tidy, end, (path.width + 1) / 2, tolerance)
  }
}
