// Why the ends of two segments are enough to say whether they meet, or come near each other.

import ../exact {
  Fraction, along, come_within, cross, doubles_back, have_common_point, is_near, is_no_longer,
  position_of, turn,
}
import ../plane { Point, Segment }
import ./nearest { measuring_is_right }
import ./pairs {
  Pair, mixed, mixing_keeps_close, order_is_ignored, pair_is_near, pairs_say_it_all,
  swapping_keeps_close,
}

// The test that `Segment.contact` makes.
pub spec fn seem_to_meet(a: Segment, b: Segment) -> Bool {
  boxes_are_within(a, b, 0) and not is_to_one_side(a, b) and not is_to_one_side(b, a)
}

pub spec fn boxes_are_within(a: Segment, b: Segment, distance: Int) -> Bool {
  min(a.from.x, a.to.x) - distance <= max(b.from.x, b.to.x)
    and min(b.from.x, b.to.x) - distance <= max(a.from.x, a.to.x)
    and min(a.from.y, a.to.y) - distance <= max(b.from.y, b.to.y)
    and min(b.from.y, b.to.y) - distance <= max(a.from.y, a.to.y)
}

spec fn is_to_one_side(a: Segment, b: Segment) -> Bool {
  (turn(a, b.from) > 0 and turn(a, b.to) > 0) or (turn(a, b.from) < 0 and turn(a, b.to) < 0)
}

pub proof fn meeting_is_seen(a: Segment, b: Segment) {
  claim have_common_point(a, b) == seem_to_meet(a, b)

  if have_common_point(a, b) {
    near_segments_have_near_boxes(a, b, 0)
    order_is_ignored(a, b, 0)
    one_side_never_meets(b, a)
  } else if seem_to_meet(a, b) {
    lines_meet_there(a, b, 0)
    pairs_say_it_all(a, b, 0)
    if where_lines_meet(a, b).whole() == 0 {
      an_end_is_on_the_other(a, b)
      near_end_is_enough(b, a, 0)
    }
  }
}

pub proof fn near_segments_have_near_boxes(a: Segment, b: Segment, distance: Int) {
  require distance >= 0

  claim if come_within(a, b, distance) { boxes_are_within(a, b, distance) }

  pairs_say_it_all(a, b, distance)
  prove every pair: Pair {
    if pair.joins(a, b, distance) { boxes_are_within(a, b, distance) }
  } by {
    sides_are_no_longer(pair.gap_x(a, b), pair.gap_y(a, b), pair.whole() * distance)
    ranges_are_near(pair, a.from.x, a.to.x, b.from.x, b.to.x, distance)
    ranges_are_near(pair, a.from.y, a.to.y, b.from.y, b.to.y, distance)
  }
}

pub proof fn sides_are_no_longer(x: Int, y: Int, length: Int) {
  require length >= 0, is_no_longer(x, y, length)

  claim -length <= x <= length and -length <= y <= length
}

proof fn ranges_are_near(pair: Pair, a0: Int, a1: Int, b0: Int, b1: Int, distance: Int) {
  spec gap = pair.a_from * a0 + pair.a_to * a1 - pair.b_from * b0 - pair.b_to * b1

  require pair.is_on_both(), pair.whole() == pair.b_from + pair.b_to
  require -pair.whole() * distance <= gap <= pair.whole() * distance

  claim min(a0, a1) - distance <= max(b0, b1) and min(b0, b1) - distance <= max(a0, a1)
}

proof fn one_side_never_meets(a: Segment, b: Segment) {
  require have_common_point(a, b)

  claim not is_to_one_side(a, b)

  pairs_say_it_all(a, b, 0)
  prove every pair: Pair {
    if pair.joins(a, b, 0) { not is_to_one_side(a, b) }
  } by {
    unfold pair.is_close(a, b, 0)
    turns_cancel(a, b, pair)
  }
}

// A point's turn is its distance from the line times the segment's length, which is at most its
// width plus its height.
pub proof fn far_side_is_never_near(a: Segment, b: Segment, distance: Int) {
  spec (x, y) = (Int(a.to.x) - a.from.x, Int(a.to.y) - a.from.y)
  spec margin = (x.abs() + y.abs()) * distance
  spec (first, second) = (turn(a, b.from), turn(a, b.to))

  require distance >= 0

  claim if come_within(a, b, distance) {
    min(first, second) <= margin and max(first, second) >= -margin
  }

  pairs_say_it_all(a, b, distance)
  prove every pair: Pair {
    if pair.joins(a, b, distance) {
      min(first, second) <= margin and max(first, second) >= -margin
    }
  } by {
    sides_are_no_longer(pair.gap_x(a, b), pair.gap_y(a, b), pair.whole() * distance)
    turns_measure_the_gap(a, b, pair)
    small_gap_has_a_small_turn(x, y, pair.gap_x(a, b), pair.gap_y(a, b), pair.whole(), distance)
    mean_is_between(first, second, pair.b_from, pair.b_to, margin)
  }
}

proof fn turns_measure_the_gap(a: Segment, b: Segment, pair: Pair) {
  require pair.whole() == pair.b_from + pair.b_to

  claim pair.b_from * turn(a, b.from) + pair.b_to * turn(a, b.to)
    == (a.to.y - a.from.y) * pair.gap_x(a, b) - (a.to.x - a.from.x) * pair.gap_y(a, b)
}

proof fn small_gap_has_a_small_turn(x: Int, y: Int, gap_x: Int, gap_y: Int, whole: Int, most: Int) {
  require gap_x.abs() <= whole * most, gap_y.abs() <= whole * most

  claim (y * gap_x - x * gap_y).abs() <= whole * ((x.abs() + y.abs()) * most)
}

proof fn mean_is_between(first: Int, second: Int, k: Int, l: Int, margin: Int) {
  require k >= 0, l >= 0, k + l > 0, (k * first + l * second).abs() <= (k + l) * margin

  claim min(first, second) <= margin and max(first, second) >= -margin
}

proof fn turns_cancel(a: Segment, b: Segment, pair: Pair) {
  require pair.whole() == pair.b_from + pair.b_to, pair.gap_x(a, b) == 0, pair.gap_y(a, b) == 0

  claim pair.b_from * turn(a, b.from) + pair.b_to * turn(a, b.to) == 0
}

// Its weights add up to 0 if the lines are parallel, and are all 0 if they're the same line.
spec fn where_lines_meet(a: Segment, b: Segment) -> Pair {
  (a0, a1, b0, b1) = (turn(b, a.to), -turn(b, a.from), -turn(a, b.to), turn(a, b.from))
  if a0 + a1 >= 0 {
    Pair { a_from: a0, a_to: a1, b_from: b0, b_to: b1 }
  } else {
    Pair { a_from: -a0, a_to: -a1, b_from: -b0, b_to: -b1 }
  }
}

proof fn lines_meet_there(a: Segment, b: Segment, distance: Int) {
  spec pair = where_lines_meet(a, b)
  claim pair.is_close(a, b, distance) and pair.whole() == pair.b_from + pair.b_to

  prove pair.gap_x(a, b) == 0 and pair.gap_y(a, b) == 0
}

spec fn are_in_line(a: Segment, b: Segment) -> Bool {
  turn(a, b.from) == 0 and turn(a, b.to) == 0 and turn(b, a.from) == 0 and turn(b, a.to) == 0
}

pub spec fn is_in_box(point: Point, segment: Segment) -> Bool {
  boxes_are_within(Segment { from: point, to: point }, segment, 0)
}

// Whether an end of `a` is near `b`.
pub spec fn has_end_near(a: Segment, b: Segment, distance: Int) -> Bool {
  is_near(position_of(a.from), b, distance) or is_near(position_of(a.to), b, distance)
}

proof fn an_end_is_on_the_other(a: Segment, b: Segment) {
  require are_in_line(a, b), boxes_are_within(a, b, 0)

  claim has_end_near(a, b, 0) or has_end_near(b, a, 0)

  x_decides(a.from, b)
  x_decides(a.to, b)
  x_decides(b.from, a)
  in_line_and_box(a.from, b)
}

proof fn x_decides(point: Point, segment: Segment) {
  require turn(segment, point) == 0

  claim if segment.from.x != segment.to.x
      and min(segment.from.x, segment.to.x) <= point.x <= max(segment.from.x, segment.to.x) {
    is_in_box(point, segment)
  }
}

pub proof fn in_line_and_box(point: Point, segment: Segment) {
  claim is_near(position_of(point), segment, 0)
    == (turn(segment, point) == 0 and is_in_box(point, segment))

  if is_near(position_of(point), segment, 0) {
    dot = Segment { from: point, to: point }
    near_end_is_enough(dot, segment, 0)
    near_segments_have_near_boxes(dot, segment, 0)
    one_side_never_meets(segment, dot)
  } else {
    measuring_is_right(segment, point, 0)
  }
}

proof fn near_end_is_enough(a: Segment, b: Segment, distance: Int) {
  claim if has_end_near(a, b, distance) { come_within(a, b, distance) }

  prove along(a, Fraction { part: 0, whole: 1 }) == position_of(a.from)
  prove along(a, Fraction { part: 1, whole: 1 }) == position_of(a.to)
}

// The test that `Segment.passes_within` makes.
pub proof fn ends_decide(a: Segment, b: Segment, distance: Int) {
  require distance >= 0

  claim come_within(a, b, distance)
    == (has_end_near(a, b, distance) or has_end_near(b, a, distance) or cross(a, b))

  near_end_is_enough(b, a, distance)
  order_is_ignored(a, b, distance)
  pairs_say_it_all(a, b, distance)
  lines_meet_there(a, b, distance)
  if not cross(a, b) {
    prove every pair: Pair {
      if pair.joins(a, b, distance) { has_end_near(a, b, distance) or has_end_near(b, a, distance) }
    } by {
      if are_in_line(a, b) {
        // One line has no single point to go toward, so both points slide along it.
        sliding_is_close(a, b, distance)
        slide_to_an_end(a, b, pair, sliding(a, b), distance)
      } else {
        slide_to_an_end(a, b, pair, where_lines_meet(a, b), distance)
      }
    }
  }
}

// A way to move both points along parallel segments that leaves their gap as it is.
spec fn sliding(a: Segment, b: Segment) -> Pair {
  if b.from == b.to { return Pair { a_from: 0, a_to: 0, b_from: -1, b_to: 1 } }
  (x, y) = (b.to.x - b.from.x, b.to.y - b.from.y)
  (on_a, on_b) = (x * x + y * y, x * (a.to.x - a.from.x) + y * (a.to.y - a.from.y))
  Pair { a_from: -on_a, a_to: on_a, b_from: -on_b, b_to: on_b }
}

proof fn sliding_is_close(a: Segment, b: Segment, distance: Int) {
  require are_in_line(a, b)

  claim sliding(a, b).is_close(a, b, distance) and least_weight(sliding(a, b)) < 0

  if b.from != b.to { prove sliding(a, b).a_to > 0 }
}

spec fn least_weight(pair: Pair) -> Int {
  min(min(pair.a_from, pair.a_to), min(pair.b_from, pair.b_to))
}

spec fn negative_count(pair: Pair) -> Int {
  Int(pair.a_from < 0) + Int(pair.a_to < 0) + Int(pair.b_from < 0) + Int(pair.b_to < 0)
}

// Going from a close pair on the segments toward a close one that isn't strictly between their
// ends, one of the points gets to an end.
proof fn slide_to_an_end(a: Segment, b: Segment, pair: Pair, goal: Pair, distance: Int) {
  require distance >= 0, pair.joins(a, b, distance), goal.is_close(a, b, distance)
  require least_weight(goal) < 0 or (least_weight(goal) == 0 and goal.whole() > 0)
  decreases negative_count(goal)

  claim has_end_near(a, b, distance) or has_end_near(b, a, distance)

  if least_weight(pair) == 0 {
    // One of the points is already at an end.
    no_weight_is_an_end(a, b, pair, distance)
  } else if least_weight(goal) == 0 {
    no_weight_is_an_end(a, b, goal, distance)
  } else {
    (k, l) = if goal.a_from < 0 {
      (-goal.a_from, pair.a_from)
    } else if goal.a_to < 0 {
      (-goal.a_to, pair.a_to)
    } else if goal.b_from < 0 {
      (-goal.b_from, pair.b_from)
    } else {
      (-goal.b_to, pair.b_to)
    }

    nearer = mixed(k, pair, l, goal)
    mixing_keeps_close(a, b, k, pair, l, goal, distance)
    slide_to_an_end(a, b, pair, nearer, distance)
  }
}

proof fn no_weight_is_an_end(a: Segment, b: Segment, pair: Pair, distance: Int) {
  require distance >= 0, pair.joins(a, b, distance), least_weight(pair) == 0

  claim has_end_near(a, b, distance) or has_end_near(b, a, distance)

  swapping_keeps_close(a, b, pair, distance)
  if pair.a_from == 0 or pair.a_to == 0 { no_weight_on_first(a, b, pair, distance) }
}

proof fn no_weight_on_first(a: Segment, b: Segment, pair: Pair, distance: Int) {
  require distance >= 0, pair.joins(a, b, distance), pair.a_from == 0 or pair.a_to == 0

  claim has_end_near(a, b, distance)

  end = Fraction { part: Int(pair.a_from == 0), whole: 1 }
  pair_is_near(a, b, pair, end, distance)
}

// The test that `Walls.is_simple` makes at each corner.
pub proof fn doubling_back_is_seen(first: Segment, second: Segment) {
  require first.to == second.from

  spec (x, y) = (first.from.x - first.to.x, first.from.y - first.to.y)
  spec (u, v) = (second.to.x - first.to.x, second.to.y - first.to.y)
  claim doubles_back(first, second) == (turn(first, second.to) == 0 and x * u + y * v >= 0)

  in_line_and_box(first.from, second)
  if y * u == x * v { one_holds_the_other(x, y, u, v) }
}

proof fn one_holds_the_other(x: Int, y: Int, u: Int, v: Int) {
  require y * u == x * v

  // The search is slow unless it takes each sign in turn.
  claim (x * u + y * v >= 0)
      == ((min(0, u) <= x <= max(0, u) and min(0, v) <= y <= max(0, v))
        or (min(0, x) <= u <= max(0, x) and min(0, y) <= v <= max(0, y))) by {
    cases x > 0, x < 0, y > 0, y < 0, u > 0, u < 0, v > 0, v < 0
  }
}
