// A pair is a point on each of two segments. The pairs that are close form a convex set, which is
// why the code only has to test the ends of segments.

import ../exact { Fraction, along, are_within, come_within, is_near, is_no_longer }
import ../plane { Segment }

// Each point is a weighted mean of its segment's ends. Both have the same total weight.
pub spec data Pair { a_from: Int, a_to: Int, b_from: Int, b_to: Int }

pub spec fn Pair.whole(self) -> Int { @a_from + @a_to }

// Whether the points are on the segments, and not further along their lines.
pub spec fn Pair.is_on_both(self) -> Bool {
  @a_from >= 0 and @a_to >= 0 and @b_from >= 0 and @b_to >= 0 and @whole() > 0
}

pub spec fn Pair.gap_x(self, a: Segment, b: Segment) -> Int {
  @a_from * a.from.x + @a_to * a.to.x - @b_from * b.from.x - @b_to * b.to.x
}

pub spec fn Pair.gap_y(self, a: Segment, b: Segment) -> Int {
  @a_from * a.from.y + @a_to * a.to.y - @b_from * b.from.y - @b_to * b.to.y
}

pub spec fn Pair.is_close(self, a: Segment, b: Segment, distance: Int) -> Bool {
  opaque
  @whole() == @b_from + @b_to
    and @whole() >= 0
    and is_no_longer(@gap_x(a, b), @gap_y(a, b), @whole() * distance)
}

pub spec fn Pair.joins(self, a: Segment, b: Segment, distance: Int) -> Bool {
  @is_on_both() and @whole() == @b_from + @b_to and @is_close(a, b, distance)
}

pub spec fn Pair.swapped(self) -> Pair {
  Pair { a_from: @b_from, a_to: @b_to, b_from: @a_from, b_to: @a_to }
}

pub spec fn mixed(k: Int, p: Pair, l: Int, q: Pair) -> Pair {
  Pair {
    a_from: k * p.a_from + l * q.a_from,
    a_to: k * p.a_to + l * q.a_to,
    b_from: k * p.b_from + l * q.b_from,
    b_to: k * p.b_to + l * q.b_to,
  }
}

pub spec fn pair_at(s: Fraction, t: Fraction) -> Pair {
  Pair {
    a_from: (s.whole - s.part) * t.whole,
    a_to: s.part * t.whole,
    b_from: (t.whole - t.part) * s.whole,
    b_to: t.part * s.whole,
  }
}

pub proof fn swapping_keeps_close(a: Segment, b: Segment, pair: Pair, distance: Int) {
  claim pair.swapped().joins(b, a, distance) == pair.joins(a, b, distance)

  (x, y, length) = (pair.gap_x(a, b), pair.gap_y(a, b), pair.whole() * distance)
  prove is_no_longer(-x, -y, length) == is_no_longer(x, y, length)
}

pub proof fn mixing_keeps_close(
  a: Segment,
  b: Segment,
  k: Int,
  p: Pair,
  l: Int,
  q: Pair,
  distance: Int,
) {
  require k >= 0, l >= 0, distance >= 0, p.is_close(a, b, distance), q.is_close(a, b, distance)

  claim mixed(k, p, l, q).is_close(a, b, distance)

  unfold p.is_close(a, b, distance)
  unfold q.is_close(a, b, distance)
  mix = mixed(k, p, l, q)
  prove mix.whole() == k * p.whole() + l * q.whole()
  prove mix.b_from + mix.b_to == k * (p.b_from + p.b_to) + l * (q.b_from + q.b_to)
  triangle_inequality(
    k,
    p.gap_x(a, b),
    p.gap_y(a, b),
    p.whole() * distance,
    l,
    q.gap_x(a, b),
    q.gap_y(a, b),
    q.whole() * distance,
  )
}

pub proof fn triangle_inequality(k: Int, x: Int, y: Int, r: Int, l: Int, u: Int, v: Int, s: Int) {
  require k >= 0, l >= 0, r >= 0, s >= 0, is_no_longer(x, y, r), is_no_longer(u, v, s)

  claim is_no_longer(k * x + l * u, k * y + l * v, k * r + l * s)

  dot_is_bounded(x, y, r, u, v, s)
}

proof fn dot_is_bounded(x: Int, y: Int, r: Int, u: Int, v: Int, s: Int) {
  require r >= 0, s >= 0, x * x + y * y <= r * r, u * u + v * v <= s * s

  claim x * u + y * v <= r * s

  prove (x * u + y * v) * (x * u + y * v) <= (x * x + y * y) * (u * u + v * v)

  mul_monotonic(x * x + y * y, r * r, u * u + v * v)
  roots_are_in_order(x * u + y * v, r * s)
}

proof fn roots_are_in_order(a: Int, b: Int) {
  require b >= 0, a * a <= b * b

  claim a <= b
}

pub proof fn close_points_are_a_pair(
  a: Segment,
  b: Segment,
  s: Fraction,
  t: Fraction,
  distance: Int,
) {
  claim pair_at(s, t).joins(a, b, distance) == are_within(along(a, s), along(b, t), distance)

  pair = pair_at(s, t)
  prove pair.is_on_both()
  prove pair.gap_x(a, b) == along(a, s).x * t.whole - along(b, t).x * s.whole
  prove pair.gap_y(a, b) == along(a, s).y * t.whole - along(b, t).y * s.whole
}

pub proof fn pair_is_near(a: Segment, b: Segment, pair: Pair, s: Fraction, distance: Int) {
  require distance >= 0, pair.joins(a, b, distance), pair.a_to * s.whole == s.part * pair.whole()

  claim is_near(along(a, s), b, distance)

  t = Fraction { part: pair.b_to, whole: pair.whole() }
  mixing_keeps_close(a, b, s.whole, pair, 0, pair, distance)
  close_points_are_a_pair(a, b, s, t, distance)
}

pub proof fn pairs_say_it_all(a: Segment, b: Segment, distance: Int) {
  require distance >= 0

  claim come_within(a, b, distance) == any pair: Pair { pair.joins(a, b, distance) }

  prove every pair: Pair {
    if pair.joins(a, b, distance) { come_within(a, b, distance) }
  } by {
    pair_is_near(a, b, pair, Fraction { part: pair.a_to, whole: pair.whole() }, distance)
  }

  prove every s: Fraction {
    every t: Fraction {
      if are_within(along(a, s), along(b, t), distance) { pair_at(s, t).joins(a, b, distance) }
    }
  } by {
    close_points_are_a_pair(a, b, s, t, distance)
  }
}

pub proof fn order_is_ignored(a: Segment, b: Segment, distance: Int) {
  require distance >= 0

  claim come_within(a, b, distance) == come_within(b, a, distance)

  prove every pair: Pair {
    if pair.joins(a, b, distance) { pair.swapped().joins(b, a, distance) }
  } by {
    swapping_keeps_close(a, b, pair, distance)
  }
}
