// Works out where a building's walls have to go, to meet the neighbors that already have a form.
// These are only proposals.

import ../format/frame { snapped }
import ../geometry/plane { Bounds, Distance, Point, Reach, Segment, dot, shifted }
import ../geometry/spans { Span, merged }
import ../geometry/standing { spans_near }
import ../geometry/wall_set { WallSet }

// A neighbor, as it was drawn and as it will come back.
pub data Partner { drawn: read WallSet, stored: read WallSet }

// A point is tied to a partner if it's in reach of its drawn walls, and then moves as those did. It
// may be `blur` from where it was drawn, and will be rounded to a grid of `step`.
pub data Ties {
  partners: List<Partner>,

  // Those that are close, and have to stay apart.
  apart: List<Partner>,
  seam: Distance,
  tolerance: Distance,
  blur: Distance,
  step: Size,
}

// Two points that were drawn this near each other count as one.
pub fn Ties.near(self) -> Reach { @seam + @blur }

// The check may count a wall as party wall if it's up to 2 beyond the seam.
pub fn Ties.reach(self) -> Reach { @seam + 2 + @blur }

// Returns the parts of a wall that are tied, in order for each partner.
pub fn Ties.spans_on(self, wall: Segment) -> List<Span> {
  @partners.flat_map(partner => merged(spans_near(wall, partner.drawn, @reach())))
}

// Returns where a point has to go, if it's tied. It follows the nearest partner.
pub fn Ties.target_of(self, point: Point) -> Point? {
  // The end of a span is rounded, which may take it just out of reach.
  feet = @partners.filter_map(partner => {
    (partner, try nearest_foot(partner.drawn, point, @reach() + 1))
  })

  (partner, foot) = try feet.min_by(it => it.1.distance)
  corner = nearer_end(foot.wall, point)
  if distance(point, corner) <= min(F64(@reach() + 1), foot.distance + F64(@tolerance) / 2.0)
      or foot.point.is_within(min(@seam, @tolerance), corner) {
    return @beside(@moved_corner(partner, corner), corner, point)
  }

  // The stored wall that's nearest may be the one around the corner, so this follows the drawn
  // wall's ends to find the right one.
  (from, to) = (@moved_corner(partner, foot.wall.from), @moved_corner(partner, foot.wall.to))
  moved_foot = foot_on(Segment { from, to }, foot.point).point
  stored = try nearest_foot(partner.stored, moved_foot, 3 * @tolerance)
  @beside(foot_on(stored.wall, foot.point).point, foot.point, point)
}

// A wall that goes on past its partner can stay straight if its end moves into line with the tied
// part. Returns where that is, unless it would take most of the tolerance.
pub fn Ties.in_line(self, end: Point, wall: Segment) -> Point? {
  tied = (try @spans_on(wall).max_by(span => span.to - span.from)).rounded_on(wall)
  (from, to) = (try @target_of(tied.from), try @target_of(tied.to))
  if from.is_within(2 * @reach() + @tolerance, to) { return none }
  (x, y, length) = (Int(to.x) - from.x, Int(to.y) - from.y, distance(from, to))
  aside = (F64(x) * F64(Int(end.y) - from.y) - F64(y) * F64(Int(end.x) - from.x)) / length
  if aside.abs() > 0.8 * F64(@tolerance) { return none }
  shifted(end, scaled(y, aside / length), scaled(-x, aside / length))
}

// Returns points along the stored wall that a point's drawn wall became, up to the tolerance either
// way. The wall around the corner may be nearer, so this looks for one that runs the same way.
pub fn Ties.places_on(self, partner: Partner, point: Point) -> List<Point> {
  drawn = nearest_foot(partner.drawn, point, @reach())?.wall else return []
  reach = @reach() + @tolerance
  foot = nearest_foot_where(partner.stored, point, reach, it => are_parallel(it, drawn))
    else nearest_foot(partner.stored, point, reach)
    else return []
  Segment { from, to } = foot.wall
  eighth = F64(@tolerance) / 8.0 / distance(from, to)
  List.filled_by(15, i => F64(i - 7) * eighth).filter_map(part => {
    shifted(foot.point, scaled(Int(to.x) - from.x, part), scaled(Int(to.y) - from.y, part))
  })
}

// Whether two walls run the same way, to within 45 degrees.
fn are_parallel(a: Segment, b: Segment) -> Bool {
  (a.side(b.to) - a.side(b.from)).abs() < dot(a.from, a.to, b.to) - dot(a.from, a.to, b.from)
}

// Returns the stored corner that a drawn one became, or else the nearest point of the stored walls.
fn Ties.moved_corner(self, partner: Partner, corner: Point) -> Point {
  foot = nearest_foot(partner.stored, corner, @tolerance) else return corner
  end = nearer_end(foot.wall, corner)
  if end.is_within(@tolerance, corner) { end } else { foot.point }
}

// Returns the point that lies from `base` as `to` does from `from`, but near enough to be within
// the seam once it's rounded.
fn Ties.beside(self, base: Point, from: Point, to: Point) -> Point? {
  part = min(F64(max(@seam - @step - 1, 0)) / max(distance(from, to), 1.0), 1.0)
  shifted(base, scaled(Int(to.x) - from.x, part), scaled(Int(to.y) - from.y, part))
}

// The point of a wall that's nearest to another point, once it's rounded.
data Foot { wall: Segment, point: Point, distance: F64 }

fn nearest_foot(set: WallSet, point: Point, reach: Reach) -> Foot? {
  nearest_foot_where(set, point, reach, _ => true)
}

fn nearest_foot_where(
  set: WallSet,
  point: Point,
  reach: Reach,
  suits: fn(Segment) -> Bool,
) -> Foot? {
  area = Bounds.between(point, point).grown(reach)
  var best: Segment? = none, least = F64(reach * reach) + 0.5, next = set.next_in(0, area)
  while next < set.walls.size and least > 0.0 {
    (_, gap_squared) = nearest_part(set.walls[next], point)
    if gap_squared < least and suits(set.walls[next]) {
      (best, least) = (set.walls[next], gap_squared)
    }

    next = set.next_in(next + 1, area)
  }

  foot_on(try best, point)
}

fn foot_on(wall: Segment, point: Point) -> Foot {
  (part, gap_squared) = nearest_part(wall, point)
  foot = Point {
    x: i32(wall.from.x + scaled(Int(wall.to.x) - wall.from.x, part)),
    y: i32(wall.from.y + scaled(Int(wall.to.y) - wall.from.y, part)),
  }

  Foot { wall, point: foot, distance: gap_squared.sqrt() }
}

// Returns how far along the wall it comes nearest to the point, and the square of the gap there.
inline fn nearest_part(wall: Segment, point: Point) -> (F64, F64) {
  (x, y) = (F64(Int(wall.to.x) - wall.from.x), F64(Int(wall.to.y) - wall.from.y))
  (u, v) = (F64(Int(point.x) - wall.from.x), F64(Int(point.y) - wall.from.y))
  (ahead, end) = (x * u + y * v, x * x + y * y)
  part = if ahead <= 0.0 { 0.0 } else if ahead >= end { 1.0 } else { ahead / end }
  (part, (u - part * x).powi(2) + (v - part * y).powi(2))
}

fn nearer_end(wall: Segment, point: Point) -> Point {
  if dot(point, wall.from, wall.from) <= dot(point, wall.to, wall.to) { wall.from } else { wall.to }
}

fn distance(a: Point, b: Point) -> F64 {
  (x, y) = (F64(Int(a.x) - b.x), F64(Int(a.y) - b.y))
  (x * x + y * y).sqrt()
}

fn scaled(length: Int, part: F64) -> Int { snapped(F64(length) * part) }
