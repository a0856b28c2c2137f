// Slow, obvious geometry in floats, which shares no code with the package.

import ../geometry/building { Building }
import ../geometry/footpaths { Footpath }
import ../geometry/plane { Point }

pub data Spot { x: F64, y: F64 }
pub data Line { a: Spot, b: Spot }

// This allows for rounding in floats. On the tests' maps, any real gap is wider.
pub const rounding = 0.00001

pub fn spot(point: Point) -> Spot { Spot { x: F64(point.x), y: F64(point.y) } }

pub fn walls(ring: [Point]) -> List<Line> {
  List.filled_by(ring.size, i => Line { a: spot(ring[i]), b: spot(ring[(i + 1) % ring.size]) })
}

pub fn Line.at(self, part: F64) -> Spot {
  Spot { x: @a.x + part * (@b.x - @a.x), y: @a.y + part * (@b.y - @a.y) }
}

pub fn Line.distance_to(self, to: Spot) -> F64 {
  (x, y) = (@b.x - @a.x, @b.y - @a.y)
  part = if @a == @b { 0.0 } else { ((to.x - @a.x) * x + (to.y - @a.y) * y) / (x * x + y * y) }
  nearest = @at(part.clamp(0.0, 1.0))
  ((nearest.x - to.x).powi(2) + (nearest.y - to.y).powi(2)).sqrt()
}

// The least distance is at one of the four ends, or else where the two lines intersect.
pub fn Line.gap_to(self, other: Line) -> F64 {
  var gap = min(
    min(@distance_to(other.a), @distance_to(other.b)),
    min(other.distance_to(@a), other.distance_to(@b)),
  )

  if @part_at(other) is some(part) { gap = min(gap, other.distance_to(@at(part))) }
  gap
}

// Returns how far along this line it comes nearest to the whole of the other, unless it's parallel.
fn Line.part_at(self, other: Line) -> F64? {
  (x, y) = (other.b.x - other.a.x, other.b.y - other.a.y)
  slope = (@b.x - @a.x) * y - (@b.y - @a.y) * x
  if slope == 0.0 { return none }
  (((other.a.x - @a.x) * y - (other.a.y - @a.y) * x) / slope).clamp(0.0, 1.0)
}

pub fn is_simple(ring: [Point]) -> Bool {
  lines = walls(ring)
  lines.size >= 3 and lines.size.all_below(i => lines.size.all_below(j => {
    if j == (i + 1) % lines.size {
      lines[i].distance_to(lines[j].b) > rounding and lines[j].distance_to(lines[i].a) > rounding
    } else {
      i == j or i == (j + 1) % lines.size or lines[i].gap_to(lines[j]) > rounding
    }
  }))
}

// Returns the furthest that either ring gets from the other, judged at samples along each wall.
pub fn greatest_gap(a: [Point], b: [Point]) -> F64 {
  max(furthest(walls(a), walls(b)), furthest(walls(b), walls(a)))
}

fn furthest(from: [Line], to: [Line]) -> F64 {
  var greatest = 0.0
  for line in from {
    for eighth in 0..8 {
      var least = F64.infinity()
      for other in to {
        least = min(least, other.distance_to(line.at(F64(eighth) / 8.0)))
      }

      greatest = max(greatest, least)
    }
  }

  greatest
}

pub fn encloses(ring: [Point], point: Point) -> Bool { surrounds(ring, spot(point)) }

// Adds up the angles that the walls take up, as seen from the spot.
fn surrounds(ring: [Point], here: Spot) -> Bool {
  var angle = 0.0
  for line in walls(ring) {
    (ax, ay) = (line.a.x - here.x, line.a.y - here.y)
    (bx, by) = (line.b.x - here.x, line.b.y - here.y)
    angle += (ax * by - ay * bx).atan2(ax * bx + ay * by)
  }

  angle.abs() > 3.0
}

fn are_apart(a: [Point], b: [Point]) -> Bool {
  theirs = walls(b)
  walls(a).all(line => theirs.all(other => line.gap_to(other) > rounding))
}

// Whether each courtyard is inside the outline and outside the others, and touches none of them.
pub fn has_rings_apart(building: Building) -> Bool {
  yards = building.courtyards.map(yard => yard.outline)
  yards.all(yard => are_apart(yard, building.outline) and encloses(building.outline, yard[0]))
    and yards.size.all_below(i => yards.size.all_below(j => {
      i == j or (are_apart(yards[i], yards[j]) and not encloses(yards[i], yards[j][0]))
    }))
}

// Whether no ground is in two courtyards, or in a courtyard and outside the outline. The walls cut
// the map into patches, and this tries a spot on each side of every piece of wall.
pub fn has_no_overlap(building: Building) -> Bool {
  yards = building.courtyards.map(yard => yard.outline)
  lines = walls(building.outline) + yards.flat_map(yard => walls(yard))
  lines.all(line => spots_beside(line, lines).all(here => {
    yards.count(yard => surrounds(yard, here)) <= Int(surrounds(building.outline, here))
  }))
}

fn spots_beside(line: Line, others: [Line]) -> List<Spot> {
  cuts = (others.filter_map(other => line.part_at(other)) + [0.0, 1.0]).sorted_by(part => part)
  (x, y) = ((line.a.y - line.b.y) * rounding, (line.b.x - line.a.x) * rounding)
  var spots = List<Spot>()
  for i in 1..cuts.size {
    if cuts[i] - cuts[i - 1] < rounding { continue }
    middle = line.at((cuts[i - 1] + cuts[i]) / 2.0)
    for side in [-0.01, 0.01] {
      spots.push(Spot { x: middle.x + side * x, y: middle.y + side * y })
    }
  }

  spots
}

// Whether the two rings have the same corners in the same order, from any start and either way.
pub fn is_same_ring(a: [Point], b: [Point]) -> Bool {
  (ours, theirs) = (without_repeats(a), without_repeats(b))
  ours.size.any_below(start => {
    turned = ours[start..] + ours[..start]
    turned == theirs or turned.reversed() == theirs
  })
}

fn without_repeats(ring: [Point]) -> List<Point> {
  var corners = List<Point>()
  for i, corner in ring {
    if corner != ring[(i + 1) % ring.size] { corners.push(corner) }
  }

  corners
}

pub fn covers(building: Building, path: Footpath) -> Bool {
  reach = (F64(path.width) / 2.0).ceil() + rounding
  every_wall = all_walls(building)
  lines_of(path).any(line => {
    is_indoors(building, line.a) or every_wall.any(wall => wall.gap_to(line) <= reach)
  })
}

// Whether a changed building covers the path away from the drawn one's doors. If the path has a
// door, this is judged at samples along the walls and along the middle of the path.
pub fn blocks(changed: Building, drawn: Building, path: Footpath, tolerance: Int) -> Bool {
  if not covers(changed, path) { return false }
  doors = [path.points[0], path.points[path.points.size - 1]].filter(end => {
    all_walls(drawn).any(wall => wall.distance_to(spot(end)) <= F64(tolerance) + rounding)
      and covers(drawn, Footpath { points: [end], width: path.width })
  })

  (lines, reach) = (lines_of(path), (F64(path.width) / 2.0).ceil() + rounding)
  on_walls = all_walls(changed)
    .flat_map(wall => samples(wall))
    .filter(here => { lines.any(line => line.distance_to(here) <= reach) })

  indoors = lines.flat_map(line => samples(line)).filter(here => is_indoors(changed, here))
  doors.is_empty() or (on_walls + indoors).any(here => doors.all(door => {
    Line { a: spot(door), b: spot(door) }.distance_to(here) > F64(tolerance + path.width) + rounding
  }))
}

fn samples(line: Line) -> List<Spot> { List.filled_by(201, i => line.at(F64(i) / 200.0)) }

pub fn all_walls(building: Building) -> List<Line> {
  walls(building.outline) + building.courtyards.flat_map(yard => walls(yard.outline))
}

fn lines_of(path: Footpath) -> List<Line> {
  List.filled_by(path.points.size, i => {
    Line { a: spot(path.points[i]), b: spot(path.points.get(i + 1) else path.points[i]) }
  })
}

pub fn is_indoors(building: Building, here: Spot) -> Bool {
  surrounds(building.outline, here)
    and not building.courtyards.any(yard => surrounds(yard.outline, here))
}

pub fn area(ring: [Point]) -> F64 { signed_area(ring).abs() }

// This is positive if the ring runs counterclockwise.
pub fn signed_area(ring: [Point]) -> F64 {
  var sum = 0.0
  for line in walls(ring) {
    sum += (line.b.x - line.a.x) * (line.a.y + line.b.y - 2.0 * F64(ring[0].y))
  }

  -sum / 2.0
}

// Returns the least distance between two parallel lines that have the whole ring between them. It
// tries the direction from every corner to every other.
pub fn width(ring: [Point]) -> F64 {
  corners = ring.map(corner => spot(corner))
  var least = F64.infinity()
  for i, a in corners {
    for b in corners[..i].filter(other => other != a) {
      (x, y) = (b.x - a.x, b.y - a.y)
      across = corners.map(it => x * (it.y - a.y) - y * (it.x - a.x)).sorted_by(it => it)
      least = min(least, (across[across.size - 1] - across[0]) / (x * x + y * y).sqrt())
    }
  }

  least
}

// Whether every corner is a right angle, but for the rounding of each wall's ends.
pub fn has_right_angles(ring: [Point]) -> Bool {
  lines = walls(ring)
  lines.size.all_below(i => {
    (this, next) = (lines[i], lines[(i + 1) % lines.size])
    (x, y, u, v) =
      (this.b.x - this.a.x, this.b.y - this.a.y, next.b.x - next.a.x, next.b.y - next.a.y)
    (x * u + y * v).abs() <= 1.5 * ((x * x + y * y).sqrt() + (u * u + v * v).sqrt())
  })
}
