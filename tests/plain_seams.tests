// Whether two buildings overlap, are joined or are apart, as README.md and NOTES.md define those.
// It uses slow, obvious floats, and shares no code with the package.

import ../geometry/building { Building }
import ../geometry/plane { Point }
import ./plain { Line, Spot, all_walls, is_indoors, rounding, spot }

pub type Stand = overlap | joined | apart

pub fn how_they_stand(a: Building, b: Building, seam: Int) -> Stand {
  if strays_under(a, b, seam) or strays_under(b, a, seam) { return :overlap }
  if party_wall(a, b, seam).is_empty() { :apart } else { :joined }
}

// Returns the positions of each two buildings that break the seam's rules.
pub fn broken_pairs(
  drawn: [Building],
  stored: [Building],
  seam: Int,
  tolerance: Int,
) -> List<(Int, Int)> {
  disks = List.filled_by(drawn.size, i => disk_around(drawn[i].outline + stored[i].outline))
  var broken = List<(Int, Int)>()
  for i, (center, radius) in disks {
    for j, (other, other_radius) in disks[..i] {
      gap = Line { a: center, b: center }.distance_to(other) - radius - other_radius
      if gap > F64(seam + 1) { continue }
      if not are_kept((drawn[j], drawn[i]), (stored[j], stored[i]), seam, tolerance) {
        broken.push((j, i))
      }
    }
  }

  broken
}

fn disk_around(corners: [Point]) -> (Spot, F64) {
  center = Line { a: spot(corners[0]), b: spot(corners[2]) }.at(0.5)
  var radius = 0.0
  for corner in corners {
    radius = max(radius, Line { a: center, b: center }.distance_to(spot(corner)))
  }

  (center, radius)
}

// Whether the two that came back keep the seam's rules.
pub fn are_kept(
  drawn: (Building, Building),
  stored: (Building, Building),
  seam: Int,
  tolerance: Int,
) -> Bool {
  before = how_they_stand(drawn.0, drawn.1, seam)
  if before is :overlap { return true }
  if how_they_stand(stored.0, stored.1, seam) != before { return false }

  returned = party_wall(stored.0, stored.1, seam)
  party_wall(drawn.0, drawn.1, seam).all(line => 33.all_below(i => {
    here = line.at(F64(i) / 32.0)
    returned.any(other => other.distance_to(here) <= F64(tolerance + seam) + 0.01)
  }))
}

fn party_wall(a: Building, b: Building, seam: Int) -> List<Line> {
  [(a, b), (b, a)].flat_map(((ours, theirs)) => all_walls(ours).flat_map(line => {
    near_parts(line, theirs, seam).map(((from, to)) => Line { a: line.at(from), b: line.at(to) })
  }))
}

// A part of a wall that's beyond the seam crosses none of the other's, so its middle will do.
fn strays_under(a: Building, b: Building, seam: Int) -> Bool {
  all_walls(a).any(line => {
    near = near_parts(line, b, seam)
    cuts = ([0.0, 1.0] + near.map(it => it.0) + near.map(it => it.1)).sorted_by(it => it)
    (cuts.size - 1).any_below(i => {
      middle = (cuts[i] + cuts[i + 1]) / 2.0
      not near.any(((from, to)) => from <= middle <= to) and is_indoors(b, line.at(middle))
    })
  })
}

// Along a line, the distance to a wall falls and then rises. So this searches for where it's least,
// and then to each side for where it passes the seam.
fn near_parts(line: Line, building: Building, seam: Int) -> List<(F64, F64)> {
  limit = F64(seam) + rounding / 10.0
  all_walls(building).filter(wall => line.gap_to(wall) <= limit).map(wall => {
    var low = 0.0, high = 1.0
    for _ in 0..70 {
      (left, right) = ((2.0 * low + high) / 3.0, (low + 2.0 * high) / 3.0)
      if wall.distance_to(line.at(left)) < wall.distance_to(line.at(right)) {
        high = right
      } else {
        low = left
      }
    }

    (last_near(line, wall, limit, low, 0.0), last_near(line, wall, limit, low, 1.0))
  })
}

fn last_near(line: Line, wall: Line, limit: F64, start: F64, end: F64) -> F64 {
  if wall.distance_to(line.at(end)) <= limit { return end }
  var near = start, far = end
  for _ in 0..40 {
    middle = (near + far) / 2.0
    if wall.distance_to(line.at(middle)) <= limit { near = middle } else { far = middle }
  }

  near
}
