// Decides which buildings share a tile, and the order that they're written in.

import ../geometry/plane { Bounds, Point }

// `index` is the building's position in the caller's list.
pub data Site { index: Size, id: u64, center: Point }

// Halves the map across its longer side until no part has more than `limit` sites. The parts are
// nearly equal in count, so a tile is as small in the old town as in the suburbs.
pub fn split(take sites: List<Site>, limit: Size) -> List<List<Site>> {
  require limit >= 1

  claim is_permutation(joined(result), sites)
  claim every tile in result { 1 <= tile.size <= limit }

  spec given = sites
  var tiles = List<List<Site>>(), waiting: List<(Int, Int)> = [(0, sites.size)]
  while waiting.pop() is some((start, end)) {
    invariant is_permutation(sites, given) and every tile in tiles { 1 <= tile.size <= limit }
    invariant are_the_rest(waiting, joined(tiles).size, sites.size)
    invariant joined(tiles).is_prefix_of(sites)

    edit part = sites[start..end]
    if part.size <= limit {
      if part.size > 0 { tiles.push(copy part) }
      continue
    }

    var area = Bounds.between(part[0].center, part[0].center)
    for site in part { area = area.union(Bounds.between(site.center, site.center)) }
    is_wide = Int(area.high.x) - area.low.x >= Int(area.high.y) - area.low.y
    part.sort_by_int(site => if is_wide { site.center.x } else { site.center.y })

    needed = part.size.ceil_div(limit)
    middle = start + part.size * (needed / 2) / needed
    waiting.push((middle, end))
    waiting.push((start, middle))
  }

  tiles
}

pub spec fn joined(tiles: [List<Site>]) -> [Site] { tiles.flat_map(tile => tile) }

// Whether the ranges, from the last to the first, lead from `start` to `end` without a gap.
spec fn are_the_rest(ranges: [(Int, Int)], start: Int, end: Int) -> Bool {
  claim if result { start <= end }

  (from, to) = ranges.last() else return start == end
  from == start and from <= to and are_the_rest(ranges[..ranges.size - 1], to, end)
}

// A building is written as its difference from the one before, in both identifier and place.
// Walking from house to house keeps one small, and going by identifier keeps the other small, so
// this returns whichever order looks cheaper.
pub fn in_writing_order(take sites: List<Site>) -> List<Site> {
  claim is_permutation(result, sites)

  sites.sort_by(site => site.id)
  walk = walked(sites)
  if estimated_bits(sites) < estimated_bits(walk) { sites } else { walk }
}

// Starts at the first site, and always goes on to the nearest one that's left.
fn walked(take sites: List<Site>) -> List<Site> {
  claim is_permutation(result, sites)

  for next in 1..sites.size {
    here = sites[next - 1].center
    var nearest = next, least = Int.max_value()
    for i in next..sites.size {
      distance = rough_distance(here, sites[i].center)
      if distance < least { (nearest, least) = (i, distance) }
    }

    sites.swap(next, nearest)
  }

  sites
}

// This is about twice the true distance, in any direction.
inline fn rough_distance(a: Point, b: Point) -> Int {
  (x, y) = ((Int(a.x) - b.x).abs(), (Int(a.y) - b.y).abs())
  x + y + max(x, y)
}

fn estimated_bits(sites: [Site]) -> Int {
  var bits = 0
  for i in 1..sites.size {
    (a, b) = (sites[i - 1], sites[i])

    // A long move costs bits along both axes, and tends to lose the street's angle and shapes too.
    bits += (max(a.id, b.id) - min(a.id, b.id)).bit_width()
      + 3 * rough_distance(a.center, b.center).bit_width()
  }

  bits
}
