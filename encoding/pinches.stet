// Finds where two houses nearly meet at their corners, along the wall of a third. That happens
// behind rows whose party walls don't quite line up, and a grid could round the two corners
// together.

import ../geometry/plane { Distance, Point, Segment, dot }
import ../geometry/wall_set { WallSet }
import ./survey { Neighbor, Plot }

// `ours` is a corner of the house whose middle is `center`, and `theirs` is one of a house that's
// apart from it.
pub data Pinch { ours: Point, theirs: Point, center: Point }

// Only a building that has some is listed.
pub fn find_pinches(
  plots: [Plot],
  neighbors: [List<Neighbor>],
  seam: Distance,
  tolerance: Distance,
) -> Map<Size, List<Pinch>> {
  var pinches = Map<Size, List<Pinch>>()
  reach = seam + 2 * tolerance
  for index, plot in plots {
    for other in neighbors[index] {
      if other.is_joined or not other.is_close { continue }
      gap = nearest_corners(plot.walls, plots[other.index].walls, reach) else continue
      has_third = neighbors[index].any(third => {
        third.is_joined
          and [gap.from, gap.to].all(corner => { plots[third.index].walls.reach(seam, corner) })
      })

      if not has_third { continue }
      pinch = Pinch { ours: gap.from, theirs: gap.to, center: plot.walls.bounds.center() }
      pinches.get_or_insert(index, []).push(pinch)
    }
  }

  pinches
}

// Returns the shortest line from a corner of `a` to one of `b`, if any is within reach.
fn nearest_corners(a: WallSet, b: WallSet, reach: Size) -> Segment? {
  var best: Segment? = none, least = i128(reach) * reach
  for ours in a.corners_in(b.bounds.grown(reach)) {
    for theirs in b.corners_in(Segment.at(ours).bounds().grown(reach)) {
      gap = dot(ours, theirs, theirs)
      if gap <= least { (best, least) = (Segment { from: ours, to: theirs }, gap) }
    }
  }

  best
}
