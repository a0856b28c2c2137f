// Finds each building's neighbors on the whole map, and how they stand as they were drawn.

import ../geometry/box_tree { BoxTree, z_order }
import ../geometry/building { Building, tidied }
import ../geometry/plane { Bounds, Distance, Point }
import ../geometry/rings { wall }
import ../geometry/standing { come_together, standing_of }
import ../geometry/wall_set { WallSet }

// `index` is a position in the caller's list. One that isn't joined is apart, and it's close if
// the two could meet by moving within the tolerance.
pub data Neighbor { index: Size, is_joined: Bool, is_close: Bool }

// Whatever the building comes back as, it's within `room`.
pub data Plot { tidy: Building, walls: WallSet, room: Bounds }

// Two buildings aren't neighbors if they overlap, or if no change could affect how they stand.
pub type Survey {
  pub readonly seam: Distance,
  pub readonly tolerance: Distance,
  pub readonly plots: List<Plot>,
  pub readonly neighbors: List<List<Neighbor>>,

  // The outlines of the courtyards that have another building in them, or within the seam of them.
  pub readonly occupied: Set<List<Point>>,
}

// The buildings have to have no flaws.
pub fn Survey.new(buildings: [Building], seam: Distance, tolerance: Distance) -> Survey {
  plots = buildings.map(drawn => {
    tidy = tidied(drawn)
    walls = WallSet.of(tidy)
    Plot { tidy, room: walls.bounds.grown(tolerance), walls }
  })

  finder = Finder(plots)
  neighbors = find_neighbors(plots, finder, seam, tolerance)
  occupied = find_occupied(plots, finder, seam)
  Survey { seam, tolerance, plots, neighbors, occupied }
}

pub fn Survey.is_crowded(self, index: Size) -> Bool { @neighbors[index].any(it => it.is_close) }

data Entry { index: Size, room: Bounds }

// Looks plots up by where they are.
type Finder { entries: List<Entry>, tree: BoxTree }

fn Finder.new(plots: [Plot]) -> Finder {
  var entries = List.filled_by(plots.size, index => Entry { index, room: plots[index].room })
  entries.sort_by_int(entry => z_order(entry.room.center()))
  tree = BoxTree.new(entries.size, i => entries[i].room)
  Finder { entries, tree }
}

fn find_neighbors(
  plots: [Plot],
  finder: Finder,
  seam: Distance,
  tolerance: Distance,
) -> List<List<Neighbor>> {
  var neighbors = List.filled(plots.size, List<Neighbor>())
  for done, ours in finder.entries {
    area = ours.room.grown(seam)
    var next = finder.tree.next_near(done + 1, area)
    while next < finder.entries.size {
      theirs = finder.entries[next]
      next = finder.tree.next_near(next + 1, area)
      if is_settled(ours.room, theirs.room, seam) { continue }

      (a, b) = (plots[ours.index].walls, plots[theirs.index].walls)
      standing = standing_of(a, b, seam)
      if standing is :overlapping { continue }
      is_joined = standing is :joined
      is_close = is_joined or come_together(a, b, seam + 2 * tolerance)
      neighbors[ours.index].push(Neighbor { index: theirs.index, is_joined, is_close })
      neighbors[theirs.index].push(Neighbor { index: ours.index, is_joined, is_close })
    }
  }

  neighbors
}

// Whether any two buildings in these boxes are apart, or else all of their walls are party wall.
fn is_settled(a: Bounds, b: Bounds, seam: Distance) -> Bool {
  gap_x = max(max(Int(a.low.x) - b.high.x, Int(b.low.x) - a.high.x), 0)
  gap_y = max(max(Int(a.low.y) - b.high.y, Int(b.low.y) - a.high.y), 0)
  both = a.union(b)
  i128(gap_x) * gap_x + i128(gap_y) * gap_y > seam * seam or both.low.is_within(seam, both.high)
}

fn find_occupied(plots: [Plot], finder: Finder, seam: Distance) -> Set<List<Point>> {
  var occupied = Set<List<Point>>()
  for index, plot in plots {
    for yard in plot.tidy.courtyards {
      ground = WallSet(List.filled_by(yard.outline.size, i => wall(yard.outline, i)))
      area = ground.bounds.grown(seam)
      is_occupied = finder.tree.any_near(area, i => {
        other = finder.entries[i].index
        other != index and plots[other].walls.any_in(area, this => ground.cover(seam, this))
      })

      if is_occupied { occupied.add(yard.outline) }
    }
  }

  occupied
}
