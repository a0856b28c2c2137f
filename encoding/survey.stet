// Finds each building's neighbors on the whole map, and how they stand as they were drawn.

part proofs/survey

import ../geometry/box_tree { BoxTree, z_order }
import ../geometry/building { Building, is_tidied, tidied }
import ../geometry/plane { Bounds, Distance, Point, Segment }
import ../geometry/rings { wall }
import ../geometry/standing { come_together, standing_of }
import ../geometry/wall_set { WallSet }
import ./pinches { Pinch, find_pinches }
import ./proposing { coarse_step }

// `index` is a position in the caller's list. One that isn't joined is apart, and it's close if
// the two could meet by moving within the tolerance.
pub data Neighbor { index: Size, is_joined: Bool, is_close: Bool }

// Whatever the building comes back as, it's within `room`.
pub type Plot {
  pub readonly tidy: Building,
  pub readonly walls: WallSet,
  pub readonly room: Bounds,
}
  claim @walls.walls == walls_of(@tidy) and is_building_in(@walls.walls, @room)

fn Plot.new(drawn: Building, tolerance: Distance) -> Plot {
  claim result.tidy == tidied(drawn) and is_tidied(drawn, result.tidy)

  tidy = tidied(drawn)
  walls = WallSet.of(tidy)
  Plot { tidy, room: walls.bounds.grown(tolerance), walls }
}

// Two buildings aren't neighbors if they overlap, or if no change could affect how they stand.
pub type Survey {
  pub readonly seam: Distance,
  pub readonly tolerance: Distance,

  // Whether it matters just where the corners of joined houses go. With a seam that's wider than
  // the tolerance, they needn't meet at any one place, and no grid line is needed to part two
  // corners.
  pub readonly corners_matter: Bool,
  pub readonly plots: List<Plot>,
  pub readonly neighbors: List<List<Neighbor>>,

  // The outlines of the courtyards that have another building in them, or within the seam of them.
  // One that's outside their own building doesn't count.
  pub readonly occupied: Set<List<Point>>,
  pub readonly pinches: Map<Size, List<Pinch>>,

  // The outer walls of each building that has courtyards.
  outers: Map<Size, Outer>,
}
  claim are_rightly_listed(@neighbors, @plots, @seam)
  claim are_all_listed(@neighbors, @plots, @seam)

// The buildings have to have no flaws.
pub fn Survey.new(buildings: [Building], seam: Distance, tolerance: Distance) -> Survey {
  claim result.seam == seam and result.tolerance == tolerance
  claim result.plots.size == buildings.size and every i, plot in result.plots {
    plot.tidy == tidied(buildings[i]) and is_tidied(buildings[i], plot.tidy)
  }

  plots = buildings.map(drawn => Plot(drawn, tolerance))
  finder = Finder(plots)
  links = find_links(plots, finder, seam, tolerance)
  neighbors = from_each_end(links, plots.size)
  proof links_make_neighbors(links, neighbors, finder.entries, plots, seam)
  outers = outer_walls(plots)
  occupied = find_occupied(plots, outers, finder, seam)
  corners_matter = seam <= tolerance
  pinches = if corners_matter { find_pinches(plots, neighbors, seam, tolerance) } else { Map() }
  Survey { seam, tolerance, corners_matter, plots, neighbors, occupied, pinches, outers }
}

pub fn Survey.is_crowded(self, index: Size) -> Bool { @neighbors[index].any(it => it.is_close) }

// Whether the seam is at least half a cell of the coarse grid, which is as far as rounding moves a
// wall. Walls can then meet without sharing a grid line or a corner.
pub fn Survey.seam_absorbs_rounding(self) -> Bool { 2 * @seam >= coarse_step(@tolerance) }

// Returns the drawn walls of one building that another may have to follow. One that's outside it
// would only be misled by a light well behind the party wall.
pub fn Survey.walls_facing(self, index: Size, other: Size) -> read WallSet {
  room = @plots[index].room.grown(@seam)
  theirs = @plots[other].walls.bounds
  if @outers.get(index) is some(outer) and not (room.has(theirs.low) and room.has(theirs.high)) {
    return outer.walls
  }

  @plots[index].walls
}

// Whether it's joined to at most two buildings, and those aren't joined to each other.
pub fn Survey.is_in_a_single_row(self, index: Size) -> Bool {
  ours = @neighbors[index]
  ours.count(it => it.is_joined) <= 2 and not ours.any(first => {
    first.is_joined and @neighbors[first.index].any(second => {
      second.is_joined and ours.any(it => it.is_joined and it.index == second.index)
    })
  })
}

data Entry { index: Size, room: Bounds }

// Looks plots up by where they are.
type Finder { entries: List<Entry>, tree: BoxTree }
  claim @tree.count == @entries.size
  claim every i, entry in @entries { @tree.box_around(i).surrounds(entry.room) }

fn Finder.new(plots: [Plot]) -> Finder {
  claim are_entries_of(result.entries, plots)

  var entries = List.filled_by(plots.size, index => Entry { index, room: plots[index].room })
  entries.sort_by_int(entry => z_order(entry.room.center()))
  tree = BoxTree.new(entries.size, i => entries[i].room)
  Finder { entries, tree }
}

// The second building is a neighbor of the first.
data Link { first: Size, second: Neighbor }

// Each two are linked once, from the one whose entry is earlier.
fn find_links(plots: [Plot], finder: Finder, seam: Distance, tolerance: Distance) -> List<Link> {
  proved require are_entries_of(finder.entries, plots)

  claim every link in result { is_right(link, plots, seam) }
  claim are_linked(result, finder.entries, finder.entries.size, plots, seam)

  var links = List<Link>()
  for done in 0..finder.entries.size { add_links(edit links, done, plots, finder, seam, tolerance) }

  links
}

fn add_links(
  edit links: List<Link>,
  entry: Size,
  plots: [Plot],
  finder: Finder,
  seam: Distance,
  tolerance: Distance,
) {
  proved require entry < finder.entries.size and are_entries_of(finder.entries, plots)

  claim every link in old links { links.has(link) }
  claim every link in links { (old links).has(link) or is_right(link, plots, seam) }
  claim every later in entry + 1..finder.entries.size {
    is_linked(links, finder.entries[entry].index, finder.entries[later].index, plots, seam)
  }

  ours = finder.entries[entry]
  area = ours.room.grown(seam)
  prove every i, theirs in finder.entries {
    finder.tree.box_around(i).meets(area) or are_settled(ours.room, theirs.room, seam)
  } by {
    settling_is_mutual(ours.room, theirs.room, seam)
  }

  var next = finder.tree.next_near(entry + 1, area)
  while next < finder.entries.size {
    theirs = finder.entries[next]
    if not is_settled(ours.room, theirs.room, seam)
        and neighbor_of(ours.index, theirs.index, plots, seam, tolerance) is some(second) {
      links.push(Link { first: ours.index, second })
    }

    next = finder.tree.next_near(next + 1, area)
  }
}

// Returns none if the two overlap.
fn neighbor_of(
  first: Size,
  index: Size,
  plots: [Plot],
  seam: Distance,
  tolerance: Distance,
) -> Neighbor? {
  claim if result is some(second) {
    second.index == index and is_right(Link { first, second }, plots, seam)
  } else {
    overlap(plots[first].walls.walls, plots[index].walls.walls, seam)
  }

  (a, b) = (plots[first].walls, plots[index].walls)
  standing = standing_of(a, b, seam)
  if standing is :overlapping { return none }
  is_joined = standing is :joined
  Neighbor { index, is_joined, is_close: is_joined or come_together(a, b, seam + 2 * tolerance) }
}

fn Link.reversed(self) -> Link {
  Link { first: @second.index, second: Neighbor { ..@second, index: @first } }
}

fn from_each_end(links: [Link], count: Size) -> List<List<Neighbor>> {
  claim result.size == count and holds_just(result, links)

  var neighbors = List.filled(count, List<Neighbor>())
  for done, link in links {
    invariant neighbors.size == count and holds_just(neighbors, links[..done])

    neighbors[link.first].push(link.second)
    neighbors[link.second.index].push(link.reversed().second)
  }

  neighbors
}

// Whether any two buildings in these boxes are apart, or else all of their walls are party wall.
fn is_settled(a: Bounds, b: Bounds, seam: Distance) -> Bool {
  claim result == are_settled(a, b, seam)

  gap_x = max(max(Int(a.low.x) - b.high.x, Int(b.low.x) - a.high.x), 0)
  gap_y = max(max(Int(a.low.y) - b.high.y, Int(b.low.y) - a.high.y), 0)
  both = a.union(b)
  i128(gap_x) * gap_x + i128(gap_y) * gap_y > seam * seam or both.low.is_within(seam, both.high)
}

type Outer { walls: WallSet }
  claim are_closed(@walls.walls)

fn outer_walls(plots: [Plot]) -> Map<Size, Outer> {
  var outers = Map<Size, Outer>()
  for index, plot in plots {
    if plot.tidy.courtyards.is_empty() { continue }
    outers[index] = Outer {
      walls: WallSet.of(Building { id: plot.tidy.id, outline: plot.tidy.outline }),
    }
  }

  outers
}

fn find_occupied(
  plots: [Plot],
  outers: Map<Size, Outer>,
  finder: Finder,
  seam: Distance,
) -> Set<List<Point>> {
  var occupied = Set<List<Point>>()
  for index, plot in plots {
    outer = outers.get(index)?.walls else continue

    // One large building can be near thousands of the courtyards, so each is only judged once.
    var are_outside = Map<Size, Bool>()
    for yard in plot.tidy.courtyards {
      ground = WallSet(List.filled_by(yard.outline.size, i => wall(yard.outline, i)))
      area = ground.bounds.grown(seam)
      is_occupied = finder.tree.any_near(area, i => {
        other = finder.entries[i].index
        other != index
          and plots[other].walls.any_in(area, this => ground.cover(seam, this))
          and not are_outside.get_or_insert_by(other, () => is_outside(plots[other], outer, seam))
      })

      if is_occupied { occupied.add(yard.outline) }
    }
  }

  occupied
}

// Whether a building is outside another's outer walls, or no further into them than the seam.
fn is_outside(plot: Plot, outer: WallSet, seam: Distance) -> Bool {
  proved require are_closed(outer.walls)

  corners = plot.tidy.outline

  // With a wide seam, a kiosk can stand wholly inside and still be within the seam of those walls.
  stands_inside = outer.enclose(plot.walls.bounds.center())
    and corners.all(it => outer.cover(seam, Segment.at(it)))

  // `standing_of` may overlook a corner that's just beyond the seam.
  not stands_inside
    and not corners.any(it => outer.enclose(it) and not outer.reach(seam, it))
    and standing_of(plot.walls, outer, seam) is not :overlapping
}
