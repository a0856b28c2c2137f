// Finds whether a building covers any footpath.

part proofs/footpaths

import ./box_tree { BoxTree }
import ./building { Building }
import ./exact {
  Fraction, Position, along, are_within, come_within, encloses, is_near, is_on, position_of,
  reaches_ring, wall_of,
}
import ./plane { Bounds, Distance, Point, Segment }
import ./rings { Walls, wall }

// A path is everything within half its width of the line through its points, including its edge.
// An odd width is rounded up. A path of one point is a disk.
pub data Footpath { points: List<Point>, width: Distance = 0 }

// Whether any point of the path, to its full width, is under the roof or on a wall.
pub spec fn covers_path(building: Building, path: Footpath) -> Bool {
  any i in 0..line_count(path) {
    covers_line(building, line_of(path, i), (path.width + 1) / 2)
  }
}

spec fn line_count(path: Footpath) -> Int {
  if path.points.size == 1 { 1 } else { path.points.size - 1 }
}

spec fn line_of(path: Footpath, i: Int) -> Segment {
  require 0 <= i < line_count(path)

  Segment { from: path.points[i], to: path.points[min(i + 1, path.points.size - 1)] }
}

spec fn covers_line(building: Building, line: Segment, half_width: Int) -> Bool {
  opaque
  any spot: Position {
    is_near(spot, line, half_width) and stands_on(building, spot)
  }
}

spec fn stands_on(building: Building, spot: Position) -> Bool {
  is_on_yard_wall = building.courtyards.any(yard => is_on(yard.outline, spot))
  is_in_yard = building.courtyards.any(yard => encloses(yard.outline, spot))
  is_on(building.outline, spot)
    or (encloses(building.outline, spot) and (is_on_yard_wall or not is_in_yard))
}

// One straight piece of a path. `bounds` includes its width.
type Stretch { line: Segment, half_width: Distance, bounds: Bounds }
  claim @bounds == @line.bounds().grown(@half_width)

pub type Footpaths {
  pub readonly paths: ProofOnly<List<Footpath>>,
  stretches: List<Stretch>,
  tree: BoxTree,
}
  claim are_stretches_of(@stretches, @paths) and @tree.count == @stretches.size
  claim every i, stretch in @stretches { @tree.box_around(i).surrounds(stretch.bounds) }

pub fn Footpaths.new(paths: [Footpath]) -> Footpaths {
  claim result.paths == paths

  var stretches = List<Stretch>()
  for done, path in paths {
    invariant are_stretches_of(stretches, paths[..done])

    add_stretches(edit stretches, path)
  }

  stretches.sort_by_int(stretch => z_order(stretch.bounds.center()))
  tree = BoxTree.new(stretches.size, i => stretches[i].bounds)
  Footpaths { paths: proof_only(paths), stretches, tree }
}

fn add_stretches(edit stretches: List<Stretch>, path: Footpath) {
  claim adds_path(old stretches, stretches, path)

  half_width = path.width.ceil_div(2)
  spec before = stretches
  for i, to in path.points {
    invariant stretches.size == before.size + if path.points.size > 1 { max(i - 1, 0) } else { i }

    if i == 0 and path.points.size > 1 { continue }
    line = Segment { from: path.points[max(i - 1, 0)], to }
    stretches.push(Stretch { line, half_width, bounds: line.bounds().grown(half_width) })
  }
}

// Interleaves the bits of x and y, so that points with close keys tend to be close on the map.
fn z_order(point: Point) -> Int { Int.wrap(spread(point.x) | (spread(point.y) << 1)) }

fn spread(coordinate: i32) -> u64 {
  var bits = u64(u32.wrap(coordinate))
  bits = (bits | (bits <<% 16)) & 0x0000_ffff_0000_ffff
  bits = (bits | (bits <<% 8)) & 0x00ff_00ff_00ff_00ff
  bits = (bits | (bits <<% 4)) & 0x0f0f_0f0f_0f0f_0f0f
  bits = (bits | (bits <<% 2)) & 0x3333_3333_3333_3333
  (bits | (bits <<% 1)) & 0x5555_5555_5555_5555
}

// Whether any point of any path is under the building's roof or on one of its walls.
pub fn Footpaths.are_covered_by(self, building: Building) -> Bool {
  claim result == any path in @paths { covers_path(building, path) }

  outer = Walls(building.outline)
  prove every stretch in @stretches {
    stretch.bounds.meets(outer.bounds) or not stretch.is_covered_by(building)
  } by {
    far_stretch_is_clear(building, outer, stretch)
  }

  var next = @tree.next_near(0, outer.bounds)
  while next < @stretches.size {
    invariant next <= @stretches.size
      and every i in 0..next { not @stretches[i].is_covered_by(building) }

    stretch = @stretches[next]
    if stretch.bounds.meets(outer.bounds) and covers(building, outer, stretch) { return true }
    next = @tree.next_near(next + 1, outer.bounds)
  }

  false
}

// A stretch that reaches no wall is either all under the roof or all in the open.
fn covers(building: Building, outer: Walls, stretch: Stretch) -> Bool {
  proved require outer.ring == building.outline

  claim result == stretch.is_covered_by(building)

  proof start_decides(building, stretch.line, stretch.half_width)
  if reaches_wall(stretch, building.outline) { return true }
  if outer.locate(stretch.line.from) is :outside { return false }
  for i, yard in building.courtyards {
    invariant every k in 0..i {
      not reaches_ring(stretch.line, building.courtyards[k].outline, stretch.half_width)
    }

    if reaches_wall(stretch, yard.outline) { return true }
  }

  for i, yard in building.courtyards {
    invariant every k in 0..i {
      not encloses(building.courtyards[k].outline, position_of(stretch.line.from))
    }

    if Walls(yard.outline).locate(stretch.line.from) is not :outside { return false }
  }

  true
}

fn reaches_wall(stretch: Stretch, ring: [Point]) -> Bool {
  claim result == reaches_ring(stretch.line, ring, stretch.half_width)

  for i in 0..ring.size {
    this = wall(ring, i)
    proof far_wall_is_clear(this, stretch)
    if this.bounds().meets(stretch.bounds)
        and this.passes_within(stretch.half_width, stretch.line) {
      return true
    }
  }

  false
}
