// Finds whether a building covers any footpath.

import ./box_tree { BoxTree }
import ./building { Building }
import ./plane { Bounds, Distance, Point, Segment }
import ./rings { Walls, wall }

// A path is everything within half its width of the line through its points, including its edge.
// An odd width is rounded up. A path of one point is a disk.
pub data Footpath { points: List<Point>, width: Distance = 0 }

// One straight piece of a path. `bounds` includes its width.
data Stretch { line: Segment, half_width: Distance, bounds: Bounds }

pub type Footpaths { stretches: List<Stretch>, tree: BoxTree }

pub fn Footpaths.new(paths: [Footpath]) -> Footpaths {
  var stretches = List<Stretch>()
  for path in paths {
    half_width = path.width.ceil_div(2)
    for i, to in path.points {
      if i == 0 and path.points.size > 1 { continue }
      line = Segment { from: path.points[max(i - 1, 0)], to }
      stretches.push(Stretch { line, half_width, bounds: line.bounds().grown(half_width) })
    }
  }

  stretches.sort_by_int(stretch => z_order(stretch.bounds.center()))
  tree = BoxTree.new(stretches.size, i => stretches[i].bounds)
  Footpaths { stretches, tree }
}

// Interleaves the bits of x and y, so that points with close keys tend to be close on the map.
fn z_order(point: Point) -> Int { Int.wrap(spread(point.x) | (spread(point.y) << 1)) }

fn spread(coordinate: i32) -> u64 {
  var bits = u64(u32.wrap(coordinate))
  bits = (bits | (bits <<% 16)) & 0x0000_ffff_0000_ffff
  bits = (bits | (bits <<% 8)) & 0x00ff_00ff_00ff_00ff
  bits = (bits | (bits <<% 4)) & 0x0f0f_0f0f_0f0f_0f0f
  bits = (bits | (bits <<% 2)) & 0x3333_3333_3333_3333
  (bits | (bits <<% 1)) & 0x5555_5555_5555_5555
}

// Whether any point of any path is under the building's roof or on one of its walls.
pub fn Footpaths.are_covered_by(self, building: Building) -> Bool {
  outer = Walls(building.outline)
  @tree.any_near(outer.bounds, i => {
    @stretches[i].bounds.meets(outer.bounds) and covers(building, outer, @stretches[i])
  })
}

// A stretch that reaches no wall is either all under the roof or all in the open.
fn covers(building: Building, outer: Walls, stretch: Stretch) -> Bool {
  if reaches_wall(stretch, building.outline) { return true }
  if outer.locate(stretch.line.from) is :outside { return false }
  building.courtyards.any(yard => reaches_wall(stretch, yard.outline))
    or building.courtyards.all(yard => Walls(yard.outline).locate(stretch.line.from) is :outside)
}

fn reaches_wall(stretch: Stretch, ring: [Point]) -> Bool {
  ring.size.any_below(i => {
    this = wall(ring, i)
    this.bounds().meets(stretch.bounds) and this.passes_within(stretch.half_width, stretch.line)
  })
}
