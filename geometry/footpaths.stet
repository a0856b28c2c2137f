// Finds whether a building covers any footpath, other than by its own doors.

part proofs/footpaths

import ./box_tree { BoxTree, z_order }
import ./building { is_tidied, Building }
import ./doors { tidying_keeps_a_door, Approach, has_door_at, is_door_of }
import ./exact {
  Fraction, Position, along, are_within, come_within, encloses, has_same_ground, is_near, is_on,
  position_of, reaches_ring, wall_of,
}
import ./footprint { Footprint, covers_line, stands_on, start_decides }
import ./plane { Bounds, Distance, Point, Segment }
import ./rings { Walls }

// A path is everything within half its width of the line through its points, including its edge.
// An odd width is rounded up. A path of one point is a disk.
pub data Footpath { points: List<Point>, width: Distance = 0 }

// Whether any point of the path, to its full width, is under the roof or on a wall.
pub spec fn covers_path(building: Building, path: Footpath) -> Bool {
  any i in 0..line_count(path) {
    covers_line(building, line_of(path, i), (path.width + 1) / 2)
  }
}

// Whether a changed building covers any point of the path that isn't by one of its own doors.
pub spec fn blocks_path(
  changed: Building,
  drawn: Building,
  path: Footpath,
  tolerance: Int,
) -> Bool {
  opaque
  any spot: Position {
    is_on_path(spot, path)
      and stands_on(changed, spot)
      and not is_by_a_door(spot, drawn, path, tolerance)
  }
}

// Only a path's first or last point can be a door.
spec fn is_by_a_door(spot: Position, drawn: Building, path: Footpath, tolerance: Int) -> Bool {
  path.points.size > 0 and [path.points[0], path.points[path.points.size - 1]].any(end => {
    is_door_of(drawn, end, (path.width + 1) / 2, tolerance)
      and are_within(spot, position_of(end), tolerance + path.width)
  })
}

// Whether any point of any path, to its full width, is inside the ring or on it.
pub spec fn has_path_in(ring: [Point], paths: [Footpath]) -> Bool {
  opaque
  any path in paths {
    any spot: Position {
      is_on_path(spot, path) and (is_on(ring, spot) or encloses(ring, spot))
    }
  }
}

spec fn is_on_path(spot: Position, path: Footpath) -> Bool {
  any i in 0..line_count(path) { is_near(spot, line_of(path, i), (path.width + 1) / 2) }
}

spec fn line_count(path: Footpath) -> Int {
  if path.points.size == 1 { 1 } else { path.points.size - 1 }
}

spec fn line_of(path: Footpath, i: Int) -> Segment {
  require 0 <= i < line_count(path)

  Segment { from: path.points[i], to: path.points[min(i + 1, path.points.size - 1)] }
}

// One straight part of a path. `ends` has the first and last points of the whole path.
type Stretch { line: Segment, width: Distance, half_width: Distance, ends: [Point; 2] }

// The box around a long, slanting stretch covers far more than the path does. So stretches are cut
// into pieces, which are only used to look them up. `stretch` is a position in the list of those.
data Piece { stretch: Size, bounds: Bounds }

pub type Footpaths {
  pub readonly paths: ProofOnly<List<Footpath>>,
  stretches: List<Stretch>,
  pieces: List<Piece>,
  tree: BoxTree,
}
  claim are_stretches_of(@stretches, @paths) and are_pieces_of(@pieces, @stretches)
  claim @tree.count == @pieces.size
  claim every i, piece in @pieces { @tree.box_around(i).surrounds(piece.bounds) }

// It makes at most one cut for each building that's to be looked up, so the cuts cost no more than
// those do, whatever the map's unit is.
pub fn Footpaths.new(paths: [Footpath], building_count: Size = 1) -> Footpaths {
  claim result.paths == paths

  var stretches = List<Stretch>()
  for done, path in paths {
    invariant are_stretches_of(stretches, paths[..done])

    add_stretches(edit stretches, path)
  }

  longest = stretches.sum(stretch => stretch.length()) / max(building_count, 1) + 1
  var pieces = List<Piece>()
  for index, stretch in stretches {
    invariant are_pieces_of(pieces, stretches[..index])

    add_pieces(edit pieces, stretch, index, stretch.length() / longest + 1)
  }

  pieces.sort_by_int(piece => z_order(piece.bounds.center()))
  tree = BoxTree.new(pieces.size, i => pieces[i].bounds)
  Footpaths { paths: proof_only(paths), stretches, pieces, tree }
}

// This is along whichever axis it goes further.
fn Stretch.length(self) -> Size { @line.bounds().longer_side() }

fn add_pieces(edit pieces: List<Piece>, stretch: Stretch, index: Size, count: Size) {
  proved require count > 0

  claim (old pieces).is_prefix_of(pieces)
  claim every piece in pieces[old pieces.size..] { piece.stretch == index }
  claim is_found_by(pieces, stretch, index) by {
    pieces_cover_it(pieces, old pieces.size, stretch, index, count)
  }

  for k in 0..count {
    pieces.push(Piece { stretch: index, bounds: stretch.piece_bounds(k, count) })
  }
}

// The box has one unit more on each side, since the piece's ends are rounded.
fn Stretch.piece_bounds(self, k: Size, count: Size) -> Bounds {
  require k < count

  Bounds.between(@cut_at(k, count), @cut_at(k + 1, count)).grown(1).grown(@half_width)
}

fn Stretch.cut_at(self, k: Size, count: Size) -> Point {
  require k <= count, count > 0

  Point {
    x: between(@line.from.x, @line.to.x, k, count),
    y: between(@line.from.y, @line.to.y, k, count),
  }
}

fn between(from: i32, to: i32, k: Size, count: Size) -> i32 {
  require k <= count, count > 0

  claim result * count <= from * (count - k) + to * k < (result + 1) * count

  i32((i128(from) * (count - k) + i128(to) * k).floor_div(count))
}

fn add_stretches(edit stretches: List<Stretch>, path: Footpath) {
  claim adds_path(old stretches, stretches, path)

  half_width = path.width.ceil_div(2)
  spec before = stretches
  for i, to in path.points {
    invariant stretches.size == before.size + if path.points.size > 1 { max(i - 1, 0) } else { i }

    if i == 0 and path.points.size > 1 { continue }
    line = Segment { from: path.points[max(i - 1, 0)], to }
    ends = [path.points[0], path.points[path.points.size - 1]]
    stretches.push(Stretch { line, width: path.width, half_width, ends })
  }
}

pub fn Footpaths.reach_into(self, ring: [Point]) -> Bool {
  claim result == has_path_in(ring, @paths)

  roofed = Building { id: 0, outline: ring }
  proof roof_covers_what_is_inside(roofed, @paths)
  @are_covered_by(roofed)
}

// Whether any point of any path is under the building's roof or on one of its walls.
pub fn Footpaths.are_covered_by(self, building: Building) -> Bool {
  claim result == any path in @paths { covers_path(building, path) }

  not @covered_by(Footprint(building)).is_empty()
}

// Whether a changed building covers any ground of a path, other than by a door of the drawn one.
// False is always right. Beside a door, true may mean that it only comes very close to doing so.
pub fn Footpaths.are_blocked_by(
  self,
  changed: Building,
  drawn: Building,
  tolerance: Distance,
) -> Bool {
  claim result or every path in @paths { not blocks_path(changed, drawn, path, tolerance) }
  claim if result {
    any path in @paths { covers_path(changed, path) }
  }

  ground = Footprint(changed)
  covered = @covered_by(ground)
  proof open_stretches_are_enough(@stretches, @paths, changed, drawn, tolerance)
  if covered.is_empty() { return false }
  drawn_ground = Footprint(drawn)
  covered.any(stretch => not stretch.stays_open(ground, drawn_ground, tolerance))
}

// The same for one wall of a changed building, so that a proposal can tell which wall to move.
pub fn Footpaths.are_blocked_by_wall(
  self,
  wall: Segment,
  drawn: Building,
  tolerance: Distance,
) -> Bool {
  // A ring that runs along the wall and back encloses nothing, so its ground is just the wall.
  // Judging it as a building lets the wall off by the same doors as the whole building will be.
  @are_blocked_by(Building { id: drawn.id, outline: [wall.from, wall.to] }, drawn, tolerance)
}

fn Stretch.stays_open(self, changed: Footprint, drawn: Footprint, tolerance: Distance) -> Bool {
  claim if result { @is_left_open(changed.building, drawn.building, tolerance) }

  doors = @ends.filter(end => has_door_at(drawn, end, @half_width, tolerance))
  approach = Approach { line: @line, half_width: @half_width, doors, reach: tolerance + @width }
  not doors.is_empty() and approach.stays_open(changed)
}

fn Footpaths.covered_by(self, ground: Footprint) -> List<Stretch> {
  claim every stretch in result {
    @stretches.has(stretch) and stretch.is_covered_by(ground.building)
  }

  claim every stretch in @stretches {
    result.has(stretch) or not stretch.is_covered_by(ground.building)
  }

  area = ground.outer.bounds
  prove every stretch in @stretches {
    stretch.reaches(area) or not stretch.is_covered_by(ground.building)
  } by {
    far_stretch_is_clear(ground.building, ground.outer, stretch)
  }

  // A building can meet many pieces of one stretch in a row, and one test does for them all.
  var covered = List<Stretch>(), next = @tree.next_near(0, area), tested: Size? = none
  while next < @pieces.size {
    invariant next <= @pieces.size and every piece in @pieces[..next] {
      not piece.bounds.meets(area)
        or @stretches[piece.stretch].is_listed_if_covered(covered, ground.building)
    }

    invariant if tested is some(i) {
      i < @stretches.size and @stretches[i].is_listed_if_covered(covered, ground.building)
    }

    piece = @pieces[next]
    if piece.bounds.meets(area) and tested != piece.stretch {
      stretch = @stretches[piece.stretch]
      if ground.covers(stretch.line, stretch.half_width) { covered.push(stretch) }
      tested = piece.stretch
    }

    next = @tree.next_near(next + 1, area)
  }

  covered
}
