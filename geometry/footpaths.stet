// Finds whether a building covers any footpath.

part proofs/footpaths

import ./box_tree { BoxTree, z_order }
import ./building { Building }
import ./exact {
  Fraction, Position, along, are_within, come_within, encloses, has_same_ground, is_near, is_on,
  position_of, reaches_ring, wall_of,
}
import ./footprint { Footprint, covers_line, stands_on, start_decides }
import ./plane { Bounds, Distance, Point, Segment }
import ./rings { Walls }

// A path is everything within half its width of the line through its points, including its edge.
// An odd width is rounded up. A path of one point is a disk.
pub data Footpath { points: List<Point>, width: Distance = 0 }

// Whether any point of the path, to its full width, is under the roof or on a wall.
pub spec fn covers_path(building: Building, path: Footpath) -> Bool {
  any i in 0..line_count(path) {
    covers_line(building, line_of(path, i), (path.width + 1) / 2)
  }
}

// Whether any point of any path, to its full width, is inside the ring or on it.
pub spec fn has_path_in(ring: [Point], paths: [Footpath]) -> Bool {
  opaque
  any path in paths {
    any spot: Position {
      is_on_path(spot, path) and (is_on(ring, spot) or encloses(ring, spot))
    }
  }
}

spec fn is_on_path(spot: Position, path: Footpath) -> Bool {
  any i in 0..line_count(path) { is_near(spot, line_of(path, i), (path.width + 1) / 2) }
}

spec fn line_count(path: Footpath) -> Int {
  if path.points.size == 1 { 1 } else { path.points.size - 1 }
}

spec fn line_of(path: Footpath, i: Int) -> Segment {
  require 0 <= i < line_count(path)

  Segment { from: path.points[i], to: path.points[min(i + 1, path.points.size - 1)] }
}

// One straight part of a path.
type Stretch { line: Segment, half_width: Distance }

// The box around a long, slanting stretch covers far more than the path does. So stretches are cut
// into pieces, which are only used to look them up. `stretch` is a position in the list of those.
data Piece { stretch: Size, bounds: Bounds }

pub type Footpaths {
  pub readonly paths: ProofOnly<List<Footpath>>,
  stretches: List<Stretch>,
  pieces: List<Piece>,
  tree: BoxTree,
}
  claim are_stretches_of(@stretches, @paths) and are_pieces_of(@pieces, @stretches)
  claim @tree.count == @pieces.size
  claim every i, piece in @pieces { @tree.box_around(i).surrounds(piece.bounds) }

// It makes at most one cut for each building that's to be looked up, so the cuts cost no more than
// those do, whatever the map's unit is.
pub fn Footpaths.new(paths: [Footpath], building_count: Size = 1) -> Footpaths {
  claim result.paths == paths

  var stretches = List<Stretch>()
  for done, path in paths {
    invariant are_stretches_of(stretches, paths[..done])

    add_stretches(edit stretches, path)
  }

  longest = stretches.sum(stretch => stretch.length()) / max(building_count, 1) + 1
  var pieces = List<Piece>()
  for index, stretch in stretches {
    invariant are_pieces_of(pieces, stretches[..index])

    add_pieces(edit pieces, stretch, index, stretch.length() / longest + 1)
  }

  pieces.sort_by_int(piece => z_order(piece.bounds.center()))
  tree = BoxTree.new(pieces.size, i => pieces[i].bounds)
  Footpaths { paths: proof_only(paths), stretches, pieces, tree }
}

// This is along whichever axis it goes further.
fn Stretch.length(self) -> Size {
  max((Int(@line.to.x) - @line.from.x).abs(), (Int(@line.to.y) - @line.from.y).abs())
}

fn add_pieces(edit pieces: List<Piece>, stretch: Stretch, index: Size, count: Size) {
  proved require count > 0

  claim (old pieces).is_prefix_of(pieces)
  claim every piece in pieces[old pieces.size..] { piece.stretch == index }
  claim is_found_by(pieces, stretch, index) by {
    pieces_cover_it(pieces, old pieces.size, stretch, index, count)
  }

  for k in 0..count {
    pieces.push(Piece { stretch: index, bounds: stretch.piece_bounds(k, count) })
  }
}

// The box has one unit more on each side, since the piece's ends are rounded.
fn Stretch.piece_bounds(self, k: Size, count: Size) -> Bounds {
  require k < count

  Bounds.between(@cut_at(k, count), @cut_at(k + 1, count)).grown(1).grown(@half_width)
}

fn Stretch.cut_at(self, k: Size, count: Size) -> Point {
  require k <= count, count > 0

  Point {
    x: between(@line.from.x, @line.to.x, k, count),
    y: between(@line.from.y, @line.to.y, k, count),
  }
}

fn between(from: i32, to: i32, k: Size, count: Size) -> i32 {
  require k <= count, count > 0

  claim result * count <= from * (count - k) + to * k < (result + 1) * count

  i32((i128(from) * (count - k) + i128(to) * k).floor_div(count))
}

fn add_stretches(edit stretches: List<Stretch>, path: Footpath) {
  claim adds_path(old stretches, stretches, path)

  half_width = path.width.ceil_div(2)
  spec before = stretches
  for i, to in path.points {
    invariant stretches.size == before.size + if path.points.size > 1 { max(i - 1, 0) } else { i }

    if i == 0 and path.points.size > 1 { continue }
    line = Segment { from: path.points[max(i - 1, 0)], to }
    stretches.push(Stretch { line, half_width })
  }
}

pub fn Footpaths.reach_into(self, ring: [Point]) -> Bool {
  claim result == has_path_in(ring, @paths)

  roofed = Building { id: 0, outline: ring }
  proof roof_covers_what_is_inside(roofed, @paths)
  @are_covered_by(roofed)
}

// Whether any point of any path is under the building's roof or on one of its walls.
pub fn Footpaths.are_covered_by(self, building: Building) -> Bool {
  claim result == any path in @paths { covers_path(building, path) }

  ground = Footprint(building)
  outer = ground.outer
  prove every stretch in @stretches {
    stretch.reaches(outer.bounds) or not stretch.is_covered_by(building)
  } by {
    far_stretch_is_clear(building, outer, stretch)
  }

  // A building can meet many pieces of one stretch in a row, and one test does for them all.
  var next = @tree.next_near(0, outer.bounds), cleared: Size? = none
  while next < @pieces.size {
    invariant next <= @pieces.size and every piece in @pieces[..next] {
      not piece.bounds.meets(outer.bounds) or not @stretches[piece.stretch].is_covered_by(building)
    }

    invariant if cleared is some(i) {
      i < @stretches.size and not @stretches[i].is_covered_by(building)
    }

    piece = @pieces[next]
    if piece.bounds.meets(outer.bounds) and cleared != piece.stretch {
      stretch = @stretches[piece.stretch]
      if ground.covers(stretch.line, stretch.half_width) { return true }
      cleared = piece.stretch
    }

    next = @tree.next_near(next + 1, outer.bounds)
  }

  false
}
