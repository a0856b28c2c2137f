// A frame is a square grid that's turned to lie along a street. Its axes are called u and v.
//
// Every frame has the map's origin, so houses in the same frame share grid lines, even across
// tiles. Only integers are used to place a cell, so every phone gets the corners that were checked.

import math { pi }
import ../geometry/plane { Point }
import ./numbers { Offset, largest }

// Angles divide a quarter turn into this many parts. Rounding one moves the ends of a wall that's
// 100 m long by at most 8 cm.
pub const angle_count = 512

pub type Angle = Int where 0 <= it < angle_count

// The side of a cell, in the map's unit.
pub type Step = Int where 1 <= it <= 1_000_000

pub data Cell { u: Offset, v: Offset }

const fraction_bits = 40

// A sine or a cosine, in fixed point.
type Ratio = Int where 0 <= it <= 1 << fraction_bits

const sines: [Ratio; angle_count + 1] = make_sines()

fn make_sines() -> [Ratio; angle_count + 1] {
  var ratios: [Ratio; angle_count + 1] = [0; angle_count + 1]
  for angle in 0..=angle_count {
    sine = (pi / 2.0 * F64(angle) / F64(angle_count)).sin()
    ratios[angle] = sine.ldexp(fraction_bits).round().to_int_clamped(0, 1 << fraction_bits)
  }

  ratios
}

// The exact grid is the map's own, so it's never turned.
pub type Grid = coarse | fine | exact

pub type Frame {
  pub readonly grid: Grid,
  pub readonly angle: Angle,
  pub readonly step: Step,
  cos: Ratio,
  sin: Ratio,
}
  claim if @grid is :exact { @step == 1 and @cos == 1 << fraction_bits and @sin == 0 }

pub fn Frame.new(grid: Grid, street: Angle, coarse_step: Step) -> Frame {
  angle = if grid is :exact { 0 } else { street }
  step = match grid {
    :coarse => coarse_step
    :fine => (coarse_step + 3) / 4
    :exact => 1
  }

  Frame { grid, angle, step, cos: sines[angle_count - angle], sin: sines[angle] }
}

// Returns the point that's nearest to a cell, or none if that's off the map.
pub inline fn Frame.to_map(self, u: Int, v: Int) -> Point? {
  (cos, sin) = (@cos * @step, @sin * @step)
  Point {
    x: try i32.of(rounded(i128(u) * cos - i128(v) * sin)),
    y: try i32.of(rounded(i128(u) * sin + i128(v) * cos)),
  }
}

// However a frame is turned, going some cells along u and v moves x and y by at most as many steps.
pub proof fn moves_by_steps(frame: Frame, from: Cell, u: Int, v: Int) {
  require 0 <= u <= 2 * largest, 0 <= v <= 2 * largest

  spec reach = (u + v) * frame.step
  claim if frame.to_map(from.u, from.v) is some(a)
      and frame.to_map(from.u + u, from.v + v) is some(b) {
    -reach <= b.x - a.x <= reach and -reach <= b.y - a.y <= reach
  }

  // Neither a sine nor a cosine is over 1.
  prove 0 <= u * (frame.cos * frame.step) <= u * frame.step * (1 << fraction_bits)
  prove 0 <= u * (frame.sin * frame.step) <= u * frame.step * (1 << fraction_bits)
  prove 0 <= v * (frame.cos * frame.step) <= v * frame.step * (1 << fraction_bits)
  prove 0 <= v * (frame.sin * frame.step) <= v * frame.step * (1 << fraction_bits)
}

// Returns the cell that's nearest to a point.
pub fn Frame.to_cell(self, point: Point) -> Cell {
  Cell {
    u: @nearest_line(i128(point.x) * @cos + i128(point.y) * @sin),
    v: @nearest_line(i128(point.y) * @cos - i128(point.x) * @sin),
  }
}

// Returns the number of the grid line that's nearest to a distance in fixed point.
inline fn Frame.nearest_line(self, fixed: i128) -> Offset {
  Int((fixed + (@step << (fraction_bits - 1))) >> fraction_bits).floor_div(@step)
}

// A place in a frame, counted in cells but not rounded. Only the encoder uses these.
pub data Spot { u: F64, v: F64 }

pub fn Frame.project(self, ring: [Point]) -> List<Spot> {
  scale = 1.0 / F64(@step << fraction_bits)
  (cos, sin) = (F64(@cos) * scale, F64(@sin) * scale)
  ring.map(point => {
    (x, y) = (F64(point.x), F64(point.y))
    Spot { u: x * cos + y * sin, v: y * cos - x * sin }
  })
}

// Returns about how far a move of some cells along u and v goes along x and y.
pub fn Frame.to_map_units(self, u: F64, v: F64) -> (Int, Int) {
  scale = F64(@step) / F64(1 << fraction_bits)
  (cos, sin) = (F64(@cos) * scale, F64(@sin) * scale)
  (snapped(u * cos - v * sin), snapped(u * sin + v * cos))
}

// Returns the grid line that's nearest to a coordinate of a Spot.
pub fn snapped(coordinate: F64) -> Offset {
  (coordinate + 0.5).floor().to_int(-largest, largest) else panic("a spot comes from the map")
}

inline fn rounded(fixed: i128) -> i128 { (fixed + (1 << (fraction_bits - 1))) >> fraction_bits }
