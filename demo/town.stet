// Makes up a town for the demo, the benchmark and the tests. Lengths are in centimeters.

import math { tau }
import random
import walkmap { Building, Courtyard, Footpath, Point }

// `door_paths` has a path straight up to the front of each building. They aren't among `footpaths`.
pub data Town {
  buildings: List<Building> = [],
  footpaths: List<Footpath> = [],
  door_paths: List<Footpath> = [],
}

const street_length = 9000
const district_width = 13_000

// Each district has three parallel streets, at an angle of its own.
pub fn with_districts(across: Size, seed: Int) -> Town {
  var surveyor = Surveyor { rng: random.new(seed) }
  for district in 0..across * across {
    surveyor.center_x = district % across * district_width
    surveyor.center_y = district / across * district_width
    surveyor.angle = surveyor.rng.float() * tau
    for street in 0..3 { surveyor.add_street(street * 2900 - 4000) }
  }

  take surveyor.town
}

// Draws in a district's own frame, where u runs along the streets and v away from them.
type Surveyor {
  rng: random.Rng,
  town: Town = Town {},
  center_x: Int = 0,
  center_y: Int = 0,
  angle: F64 = 0.0,
  last_id: Int = 0,
}

// A plan has u and v for each corner in turn, from the left end of the building's front.
type Plan = List<Int>

fn Surveyor.add_street(edit self, front: Int) {
  // As in OpenStreetMap, a street's identifiers are close together, and far from other streets'.
  @last_id = @rng.below(1_300_000_000)
  sidewalk = @surveyed([0, -130, street_length, -130], -street_length / 2, front)
  @town.footpaths.push(Footpath { points: sidewalk, width: 200 })

  kind = @rng.below(10)
  model = @house_plan()
  var u = -street_length / 2, is_mirrored = false
  while u < street_length / 2 - 1200 {
    u += match kind {
      0..=3 if is_mirrored => @add(mirrored(model), u, front)
      0..=3 => @add(model, u, front)
      4..=6 => @add(@house_plan(), u, front + @rng.below(400)) + @rng.between(150, 500)
      7..=8 => @add(@old_town_plan(), u, front)
      else => @add_landmark(u, front) + 500
    }

    is_mirrored = not is_mirrored
  }

  // Some streets have a passage that goes under whatever is in its way.
  if @rng.chance(0.1) {
    passage = @surveyed([0, -130, 0, 2300], @rng.between(-3000, 3000), front)
    @town.footpaths.push(Footpath { points: passage, width: 150 })
  }
}

fn Surveyor.house_plan(edit self) -> Plan {
  (width, depth) = (@rng.between(600, 1200), @rng.between(800, 1400))
  (wing, back) = (@rng.between(250, 400), depth + @rng.between(200, 600))
  match @rng.below(8) {
    0..=2 => [0, 0, width, 0, width, depth, 0, depth]
    3 => [0, 0, wing, 0, wing, 20, width, 20, width, depth, 0, depth]
    4..=6 => [0, 0, width, 0, width, depth, wing, depth, wing, back, 0, back]
    else => [0, 170, 60, 170, 200, 0, 380, 0, 520, 170, width, 170, width, depth, 0, depth]
  }
}

fn Surveyor.old_town_plan(edit self) -> Plan {
  (width, depth) = (@rng.between(600, 1300), @rng.between(1000, 1800))
  [0, 0, width, 0, width - @rng.below(120), depth + @rng.between(-200, 200), @rng.below(120), depth]
}

// Adds a tower or a block with courtyards, and returns its width.
fn Surveyor.add_landmark(edit self, u: Int, v: Int) -> Int {
  if @rng.chance(0.4) { return @add(round_plan(@rng.between(250, 900)), u, v) }

  yard = @surveyed([450, 450, 1250, 450, 1250, 1500, 450, 1500], u, v)
  shaft = @surveyed([1450, 900, 1650, 900, 1650, 1100, 1450, 1100], u, v)
  width = @rng.between(1900, 2400)
  @add([0, 0, width, 0, width, 2000, 0, 2000], u, v, [
    Courtyard { outline: yard },
    Courtyard { outline: shaft, is_important: @rng.chance(0.5) },
  ])
}

// Adds a building, and returns its width.
fn Surveyor.add(
  edit self,
  plan: Plan,
  u: Int,
  v: Int,
  take courtyards: List<Courtyard> = [],
) -> Int {
  @last_id += @rng.between(1, 5)
  var building = Building { id: u64(@last_id), outline: @surveyed(plan, u, v), courtyards }

  // An error in the survey can make a jog cross itself. The surveyor then measures again.
  while walkmap.find_flaw(building) is not none { building.outline = @surveyed(plan, u, v) }
  @town.door_paths.push(path_to_door(plan, building.outline))
  @town.buildings.push(building)
  width_of(plan)
}

// The door is in the middle of the wall that's nearest to the street.
fn path_to_door(plan: Plan, outline: [Point]) -> Footpath {
  count = outline.size
  var front = 0
  for i in 1..count {
    if depth_of(plan, i) < depth_of(plan, front) { front = i }
  }

  (from, to) = (outline[front], outline[(front + 1) % count])
  (x, y) = (F64(to.x - from.x), F64(to.y - from.y))
  door = Point { x: (from.x + to.x) / 2, y: (from.y + to.y) / 2 }

  // A mirrored plan runs clockwise, and its front wall runs backward.
  is_backward = plan[(2 * front + 2) % plan.size] < plan[2 * front]
  outward = (if is_backward { -300.0 } else { 300.0 }) / (x * x + y * y).sqrt()
  start = Point { x: door.x + i32(nearest(y * outward)), y: door.y - i32(nearest(x * outward)) }
  Footpath { points: [start, door], width: 100 }
}

fn depth_of(plan: Plan, wall: Int) -> Int { plan[2 * wall + 1] + plan[(2 * wall + 3) % plan.size] }

// Puts a plan on the map, with an error of up to 8 cm along each axis at each corner.
fn Surveyor.surveyed(edit self, plan: [Int], u: Int, v: Int) -> List<Point> {
  (cos, sin) = (@angle.cos(), @angle.sin())
  plan.chunks(2).map(corner => {
    along = F64(u + corner[0] + @rng.between(-8, 8))
    across = F64(v + corner[1] + @rng.between(-8, 8))
    Point {
      x: i32(@center_x + nearest(along * cos - across * sin)),
      y: i32(@center_y + nearest(along * sin + across * cos)),
    }
  })
}

fn round_plan(radius: Int) -> Plan {
  List.filled_by(64, i => {
    angle = tau * F64(i / 2) / 32.0
    radius + nearest(F64(radius) * if i % 2 == 0 { angle.cos() } else { angle.sin() })
  })
}

fn width_of(plan: Plan) -> Int { plan.chunks(2).map(corner => corner[0]).max() else 0 }

fn mirrored(plan: Plan) -> Plan {
  width = width_of(plan)
  List.filled_by(plan.size, i => if i % 2 == 0 { width - plan[i] } else { plan[i] })
}

fn nearest(number: F64) -> Int { number.round().to_int() else panic("a coordinate is finite") }
