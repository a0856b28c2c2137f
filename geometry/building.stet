// A building as it's drawn on the map, and what makes that drawing a possible one.

import ./box_tree { BoxTree }
import ./exact {
  has_same_ground, are_close, encloses, is_on, is_simple_ring, position_of, rings_cross, rings_meet,
  twice_signed_area,
}
import ./plane { Bounds, Point }
import ./proofs/rays { boxes_apart, corners_are_on }
import ./rings { Walls, strays }
import ./tolerance { follows }

// Each outline is a ring, so a wall joins its last corner to its first.
pub data Building { id: u64, outline: List<Point>, courtyards: List<Courtyard> = [] }
pub data Courtyard { outline: List<Point>, is_important: Bool = false }

// A building is in view unless its outline is wholly beyond one of the view's four edges.
pub spec fn Building.is_in_view(self, view: Bounds) -> Bool {
  @outline.any(it => it.x >= view.low.x)
    and @outline.any(it => it.x <= view.high.x)
    and @outline.any(it => it.y >= view.low.y)
    and @outline.any(it => it.y <= view.high.y)
}

pub spec fn Building.lies_in(self, bounds: Bounds) -> Bool {
  every corner in @outline { bounds.has(corner) }
}

// A flaw in a courtyard has that courtyard's position in its list.
pub type Flaw = bad_outline | bad_courtyard(Size) | misplaced_courtyard(Size)

Flaw is Shown {
  fn text(self) -> Text {
    match self {
      :bad_outline => "its outline crosses or touches itself, or has no area"
      :bad_courtyard(index) => "courtyard {index} crosses or touches itself, or has no area"
      :misplaced_courtyard(index) => "courtyard {index} leaves the outline, or overlaps another"
    }
  }
}

// Returns the same building, with every ring counterclockwise and free of repeated corners.
pub fn tidied(building: Building) -> Building {
  claim is_tidied(building, result)

  courtyards = building.courtyards.map(yard => {
    Courtyard { outline: rings.tidied(yard.outline), is_important: yard.is_important }
  })

  Building { id: building.id, outline: rings.tidied(building.outline), courtyards }
}

pub spec fn is_tidied(drawn: Building, tidy: Building) -> Bool {
  tidy.id == drawn.id
    and are_close(drawn.outline, tidy.outline, 0)
    and has_same_ground(drawn.outline, tidy.outline)
    and tidy.courtyards.size == drawn.courtyards.size
    and every i, yard in drawn.courtyards {
      tidy.courtyards[i].is_important == yard.is_important
        and are_close(yard.outline, tidy.courtyards[i].outline, 0)
        and has_same_ground(yard.outline, tidy.courtyards[i].outline)
        and twice_signed_area(tidy.courtyards[i].outline) == twice_signed_area(yard.outline).abs()
    }
}

// Real maps have courtyards that touch the outer wall or each other, so those are accepted as
// input. An outline that we've changed has to keep them apart.
pub type Spacing = may_touch | apart

pub spec fn has_simple_rings(building: Building) -> Bool {
  is_simple_ring(building.outline)
    and every yard in building.courtyards { is_simple_ring(yard.outline) }
}

pub spec fn has_courtyards_in_place(building: Building, spacing: Spacing) -> Bool {
  every index in 0..building.courtyards.size { has_in_place(building, index, spacing) }
}

// Whether a courtyard is within the outline, and clear of the courtyards before it.
spec fn has_in_place(building: Building, index: Int, spacing: Spacing) -> Bool {
  require 0 <= index < building.courtyards.size

  yard = building.courtyards[index].outline
  is_within(yard, building.outline, spacing) and every other in 0..index {
    are_side_by_side(yard, building.courtyards[other].outline, spacing)
  }
}

spec fn are_spaced(a: [Point], b: [Point], spacing: Spacing) -> Bool {
  if spacing is :apart { not rings_meet(a, b) } else { not rings_cross(a, b) }
}

spec fn is_within(yard: [Point], outline: [Point], spacing: Spacing) -> Bool {
  are_spaced(yard, outline, spacing) and every corner in yard {
    is_on(outline, position_of(corner)) or encloses(outline, position_of(corner))
  }
}

spec fn are_side_by_side(a: [Point], b: [Point], spacing: Spacing) -> Bool {
  opaque
  are_spaced(b, a, spacing) and has_no_corner_inside(a, b) and has_no_corner_inside(b, a)
}

spec fn has_no_corner_inside(ring: [Point], other: [Point]) -> Bool {
  every corner in ring {
    is_on(other, position_of(corner)) or not encloses(other, position_of(corner))
  }
}

// Whether the rings do no more than touch. No walls cross, no point of a courtyard's wall is
// outside the outline or inside another courtyard, and no courtyard is drawn twice.
spec fn has_no_overlap(building: Building) -> Bool {
  every index, yard in building.courtyards {
    stays_inside(yard.outline, building.outline) and every other in 0..index {
      share_no_ground(yard.outline, building.courtyards[other].outline)
    }
  }
}

spec fn stays_inside(yard: [Point], outline: [Point]) -> Bool {
  not rings_cross(yard, outline) and not strays(yard, :outside, outline)
}

spec fn share_no_ground(a: [Point], b: [Point]) -> Bool {
  opaque
  not (rings_cross(b, a) or strays(a, :inside, b) or strays(b, :inside, a) or are_close(a, b, 0))
}

// Returns a flaw of a tidied building, if it has any.
pub fn find_flaw(building: Building, spacing: Spacing) -> Flaw? {
  claim if result is none {
    has_simple_rings(building) and has_courtyards_in_place(building, spacing)
  }

  claim if has_simple_rings(building) and has_courtyards_in_place(building, :apart) {
    result is none
  }

  // Rings that only touch are accepted. That every overlap between them is found is only tested.
  claim if spacing is :may_touch and has_simple_rings(building) and has_no_overlap(building) {
    result is none
  }

  if building.outline.is_empty() { return :bad_outline }
  outer = Walls(building.outline)
  if not outer.is_simple() { return :bad_outline }

  var yards = List<Walls>()
  for index, yard in building.courtyards {
    invariant yards.size == index
    invariant every i in 0..index {
      yards[i].ring == building.courtyards[i].outline
        and is_simple_ring(building.courtyards[i].outline)
    }

    if yard.outline.is_empty() { return :bad_courtyard(index) }
    yards.push(Walls(yard.outline))
    if not yards[index].is_simple() { return :bad_courtyard(index) }
  }

  tree = BoxTree.new(yards.size, index => yards[index].bounds)
  for index, yard in yards {
    is_misplaced = leaves(yard, outer, spacing) or overlaps_earlier(yards, tree, index, spacing)
    if is_misplaced { return :misplaced_courtyard(index) }
  }

  none
}

fn leaves(yard: Walls, outer: Walls, spacing: Spacing) -> Bool {
  claim result or is_within(yard.ring, outer.ring, spacing)
  claim if result { not is_within(yard.ring, outer.ring, :apart) }
  claim if result and spacing is :may_touch { not stays_inside(yard.ring, outer.ring) } by {
    corners_are_on(yard.ring)
  }

  trespasses = match outer.contact(yard.ring) {
    :apart => false
    :touching => spacing is :apart or outer.is_breached_by(yard.ring, :outside)
    :crossing => true
  }

  trespasses or yard.ring.any(corner => outer.locate(corner) is :outside)
}

fn overlaps_earlier(yards: [Walls], tree: BoxTree, index: Size, spacing: Spacing) -> Bool {
  proved require index < yards.size and tree.count == yards.size
  proved require every i, yard in yards { tree.box_around(i).surrounds(yard.bounds) }

  claim result or every other in 0..index {
    are_side_by_side(yards[index].ring, yards[other].ring, spacing)
  }

  claim if result {
    any other in 0..index {
      not are_side_by_side(yards[index].ring, yards[other].ring, :apart)
    }
  }

  claim if result and spacing is :may_touch {
    any other in 0..index { not share_no_ground(yards[index].ring, yards[other].ring) }
  }

  yard = yards[index]
  prove every other in 0..index {
    tree.box_around(other).meets(yard.bounds)
      or are_side_by_side(yard.ring, yards[other].ring, spacing)
  } by {
    far_yards_are_side_by_side(yard, yards[other], spacing)
  }

  var next = tree.next_near(0, yard.bounds)
  while next < index {
    invariant every other in 0..min(next, index) {
      are_side_by_side(yard.ring, yards[other].ring, spacing)
    }

    if overlap(yard, yards[next], spacing) { return true }
    next = tree.next_near(next + 1, yard.bounds)
  }

  false
}

fn overlap(a: Walls, b: Walls, spacing: Spacing) -> Bool {
  claim result or are_side_by_side(a.ring, b.ring, spacing)
  claim if result { not are_side_by_side(a.ring, b.ring, :apart) }
  claim if result and spacing is :may_touch { not share_no_ground(a.ring, b.ring) } by {
    corners_are_on(a.ring)
    corners_are_on(b.ring)
  }

  proof far_yards_are_side_by_side(a, b, spacing)
  if not a.bounds.meets(b.bounds) { return false }
  trespasses = match a.contact(b.ring) {
    :apart => false
    :touching => spacing is :apart or overlap_where_they_touch(a, b)
    :crossing => true
  }

  trespasses
    or a.ring.any(corner => b.locate(corner) is :inside)
    or b.ring.any(corner => a.locate(corner) is :inside)
}

// If neither courtyard has a wall inside the other, they only overlap if they're the same ring.
fn overlap_where_they_touch(a: Walls, b: Walls) -> Bool {
  a.is_breached_by(b.ring, :inside)
    or b.is_breached_by(a.ring, :inside)
    or follows(a.ring, b.ring, 0)
}

proof fn far_yards_are_side_by_side(a: Walls, b: Walls, spacing: Spacing) {
  claim a.bounds.meets(b.bounds) or are_side_by_side(a.ring, b.ring, spacing)

  if not a.bounds.meets(b.bounds) {
    boxes_apart(a.ring, a.bounds, b.ring, b.bounds)
    boxes_apart(b.ring, b.bounds, a.ring, a.bounds)
  }
}
