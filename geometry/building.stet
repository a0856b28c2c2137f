// A building as it's drawn on the map, and what makes that drawing a possible one.

import ./box_tree { BoxTree }
import ./plane { Bounds, Contact, Point }
import ./rings { Walls }

// Each outline is a ring, so a wall joins its last corner to its first.
pub data Building { id: u64, outline: List<Point>, courtyards: List<Courtyard> = [] }
pub data Courtyard { outline: List<Point>, is_important: Bool = false }

// A building is in view unless its outline is wholly beyond one of the view's four edges.
pub spec fn Building.is_in_view(self, view: Bounds) -> Bool {
  @outline.any(it => it.x >= view.low.x)
    and @outline.any(it => it.x <= view.high.x)
    and @outline.any(it => it.y >= view.low.y)
    and @outline.any(it => it.y <= view.high.y)
}

pub spec fn Building.lies_in(self, bounds: Bounds) -> Bool {
  every corner in @outline { bounds.has(corner) }
}

// A flaw in a courtyard has that courtyard's position in its list.
pub type Flaw = bad_outline | bad_courtyard(Size) | misplaced_courtyard(Size)

Flaw is Shown {
  fn text(self) -> Text {
    match self {
      :bad_outline => "its outline crosses or touches itself, or has no area"
      :bad_courtyard(index) => "courtyard {index} crosses or touches itself, or has no area"
      :misplaced_courtyard(index) => "courtyard {index} leaves the outline, or overlaps another"
    }
  }
}

// Returns the same building, with every ring counterclockwise and free of repeated corners.
pub fn tidied(building: Building) -> Building {
  courtyards = building.courtyards.map(yard => {
    Courtyard { outline: rings.tidied(yard.outline), is_important: yard.is_important }
  })

  Building { id: building.id, outline: rings.tidied(building.outline), courtyards }
}

// Real maps have courtyards that touch the outer wall or each other, so those are accepted as
// input. An outline that we've changed has to keep them apart.
pub type Spacing = may_touch | apart

// Returns a flaw of a tidied building, if it has any.
pub fn find_flaw(building: Building, spacing: Spacing) -> Flaw? {
  if building.outline.is_empty() { return :bad_outline }
  outer = Walls(building.outline)
  if not outer.is_simple() { return :bad_outline }

  var yards = List<Walls>()
  for index, yard in building.courtyards {
    if yard.outline.is_empty() { return :bad_courtyard(index) }
    yards.push(Walls(yard.outline))
    if not yards[index].is_simple() { return :bad_courtyard(index) }
  }

  tree = BoxTree.new(yards.size, index => yards[index].bounds)
  for index, yard in yards {
    is_misplaced = not allows(spacing, outer.contact(yard.ring))
      or yard.ring.any(corner => outer.locate(corner) is :outside)
      or tree.any_near(yard.bounds, other => other < index and overlap(yard, yards[other], spacing))

    if is_misplaced { return :misplaced_courtyard(index) }
  }

  none
}

table allows(spacing: Spacing, contact: Contact) -> Bool {
  _          | :apart    => true
  :may_touch | :touching => true
  _          | _         => false
}

fn overlap(a: Walls, b: Walls, spacing: Spacing) -> Bool {
  if not a.bounds.meets(b.bounds) { return false }
  not allows(spacing, a.contact(b.ring))
    or a.ring.any(corner => b.locate(corner) is :inside)
    or b.ring.any(corner => a.locate(corner) is :inside)
}
