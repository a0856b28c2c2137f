// Decides whether a changed building may stand in for the one that was drawn. The code that
// squares, copies and simplifies only makes proposals, and a mistake there can only cost bytes.

import ../geometry/building { Building, Courtyard, find_flaw, has_simple_rings }
import ../geometry/exact { twice_signed_area }
import ../geometry/footpaths { Footpaths }
import ../geometry/plane { Distance, Point }
import ../geometry/rings { twice_area }
import ../geometry/strips { is_narrow }
import ../geometry/tolerance { follows }
import ./promises { important_count, is_like, keeps_clear, lasting_count, resembles }

pub data Rules {
  tolerance: Distance,
  small_courtyard_area: Size,
  light_well_width: Distance = 0,
  footpaths: Footpaths,

  // The outlines of the courtyards that have to stay because of another building.
  occupied: Set<List<Point>> = Set(),
}

// Returns the building without those courtyards that may be filled in.
pub fn Rules.essentials(self, original: Building) -> Building {
  courtyards = original.courtyards.filter(yard => @keeps(yard))
  Building { id: original.id, outline: original.outline, courtyards }
}

fn Rules.keeps(self, yard: Courtyard) -> Bool {
  yard.is_important
    or (twice_area(yard.outline) > 2 * @small_courtyard_area and not @is_light_well(yard))
    or @footpaths.reach_into(yard.outline)
    or @occupied.has(yard.outline)
}

// Every courtyard has some width, so at 0 there's no need to measure it.
fn Rules.is_light_well(self, yard: Courtyard) -> Bool {
  @light_well_width > 0 and is_narrow(yard.outline, @light_well_width)
}

// The original has to be tidy and have no flaw. The cheapest tests come first.
pub fn Rules.allows(self, original: Building, changed: Building) -> Bool {
  claim if result {
    changed.id == original.id and find_flaw(changed, :apart) is none
  }

  claim if result { follows(original.outline, changed.outline, @tolerance) }
  claim if result { not @footpaths.are_blocked_by(changed, original, @tolerance) }

  // Whatever the rule for filling in courtyards is, it mustn't lose an important one.
  claim if result {
    important_count(changed.courtyards) == important_count(original.courtyards)
  }

  // The same in plain geometry, along with what may become of each courtyard.
  claim if result {
    has_simple_rings(changed) and keeps_clear(changed, original, self)
  }

  claim if result and original.courtyards.all(yard => twice_signed_area(yard.outline) >= 0) {
    resembles(changed, original, self)
  }

  if changed.id != original.id or not @is_close(original.outline, changed.outline) { return false }

  kept = original.courtyards.filter(yard => @keeps(yard))
  prove important_count(kept) == important_count(original.courtyards)
  prove if original.courtyards.all(yard => twice_signed_area(yard.outline) >= 0) {
    kept.size >= lasting_count(original.courtyards, self)
  }

  if kept.size != changed.courtyards.size { return false }
  for i, yard in changed.courtyards {
    invariant every k in 0..i { is_like(changed.courtyards[k], kept[k], @tolerance) }

    if yard.is_important != kept[i].is_important { return false }
    if not @is_close(kept[i].outline, yard.outline) { return false }
  }

  find_flaw(changed, :apart) is none
    and not @footpaths.are_blocked_by(changed, original, @tolerance)
}

// A ring that's thinner than the tolerance could follow its original and still be inside out.
fn Rules.is_close(self, original: [Point], changed: [Point]) -> Bool {
  twice_area(changed) > 0 and follows(original, changed, @tolerance)
}
