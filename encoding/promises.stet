// What a caller is promised about each building, in the words of exact.stet. Only claims use these.

import ../geometry/building { Building, Courtyard, has_courtyards_in_place, has_simple_rings }
import ../geometry/exact { are_close, twice_signed_area }
import ../geometry/footpaths { Footpath, covers_path }

// Whether no wall has moved by more than the tolerance, and no courtyard has been invented, or lost
// unless it's small and unmarked.
pub spec fn resembles(stored: Building, drawn: Building, tolerance: Int, small_area: Int) -> Bool {
  opaque
  are_close(drawn.outline, stored.outline, tolerance)
    and important_count(stored.courtyards) == important_count(drawn.courtyards)
    and (every yard in stored.courtyards {
      any other in drawn.courtyards { is_like(yard, other, tolerance) }
    })
    and every yard in drawn.courtyards {
      may_be_filled(yard, small_area)
        or any other in stored.courtyards { is_like(other, yard, tolerance) }
    }
}

pub spec fn important_count(courtyards: [Courtyard]) -> Int {
  courtyards.count(yard => yard.is_important)
}

pub spec fn is_like(stored: Courtyard, drawn: Courtyard, tolerance: Int) -> Bool {
  stored.is_important == drawn.is_important and are_close(drawn.outline, stored.outline, tolerance)
}

pub spec fn may_be_filled(yard: Courtyard, small_area: Int) -> Bool {
  not yard.is_important and twice_signed_area(yard.outline).abs() <= 2 * small_area
}

// What's asked of a building whose shape was changed.
pub spec fn keeps_clear(stored: Building, paths: [Footpath]) -> Bool {
  opaque
  has_courtyards_in_place(stored, :apart) and every path in paths { not covers_path(stored, path) }
}
