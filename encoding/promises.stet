// What a caller is promised about each building, in the words of exact.stet. Only claims use these.
// They read the limits and the paths that are in `Rules`, and call none of its methods.

import ../geometry/building {
  Building, Courtyard, has_courtyards_in_place, has_simple_rings, is_tidied,
}
import ../geometry/exact { are_close, is_rotation, twice_signed_area }
import ../geometry/footpaths {
  blocks_path, tidying_keeps_doors, has_path_in, same_ground_has_same_paths,
}
import ../geometry/proofs/redrawing { redrawing_keeps_close, starting_elsewhere }
import ../geometry/strips { fits_between_lines }
import ./rules { Rules }

// Rules 2 to 5 of NOTES.md, for one building.
pub spec fn stands_for(stored: Building, drawn: Building, rules: Rules) -> Bool {
  opaque
  stored.id == drawn.id
    and has_simple_rings(stored)
    and (is_as_drawn(stored, drawn)
      or (resembles(stored, drawn, rules) and keeps_clear(stored, drawn, rules)))
}

// Whether every wall is just where it was drawn, and every courtyard is there with its mark.
pub spec fn is_as_drawn(stored: Building, drawn: Building) -> Bool {
  are_close(drawn.outline, stored.outline, 0)
    and stored.courtyards.size == drawn.courtyards.size
    and every i, yard in stored.courtyards { is_like(yard, drawn.courtyards[i], 0) }
}

pub spec fn has_same_corners(stored: Building, drawn: Building) -> Bool {
  is_rotation(stored.outline, drawn.outline)
    and stored.courtyards.size == drawn.courtyards.size
    and every i, yard in stored.courtyards {
      yard.is_important == drawn.courtyards[i].is_important
        and is_rotation(yard.outline, drawn.courtyards[i].outline)
    }
}

// Whether no wall has moved by more than the tolerance, and no courtyard has been invented, or lost
// unless it's small or narrow, is unmarked and has no footpath in it. The counts keep one from
// standing for two that are close together.
pub spec fn resembles(stored: Building, drawn: Building, rules: Rules) -> Bool {
  opaque
  are_close(drawn.outline, stored.outline, rules.tolerance)
    and important_count(stored.courtyards) == important_count(drawn.courtyards)
    and stored.courtyards.size >= lasting_count(drawn.courtyards, rules)
    and stored.courtyards.size <= drawn.courtyards.size
    and (every yard in stored.courtyards {
      any other in drawn.courtyards { is_like(yard, other, rules.tolerance) }
    })
    and every yard in drawn.courtyards {
      may_be_filled(yard, rules)
        or any other in stored.courtyards { is_like(other, yard, rules.tolerance) }
    }
}

pub spec fn important_count(courtyards: [Courtyard]) -> Int {
  courtyards.count(yard => yard.is_important)
}

pub spec fn lasting_count(courtyards: [Courtyard], rules: Rules) -> Int {
  courtyards.count(yard => not may_be_filled(yard, rules))
}

pub spec fn is_like(stored: Courtyard, drawn: Courtyard, tolerance: Int) -> Bool {
  stored.is_important == drawn.is_important and are_close(drawn.outline, stored.outline, tolerance)
}

pub spec fn may_be_filled(yard: Courtyard, rules: Rules) -> Bool {
  not yard.is_important
    and (twice_signed_area(yard.outline).abs() <= 2 * rules.small_courtyard_area
      or (rules.light_well_width > 0 and fits_between_lines(yard.outline, rules.light_well_width)))
    and not has_path_in(yard.outline, rules.footpaths.paths)
}

// What's asked of a building whose shape was changed.
pub spec fn keeps_clear(stored: Building, drawn: Building, rules: Rules) -> Bool {
  opaque
  has_courtyards_in_place(stored, :apart) and every path in rules.footpaths.paths {
    not blocks_path(stored, drawn, path, rules.tolerance)
  }
}

pub proof fn same_corners_are_as_drawn(stored: Building, drawn: Building) {
  require has_same_corners(stored, drawn)

  claim is_as_drawn(stored, drawn) and (has_simple_rings(stored) or not has_simple_rings(drawn))

  starting_elsewhere(drawn.outline, stored.outline)
}

pub proof fn tidying_changes_nothing(
  stored: Building,
  drawn: Building,
  tidy: Building,
  rules: Rules,
) {
  require is_tidied(drawn, tidy)

  claim if stands_for(stored, tidy, rules) { stands_for(stored, drawn, rules) }

  if is_as_drawn(stored, tidy) {
    // The exact form is alike with no tolerance at all.
    likeness_is_kept(stored, drawn, tidy, 0)
  } else if resembles(stored, tidy, rules) {
    likeness_is_kept(stored, drawn, tidy, rules.tolerance)
    prove every i, yard in drawn.courtyards {
      may_be_filled(yard, rules) == may_be_filled(tidy.courtyards[i], rules)
    } by {
      same_ground_has_same_paths(yard.outline, tidy.courtyards[i].outline, rules.footpaths.paths)
    }

    prove every path in rules.footpaths.paths {
      blocks_path(stored, drawn, path, rules.tolerance)
        == blocks_path(stored, tidy, path, rules.tolerance)
    } by {
      tidying_keeps_doors(stored, drawn, tidy, path, rules.tolerance)
    }
  }
}

proof fn likeness_is_kept(stored: Building, drawn: Building, tidy: Building, tolerance: Int) {
  require is_tidied(drawn, tidy), are_close(tidy.outline, stored.outline, tolerance)

  claim are_close(drawn.outline, stored.outline, tolerance)
  claim every i in 0..drawn.courtyards.size {
    every yard in stored.courtyards {
      if is_like(yard, tidy.courtyards[i], tolerance) {
        is_like(yard, drawn.courtyards[i], tolerance)
      }
    }
  } by {
    redrawing_keeps_close(
      drawn.courtyards[i].outline,
      tidy.courtyards[i].outline,
      yard.outline,
      tolerance,
    )
  }
}
