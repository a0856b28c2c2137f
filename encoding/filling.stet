// Adds each building to its tile. If no change is allowed, it's stored exactly as it was drawn.

import ../geometry/building { Building, has_simple_rings }
import ../geometry/exact { twice_signed_area }
import ../geometry/proofs/neighbors { rotating_keeps_walls }
import ./drawn_corners { exactly, free_in_place }
import ./fitting { approximate }
import ./layout { Layout }
import ./neighborhood { Neighborhood, is_promised }
import ./promises { has_same_corners, same_corners_are_as_drawn, stands_for }
import ./rules { Rules }

// Adds a building that's tidy and has no flaw, when there's no seam.
pub fn add(edit layout: Layout, original: Building, rules: Rules) {
  spec count = old layout.stored.size

  // It's added once under its identifier, and the earlier buildings stay as they were.
  claim layout.stored.size == count + 1 and layout.stored[..count] == old layout.stored
  claim layout.stored[count].id == original.id

  // No proposal gets past the rules.
  claim layout.stored[count] == exactly(original, layout.step).stored
    or rules.allows(original, layout.stored[count])

  // Either way, it's what the caller was promised.
  claim if has_simple_rings(original)
      and original.courtyards.all(yard => twice_signed_area(yard.outline) >= 0) {
    stands_for(layout.stored[count], original, rules)
  }

  choice = approximate(layout, original, rules) else exactly(original, layout.step)
  proof if has_same_corners(choice.stored, original) {
    same_corners_are_as_drawn(choice.stored, original)
  }

  layout.push(choice)
}

// Adds a building when there's a seam, in the cheapest form that its neighbors allow.
pub fn add_among(edit layout: Layout, edit neighborhood: Neighborhood, index: Size) {
  proved require index < neighborhood.forms.size

  claim identical(neighborhood.survey, old neighborhood.survey)
    and identical(neighborhood.rules, old neighborhood.rules)
  claim every i in 0..old neighborhood.forms.size {
    i == index or identical(neighborhood.forms[i], (old neighborhood.forms)[i])
  }

  // What's added has the walls that its neighbors were checked against, and keeps the other rules.
  spec count = old layout.stored.size
  claim layout.stored.size == count + 1 and layout.stored[..count] == old layout.stored
  claim neighborhood.has_form(index, layout.stored[count])
  claim if has_simple_rings(neighborhood.survey.plots[index].tidy) {
    is_promised(layout.stored[count], neighborhood.survey.plots[index], neighborhood.rules)
  }

  (original, rules) = (neighborhood.survey.plots[index].tidy, neighborhood.rules)
  cheaper = match neighborhood.forms[index] {
    :changed(change) => layout.copy_for(change.choice, original, rules)
    :lone | :held | :undecided => approximate(layout, original, rules)
  }

  is_refused = take cheaper is some(choice) and not neighborhood.offer(index, choice)

  // The rules allowed a change, so it only keeps its walls for its neighbors' sake. It needn't be
  // exact for that, and can still lose its light wells.
  if is_refused
      and neighborhood.forms[index] is :lone | :held
      and free_in_place(original, rules) is some(free) {
    _ = neighborhood.offer(index, free)
  }

  match neighborhood.forms[index] {
    :changed(change) => layout.push(change.choice)
    :lone | :held => {
      choice = exactly(original, layout.step)
      proof same_corners_are_as_drawn(choice.stored, original)
      proof rotating_keeps_walls(choice.stored, original)
      layout.push(choice)
    }

    :undecided => panic("every building has a form by now")
  }
}
