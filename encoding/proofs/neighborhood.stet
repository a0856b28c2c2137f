// Why checking a new form against its neighbors keeps the whole map standing as it was drawn.

part of neighborhood

import ../../geometry/building { is_tidied }
import ../../geometry/exact { is_rotation, twice_signed_area }
import ../../geometry/party_walls { overlap, stand_as_drawn, walls_of }
import ../../geometry/plane { Segment }
import ../../geometry/proofs/closed { are_closed }
import ../../geometry/proofs/neighbors {
  are_same, drawn_walls_stand_as_drawn, either_may_be_first, is_building_in,
  redrawing_keeps_standing, rotating_keeps_walls, tidying_keeps_walls, sameness_carries_over,
  settled_boxes_need_no_check,
}
import ../promises { stands_for }

spec fn Change.walls_on(self, plot: Plot) -> [Segment] {
  if @is_as_drawn { plot.walls.walls } else { @walls.walls }
}

// The walls that a form's neighbors are checked against.
pub spec fn Form.walls_on(self, plot: Plot) -> [Segment] {
  if self is :changed(change) { change.walls_on(plot) } else { plot.walls.walls }
}

// Whether a building that's stored has the walls of the form at `index`.
pub spec fn Neighborhood.has_form(self, index: Int, stored: Building) -> Bool {
  0 <= index < @forms.size
    and @forms.size == @survey.plots.size
    and @forms[index] is not :undecided
    and are_same(walls_of(stored), @forms[index].walls_on(@survey.plots[index]))
}

pub proof fn forms_stand_as_drawn(
  neighborhood: Neighborhood,
  i: Int,
  j: Int,
  drawn: [Building],
  stored: [Building],
) {
  spec (plots, forms) = (neighborhood.survey.plots, neighborhood.forms)
  spec (seam, tolerance) = (neighborhood.survey.seam, neighborhood.survey.tolerance)

  require i != j, drawn.size == 2, stored.size == 2
  require neighborhood.has_form(i, stored[0]), neighborhood.has_form(j, stored[1])
  require is_tidied(drawn[0], plots[i].tidy), is_tidied(drawn[1], plots[j].tidy)

  claim stand_as_drawn(
    walls_of(drawn[0]),
    walls_of(drawn[1]),
    walls_of(stored[0]),
    walls_of(stored[1]),
    seam,
    tolerance,
  )

  // The checks were made on the tidy buildings, which have the same walls.
  tidying_keeps_walls(drawn[0], plots[i].tidy)
  tidying_keeps_walls(drawn[1], plots[j].tidy)
  redrawing_keeps_standing(
    [walls_of(drawn[0]), walls_of(drawn[1]), walls_of(stored[0]), walls_of(stored[1])],
    [
      plots[i].walls.walls,
      plots[j].walls.walls,
      forms[i].walls_on(plots[i]),
      forms[j].walls_on(plots[j]),
    ],
    seam,
    tolerance,
  )
}

// Rules 2 to 5 of NOTES.md, for a tidy building.
pub spec fn is_promised(stored: Building, plot: Plot, rules: Rules) -> Bool {
  not plot.tidy.courtyards.all(yard => twice_signed_area(yard.outline) >= 0)
    or stands_for(stored, plot.tidy, rules)
}

spec fn Form.is_sound(self, plot: Plot, rules: Rules) -> Bool {
  is_building_in(@walls_on(plot), plot.room)
    and if self is :changed(change) {
      are_same(walls_of(change.choice.stored), @walls_on(plot))
        and is_promised(change.choice.stored, plot, rules)
    } else {
      true
    }
}

spec fn are_sound(forms: [Form], survey: Survey, rules: Rules) -> Bool {
  forms.size == survey.plots.size
    and every i, form in forms { form.is_sound(survey.plots[i], rules) }
}

// Whether the building `i` would stand as drawn with the building `j`, if it had these walls.
spec fn suits(forms: [Form], survey: Survey, i: Int, walls: [Segment], j: Int) -> Bool {
  plots = survey.plots
  forms.size == plots.size
    and 0 <= i < plots.size
    and 0 <= j < plots.size
    and (forms[j] is :undecided
      or stand_as_drawn(
        plots[i].walls.walls,
        plots[j].walls.walls,
        walls,
        forms[j].walls_on(plots[j]),
        survey.seam,
        survey.tolerance,
      ))
}

spec fn all_stand_as_drawn(forms: [Form], survey: Survey) -> Bool {
  forms.size == survey.plots.size and every i in 0..forms.size {
    every j in 0..forms.size {
      i == j
        or forms[i] is :undecided
        or suits(forms, survey, i, forms[i].walls_on(survey.plots[i]), j)
    }
  }
}

proof fn unchanged_forms_stand_as_drawn(forms: [Form], survey: Survey) {
  require forms.size == survey.plots.size, every form in forms { form is not :changed(_) }

  claim all_stand_as_drawn(forms, survey)

  // Each form still has its drawn walls.
  prove every i in 0..forms.size {
    every j in 0..forms.size { suits(forms, survey, i, survey.plots[i].walls.walls, j) }
  } by {
    drawn_walls_stand_as_drawn(
      survey.plots[i].walls.walls,
      survey.plots[j].walls.walls,
      survey.seam,
      survey.tolerance,
    )
  }
}

proof fn neighbors_are_enough(forms: [Form], survey: Survey, rules: Rules, index: Int, form: Form) {
  require are_sound(forms, survey, rules),
    all_stand_as_drawn(forms, survey),
    0 <= index < forms.size
  require form.is_sound(survey.plots[index], rules)
  require every neighbor in survey.neighbors[index] {
    suits(forms, survey, index, form.walls_on(survey.plots[index]), neighbor.index)
  }

  spec after = forms.with_item_at(index, form)
  claim are_sound(after, survey, rules) and all_stand_as_drawn(after, survey)

  (ours, seam, tolerance) = (survey.plots[index], survey.seam, survey.tolerance)
  walls = form.walls_on(ours)
  prove every j in 0..forms.size {
    j == index
      or forms[j] is :undecided
      or (suits(after, survey, index, walls, j)
        and suits(after, survey, j, forms[j].walls_on(survey.plots[j]), index))
  } by {
    theirs = survey.plots[j]
    their_walls = forms[j].walls_on(theirs)
    if needs_no_check(ours, theirs, seam) {
      no_check_is_needed(ours, theirs, walls, their_walls, seam, tolerance)
    }

    either_may_be_first(ours.walls.walls, theirs.walls.walls, walls, their_walls, seam, tolerance)
  }
}

proof fn no_check_is_needed(
  a: Plot,
  b: Plot,
  a_walls: [Segment],
  b_walls: [Segment],
  seam: Size,
  tolerance: Size,
) {
  require needs_no_check(a, b, seam),
    is_building_in(a_walls, a.room),
    is_building_in(b_walls, b.room)

  claim stand_as_drawn(a.walls.walls, b.walls.walls, a_walls, b_walls, seam, tolerance)

  if not overlap(a.walls.walls, b.walls.walls, seam) {
    settled_boxes_need_no_check(
      a.walls.walls, b.walls.walls, a_walls, b_walls, a.room, b.room, seam, tolerance,
    )
  }
}
