// Chooses how each building is stored when a seam is set.

import ./fitting { Layout, exactly }
import ./neighborhood { Neighborhood }

// Adds a building to its tile, in the cheapest form that its neighbors allow.
pub fn add_to(edit layout: Layout, edit neighborhood: Neighborhood, index: Size) {
  (original, rules) = (neighborhood.survey.plots[index].tidy, neighborhood.rules)
  if layout.approximate(original, rules) is some(choice) { _ = neighborhood.offer(index, choice) }

  layout.push(match neighborhood.forms[index] {
    :exact => exactly(original, layout.step)
    :changed(change) => change.choice
  })
}
