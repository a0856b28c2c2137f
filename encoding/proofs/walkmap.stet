// How `encode` keeps track of which buildings it has written.

part of walkmap

spec fn indexes(sites: [Site]) -> [Int] { sites.map(site => Int(site.index)) }

spec fn is_simple_once_tidy(drawn: Building) -> Bool {
  building.tidied(drawn) returns _ and building.has_simple_rings(building.tidied(drawn))
}

spec fn is_laid_out(stored: [Building], sites: [Site], drawn: [Building], rules: Rules) -> Bool {
  stored.size == sites.size and every i, site in sites {
    site.index < drawn.size and stands_for(stored[i], drawn[site.index], rules)
  }
}

spec fn has_plots_of(survey: Survey, drawn: [Building]) -> Bool {
  survey.plots.size == drawn.size and every i, plot in survey.plots {
    building.is_tidied(drawn[i], plot.tidy)
      and building.tidied(drawn[i]) returns _
      and building.tidied(drawn[i]) == plot.tidy
  }
}

spec fn is_survey_of(survey: Survey, drawn: [Building], options: Options) -> Bool {
  options.seam == survey.seam
    and options.tolerance == survey.tolerance
    and has_plots_of(survey, drawn)
}

spec fn have_their_forms(stored: [Building], sites: [Site], neighbors: Neighborhood) -> Bool {
  stored.size == sites.size and every i, site in sites { neighbors.has_form(site.index, stored[i]) }
}

spec fn differ_only_at(before: Neighborhood, after: Neighborhood, sites: [Site]) -> Bool {
  before.forms.size == after.forms.size and every i in 0..before.forms.size {
    sites.any(site => site.index == i) or identical(before.forms[i], after.forms[i])
  }
}

// So laying out a tile changes the form of no building that's been written.
proof fn no_site_comes_twice(
  written: [Site],
  ordered: [Site],
  parts: [List<Site>],
  done: Int,
  all: [Site],
) {
  require 0 <= done < parts.size,
    indexes(all) == range_list(0, all.size),
    is_permutation(joined(parts), all)
  require is_permutation(written, joined(parts[..done])), is_permutation(ordered, parts[done])

  claim ordered.all_distinct(site => site.index)
  claim every site in ordered {
    site.index < all.size and every earlier in written { earlier.index != site.index }
  }

  rest = joined(parts[done + 1..])
  prove parts == parts[..done] + [parts[done]] + parts[done + 1..]
  prove is_permutation(written + ordered + rest, all)
}

proof fn forms_keep_their_standing(
  stored: [Building],
  sites: [Site],
  neighbors: Neighborhood,
  drawn: [Building],
  options: Options,
) {
  require is_survey_of(neighbors.survey, drawn, options), have_their_forms(stored, sites, neighbors)
  require sites.all_distinct(site => site.index)

  claim keep_their_standing(stored, indexes(sites), drawn, options)

  prove every i, first in sites {
    every j, second in sites {
      i == j
        or stand_as_drawn(
          walls_of(drawn[first.index]),
          walls_of(drawn[second.index]),
          walls_of(stored[i]),
          walls_of(stored[j]),
          neighbors.survey.seam,
          options.tolerance,
        )
    }
  } by {
    if i != j {
      forms_stand_as_drawn(
        neighbors,
        first.index,
        second.index,
        [drawn[first.index], drawn[second.index]],
        [stored[i], stored[j]],
      )
    }
  }
}
