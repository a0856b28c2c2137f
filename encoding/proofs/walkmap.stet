// How `encode` keeps track of which buildings it has written.

part of walkmap

spec fn indexes(sites: [Site]) -> [Int] { sites.map(site => Int(site.index)) }

spec fn is_simple_once_tidy(drawn: Building) -> Bool {
  building.tidied(drawn) returns _ and building.has_simple_rings(building.tidied(drawn))
}

spec fn is_laid_out(stored: [Building], sites: [Site], drawn: [Building], limits: Rules) -> Bool {
  stored.size == sites.size and every i, site in sites {
    site.index < drawn.size
      and stands_for(
        stored[i],
        drawn[site.index],
        limits.footpaths.paths,
        limits.tolerance,
        limits.small_courtyard_area,
      )
  }
}
