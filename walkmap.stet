// Stores a city's building outlines in small tiles, from which a phone decodes what's in view.
//
// Coordinates are whole numbers on a flat map, in a unit that you choose. The default options suit
// centimeters.

pub module

part encoding/proofs/walkmap

import ./encoding/choice
import ./encoding/filling
import ./encoding/layout { Layout }
import ./encoding/neighborhood { Neighborhood, forms_stand_as_drawn }
import ./encoding/promises { stands_for, tidying_changes_nothing }
import ./encoding/rules { Rules }
import ./encoding/stages
import ./encoding/survey { Survey }
import ./encoding/tiling { Site, joined }
import ./format/damage
import ./format/tile
import ./geometry/building
import ./geometry/footpaths { Footpaths }
import ./geometry/party_walls { stand_as_drawn, walls_of }
import ./geometry/plane

pub type Distance = plane.Distance

pub type Point = plane.Point
pub type Bounds = plane.Bounds
pub type Building = building.Building
pub type Courtyard = building.Courtyard
pub type Footpath = footpaths.Footpath
pub type Method = choice.Method
pub type Flaw = building.Flaw
pub type Damaged = damage.Damaged
pub type BuildingCount = tile.BuildingCount

pub data Options {
  // How far any point of a wall may move.
  tolerance: Distance = 50,

  // A courtyard with at most this area may be filled in, unless it's marked as important, has a
  // footpath in it, or has a building in it when a seam is set.
  small_courtyard_area: Size = 100_000,

  // So may one of any area that fits between two parallel lines this far apart, in any direction.
  light_well_width: Distance = 0,

  // Smaller tiles are quicker to decode, and larger ones take fewer bytes in all.
  buildings_per_tile: BuildingCount = 256,

  // How close two walls have to be to count as one. If it's set, buildings that are joined stay
  // joined, and those that are apart stay apart.
  seam: Distance? = none,
}

// A building is whole in one tile, so the bounds of neighboring tiles can overlap. Only `bytes` has
// to reach the phone.
pub data Tile { bounds: Bounds, bytes: List<u8>, contents: List<Entry> }

// Says how one building was stored. A tile's entries are in the order that `decode` gives.
pub data Entry { id: u64, method: Method }

// `index` is the building's position in the list that was given to `encode`.
pub data BadBuilding { index: Size, id: u64, flaw: Flaw }

BadBuilding is Shown {
  fn text(self) -> Text { "building {@id} can't be stored, since {@flaw}" }
}

// Returns the reason that `encode` would refuse a building, if it would.
pub fn find_flaw(drawn: Building) -> Flaw? {
  building.find_flaw(building.tidied(drawn), :may_touch)
}

// A ring may run either way, and may repeat its first corner at its end. It fails at the first
// building that has a flaw.
pub fn encode(buildings: [Building], paths: [Footpath], options: Options = Options {}) -> List<Tile>
    fails BadBuilding {
  claim fails == buildings.any(drawn => find_flaw(drawn) is not none)
  claim if fails e {
    e.index < buildings.size
      and e.id == buildings[e.index].id
      and find_flaw(buildings[e.index]) == e.flaw
  }

  // What the tiles decode to is each building once, in some order, and each keeps the rules.
  // With a seam, so does each pair of them, whichever tiles they're in.
  claim if succeeds {
    any order: List<Int> {
      is_permutation(order, range_list(0, buildings.size))
        and keep_their_standing(all_stored(result), order, buildings, options)
        and any rules: Rules {
          are_asked_for(rules, paths, options)
            and stand_for(all_stored(result), order, buildings, rules)
        }
    }
  }

  // Each tile can be read without any other.
  claim if succeeds {
    every encoded in result { can_be_read(encoded, options.buildings_per_tile) }
  }

  // A view gets exactly those of a tile's buildings that are in it.
  claim if succeeds {
    every encoded in result {
      every view: Bounds {
        decode_view(encoded.bytes, view) == stored_in(encoded).filter(it => it.is_in_view(view))
      }
    }
  }

  sites = sites_of(buildings)
  drawn_map = options.seam.map(seam => Survey(buildings, seam, options.tolerance))
  rules = Rules {
    tolerance: options.tolerance,
    small_courtyard_area: options.small_courtyard_area,
    light_well_width: options.light_well_width,
    footpaths: Footpaths(paths, buildings.size),
    occupied: drawn_map?.occupied else Set(),
  }

  var neighbors = if drawn_map is some(it) {
    some(stages.fit_close_buildings(it, rules))
  } else {
    none
  }

  spec all_sites = sites
  parts = tiling.split(sites, options.buildings_per_tile)
  var tiles = List<Tile>()
  spec var written: [Site] = []
  for done, part in parts {
    invariant is_permutation(written, joined(parts[..done]))
    invariant stand_for(all_stored(tiles), indexes(written), buildings, rules)
    invariant (neighbors is none) == (options.seam is none)
    invariant if neighbors is some(it) {
      is_survey_of(it.survey, buildings, options)
        and identical(it.rules, rules)
        and have_their_forms(all_stored(tiles), written, it)
    }

    ordered = tiling.in_writing_order(part)
    proof no_site_comes_twice(written, ordered, parts, done, all_sites)
    layout = if edit neighbors is some(it) {
      lay_out_among(edit it, buildings, ordered)
    } else {
      lay_out(buildings, ordered, rules)
    }

    encoded = write_tile(layout)
    tiles.push(encoded)
    spec written += ordered
  }

  proof permutation_map(written, all_sites, site => Int(site.index))
  proof if neighbors is some(it) {
    permutation_distinct(written, all_sites, site => site.index)
    forms_keep_their_standing(all_stored(tiles), written, it, buildings, options)
  }

  tiles
}

// Each building once, in the order that `decode` gives them, tile after tile.
spec fn all_stored(tiles: [Tile]) -> [Building] { tiles.flat_map(it => stored_in(it)) }

spec fn stored_in(encoded: Tile) -> List<Building> {
  decode(encoded.bytes) catch _ { [] }
}

// Whether these are the rules that the caller asked for.
spec fn are_asked_for(rules: Rules, paths: [Footpath], options: Options) -> Bool {
  rules.footpaths.paths == paths
    and rules.tolerance == options.tolerance
    and rules.small_courtyard_area == options.small_courtyard_area
    and rules.light_well_width == options.light_well_width
}

// Whether each stored building stands for the drawn one whose position is at its place in `order`.
spec fn stand_for(stored: [Building], order: [Int], drawn: [Building], rules: Rules) -> Bool {
  stored.size == order.size and every i, index in order {
    0 <= index < drawn.size and stands_for(stored[i], drawn[index], rules)
  }
}

// Whether every two stored buildings stand as their drawn ones did, if a seam is set.
spec fn keep_their_standing(
  stored: [Building],
  order: [Int],
  drawn: [Building],
  options: Options,
) -> Bool {
  seam = options.seam else return true
  stored.size == order.size and every i, first in order {
    every j, second in order {
      i == j
        or (0 <= first < drawn.size
          and 0 <= second < drawn.size
          and stand_as_drawn(
            walls_of(drawn[first]),
            walls_of(drawn[second]),
            walls_of(stored[i]),
            walls_of(stored[j]),
            seam,
            options.tolerance,
          ))
    }
  }
}

// Whether the tile's own bytes give its buildings, and the smallest bounds that hold them all.
spec fn can_be_read(encoded: Tile, most: Int) -> Bool {
  decode(encoded.bytes) returns all
    and 1 <= all.size <= most
    and all.map(it => it.id) == encoded.contents.map(it => it.id)
    and bounds_of(encoded.bytes) returns bounds
    and bounds == encoded.bounds
    and all.all(it => it.lies_in(bounds))
    and reach_every_edge(all, bounds)
}

spec fn reach_every_edge(buildings: [Building], bounds: Bounds) -> Bool {
  buildings.any(it => it.outline.any(corner => corner.x == bounds.low.x))
    and buildings.any(it => it.outline.any(corner => corner.x == bounds.high.x))
    and buildings.any(it => it.outline.any(corner => corner.y == bounds.low.y))
    and buildings.any(it => it.outline.any(corner => corner.y == bounds.high.y))
}

fn sites_of(buildings: [Building]) -> List<Site> fails BadBuilding {
  claim fails == buildings.any(drawn => find_flaw(drawn) is not none)
  claim if fails e {
    e.index < buildings.size
      and e.id == buildings[e.index].id
      and find_flaw(buildings[e.index]) == e.flaw
  }

  claim if succeeds {
    every drawn in buildings { is_simple_once_tidy(drawn) }
  }

  claim if succeeds { indexes(result) == range_list(0, buildings.size) }

  var sites = List<Site>()
  for index, drawn in buildings {
    if find_flaw(drawn) is some(flaw) { fail BadBuilding { index, id: drawn.id, flaw } }
    sites.push(Site { index, id: drawn.id, center: Bounds.around(drawn.outline).center() })
  }

  sites
}

fn lay_out(buildings: [Building], sites: [Site], rules: Rules) -> Layout {
  proved require every drawn in buildings { is_simple_once_tidy(drawn) }

  claim is_laid_out(result.stored, sites, buildings, rules)

  var layout = Layout(rules.tolerance)
  for done, site in sites {
    tidy = building.tidied(buildings[site.index])
    filling.add(edit layout, tidy, rules)
    proof tidying_changes_nothing(layout.stored[done], buildings[site.index], tidy, rules)
  }

  layout
}

fn lay_out_among(edit neighbors: Neighborhood, buildings: [Building], sites: [Site]) -> Layout {
  proved require every drawn in buildings { is_simple_once_tidy(drawn) }
  proved require has_plots_of(neighbors.survey, buildings)
    and sites.all_distinct(site => site.index)
  proved require every site in sites { site.index < buildings.size }

  claim identical(neighbors.survey, old neighbors.survey)
    and identical(neighbors.rules, old neighbors.rules)
  claim is_laid_out(result.stored, sites, buildings, neighbors.rules)
  claim have_their_forms(result.stored, sites, neighbors)
    and differ_only_at(old neighbors, neighbors, sites)

  var layout = Layout(neighbors.rules.tolerance)
  for done, site in sites {
    filling.add_among(edit layout, edit neighbors, site.index)
    proof tidying_changes_nothing(
      layout.stored[done],
      buildings[site.index],
      neighbors.survey.plots[site.index].tidy,
      neighbors.rules,
    )
  }

  layout
}

fn write_tile(layout: Layout) -> Tile {
  claim stored_in(result) == layout.stored and can_be_read(result, layout.stored.size)

  var bounds = Bounds.around(layout.stored[0].outline)
  for done, stored in layout.stored {
    invariant every earlier in layout.stored[..done] { earlier.lies_in(bounds) }
    invariant reach_every_edge(layout.stored, bounds)

    bounds = bounds.union(Bounds.around(stored.outline))
  }

  bytes = tile.write(bounds, layout.step, layout.shapes, layout.placements)

  // The rules were checked on the layout, so they only hold if the bytes say the same.
  (decoded, stated) = (decode(bytes), bounds_of(bytes)) catch _ {
    panic("a tile that was just written can be read")
  }

  if decoded != layout.stored or stated != bounds { panic("a tile reads back as it was laid out") }
  contents =
    List.filled_by(decoded.size, i => Entry { id: decoded[i].id, method: layout.methods[i] })
  Tile { bounds, bytes, contents }
}

// Returns the box around a tile's buildings, without decoding them.
pub fn bounds_of(bytes: [u8]) -> Bounds fails Damaged {
  claim never panics
  claim terminates
  claim if succeeds { tile.is_sealed(bytes) }

  tile.read_header(bytes).0.bounds
}

// Returns all of a tile's buildings. Each ring runs counterclockwise, and doesn't repeat its first
// corner.
pub fn decode(bytes: [u8]) -> List<Building> fails Damaged {
  claim never panics
  claim terminates
  claim if succeeds { tile.is_sealed(bytes) }

  tile.read(bytes, plane.whole_map)
}

// Returns those of a tile's buildings whose own bounds meet the view, even if only at its edge.
pub fn decode_view(bytes: [u8], view: Bounds) -> List<Building> fails Damaged {
  claim never panics
  claim terminates
  claim if succeeds { tile.is_sealed(bytes) }

  // It's exactly those of `decode`'s buildings that are in view, in the same order. Only a forged
  // tile has a building outside its bounds.
  claim if decode(bytes) returns all
      and bounds_of(bytes) returns bounds
      and all.all(it => it.lies_in(bounds)) {
    succeeds and result == all.filter(it => it.is_in_view(view))
  }

  tile.read(bytes, view)
}
