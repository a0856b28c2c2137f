// Stores a city's building outlines in small tiles, from which a phone decodes what's in view.
//
// Coordinates are whole numbers on a flat map, in a unit that you choose. The default options suit
// centimeters.

pub module

import ./encoding/fitting { Layout }
import ./encoding/rules { Rules }
import ./encoding/tiling { Site }
import ./format/damage
import ./format/tile
import ./geometry/building
import ./geometry/footpaths { Footpaths }
import ./geometry/plane

pub type Distance = plane.Distance

pub type Point = plane.Point
pub type Bounds = plane.Bounds
pub type Building = building.Building
pub type Courtyard = building.Courtyard
pub type Footpath = footpaths.Footpath
pub type Method = fitting.Method
pub type Flaw = building.Flaw
pub type Damaged = damage.Damaged
pub type BuildingCount = tile.BuildingCount

pub data Options {
  // How far any point of a wall may move.
  tolerance: Distance = 50,

  // A courtyard with at most this area may be filled in, unless it's marked as important.
  small_courtyard_area: Size = 100_000,

  // Smaller tiles are quicker to decode, and larger ones take fewer bytes in all.
  buildings_per_tile: BuildingCount = 256,
}

// A building is whole in one tile, so the bounds of neighboring tiles can overlap. Only `bytes` has
// to reach the phone.
pub data Tile { bounds: Bounds, bytes: List<u8>, contents: List<Entry> }

// Says how one building was stored. A tile's entries are in the order that `decode` gives.
pub data Entry { id: u64, method: Method }

// `index` is the building's position in the list that was given to `encode`.
pub data BadBuilding { index: Size, id: u64, flaw: Flaw }

BadBuilding is Shown {
  fn text(self) -> Text { "building {@id} can't be stored, since {@flaw}" }
}

// Returns the reason that `encode` would refuse a building, if it would.
pub fn find_flaw(drawn: Building) -> Flaw? {
  building.find_flaw(building.tidied(drawn), :may_touch)
}

// A ring may run either way, and may repeat its first corner at its end. It fails at the first
// building that has a flaw.
pub fn encode(buildings: [Building], paths: [Footpath], options: Options = Options {}) -> List<Tile>
    fails BadBuilding {
  var sites = List<Site>()
  for index, drawn in buildings {
    if find_flaw(drawn) is some(flaw) { fail BadBuilding { index, id: drawn.id, flaw } }
    sites.push(Site { index, id: drawn.id, center: Bounds.around(drawn.outline).center() })
  }

  limits = Rules {
    tolerance: options.tolerance,
    small_courtyard_area: options.small_courtyard_area,
    footpaths: Footpaths(paths),
  }

  tiling.split(sites, options.buildings_per_tile).map(part => {
    var layout = Layout(options.tolerance)
    for site in tiling.in_writing_order(part) {
      layout.add(building.tidied(buildings[site.index]), limits)
    }

    write_tile(layout)
  })
}

fn write_tile(layout: Layout) -> Tile {
  var bounds = Bounds.around(layout.stored[0].outline)
  for stored in layout.stored { bounds = bounds.union(Bounds.around(stored.outline)) }
  bytes = tile.write(bounds, layout.step, layout.shapes, layout.placements)

  // The rules were checked on the layout, so they only hold if the bytes say the same.
  decoded = decode(bytes) catch _ { panic("a tile that was just written can be read") }
  if decoded != layout.stored { panic("a tile reads back as it was laid out") }
  contents =
    List.filled_by(decoded.size, i => Entry { id: decoded[i].id, method: layout.methods[i] })
  Tile { bounds, bytes, contents }
}

// Returns the box around a tile's buildings, without decoding them.
pub fn bounds_of(bytes: [u8]) -> Bounds fails Damaged {
  claim never panics
  claim terminates
  claim if succeeds { tile.is_sealed(bytes) }

  tile.read_header(bytes).0.bounds
}

// Returns all of a tile's buildings. Each ring runs counterclockwise, and doesn't repeat its first
// corner.
pub fn decode(bytes: [u8]) -> List<Building> fails Damaged {
  claim never panics
  claim terminates
  claim if succeeds { tile.is_sealed(bytes) }

  tile.read(bytes, plane.whole_map)
}

// Returns those of a tile's buildings whose own bounds meet the view, even if only at its edge.
pub fn decode_view(bytes: [u8], view: Bounds) -> List<Building> fails Damaged {
  claim never panics
  claim terminates
  claim if succeeds { tile.is_sealed(bytes) }

  // It's exactly those of `decode`'s buildings that are in view, in the same order. Only a forged
  // tile has a building outside its bounds.
  claim if decode(bytes) returns all
      and bounds_of(bytes) returns bounds
      and all.all(it => it.lies_in(bounds)) {
    succeeds and result == all.filter(it => it.is_in_view(view))
  }

  tile.read(bytes, view)
}
