// Checks the rules in NOTES.md on one map, from the decoded bytes and by the plain model.

import walkmap { Building, Courtyard, Footpath, Options, Tile }
import ./plain
import ./plain_seams

pub fn expect_rules_hold(buildings: [Building], paths: [Footpath], options: Options) -> List<Tile> {
  tiles = walkmap.encode(buildings, paths, options)
  decoded = tiles.flat_map(tile => walkmap.decode(tile.bytes))
  expect decoded.map(it => it.id).sorted() == buildings.map(it => it.id).sorted()

  by_id = Map.of(decoded, it => (it.id, it))
  methods = Map.of(tiles.flat_map(tile => tile.contents), entry => (entry.id, entry.method))
  for drawn in buildings {
    stored = by_id.get(drawn.id) else panic("its identifier is there")
    rings = [stored.outline] + stored.courtyards.map(yard => yard.outline)
    expect rings.all(ring => plain.is_simple(ring) and plain.signed_area(ring) > 0.0)
    expect is_within(drawn, stored, paths, options)
    expect important_count(stored) == important_count(drawn)
    if methods.get(drawn.id) is some(:exact) {
      expect is_as_drawn(drawn, stored)
    } else {
      expect not paths.any(path => plain.blocks(stored, drawn, path, options.tolerance))
      expect plain.has_rings_apart(stored)
    }
  }

  if options.seam is some(seam) {
    stored = buildings.map(drawn => by_id.get(drawn.id) else panic("its identifier is there"))
    expect plain_seams.broken_pairs(buildings, stored, seam, options.tolerance) == []
  }

  tiles
}

fn is_as_drawn(drawn: Building, stored: Building) -> Bool {
  plain.is_same_ring(drawn.outline, stored.outline)
    and drawn.courtyards.size == stored.courtyards.size
    and drawn.courtyards.size.all_below(i => {
      drawn.courtyards[i].is_important == stored.courtyards[i].is_important
        and plain.is_same_ring(drawn.courtyards[i].outline, stored.courtyards[i].outline)
    })
}

fn important_count(building: Building) -> Int { building.courtyards.count(it => it.is_important) }

fn is_within(drawn: Building, stored: Building, paths: [Footpath], options: Options) -> Bool {
  limit = F64(options.tolerance) + plain.rounding
  plain.greatest_gap(drawn.outline, stored.outline) <= limit
    and stored.courtyards.all(yard => has_match(yard, drawn, limit))
    and drawn.courtyards.all(yard => has_match(yard, stored, limit) or may_go(yard, paths, options))
}

pub fn may_go(yard: Courtyard, paths: [Footpath], options: Options) -> Bool {
  not yard.is_important
    and (plain.area(yard.outline) <= F64(options.small_courtyard_area)
      or plain.width(yard.outline) <= F64(options.light_well_width))
    and not paths.any(path => plain.covers(Building { id: 0, outline: yard.outline }, path))
}

fn has_match(yard: Courtyard, building: Building, limit: F64) -> Bool {
  building.courtyards.any(other => {
    other.is_important == yard.is_important
      and plain.greatest_gap(yard.outline, other.outline) <= limit
  })
}
