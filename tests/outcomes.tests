// Encodes a map for a test, and collects what came back.

import walkmap { Building, Footpath, Method, Options, Tile }
import ./plain_rules { expect_rules_hold }

// Both lists are in the order of the identifiers.
pub data Outcome { methods: List<Method>, stored: List<Building>, bytes: Int }

pub fn Outcome.of(tiles: [Tile]) -> Outcome {
  Outcome {
    methods: tiles.flat_map(tile => tile.contents).sorted_by(it => it.id).map(it => it.method),
    stored: tiles.flat_map(tile => walkmap.decode(tile.bytes)).sorted_by(it => it.id),
    bytes: tiles.sum(tile => tile.bytes.size),
  }
}

// This also checks the map against every rule, by the plain model. For a map that's too large for
// that, use `Outcome.of`.
pub fn encoded(
  buildings: [Building],
  paths: [Footpath] = [],
  options: Options = Options {},
) -> Outcome {
  tiles = expect_rules_hold(buildings, paths, options)
  expect tiles.size <= 1 or buildings.size > options.buildings_per_tile
  Outcome.of(tiles)
}

pub fn encoded_size(
  buildings: [Building],
  paths: [Footpath] = [],
  options: Options = Options {},
) -> Int {
  walkmap.encode(buildings, paths, options).sum(tile => tile.bytes.size)
}

pub fn is_squared_or_copied(method: Method) -> Bool { method is not :free | :exact }
