# walkmap

A Stet package that stores building outlines for an offline city map, in about 7 bytes a building, identifier included.

It finds each outline's main direction, squares nearly right angles, removes tiny jogs, and writes a street angle and alternating wall lengths. A similar neighbor becomes a shifted or mirrored copy, and a round tower or an irregular landmark gets free coordinates. A change that exceeds the tolerance or covers a footpath is rejected, and if no change is allowed, the building is stored exactly as it was drawn. The result is small tiles, each of which can be read alone.

## Using it
Add it to your project with `stet add DIR local/walkmap`. Coordinates are `i32`s on a flat map, so project latitude and longitude first. The default options suit centimeters.

```stet
import local/walkmap { Bounds, Building, Footpath, Options, Point }

fn at(x: i32, y: i32) -> Point { Point { x, y } }

fn main() {
  houses = [
    Building { id: 101, outline: [at(0, 0), at(805, 6), at(798, 1203), at(-4, 1195)] },
    Building { id: 102, outline: [at(2000, 3), at(2801, 0), at(2804, 1198), at(1997, 1204)] },
  ]

  sidewalk = Footpath { points: [at(-500, -150), at(3500, -150)], width: 200 }
  tiles = walkmap.encode(houses, [sidewalk], Options { tolerance: 50 })

  // Ship each tile's bytes. On the phone:
  view = Bounds.between(at(1500, 0), at(5000, 5000))
  for tile in tiles {
    for house in walkmap.decode_view(tile.bytes, view) {
      Console.print("{house.id} has {house.outline.size} corners")  // 102 has 4 corners
    }
  }
}
```

| Call | What it does |
|-|-|
| `encode(buildings, paths, options)` | Returns the tiles. Each has its `bytes`, its `bounds`, and `contents` that say how each building was stored. It fails with `BadBuilding` if one has a flaw. |
| `find_flaw(building)` | Says why `encode` would refuse a building, so that you can mend it or leave it out. |
| `bounds_of(bytes)` | Returns the box around a tile's buildings. Keep these, and load only the tiles that meet the view. |
| `decode_view(bytes, view)` | Returns the buildings whose bounds meet the view. It reads the whole tile's numbers, but works out corners only near the view. |
| `decode(bytes)` | Returns all of a tile's buildings. Like the two above, it fails with `Damaged` on bad bytes. |

| Option | Default | Meaning |
|-|-|-|
| `tolerance` | 50 | How far any point of a wall may move, up to 1,000,000. |
| `small_courtyard_area` | 100,000 (10 m²) | A courtyard up to this area may be filled in, unless it has `is_important: true`. With this and the tolerance at 0, nothing is lost. |
| `buildings_per_tile` | 256 | The most in one tile, up to 4,096. |

The format is described at the top of tile.stet, shape.stet and numbers.stet in format/. NOTES.md has the finer rules.

## Demo and benchmark
    stet build demo/main.stet -o tmp/demo && tmp/demo > tmp/town.svg
    stet build bench/main.stet -o tmp/bench && tmp/bench

The demo draws one view of a made-up town, with each building colored by how it was stored. The benchmark uses a made-up city of a million buildings and six million corners. It hasn't been tried on a real city's data, whose sizes will differ.

| Tolerance | 0 | 25 cm | 50 cm | 1 m |
|-|-|-|-|-|
| Bytes a building | 18.8 | 8.3 | 7.0 | 5.5 |

On one core of a server, encoding that city takes 5 to 8 s. Decoding all of it takes 0.25 to 0.5 s, and a view of 200 by 400 m about 0.2 ms.

## What's proved, and what isn't
**Proved**
- No bytes can make `decode`, `decode_view` or `bounds_of` panic or loop forever, short of running out of memory.
- A tile gives at most 4,096 buildings, and a view gets none whose bounds are outside it. That it gets all the others is only tested.

**Checked on every call of `encode`**
- Each changed building is checked against the drawn one: it has the same identifier and as many important courtyards, stays within the tolerance, doesn't cross itself and covers no footpath. It's proved that a building is laid out either in a form that passed this check or in its exact form, and that the check refuses another identifier or a lost important courtyard.
- Each tile is decoded, and compared with what was laid out. A difference would be a bug, and panics.

**Only tested**
- That the check's geometry (distance, crossing and covering) is right, and that the exact form is the drawn one. These are compared with a plain model that shares no code with the package, on towns and on cramped random outlines.
- That each building goes into exactly one tile, that `encode` doesn't panic, and that the tiles are small.
- That a tile with a flipped bit or a missing end is refused. The checksum is for accidents, so a tile that someone forged can decode to outlines that cross themselves.
