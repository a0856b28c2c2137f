# walkmap

This Stet package stores the building outlines of an offline city map, in about 7 bytes a building, identifier included. You give it buildings and footpaths, and it returns small tiles. A phone can read each tile alone, and decode only the buildings that are in view.

It saves space by moving walls a little, within a *tolerance* that you choose. Nearly right angles are *squared* and tiny jogs are removed, so that a house is just a street angle and some wall lengths. A similar neighbor becomes a shifted or mirrored *copy*, and a round tower or an irregular landmark gets *free* coordinates. If no change is allowed, a building is *exact*, which means that it's stored as it was drawn and takes more bytes.

## Getting started
Run these commands in the folder that holds this package, here called walkmap. They create a program and add the package to it.

    stet new my_map tool empty
    cd my_map
    stet add ../walkmap local/walkmap

Put the code below in src/main.stet, and run it with `stet run`. It stores two houses, decodes a view of the second, and prints `102 has 4 corners`.

```stet
import local/walkmap { Bounds, Building, Footpath, Options, Point }

fn at(x: i32, y: i32) -> Point { Point { x, y } }

fn main() {
  houses = [
    Building { id: 101, outline: [at(0, 0), at(805, 6), at(798, 1203), at(-4, 1195)] },
    Building { id: 102, outline: [at(2000, 3), at(2801, 0), at(2804, 1198), at(1997, 1204)] },
  ]

  sidewalk = Footpath { points: [at(-500, -150), at(3500, -150)], width: 200 }
  tiles = walkmap.encode(houses, [sidewalk], Options { tolerance: 50 })

  // Ship each tile's bytes. On the phone:
  view = Bounds.between(at(1500, 0), at(5000, 5000))
  for tile in tiles {
    for house in walkmap.decode_view(tile.bytes, view) {
      Console.print("{house.id} has {house.outline.size} corners")
    }
  }
}
```

Coordinates are `i32`s on a flat map, so project latitude and longitude first. The default options suit centimeters, and so do the sizes on this page.

## What you can rely on
**These are proved** of the tiles that `encode` returns:
- Every building comes back once, under its identifier, and no outline crosses itself.
- No wall moves by more than the tolerance. A small or narrow courtyard may be filled in, but never one that you marked as important.
- A building that was changed covers no footpath, except by its own door.
- If you set a *seam*, which is how close two walls have to be to count as one, houses that were joined stay joined, and those that were apart stay apart.
- A view gets exactly those of a tile's buildings whose bounds meet it.

These hold because every call of `encode` checks each change and reads each tile back. It's also proved that no bytes can make the decoder panic or hang, short of running out of memory.

**It's only tested** that tiles are small, that buildings stay recognizable, that `encode` finishes without a panic and in good time, and that the checksum catches damage. The package has been tried on made-up towns, and not on a real city's data. The last section of this page has the details.

## Before you ship a map
- **Check where a tile came from,** if your app downloads it, as by a signature. Tiles are trusted, and the checksum is only for accidents. A forged tile can fill the phone's memory, since it can decode to about 1,400 times its size. Its outlines can also cross themselves, or lie outside its bounds, where a view may miss them.
- **Choose a seam,** if your houses stand wall to wall, close together or in each other's courtyards. With none, each building is fitted alone, so a shared wall can open or overlap by up to twice the tolerance, a narrow gap can close, and a filled courtyard can hide a building. Choosing a seam, below, says how.

These limits may also show in your map:
- A path of width 0, the default, can miss its door and make the house exact, so give it a width of at least 2.
- A wide path that reaches its door at a shallow angle can make the house exact, so have it meet the wall at 30 degrees or more.
- A sidewalk within about 3 cm of a wall can make the house exact too, so draw it a little narrower or further away.
- Houses that overlap by a little more than the seam can come back with an alley between them, so make the seam at least as wide as the overlap.
- A round bay up to about 4 m wide comes back as a box, unless you lower the tolerance.
- With a seam, many buildings on one footprint are slow (2,000 take about 7 s), so pass each footprint only once.

## Calls and options
| Call | What it does |
|-|-|
| `encode(buildings, paths, options)` | It returns the tiles. Each has its `bytes`, its `bounds`, and `contents` that say how each building was stored. It fails with `BadBuilding` if one has a flaw. |
| `find_flaw(building)` | It says why `encode` would refuse a building, so that you can mend it or leave it out. |
| `bounds_of(bytes)` | It returns the box around a tile's buildings. Keep these, and load only the tiles that meet the view. |
| `decode_view(bytes, view)` | It returns the buildings whose bounds meet the view. It reads the whole tile's numbers, but works out corners only near the view. |
| `decode(bytes)` | It returns all of a tile's buildings. Like the two above, it fails with `Damaged` on bad bytes. |

| Option | Default | Meaning |
|-|-|-|
| `tolerance` | 50 | This is how far any point of a wall may move, up to 1,000,000. |
| `small_courtyard_area` | 100,000 (10 m²) | A courtyard up to this area may be filled in, unless it has `is_important: true` or a footpath in it, or a seam is set and it has a building in it. A house next door doesn't count, so one against a party wall is filled in. With this, the light well width and the tolerance at 0, nothing is lost. |
| `light_well_width` | 0 | A courtyard of any area is filled in if, as drawn, all of it fits between two parallel lines this far apart, up to 1,000,000. The lines may run in any direction, exactly this width counts, and a bent courtyard is measured as a whole. So 150 fills a well of 1 by 20 m, and keeps a patio of 4 by 4 m. It has the same exceptions as the area, and a building that's stored exactly keeps all of its courtyards. |
| `buildings_per_tile` | 256 | This is the most in one tile, up to 4,096. |
| `seam` | unset | This is how close two walls have to be to count as one, up to 1,000,000. See Choosing a seam, below. |

The format is described at the top of tile.stet, shape.stet and numbers.stet in format/. NOTES.md has the finer rules.

## Paths to doors
A building may cover the very end of a path that leads to its door, so it's squared or copied as its neighbors are. A path's first or last point is a door if it's within the tolerance of one of the building's drawn walls, a courtyard's included, and the drawn building touches or covers the path's round end there. That building may then cover that path's ground within the tolerance plus the path's width of the door.

## Choosing a seam
The seam is how close two walls have to be to count as one, as in `Options { seam: 2 }`. Two buildings are *joined* if their walls come within it, *apart* if they don't, and *overlap* if one's wall goes further than that under the other's roof. With a seam, those that were apart come back apart, and those that were joined come back joined all along their party wall, whichever tiles they're in. Nothing is promised between two that overlap. The format and the phone's calls are the same.

Make it a little more than the error between two drawings of one wall, and less than your narrowest real gap. In centimeters, that's 2 if houses share corners, and 20 for a rough survey. If it's too small, walls that should be one count as apart or overlapping. If it's too large, real gaps count as party walls, and may close. Under 2 it leaves no room for rounding, which costs bytes and time.

On a town's mix of buildings or a straight row, a seam like 2 or 20 adds at most half to the bytes, and at most triples the time. A few kinds of row cost more, and so do other maps and seams, as the next section shows.

A terrace is still squared and copied, and its crooked houses share a shape. A crescent takes free coordinates, and so does a house that has to meet an exact neighbor or one at another angle. The time grows with the number of buildings that are within the seam of each other, so keep it well under a house's width. Encoding also holds about 700 bytes more for each building.

## Size and speed
Run these in the package's own folder to see the demo and the benchmark.

    stet build demo/main.stet -o tmp/demo && tmp/demo > tmp/town.svg
    stet build bench/main.stet -o tmp/bench && tmp/bench

The demo draws one view of a made-up town, with each building colored by how it was stored. The benchmark uses a made-up city of a million buildings and six million corners. A real city's sizes will differ.

| Tolerance | 0 | 25 cm | 50 cm | 1 m |
|-|-|-|-|-|
| Bytes a building | 18.8 | 8.3 | 7.0 | 5.5 |

A path to every building's door adds nothing to the 7.0 bytes, and makes encoding take nearly twice as long.

On one core of a server, encoding that city takes 5 to 8 s. Decoding all of it takes 0.25 to 0.5 s, and a view of 200 by 400 m about 0.2 ms.

### What a seam costs
This table compares each map with the same one without a seam.

| Map | Seam | Bytes, against no seam | Time to encode |
|-|-|-|-|
| The made-up city | 20 | 1.05 times (7.3 a building) | 2.8 times |
| The made-up city | 2 | 1.08 times (7.5 a building) | 2.7 times |
| A row of 100,000 joined rectangles | 2 | 1.12 times | 2.5 times |
| The same with cut corners, bay windows, slanting backs or notches | 2 or 20 | 1.0 to 1.15 times | 1.9 to 2.7 times |
| Only rows that are back to back | 2 | 1.2 times | 6 to 7 times |
| The same, with party walls that don't line up | 2 | 1.4 times | 8 to 9 times |
| Only houses that are joined on all four sides | 2 or 20 | 1.3 to 1.5 times | 10 to 12 times |
| Only crescents | 2 | 1.3 to 3.3 times | 3 to 9 times |
| Only a slanting row of uneven depths | 0 | 4.8 times | 30 times |
| The made-up city | 10,000 | 1.3 times | 20 times |

These kinds of straight row can't keep the limits of half as many bytes again and three times the time. The sizes are for the default tolerance, and the costs are the worst that were measured.

| A row of | Bytes | Time to encode |
|-|-|-|
| Houses that can only just be squared, with a cut corner of 60 to 100 cm or a wall that slants by 90 to 200 cm | Up to 2 times | Up to 10 times |
| Houses whose front or back curves smoothly into the party wall | Up to 16 times | Up to 6 times |
| Houses whose party walls interlock in steps | Within the limit | Up to 7 times |
| Houses with gaps that are narrower than the seam | Within the limit | A little over 3 times |

A short row can also go over the limit of bytes, if it needs a second shape.

## What's proved and tested, in detail
The claims are about every point of a wall or a path, including those between whole coordinates. Their words are defined in geometry/exact.stet and encoding/promises.stet, those for paths and doors in geometry/footpaths.stet and geometry/doors.stet, those for seams in geometry/party_walls.stet, and those for light wells in geometry/strips.stet. The main ones are on `encode` and `decode_view`, and the lemmas are in the proofs/ folders beside the code.

**Proved of the tiles that `encode` returns**
- Together they decode to each of your buildings once, under its identifier.
- No outline or courtyard crosses or touches itself.
- A building either has just the walls and courtyards that you drew, or else all of these hold:
  - Every point of its outline is within the tolerance of the drawn one, and the other way round. The same is true of each courtyard that's kept.
  - A courtyard is only lost if it's unmarked, is either no larger than `small_courtyard_area` or no wider than `light_well_width`, and has no point of a footpath in it or on its walls. Each that comes back is one of yours, with its mark. At least as many come back as had to be kept, and the number of important ones is the same.
  - No point of a footpath, to its full width, is under its roof or on a wall, except within the tolerance plus that path's width of one of its ends that's a door of this building.
  - No two of its rings touch, and each courtyard's corners are inside the outline and outside the other courtyards.
- With a seam, two buildings that were drawn apart also come back apart, and two that were drawn joined come back joined, whichever tiles they're in. Every point of their drawn party wall is within the tolerance plus the seam of the one that comes back.
- Each tile can be read alone, has at most `buildings_per_tile` buildings, and has the smallest bounds that hold their outlines.
- `decode_view` gives exactly those of a tile's buildings whose bounds meet the view.

**Checked on every call of `encode`.** Those proofs rest on three checks.
- Straightening, squaring, simplifying, copying and meeting a neighbor only make proposals, and aren't proved. Each is checked against the drawn building, and with a seam against its neighbors, and if none passes, it keeps its drawn corners. It's proved that this check lets no bad proposal through, and misses no neighbor. It's also proved that an exact building has the drawn corners and courtyards, once its rings are *tidied*: repeated corners are dropped, and each ring runs counterclockwise.
- Finding the two lines around a light well isn't proved. They're checked against the width and against each of its corners, and that check is proved.
- Writing a tile isn't proved. Each is decoded, and compared with what was laid out. A difference would be a bug, and panics.

**Proved of any input**
- `encode` fails exactly when `find_flaw` finds a flaw in some building, and names one that has it.
- The check inside `find_flaw` is given the tidied rings. It finds a flaw if a ring crosses or touches itself, two rings cross, or a courtyard has a corner outside the outline or inside another courtyard.
- If none of those is true, the check accepts rings that are apart. When it's told to, it also accepts rings that only touch, at points or along walls. That means that no walls cross, no point of a courtyard's wall is outside the outline or inside another courtyard, and no two courtyards are the same ring.
- No bytes can make `decode`, `decode_view` or `bounds_of` panic or loop forever, short of running out of memory. They accept only bytes with the right version and checksum.
- A tile gives at most 4,096 buildings, and a view gets none whose bounds are outside it.

**Only tested**
- That `encode` ends and doesn't panic, that tidying a good ring never gives it a flaw, and that `find_flaw` does tell its check to accept rings that only touch.
- That an overlap is always refused where supplied rings touch, even if no walls cross and no corner is out of place. The same test checks that "only touch", above, is the same as sharing no ground.
- That good proposals are made and accepted, so that the tiles are small and a building keeps the corners of its plan. Storing everything exactly would satisfy every proof.
- That a door costs next to nothing, and that a neighbor or the map's axes don't make a house keep a jog or lose its right angles. It's proved that the footpath check only rejects a change that covers some path, and not that it accepts every one that a door allows.
- That with a seam, terraces are still squared and copied, and the town and straight rows stay within half as many bytes again. The time is only tested on five rows, of rectangles, cut corners, bay windows, slanting backs and notches. The tables' other figures were measured once.
- That in straight rows, single or back to back, an arcade makes no house exact that doesn't touch it, and that party walls that don't line up make none exact.
- That a courtyard with a building in it is kept, and that one against a party wall isn't. The proof only rules out filling one where that would make the two overlap, or break another of the seam's rules.
- That every light well is found and filled in. The proof only rules out filling one that's too wide.
- That long footpaths don't make `encode` slow.
- That rings come back counterclockwise, and that `contents` names the right method.
- That the checksum catches a flipped bit or a missing end, and that a tile with a right checksum is refused for an impossible number or for bytes left over. It's proved that reading a tile's buildings ends with the test for those bytes.
- That the bytes stay as they are in this version of the format.

The rules are also tested from the decoded bytes against a plain model that shares no code with the package, on towns, cramped outlines, crowded courtyards and jumbles of neighbors.
