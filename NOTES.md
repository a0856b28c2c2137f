# Notes

## Open questions about the spec
None.

## Rules that must always hold
1. Every building that I put in comes back once, under its own identifier.
2. Every outline that comes back is closed, and doesn't cross or touch itself.
3. No wall is further than the tolerance from where I drew it, and no part of a wall that I drew is further than that from what comes back.
4. A building whose shape was changed never covers a footpath that I supplied, except for that path's ground around the building's own door.
5. A courtyard that I marked as important is always there, and so is one with a footpath in it.
6. A tile can be read without any other, and a view gets exactly the buildings that are in it.
7. A damaged tile is refused, and never crashes the phone.
8. A building whose rings only touch is never refused for that.
9. With a seam set, buildings that were apart come back apart, and those that were joined come back joined all along their party wall, whichever tiles they're in.
10. Rules 1 to 8 hold with any seam.
11. A courtyard that's both wider than the light well width and larger than the small courtyard area always comes back.
12. The light well width costs nothing when it's 0, in bytes or in time.
13. A crooked neighbor never costs a building its right angles, unless rule 9 needs that.
14. Once in a while an arcade may make a house that touches it exact, but it stops there. In straight rows, single or back to back, it never makes one exact that doesn't touch it.

## Other rules that a user would notice
- A ring comes back counterclockwise, with its first corner not repeated, and may start at a different corner. Buildings come back in the tile's order, and not the order that they were given in.
- Several buildings may share an identifier, as the parts of one often do. Each comes back.
- An outline or a courtyard that crosses or touches itself, or has no area, refuses the whole map, since any repair would be a guess. The failure names the building.
- An unmarked courtyard up to an area that the caller chooses may be filled in. The tolerance doesn't apply to that. With no seam, that's so even if another building stands in it.
- A light well is filled in or kept just as a small courtyard is, whatever its area, and the tolerance doesn't apply to that either. So rules 5 and 9 outrank the light well width.
- With no seam, each building is fitted alone, so two that share a wall may come back with a gap or an overlap of up to twice the tolerance.
- Two buildings overlap if some point of one's walls is under the other's roof, and further than the seam from all of the other's walls. Otherwise they're joined if their walls come within the seam of each other, exactly the seam included, and otherwise they're apart. A courtyard's walls count, and a courtyard isn't under the roof.
- A party wall is all the points of either's walls that are within the seam of the other's. Every point of the drawn one is within the tolerance plus the seam of the one that comes back.
- Nothing is promised between two buildings that were drawn overlapping. Each still keeps the rules with every other.
- With a seam, a terrace is still squared and copied, houses that can't be squared and stay joined take free coordinates, and an exact building's neighbors meet its drawn walls. A tiny jog may stay where removing it would break rule 9.
- On a town's mix of buildings or a straight row, a seam like 2 or 20 adds at most half to the bytes, and at most triples the time to encode. That includes rows with cut corners, bay windows, slanting backs or notched party walls. Other maps and seams have no such limit, and README.md has a table of their costs.
- Some straight rows can't keep those limits: houses that can only just be squared (up to twice the bytes and 10 times the time), walls that curve smoothly into the party wall (16 times the bytes and 6 times the time), party walls that interlock (7 times the time), and gaps that are narrower than the seam (a little over 3 times the time). A short row can go over the limit of bytes if it needs a second shape. README.md gives the sizes.
- With a seam, a small courtyard or a light well is kept if another building's wall is in it or within the seam of it, even if the two buildings overlap. Its building's other courtyards may still be filled in.
- A neighbor that's outside a house's outline, or no further into it than the seam, keeps none of that house's courtyards. If filling one would break rule 9, the house is exact. A building stands inside, however wide the seam is, if its middle is in the outline and none of its corners is further out than the seam.
- With a seam, a plain rectangle that's close to another house is only a copy if that gives just the walls that it would have had anyway. Any other house in a terrace may take an earlier one's shape, if that leaves its party walls on the same grid lines. Close is within the seam plus twice the tolerance.
- In a single row, a joined house with a cut corner is only squared if that can be done on the row's grid. Otherwise it keeps its cut corner and the right angles that were drawn.
- A house in a terrace that can't be squared still has its party walls put on the terrace's grid lines, if they run nearly along them.
- Two that overlap by up to 2 more than the seam may be kept joined, as if they didn't overlap. The check of a party wall errs toward rejecting a change, by about 3 units.
- A free house that meets an exact neighbor may have the very corners that were drawn, and may gain a corner where a neighbor ends partway along its wall.
- A house that can't meet its neighbors in any other way keeps its drawn corners, and they meet those. It's free and not exact, and still loses its light wells, if the other rules allow that.
- In rows that stand back to back, party walls needn't line up. Two that miss by less than a cell of the grid may come back a cell or two apart. A few houses of a long block are free, where its back wall moves to the next grid line.
- With a seam, the time to encode grows with the square of the buildings that are within the seam of each other, or that are joined to any one building.
- Tiles are trusted, and the checksum is only for accidents.
- A supplied courtyard may touch the outer wall or another courtyard, and courtyards may fill the whole outline. One is refused if any of its ground is outside the outline or in another courtyard, even if it's small and unmarked. A changed building's rings never touch.
- A footpath includes its edge, so touching it counts as covering it. An odd width is rounded up, a path of one point is a disk, and one with no points is ignored. Footpaths aren't stored in the tiles.
- A footpath's first or last point is a door of a building if it's within the tolerance of one of its drawn walls, a courtyard's included, and the drawn building touches or covers the path's round end there. The changed building may cover that path's ground within the tolerance plus the path's width of that door. The rest of the path counts in full, as does every other path, and the whole path against any other building. So a path through an arcade makes its building exact.
- A footpath is in a courtyard if any of its ground is, or touches the courtyard's wall. The courtyard is then kept as a large one is, and may be squared.
- Where a change covers a path by a door, it may be rejected for coming within about 3 units of the rest of that straight piece of path. If the piece and the building are both over 65,536 units long, that margin grows with them.
- A ring with at least as many tiny jogs as real walls, like one that was traced from pixels, is straightened before it's squared. That takes pixels of up to about half the tolerance. With larger ones, it may come back as stairs.
- A building that has a main direction only takes a neighbor's angle or shape, or the map's axes, if that leaves it no jog that it would lose alone or at its own angle.
- An outline or a courtyard that would be squared is never a copy of one that isn't, unless it can't be squared where it meets its neighbors. Crooked houses may be copies of each other.
- With a seam, the squarest houses are fitted first, and a crooked one meets them. So a house that leans may take free coordinates to meet a true rectangle.
- A building that's stored exactly keeps all of its courtyards, even the small ones and the light wells.
- A tolerance that's larger than the buildings makes tiles larger again, since the grid is then too coarse for them and they're stored exactly.
- A shape that still has more than 128 corners once it is simplified is never copied, and copies are only made within a tile.
- One building with tens of thousands of courtyards takes a few seconds to encode if each has a door or they're listed in no order. So does a courtyard with one wall that touches tens of thousands of corners.
- `bounds_of`, and a view that misses a tile's bounds, only check the tile's checksum and header. A corner that's off the map is only refused if its building is near the view.
- A building is whole in one tile, so tiles' bounds can overlap. Tiles are cut by the count of buildings and not on a fixed grid, so adding a building can change many of them.
