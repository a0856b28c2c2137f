# Notes

## Open questions about the spec
None.

## Rules that must always hold
1. Every building that I put in comes back once, under its own identifier.
2. Every outline that comes back is closed, and doesn't cross or touch itself.
3. No wall is further than the tolerance from where I drew it, and no part of a wall that I drew is further than that from what comes back. The only exception is a courtyard that's filled in.
4. A building whose shape was changed never covers a footpath that I supplied, except for that path's ground around the building's own door.
5. A courtyard always comes back if I marked it as important, if it has a footpath in it, or if it's both larger than the small courtyard area and wider than the light well width.
6. A tile can be read without any other, and a view gets exactly the buildings that are in it.
7. A damaged tile is refused, and never crashes the phone.
8. A building whose rings only touch is never refused for that.
9. With a seam set, buildings that were apart come back apart, and those that were joined come back joined all along their party wall, whichever tiles they're in.
10. A crooked neighbor never costs a building its right angles, unless rule 9 needs that. So an outline or a courtyard that would be squared is otherwise never a copy of one that isn't, though crooked houses may be copies of each other.
11. A path through a building makes it an arcade, which is exact. Once in a while that makes a house that touches it exact too, but in straight rows, single or back to back, never one that doesn't touch it.

## Other rules that a user would notice

### Buildings and tiles
- Several buildings may share an identifier, as the parts of one often do, and each comes back.
- Buildings come back in the tile's order. A ring comes back counterclockwise, with its first corner not repeated, and may start at a different corner.
- One flaw refuses the whole map, since any repair would be a guess. A ring with no area is a flaw, and so is any ground of a courtyard that's outside the outline or in another courtyard, even if it's small and unmarked. Courtyards may fill the whole outline.
- A building is whole in one tile, so tiles' bounds can overlap. Tiles are cut by the count of buildings and not on a fixed grid, so adding a building can change many of them.
- `bounds_of`, and a view that misses a tile's bounds, only check the tile's checksum and header. A corner that's off the map is only refused if its building is near the view.

### Shapes
- A ring with at least as many tiny jogs as real walls, like one that was traced from pixels, is straightened before it's squared. With pixels of more than about half the tolerance, it may come back as stairs.
- A building that has a main direction only takes a neighbor's angle or shape, or the map's axes, if that leaves it no jog that it would lose alone or at its own angle. A tiny jog may stay where removing it would break rule 9.
- Copies are only made within a tile, and never of a shape that has more than 128 corners once it's simplified. With a seam, a plain rectangle within the seam plus twice the tolerance of another house is only a copy if that gives just the walls that it would have had anyway. Any other house in a terrace may take an earlier one's shape, if that leaves its party walls on the same grid lines.
- A tolerance that's larger than the buildings makes tiles larger again, since the grid is then too coarse for them and they're stored exactly.

### Footpaths
- A footpath includes its edge, so touching it counts as covering it. An odd width is rounded up, a path of one point is a disk, and one with no points is ignored. Footpaths aren't stored in the tiles.
- Where a change covers a path by a door, it may be rejected for coming within about 3 units of the rest of that straight piece of path. If the piece and the building are both over 65,536 units long, that margin grows with them.

### Courtyards
- A small courtyard or a light well that has to stay is kept as a large one is, and may be squared. Its building's others may still be filled in.
- With a seam, one stays if another building's wall is in it or within the seam of it, even if the two buildings overlap. A neighbor that's outside the house's outline, or no further into it than the seam, doesn't count, and if filling the courtyard would then break rule 9, the house is exact. A building is inside, however wide the seam is, if its middle is in the outline and none of its corners is further out than the seam.

### Seams
- A party wall is all the points of either building's walls that are within the seam of the other's, exactly the seam included. A courtyard's walls count, and a courtyard isn't under the roof.
- Two buildings that overlap still keep the rules with every other. If they overlap by up to 2 more than the seam, they may be kept joined. The check of a party wall errs toward rejecting a change, by about 3 units.
- The squarest houses are fitted first, so one that leans may take free coordinates to meet a true rectangle. A house in a terrace that can't be squared still has its party walls put on the terrace's grid lines, if they run nearly along them.
- In a single row, a joined house with a cut corner is only squared if that can be done on the row's grid. Otherwise it keeps its cut corner and the right angles that were drawn.
- A house that can't meet its neighbors in any other way keeps its drawn corners. It's free and not exact, and still loses its light wells, if the other rules allow that. Its neighbors meet its drawn walls, as an exact building's do, so they may keep their own drawn corners, or gain one where it ends partway along their wall.
- In rows that stand back to back, party walls needn't line up. Two that miss by less than a cell of the grid may come back a cell or two apart. A few houses of a long block are free, where its back wall moves to the next grid line.

### Time
- With a seam, the time to encode grows with the square of the buildings that are within the seam of each other, or that are joined to any one building.
- One building with tens of thousands of courtyards takes a few seconds to encode if each has a door or they're listed in no order. So does a courtyard with one wall that touches tens of thousands of corners.
