# Reviews

## 2027-01-09, at c8bdd8e

### What was tried
All of it went through the public calls, from a caller that isn't committed.

- About 450,000 random maps, with sizes from 4 to 10^9, corners at the map's edges, buildings drawn twice, and each option at both of its limits. None panicked or took over a second.
- Light wells against an independent model, in 83,708 buildings with 7,751 wells. Just the right courtyards were filled in. At a width of 0, 30,000 maps gave the same buildings and count of bytes as before the option.
- Sixteen known plans with jogs, pilasters, chamfers and crowded corners, at any angle, and 20,000 jogged houses alone and among neighbors. The plans came back, but for 2 in 100 of one that was surveyed every 30 cm with errors of 6, which were free.
- Thirteen kinds of straight row of 20,000 houses, with seams of 2 and 20. They kept to the limit of bytes. Rows of parallelograms, and one with gaps of 10, took 3.1 to 3.2 times as long, which is just over the limit of time.
- Doors from six kinds of path, rings of 20,000 corners, a wall around 90,000 houses, and the benchmark, whose sizes match README.md.
- Arcades in eleven kinds of row, which found the bugs below.

### Bugs
Both are in rows that stand back to back, with `Options { seam: 2 }`. Neither loses a building or moves a wall too far. A corner (u,v) is put on the map at (0.8u - 0.6v, 0.6u + 0.8v), as in the tests' rows.

**1. One arcade makes nearly all of two rows exact.**
- Input: two rows of 20 houses, each 825 wide and 1000 deep. House i has u from 825i to 825(i + 1). One row has v from 0 to 1000, and the other, which is listed second, from -1000 to 0. So the first house is (0,0), (660,495), (60,1295), (-600,800). A path of width 100 runs from (2700,3900) to (4500,1500), through the sixth house of each row.
- Right: those two are exact, their neighbors meet their drawn walls, and the rest are squared or copied. NOTES.md and README.md say so, and the seam's ticket says that an arcade "mustn't make its whole row exact". With a seam of 20, just those two are exact, in 149 bytes.
- Seen: 34 of the 40 are exact, up to the far end of the street, in 472 bytes. That's against 146 with no seam, and 113 with the seam and no path. With 100 in each row, 183 of the 200 are exact, in 2,204 bytes against 391. An exact house keeps its light wells, so with a well of 700 by 150 in each of the 40 and a width of 150, 34 wells come back. Without the path, none does.
- It isn't only that width or angle. Take such rows 600 wide along the map's own axes, and a path of width 100 from (3300,1500) to (3300,500), into one house. Then 13 are exact. Of 1,000 pairs of rows of random sizes and angles, an arcade made some other house exact in 188, and ten or more in 15.
- The open question in NOTES.md is about a single row, where it's rare and stops at the next house. It did so here too, though in 6 in 100 rows of parallelograms.

**2. Two rows whose party walls don't quite line up are nearly half exact, with no footpath at all.**
- Input: two rows of 50 houses as above, but 450 wide, and with 25 added to each u of the second row.
- Right: none is exact. NOTES.md says that a terrace is still squared and copied, and that houses that can't be squared and stay joined take free coordinates. README.md's table gives 1.2 times the bytes for rows that are back to back. With a seam of 20, all 100 are squared or copied, in 247 bytes.
- Seen: 45 of the 100 are exact, in 880 bytes. That's 4.8 times the 183 with no seam. With the rows lined up, it's 203.
- Widths of 500 to 900 at random, in 500 pairs of rows of 20, made 3 houses in 100 exact, and took 1.53 times the bytes in all.

### For the owner to decide
These follow the written rules, but could hurt a user.

- **A light well against a party wall stays with a seam, and makes its house exact.** The house from (0,0) to (1500,2400) has a well from (1400,200) to (1500,2200), and a neighbor from (1500,0) to (3000,2400). With a light well width of 150 it's filled in, but with a seam of 2 as well, it isn't. Apartment blocks often have their wells there.
- **With no seam, a light well is filled in over a building that stands in it,** such as a kiosk of 400 by 70 in a well of 2000 by 150. README.md warns of that.
- **A path of the default width, 0, often misses its door.** If its end is rounded to just outside a slanting wall, the building doesn't touch it, so it's no door. Of 2,000 houses with a path straight to the wall, 180 were exact. One is (5000,0), (5788,1173), (4959,1731), (4170,558), with a path from (5726,363) to (5394,586). With a width of 2, it's squared.
- **Houses that overlap by a little more than the seam can come back with an alley between them.** With a seam of 2, one from x = 0 to 610 and one from 605 to 1238, both 1000 deep, come back 33 apart. Nothing tells the caller that the seam was too small.
- **Many buildings on one footprint are slow with a seam,** as when each apartment has its block's outline. 500 take 0.6 s, and 2,000 take 10 s.

Forged tiles weren't tried, since the owner has settled that tiles are trusted.
