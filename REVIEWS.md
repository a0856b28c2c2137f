# Reviews

## 2027-01-09, at c8bdd8e

### What was tried
All of it went through the public calls, from a caller that isn't committed.

- About 450,000 random maps, with sizes from 4 to 10^9, corners at the map's edges, buildings drawn twice, and each option at both of its limits. None panicked or took over a second.
- Light wells against an independent model, in 83,708 buildings with 7,751 wells. Just the right courtyards were filled in. At a width of 0, 30,000 maps gave the same buildings and count of bytes as before the option.
- Sixteen known plans with jogs, pilasters, chamfers and crowded corners, at any angle, and 20,000 jogged houses alone and among neighbors. The plans came back, but for 2 in 100 of one that was surveyed every 30 cm with errors of 6, which were free.
- Thirteen kinds of straight row of 20,000 houses, with seams of 2 and 20. They kept to the limit of bytes. Rows of parallelograms, and one with gaps of 10, took 3.1 to 3.2 times as long, which is just over the limit of time.
- Doors from six kinds of path, rings of 20,000 corners, a wall around 90,000 houses, and the benchmark, whose sizes match README.md.
- Arcades in eleven kinds of row, which found the bugs below.

### Bugs
Both are in rows that stand back to back, with `Options { seam: 2 }`. Neither loses a building or moves a wall too far. A corner (u,v) is put on the map at (0.8u - 0.6v, 0.6u + 0.8v), as in the tests' rows.

**1. One arcade makes nearly all of two rows exact.**
- Input: two rows of 20 houses, each 825 wide and 1000 deep. House i has u from 825i to 825(i + 1). One row has v from 0 to 1000, and the other, which is listed second, from -1000 to 0. So the first house is (0,0), (660,495), (60,1295), (-600,800). A path of width 100 runs from (2700,3900) to (4500,1500), through the sixth house of each row.
- Right: those two are exact, their neighbors meet their drawn walls, and the rest are squared or copied. NOTES.md and README.md say so, and the seam's ticket says that an arcade "mustn't make its whole row exact". With a seam of 20, just those two are exact, in 149 bytes.
- Seen: 34 of the 40 are exact, up to the far end of the street, in 472 bytes. That's against 146 with no seam, and 113 with the seam and no path. With 100 in each row, 183 of the 200 are exact, in 2,204 bytes against 391. An exact house keeps its light wells, so with a well of 700 by 150 in each of the 40 and a width of 150, 34 wells come back. Without the path, none does.
- It isn't only that width or angle. Take such rows 600 wide along the map's own axes, and a path of width 100 from (3300,1500) to (3300,500), into one house. Then 13 are exact. Of 1,000 pairs of rows of random sizes and angles, an arcade made some other house exact in 188, and ten or more in 15.
- The open question in NOTES.md is about a single row, where it's rare and stops at the next house. It did so here too, though in 6 in 100 rows of parallelograms.

**2. Two rows whose party walls don't quite line up are nearly half exact, with no footpath at all.**
- Input: two rows of 50 houses as above, but 450 wide, and with 25 added to each u of the second row.
- Right: none is exact. NOTES.md says that a terrace is still squared and copied, and that houses that can't be squared and stay joined take free coordinates. README.md's table gives 1.2 times the bytes for rows that are back to back. With a seam of 20, all 100 are squared or copied, in 247 bytes.
- Seen: 45 of the 100 are exact, in 880 bytes. That's 4.8 times the 183 with no seam. With the rows lined up, it's 203.
- Widths of 500 to 900 at random, in 500 pairs of rows of 20, made 3 houses in 100 exact, and took 1.53 times the bytes in all.

### For the owner to decide
These follow the written rules, but could hurt a user.

- **A light well against a party wall stays with a seam, and makes its house exact.** The house from (0,0) to (1500,2400) has a well from (1400,200) to (1500,2200), and a neighbor from (1500,0) to (3000,2400). With a light well width of 150 it's filled in, but with a seam of 2 as well, it isn't. Apartment blocks often have their wells there.
- **With no seam, a light well is filled in over a building that stands in it,** such as a kiosk of 400 by 70 in a well of 2000 by 150. README.md warns of that.
- **A path of the default width, 0, often misses its door.** If its end is rounded to just outside a slanting wall, the building doesn't touch it, so it's no door. Of 2,000 houses with a path straight to the wall, 180 were exact. One is (5000,0), (5788,1173), (4959,1731), (4170,558), with a path from (5726,363) to (5394,586). With a width of 2, it's squared.
- **Houses that overlap by a little more than the seam can come back with an alley between them.** With a seam of 2, one from x = 0 to 610 and one from 605 to 1238, both 1000 deep, come back 33 apart. Nothing tells the caller that the seam was too small.
- **Many buildings on one footprint are slow with a seam,** as when each apartment has its block's outline. 500 take 0.6 s, and 2,000 take 10 s.

Forged tiles weren't tried, since the owner has settled that tiles are trusted.

## 2027-01-09, at 9bee378

The code is the same as at the review above, so its two bugs still stand. This one looked elsewhere.

### What was tried
All of it went through the public calls, from another project that isn't committed.

- Twenty-three kinds of straight row with seams of 2 and 20, among them rows with sidewalks, alleys, shared doors, annexes and narrow gaps, and rows of houses that aren't square. Those found bug 1. Three kinds of square row kept to the limit of bytes at tolerances from 5 to 200, and so did blocks around a yard.
- True rectangles among crooked neighbors, which found bug 2.
- Rectangles and Ls traced from pixels of 5 to 25, alone. All 5,000 came back squared, with their own corners. Also towers, round bays, walls 10 cm thick, halls up to 1 km long, and jogs in free outlines.
- Paths that reach a door at a slant, and sidewalks 0 to 10 from a wall.
- For time: a courtyard of 32,000 corners that's filled by another building, a hall with 8,000 shops or doors, and 90,000 houses in tiles of 1 to 4,096 and at tolerances up to 5,000. None took over 5 s, and nothing panicked.
- A tile cut short at either end, padded with zeros, spliced into another or joined to one. Each was refused. README.md's example runs as it says.

### Bugs
Neither loses a building or moves a wall too far. Options are the defaults unless given.

**1. A seam triples the bytes of a straight row whose houses aren't square.**
- Input: 200 identical houses that share corners, each with one cut corner: (0,0), (700,0), (700,800), (500,1000), (0,1000), with 700i added to each u of house i. A corner (u,v) is put on the map at (0.8u - 0.6v, 0.6u + 0.8v), so the first is (0,0), (560,420), (80,1060), (-200,1100), (-600,800). The seam is 2.
- Right: at most 463 bytes, which is half as much again as the 309 with no seam, in at most three times the time. NOTES.md gives those limits for a straight row with a seam like 2 or 20, and the owner confirmed them in the light well ticket.
- Seen: 938 bytes, or 3.0 times. A row of 100,000 takes 464,523 bytes against 152,599, and 9 times as long (1.58 s against 0.18 s). With a seam of 20, that row keeps to the limit of bytes, but takes 3.6 times as long.
- It isn't only that angle. Turned to each whole degree from 0 to 89, the row of 200 is over the limit at 83 of them. The median is 4.0 times, and the worst is 5.7. Along the map's own axes, it's 1.2.
- It isn't only that house or seam. These rows of 200, put on the map in the same way, are over the limit too:
  - A bay window: (0,0), (100,0), (250,-150), (550,-150), (700,0), (800,0), (800,1000), (0,1000), every 800. It takes 664 bytes against 312, with a seam of 2 or 20.
  - A slanting back wall: (0,0), (800,0), (800,1300), (0,1000), every 800. It takes 908 against 346, with a seam of 2.
  - A square house with a notch in each party wall: (0,0), (1200,0), (1200,500), (1100,500), (1100,900), (1200,900), (1200,1500), (0,1500), (0,900), (100,900), (100,500), (0,500), every 1200. It takes 534 against 337, with a seam of 2 or 20.

**2. One crooked house makes a street of true rectangles crooked.**
- Input: the house (0,0), (800,0), (770,1140), (-80,1200), and nine rectangles of 800 by 1200, from (1000i,0) to (1000i + 800,1200) for i from 1 to 9. Their identifiers are 0 to 9, in that order.
- Right: the nine come back with right angles, as they do without the first house. SPEC.md says that nearly right angles are squared, and keeps free coordinates for towers and irregular buildings. The copies are within the tolerance, but so was the jog that a house kept because of its neighbor, which the owner called a fault.
- Seen: all nine are copies of the crooked house, with a corner 5.5 degrees off square. The first is (1023,0), (1815,0), (1782,1155), (957,1188), so one side wall leans by 66 cm. A seam of 2 or 20 changes nothing.
- It's plainer in small buildings. Beside (0,0), (200,0), (290,120), (30,200), the square kiosk from (500,0) to (700,200) comes back as (660,-33), (693,231), (495,231), (528,33), with a corner 36 degrees off. Alone, it's square.
- It's rare in houses. With one building in five crooked, it took 34 of 61,200 rectangles of 6 to 12 m, and 197 of as many sheds of 2 to 4 m. With a tolerance of 100, it took 4,219 of the sheds.

### For the owner to decide
These follow the written rules, or are at their edge, but could hurt a user.

- **A round bay or apse up to about 4 m wide comes back as a box.** A half circle of radius 200 on a hall of 1000 by 2000 did in 300 of 300 tries, as a box of about 330 by 165. At a radius of 250 it did in 66, and at 300 in none.
- **With no seam, a sidewalk that's within 3 of a wall can make its house exact,** though it doesn't touch it. That was 209 of 2,000 rectangles at a gap of 1, and 83 at a gap of 3. One is (-24,32), (616,512), (-104,1472), (-744,992), with a path of width 200 from (-362,-350) to (1238,850).
- **A wide path that reaches its door at a shallow angle makes the house exact.** At 20 degrees to the wall, that was 204 of 500 houses with a width of 100, and 435 with a width of 200. At 30 degrees it was none.
- **With a seam of 2, a row that's traced from pixels of 22 to 25 has some ragged houses.** About 1 in 70 came back with over 12 corners, and 1 in 200 exact. With pixels of 20, none did. NOTES.md says that straightening takes pixels of up to about half the tolerance.
