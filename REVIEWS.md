# Reviews

Five of the six bugs below have been fixed. The owner accepted the other, that deeply overlapping catchments are slow, and has settled the named gaps that NOTES.md lists.

## 2027-01-08, at 3ba4107
I found three bugs, all in making zones or measuring them. I found none in dropping slivers, either spread, regions, averages or majorities.

### What I tried
- About 24,000 random maps against a separate model in exact fractions, before and after dropping slivers. They had holes, touching parts, spikes, keyholes, ties, masks out to 1e100 and counts up to 2e18, and were turned, moved, scaled and rounded to 15 digits. Every area, due, "no data", running total, average and majority agreed.
- Times for overlapping catchments, pie slices, borders with 100,000 corners in line, bands, roads, and balancing 100,000 targets.
- The gaps that README.md and NOTES.md name, which are listed last.

Times are from an optimized build. "On a national grid" means that (500000, 5000000) was added to every point.

### Bugs
**1. A few dozen zones along one slanted border take minutes to measure, and a real overlap can be lost.** Catchments that were all cut off at one state line are like this.
- Input, on a national grid: the one source is the rectangle (0,0)-(100,100). For k from 1 to n, a target is the triangle (-k, -3k/10), (k+100, 3(k+100)/10), (0, 1000+k).
- Right: each target overlaps 8,500, in about a millisecond. README.md lets targets overlap each other, and masks too. The same map at the origin takes 2 ms with n = 800.
- Seen: `Table.measure` took 4 s with n = 45, 7 s with 50 and 32 s with 54. With 100, I stopped it after 400 s. It's erratic, and 40 and 58 take under 1 ms. With 60 of the triangles as the mask, and the source as the only target, it took 194 s. With 200 random rectangles standing on one line, it passed 5 s at each of 20 random angles.
- The lost overlap: take n = 52, add the last target (0,-0.01), (100,29.99), (100,30.01), (0,0.01), and spread 1,000,000. That target overlaps 2 square meters, and is 2 cm wide where touching is a micrometer, so it should get about 102, as it does with n = 50. It got no data, for both its count and its average.

**2. A tangled zone is accepted if its outline is drawn far past the map, and its counts are then wrong.**
- Input: the source (0,0)-(30,10) has 300, and the targets are (0,0)-(10,10), (10,0)-(20,10) and (20,0)-(30,10). The mask is "everywhere but the two towns": the outline (-1e100,-1e100)-(1e100,1e100), with the holes (0,0)-(20,10) and (10,0)-(30,10).
- Right: `Zone.polygon` fails with `:tangled`, as it does if the outline is at 1e13 or less. README.md says that rings which overlap are refused, and that a mask may be drawn out to 1e100.
- Seen, at 1e14, 1e15, 1e20 and 1e100: it's accepted, and both spreads give 150, 0 and 150. The middle target is in both towns, but counts as wholly masked, and has no average or majority.
- A hole that crosses itself, (0,0), (20,10), (20,0), (0,10), is accepted in the same outline. One of its two halves is then masked.

**3. Long, curved sources take minutes on a fine grid, though they meet few of its squares.**
- Input, on a national grid: the targets are a million 50 m squares that tile (0,0)-(50000,50000). The sources are 400 roads, 10 m wide. Road k, from 0, is the quarter circle about (0,0) whose inner radius is 30000 + 50k, with 101 corners on each side.
- Right: seconds. The same roads, each given to `Zone.of_parts` as its 100 four-sided pieces, take 3.7 s. README.md gives 6 s for a million squares against a million, and warns of nested zones only where they're "on both sides".
- Seen: one road took 2 s, and 40 took 45 s. With all 400, I stopped it after 400 s. Likewise, 200 concentric bands over a plain grid of 250,000 squares took 55 s.

### Named gaps, for the owner to decide
Each behaves as README.md or NOTES.md says, with no warning from the call.
- **A source that's smaller than the minimum loses its target.** The block (0,0)-(30,30) has 500, and is wholly inside the target (-1000,-1000)-(1000,1000). With README.md's sample minimum of 2,000, the target has no data and the remainder is 500, though the uncovered area is 0. The smallest blocks are often the most crowded. This is NOTES.md's open question.
- **A sliver that the mask leaves can't be dropped.** The source (0,0)-(100,100) has 1,000, the targets are its left and right halves, and the mask is (0,0)-(99.99,100). Even with a minimum of 100, the right half gets all 1,000 for its one unmasked square meter. That follows the ticket's rule that masked ground counts toward the minimum.
- **A narrow majority can lose.** Among a million 1 m squares on a national grid, a category with the first 499,999 beats one with the other 500,001, and its share is given as 0.499999.
- **Long, slanted zones side by side are slow.** 400 strips across 400 others take 2 s, and 800 across 800 take 16 s.

The owner has already settled three more, which behave as described. A source drawn out to 1e15 gives a 10 m target no data. A 5 cm speck is missed beside 10 km of shared, slanted border. A wholly masked source is all remainder.

## 2027-01-08, a second look, at 452c12f
I found three more bugs, again all in making zones or measuring them. One gives wrong counts, and two are slow. The code hasn't changed since the review above, so its three still stand.

### What I tried
These showed nothing wrong:
- Adding the package to another project, and releasing that. Categories were variants, records, tuples, optionals and Bools, and labels were variants and borrowed text.
- 20,000 triangles as targets, against exact fractions. Their coordinates mixed 5e-324, -0, ordinary sizes and 1e100, and their sources were from 1e-99 to 1e81 wide.
- Grids and pies whose shared corners differ by a rounding or two, as targets, parts and holes. Also 40,000 parcels along one slanted street, and 360 targets whose edges cross at one point.
- Dropping slivers twice, the largest Int as a count, the largest and smallest rates, and levels on tables with no sources or no targets.

The bugs came from changing one thing at a time: a ring's direction and first corner, the number of copies of a zone, and how deeply zones overlap. Times are from an optimized build, with other runs going on beside it. "On a national grid" is as above.

### Bugs
**1. A sound zone with long arms loses its holes, depending on which way its outline runs.** It takes a narrow shape that's drawn out to 1e19 or more, so it should be rare, but nothing warns of it. Unlike bug 2 above, this zone has no tangle.
- Input: the source (0,0)-(30,10) has 300, and the targets are (0,0)-(10,10), (10,0)-(20,10) and (20,0)-(30,10). With F = 1e100, the mask is the L-shaped outline (-100,F), (100,F), (100,100), (F,100), (F,-100), (-100,-100), with the hole (10,0)-(20,10).
- Right: 0, 300 and 0, since the hole is the source's only unmasked ground. README.md says that rings may run either way, and that a target or a mask may be drawn out to 1e100. That's the answer if the same corners are listed backward, or if F is 1e18.
- Seen, with F = 1e19 and 1e100: both spreads give 0, 0 and 0, with all 300 as remainder, and the middle target has no average. The mask's `area()` is -100.
- With no mask, and that zone and its hole as the two targets, `spread` gives 250 and 50. It should give 200 and 100.
- A cross and a wedge with one far corner lose their holes too, for some first corners.

**2. Store catchments that overlap deeply take minutes, as targets or as a mask.** The time grows about sevenfold when their number doubles.
- Input, on a national grid: the sources are 400 squares of 1 km that tile (0,0)-(20000,20000). The targets are 2,000 regular 64-sided polygons of radius 5,000, with centers drawn uniformly from that square.
- Right: seconds, for a table of about 153,000 overlaps. README.md lets targets overlap. It warns only of long, slanted edges side by side, and of zones that are nested on both sides, and these are neither.
- Seen: `Table.measure` took 0.3 s for 250 of them, 11 to 20 s for 1,000, and 119 s for 2,000.
- With the 2,000 as the mask, and the whole square as the only target, it took 85 to 115 s. The first 250 already mask everything, and give the same answer in 0.4 s.

**3. Seven targets that share a smooth border take minutes, where six or eight take a tenth of a second.** One delivery area for each day of the week is like this.
- Input, on a national grid: the source is (-2000,-2000)-(2000,2000). The targets are seven copies of the polygon whose corner k, for k from 0 to 19,999, is 1,000 from (0,0) at k/20,000 of a turn.
- Right: under 0.1 s, as with six copies (0.05 s) or eight (0.07 s).
- Seen: `Table.measure` took 229 to 253 s. It took 3 s with 5,000 corners, and 35 s with 10,000, or 29 s at the origin. Fourteen copies with 20,000 corners took 17 s. Seven copies of a rough shore were quick.
- The targets needn't be the same. I stopped seven after 200 s that shared only the upper half of that circle, as 20,000 edges, and were closed by one corner each, from (0,-100) to (0,-700). The source was (-2000,0)-(2000,2000). Six or eight such targets took under 0.1 s.

### A named gap, for the owner to decide
**Drawing a mask out to 1e100 can hide a whole village.** Two limits that the owner settled separately multiply: a vast edge widens what counts as touching, and that allowance adds up along a shared border. NOTES.md speaks of losing "an enclave a few meters wide", and README.md's largest figure is 5 m.
- Input, on a national grid: the source is (0,0)-(400000,400000), with the hole (100000,100000)-(300000,300000). The one target has two parts, that hole and the enclave (50000,10000)-(50150,10150). The mask is (-F,390000)-(F,F), which is 380 km from the enclave.
- With F = 1e6, the table has the enclave's 22,500 square meters. With F = 1e12 or 1e100, the mask covers just the same ground, but the table lists no overlap, so the target has no data.
- On a rough island 600 km across, with the sea and an enclave as the target, an enclave 500 m square was lost in the same way.
