# Notes

## Rules that must always hold
1. Nobody is lost or counted twice: what a source gives to the targets, plus its remainder, is exactly its count.
2. Each target gets its fair share of a source by area, to within one unit, and never a negative one. Where slivers were dropped, that share includes its part of what they were due.
3. Zones that only touch, along a border or at a corner, exchange nothing.
4. A target that overlaps no source has no data. It's never reported as zero.
5. Nothing is put in a place that the mask says is empty, and such a place has no say in an average or a majority.
6. An average is never outside the rates that it's made from.
7. In a balanced spread too, a source's shares plus its remainder are exactly its count, and every total is exactly the sum of its parts.
8. In a balanced spread, every share, remainder, target's total and region's total is less than one unit from its due, and never negative.
9. Balancing never gives a source's unit to a target that it only touches, or meets only under the mask.
10. A sliver that's dropped gives its target nothing, and has no say in an average or a majority.
11. A source without slivers keeps exactly the dues that it had, so a minimum of 0 changes no answer.
12. A target's overlap with a source isn't lost because other targets share a border there.
13. A ring's direction and first corner change no area, beyond rounding.
14. Drawing a zone far past the map never hides a tangle that's on the map. The map ends at 1e9, with the limits that README.md gives.

## Other rules
- If two shares are equally due a spare unit, rounding in their areas may decide which gets it. The same input always gives the same answer.
- If categories tie, to within rounding, the winner is the one whose source comes first among those that reach the target. The allowance adds up over sources: among a million 1 m squares on a national grid, a lead of two squares is a tie.
- Sources may overlap each other. Each keeps its own count, and each has a full say in an average or a majority.
- A zone may be empty or flat. As a source, its whole count is remainder, and as a target, it has no data. A ring with fewer than three corners is ignored.
- A zone's parts and holes may touch each other, along an edge or at a point.

### The balanced spread
- A share's or remainder's due is what it would get before rounding, and a sum's is the sum of the dues. A number is fair if it's its due rounded down or up. If the due is within a billionth of a whole number, only that number is fair.
- These are all fair at once: each share and remainder, each target's and region's total, the sum of the remainders, and each running total over a region's members or the whole map's.
- Targets with the same label at a level are one region. Its members are its regions at the level below, or else its targets. Regions and members are in the order of their first targets.
- A target has no data just when it has none in `spread`, and a region just when none of its targets has any.
- Counts are refused first, as in `spread`. Next is the first level of the wrong size. Last is the lowest level with a divided region, at the first target whose next label differs from that of an earlier target in its region.

### Dropping slivers
- A source's uncovered ground is judged by its `uncovered_area`, which is all its patches together, without the masked ones.
- A minimum of -0 is taken as 0.

### Decided by the owner
These are settled, with the limits that README.md gives.
- **Where does a count go if its whole source is masked?** The mask says that nobody is there, and the count says that somebody is. It's all reported as that source's remainder, so it's neither lost nor put in a place known to be empty.
- **Does a target that meets sources only under the mask have data?** Its count is zero, since it does overlap a source and is known to be empty. Its average and its majority are no data, since there's nothing to weigh.
- **May targets overlap each other?** Yes. Their common ground is divided equally among them for counts, since otherwise a unit would be given twice. For averages and majorities, each has all of it.
- **Does a majority need more than half?** No. The category with the most area wins, and its share is reported, so a caller can ask for more.
- **How far may a vast target or mask widen what counts as touching?** To 1e-7 of a source's width, so that it can't swallow the source. The price is that a plot whose corners were computed along a border some 1e10 times its own width can overlap it by their rounding.
- **Should a vast source be refused?** It isn't. A target that's thinner than 1e-13 of its coordinates gets no data from it, even from wholly inside. Refusing such a map would be louder, but `Table.measure` can't fail today.
- **Must every speck of overlap be found?** It isn't, since the allowance for touching adds up along a whole shared border. An enclave can have no data if its target also shares a long border with the source. On a national grid, that's one 5 m square beside 6,000 km of border. If a target or a mask that crosses the source is drawn far past the map, it's one hundreds of meters square. If such a speck is a source's only unmasked ground, its whole count is remainder. Judging each patch by itself would need a second pass over every shared border.
- **Does a "reusable" table have to be saved?** It serves any number of figures in one run. Its rows can be read and written out, but no call loads one back.
- **Is a due worked out from the table's weights, or from the true areas?** From the weights, exactly, since that's what `spread` rounds. The two can differ by more than a billionth once a count is in the millions, or sooner on small plots far from the origin.
- **May two levels have different kinds of label?** One call's labels are all of one type. To mix kinds, such as numbered towns and named counties, use a variant that has a case for each.
- **Where does a count go if dropping slivers leaves its source no target that's due anything?** It's all remainder, since a sliver gives its target nothing, nobody may be lost, and nothing goes under the mask. That includes a source that's smaller than the minimum, even wholly inside a target. Its uncovered fraction is 1, like a wholly masked source's, even if its uncovered area is 0.
- **Does masked ground count toward the minimum for a sliver?** Yes, so a thin strip that the mask leaves of a large overlap isn't dropped.
- **May a narrow majority count as a tie?** Yes, the allowance for a tie stays.
- **May deeply overlapping targets or masks be slow?** Yes.
- **May a far-off edge widen the allowance along all of a source's shared border?** Yes. Users are advised to draw zones just past the map.
