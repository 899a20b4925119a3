# Notes

## Rules that must always hold
These hold within the limits that README.md gives.

1. In either spread, nobody is lost or counted twice. What a source gives to the targets, plus its remainder, is exactly its count, and every total is exactly the sum of its parts.
2. Each share and remainder is less than one unit from its due by area, and is never negative. In a balanced spread, so is each target's and region's total. Where slivers were dropped, a share's due includes its part of theirs.
3. Zones that only touch, along a border or at a corner, exchange nothing, in any call.
4. A target that overlaps no source has no data. It's never reported as zero.
5. Neither spread puts anything in a place that the mask says is empty, and such a place has no say in an average or a majority.
6. An average is never outside the rates that it's made from.
7. A sliver that's dropped gives its target nothing, and has no say in an average or a majority.
8. A source without slivers keeps exactly the dues that it had, so a minimum of 0 changes no answer.
9. A target's overlap with a source isn't lost because other targets share a border there.
10. A ring's direction and first corner change no area, beyond rounding.
11. Drawing a zone far past the map, which ends at 1e9, never hides a tangle that's on the map.

## Other rules
- A zone may be empty or flat. As a source, its whole count is remainder, and as a target, it has no data. A ring with fewer than three corners is ignored.
- A zone's parts and holes may touch each other, along an edge or at a point.
- Sources may overlap each other. Each keeps its own count, and each has a full say in an average or a majority.
- Targets that overlap each other each have all of their common ground in an average or a majority.
- If two shares are equally due a spare unit, rounding in their areas may decide which gets it. The same input always gives the same answer.
- A majority needn't have more than half of the ground. If categories tie, to within rounding, the winner is the one whose source comes first among those that reach the target.
- A source's `uncovered_area` leaves out masked ground, so that ground doesn't count when it's judged as a sliver. A wholly masked source's `uncovered_fraction()` is 1.
- A minimum area of -0 is taken as 0.
- A table serves any number of figures in one run. Its rows can be read and written out, but no call loads one back.
