# rezone

This Stet package measures how two sets of polygons overlap, and carries counts, rates and categories from one set to the other by area. Use it to report district figures by grid square or sales region without losing anybody.

It's proved that `spread` loses nobody and counts nobody twice. The measuring of areas is only tested. "What's proved" and "What's only tested", at the end, give the details.

## Getting started
The zones that you have figures for are the *sources*, and those that you want figures for are the *targets*. You measure their overlaps once, and then use that table for each figure. The part of a source's count that goes to no target is its *remainder*.

Add the package to your project with `stet add PATH/TO/THIS/FOLDER geo/rezone`. Then save this program as example.stet, and run it with `stet run example.stet`.

```stet
import geo/rezone { Point, Table, Zone }

fn main() {
  district = Zone.polygon([Point { x: 0, y: 0 }, Point { x: 4, y: 0 }, Point { x: 0, y: 4 }])
  inside = Zone.rectangle(Point { x: 0, y: 0 }, Point { x: 2, y: 2 })
  beside = Zone.rectangle(Point { x: -2, y: 0 }, Point { x: 0, y: 2 })

  table = Table.measure([district], [inside, beside])
  people = table.spread([800])
  for total in people.totals {
    Console.print(total.map(count => "{count} people") else "no data")
  }

  Console.print("{people.splits[0].remainder} outside")
}
```

That prints `400 people`, `no data` and `400 outside`. Half of the district is in the first square, and the second square only touches it. In this folder, `stet run demo/main.stet` goes on to a mask, an average and a majority.

## Before you use your own map
- **Project longitudes and latitudes first,** with a projection that keeps areas, since coordinates are taken to be flat. Any ordinary unit will do.
- **No data isn't zero.** A target that overlaps no source, or only touches one, gets `none`.
- **Layers that were drawn separately leave slivers** along their borders. Those are real overlaps until you drop them, as "Dropping slivers" shows.
- **Use the balanced spread for small counts.** `spread` rounds by largest remainder, one source at a time, so its errors can add up.
- **Draw zones just past the map,** even one that stands for "the rest of the world". One that's drawn much further can hide small overlaps, as "Limits" explains.
- **Targets may overlap each other,** and then divide the count on their common ground equally.
- **Nothing is put under the mask,** which lists places that are known to be empty. A target that meets sources only there has a count of 0, but no average or majority. The count of a wholly masked source is all remainder.

## Calls
Sources and targets are known by their positions in the lists that you pass. Each list of figures has one item for each source, and each answer has one for each target, which is `none` for no data.

| Call | What it does |
|-|-|
| `Zone.polygon(outline, holes)`, `Zone.rectangle(corner, opposite)`, `Zone.of_parts(polygons)` | Makes a zone. Holes are optional. Rings may run either way, and may be closed or not. |
| `Table.measure(sources, targets, mask)` | Measures every overlap, once. The mask is an optional list of zones that are known to be empty. |
| `table.without_slivers(minimum_area)` | Makes a new table without the overlaps and uncovered ground that are smaller than the minimum. |
| `table.spread(counts)` | Divides whole counts by unmasked area. `totals` has each target's count, and `splits` has each source's `shares` and `remainder`. |
| `table.spread_balanced(counts)` | Like `spread`, but rounds all the sources together. |
| `table.spread_balanced_by(counts, levels)` | Balances regions too. Beside `totals` and `splits`, `regions[level]` has each region's `label` and `total`. |
| `table.average(rates)` | Gives each target its sources' mean rate, weighted by unmasked area. Ground that no source covers doesn't count. |
| `table.majority(categories)` | Gives each target the `category` with the most unmasked area, and its `share`. A category is of any type that can be a Map's key. |
| `table.rows[source]` | The source's `overlaps`, `area`, `masked_area`, `uncovered_area` and `uncovered_fraction()`. |

### What's refused
A zone fails with a `ZoneError`, which gives the place, if its rings cross or overlap, a hole isn't inside its own outline, or a coordinate isn't a number from -1e100 to 1e100.

Figures fail with a `FigureError` if there's not one for each source, a count is negative, the counts' total doesn't fit an Int, or a rate isn't finite.

A minimum area fails with a `MinimumError`, which is `:not_finite` if it's infinite or not a number, and otherwise `:negative` if it's below 0.

Levels are checked after the counts, and fail with a `LevelError`. It's `:wrong_size(level)` for the first level that hasn't one label for each target. Otherwise it's `:not_nested(level, target)` for the lowest level that has a region divided at the next, with the first target whose next label differs from that of an earlier one in its region. Positions count from 0.

## Which spread to choose
A share's *due* is what it would get before rounding, and a sum's is the sum of the dues. Both spreads round each share up or down, and lose nobody.

**Choose `spread`** if counts are large, or if each source's split has to depend on its own count alone. It's also much faster. But it rounds each source by itself, so the errors can add up: a road that's due a tenth of a case from each of 150 districts gets none.

**Choose the balanced spread** for small counts, such as cases of a disease, or if you publish subtotals. All of these are then their dues rounded down or up, at once:
- Each share and each remainder.
- Each target's total, and the sum of the remainders.
- Each region's total, at every level.
- The running total over the first one, two, three and so on of a region's members, or of the whole map's, so that spare units can't pile up at one end.

A due that's within a billionth of a whole number gets just that number. The same input always gives the same answer.

**Warning: in the balanced spread, changing one source's count can move units of other sources,** even far across the map. So can changing the levels, or the order of the zones. Don't read a difference of one between two runs as a real change.

### Regions
```stet
import geo/rezone { Point, Table, Zone }

fn strip(left: Int, right: Int) -> Zone {
  Zone.rectangle(Point { x: F64(left), y: 0 }, Point { x: F64(right), y: 1 })
}

fn main() {
  table = Table.measure([strip(0, 6)], List.filled_by(6, at => strip(at, at + 1)))
  towns: List<Text> = ["Ash", "Ash", "Elm", "Elm", "Oak", "Oak"]
  counties: List<Text> = ["West", "West", "West", "West", "East", "East"]

  cases = table.spread_balanced_by([3], [towns, counties])
  for level in cases.regions {
    for region in level {
      Console.print("{region.label}: " + (region.total.map(count => "{count}") else "no data"))
    }
  }
}
```

Each square is due half a case. That prints `Ash: 1`, `Elm: 1`, `Oak: 1`, `West: 2` and `East: 1`.

Give any number of levels, smallest first. A level has one label for each target, and targets with the same label are one region, wherever they are in the list. A label is of any type that a category can be. One call's levels share that type, so use a variant to mix kinds, as in `type Place = town(Int) | county(Text)`.

A region's members are its regions at the level below or, at the first level, its targets. The map's are the last level's regions or, without levels, the targets. Members and regions are in the order of their first targets. A region has no data just when none of its targets has any.

## Dropping slivers
Two maps seldom draw one border alike, and the slivers between them count as real overlaps. `table.without_slivers(minimum_area)` returns a new table without them, on which every call works.

```stet
import geo/rezone { Point, Table, Zone }

fn strip(left: F64, right: F64) -> Zone {
  Zone.rectangle(Point { x: left, y: 0 }, Point { x: right, y: 8 })
}

fn main() {
  table = Table.measure([strip(0, 64)], [strip(0, 63), strip(63, 128)])
  for minimum in [0.0, 9.0, 600.0] {
    people = table.without_slivers(minimum).spread([640])
    totals = people.totals.map(total => total.map(count => "{count}") else "no data")
    Console.print("{totals.join(", ")}, {people.splits[0].remainder} left")
  }
}
```

That prints `630, 10, 0 left` and `640, no data, 0 left`. The last minimum is too large, and gives `no data, no data, 640 left`.

- An overlap is a sliver if its `area`, masked ground included, is less than the minimum. Each pair of a source and a target is judged by itself. The new table doesn't list it, as if the two only touched.
- A source's `uncovered_area` is a sliver too if it's less than the minimum, and becomes 0. Every other area stays as it was measured, so a row's areas may no longer add up.
- What a source's slivers were due goes to its other targets, in proportion to what those are due already. Averages and majorities weigh the overlaps that are left.
- **If none of its other targets is due anything, the source's whole count is remainder,** and its `uncovered_fraction()` is 1. That happens to any source that's smaller than the minimum.

### Choosing a minimum
The minimum is in the map's square units, such as square meters. It should be above the largest sliver, and well below the smallest overlap that you care about, so also below your smallest source and target.

1. Start from how far the maps can disagree, times the length of a border. All of a pair's patches count as one overlap, and all of a source's uncovered ones count together, so the longest perimeter is a safe length. For maps that agree to 1 m, and districts up to 2 km around, try 2,000.
2. Try a few more, such as a tenth of that and ten times it. That's cheap, since nothing is measured again and the first table stays as it was. Choose from a range over which the answers don't change.
3. Watch the remainders. One that jumps to its source's whole count means that the minimum has swallowed that source.

Areas are floats, so don't pick a minimum that's exactly the area of an overlap that you want to keep.

## Limits
### Thin overlaps
Touching allows for rounding. An overlap or a gap that's thinner than about 1e-13 of the coordinates' size counts as none. That's around a micrometer on a national grid.
- The size is that of the source's coordinates, or of a target's or mask's edge that meets the source, if those are larger. Such an edge widens the limit for all of that source's overlaps, but to no more than 1e-7 of the square root of its area, which is 1 mm for a district that's 10 km square. So a target or a mask may be drawn out to 1e100. The price is that a plot whose corners were computed along a border some 1e10 times its own width can overlap it by their rounding.
- A source shouldn't be drawn far out, though it isn't refused. If its coordinates are some 1e13 times a target's width, that target gets no data from it, even from wholly inside.
- Touching is judged on a source's whole overlap with a target. A speck can be missed if the two also share a long border, or the target lies in a bay or a hole of the source. On a national grid, that's about 10 cm square for 10 km of straight border, 50 cm for 30 km of rough shore, and 5 m for 6,000 km of it. Other targets' borders don't add to that, however many of them run through the overlap.
- A speck of unmasked ground can be missed in the same way, if the mask follows the source's border. If the source has no other, its whole count is remainder.
- A far-off edge and a long border multiply, since the edge widens the allowance along all of a source's shared border. With a mask drawn out to 1e12, a source 400 km square lost an enclave 150 m square. A rough island 600 km across lost one 500 m square in the same way.
- Beside a slender source, such as a road, a hairline overlap along one short edge is now and then missed. That has been seen at up to ten times the limit for touching, on edges up to 4 m long on a national grid, and never at a hundred times.

### Tangles
A tangle is a place where a zone's rings cross or overlap. It's judged by the coordinates where it is, so one on the map is refused however far the rest of its zone reaches. The map is taken to end at 1e9.
- Rings that themselves reach far may overlap there by up to about 1e-4 and still count as touching. Beside a slanted edge that's drawn out past 1e12, they may overlap by the rounding of its ends, which is 0.02 at 1e14, and is never taken for more than about 1.
- A zone that reaches past about 1e24, and whose coordinates are all 0 or past 1e9, is taken for a map in very small units.
- A map in units so small that it reaches past 1e9 may be refused for rounding that falls at the origin.

### Precision
- No zone should be narrower than 1e-140, where its areas are too small for floats.
- Dues come from the table's weights, in both spreads. They can differ from the dues by true area by more than a billionth once a count is in the millions, or sooner on small plots far from the origin.
- Areas are floats, so a count with more digits than they have (15 at best) is conserved, but may be more than a unit from its share by true area. A 300 m plot on a national grid has about 11.
- A narrow majority can count as a tie, since the allowance for rounding adds up over sources. Among a million 1 m squares on a national grid, a lead of two squares is a tie.

### Speed
On one core, measuring a million squares against a million others takes about 6 s, and two shores of a million corners each take 1 to 3 s. Thousands of long, slanted edges side by side are much slower: a comb with 10,000 teeth takes about 40 s as a target. Measuring 125 contour bands against themselves takes under 1 s. Dropping slivers from the million squares takes about 0.1 s. bench/main.stet times these, given the argument 1000000. Four hundred curved roads over a million squares take about 4 s, whole or in parts, which bench/roads.stet times, given the argument 400.

Deeply overlapping targets or masks are slow: 2,000 catchments of radius 5 km, in a 20 km square, take nearly two minutes. So are long, slanted zones side by side: 800 strips across 800 others take about 16 s.

Balancing 100,000 squares over 100,000 others that each overlap four takes about 1 s, or 2 to 3 s with 20 levels. One source over 100,000 targets takes under 1 s. Half a million squares take 10 to 20 s and about 1 GB. bench/balanced.stet times these, given the argument 100000.

## How it works
Each source is cut into signed triangles, which add up to it whatever its shape. Each triangle is clipped along the borders of the targets and the mask, and the pieces' signed areas are added up for each target. The table keeps those areas, and a whole-number weight for each, by which counts are divided. A slender source, such as a road, is cut into convex pieces first, so that its triangles stay inside it.

The balanced spread treats the dues as flows in a network, from the sources through the targets to each running total. It rounds them a binary digit at a time, by sending amounts around cycles.

## What's proved
The proofs start from the table, and **don't show that it matches the polygons.** So below, an area or an overlap is one that the table lists, and a due is worked out from its *weights*, the whole numbers by which a source's count is divided. `Table.measure` is proved to give a row for each source and the right number of targets, but its measuring is only tested.

`spread` is proved never to panic. The other calls' rules are proved for each call that doesn't panic.

Each call on a table refuses just the figures, levels or minimum that "Calls" says it does.

For `spread`:
- A source's shares plus its remainder are exactly its count. Each target's total is the sum of its shares, so the totals and the remainders add up to all the counts.
- No share or remainder is negative, and each is less than one unit from its due. A wholly masked overlap gets 0.
- A source with no uncovered area has no remainder, as long as one of its overlaps has weight.
- A target has no data exactly when it has no overlap.

For a balanced spread:
- Each target's total is the sum of its shares.
- Each level lists one region for each of its labels. A region's total is the sum of its targets', and it has no data exactly when none of them has any.

Its rounding isn't proved. That it loses nobody, and that each share and total is less than one unit from its due, is checked on every call (see "What's checked at run time").

For `average` and `majority`:
- A target has no data exactly when it has no unmasked ground in any source.
- An average is the mean, in floating point, over all of that ground and no other. It's never NaN, and never outside the rates of the sources that have that ground.
- A majority's winner is the category of one of those sources. It has the most of that ground, or ties for the most within an allowance for rounding. That the allowance is small is only tested.

For `without_slivers`:
- The new table lists just the overlaps that aren't slivers, and gives a sliver of uncovered ground as 0. Every other area is unchanged.
- A source without slivers keeps exactly its dues.
- If none of a source's remaining overlaps has weight, its whole count is remainder.
- Otherwise its remainder is due just what it was, or nothing if that ground was a sliver. Its remaining targets share the rest in the proportions that they had, except that the new weights are rounded to whole numbers if some uncovered ground is left.
- All the other calls' rules hold on the new table too.

Majorities and regions are proved with Ints as the categories and labels. Other types run the same code.

## What's only tested
- **The areas and weights in the table,** and so that counts, averages and majorities follow the true areas. All of them are compared with a separate, slow way of measuring, on random maps that are also turned and moved. The maps have many sources, masks, holes, several parts and long outlines. They're compared again after slivers are dropped.
- That no measured area is negative, and so that a minimum of 0 finds no slivers.
- **That zones which only touch exchange nothing.** Overlaps and gaps are tried at 0.6 and 1.5 times the limit above, and small zones along very long borders.
- That an overlap isn't lost because other zones share a border there, with up to 100 of them along one line.
- That a ring's direction and first corner change no area, with arms out to 1e100.
- **How wide the allowance for a tie is,** which category wins a tie, and the winner's `share`.
- **That a balanced spread's running totals and sum of remainders are fair, and the rule of a billionth.** Random maps and levels are judged by the whole definition, in exact fractions.
- That `spread` gives spare units to the largest fractions.
- The order of regions, and which refusal a balanced spread or `without_slivers` gives.
- Which zones are refused, including those that reach far past the map.
- That making zones, measuring, dropping slivers, balancing, `average` and `majority` don't panic.

test/benchmarks.sh runs the programs in bench/. They check the total areas, counts, dropped slivers and balanced totals of maps with 100,000 zones or corners. They also check that whole roads have the same overlaps as their parts, and take no more than five times as long.

## What's checked at run time
As a table is made, it's checked that its overlaps name only its own targets, and that their unmasked areas are finite.

Every balanced spread checks these rules, and would panic rather than break one:
- A source's shares plus its remainder are exactly its count, so the totals and the remainders add up to all the counts.
- Each share, remainder, target's total and region's total is less than one unit from what the table's weights make it due, so none is negative.
- A source has shares in just the targets that the table lists for it, so a target has no data exactly when it has none in `spread`. An overlap that the table records as wholly masked gets 0.
