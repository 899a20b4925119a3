# rezone

A Stet package that measures how two sets of polygons overlap, and carries counts, rates and categories from one set to the other by area. Use it to report district figures by grid square or sales region without losing anybody.

Add it to your project with `stet add PATH/TO/THIS/FOLDER geo/rezone`.

```stet
import geo/rezone { Point, Table, Zone }

fn main() {
  district = Zone.polygon([Point { x: 0, y: 0 }, Point { x: 4, y: 0 }, Point { x: 0, y: 4 }])
  inside = Zone.rectangle(Point { x: 0, y: 0 }, Point { x: 2, y: 2 })
  beside = Zone.rectangle(Point { x: -2, y: 0 }, Point { x: 0, y: 2 })

  table = Table.measure([district], [inside, beside])
  people = table.spread([800])
  for total in people.totals {
    Console.print(total.map(count => "{count} people") else "no data")
  }

  Console.print("{people.splits[0].remainder} outside")
}
```

That prints `400 people`, `no data` and `400 outside`. demo/main.stet goes on to a mask, an average and a majority.

## Calls
Sources and targets are known by their positions in the lists that you pass. Each list of figures has one item for each source, and each answer has one for each target, which is `none` for no data.

| Call | What it does |
|-|-|
| `Zone.polygon(outline, holes)`, `Zone.rectangle(corner, opposite)`, `Zone.of_parts(polygons)` | Makes a zone. Holes are optional. Rings may run either way, and may be closed or not. |
| `Table.measure(sources, targets, mask)` | Measures every overlap, once. The mask is an optional list of zones that are known to be empty. |
| `table.spread(counts)` | Divides whole counts by unmasked area. `totals` has each target's count, and `splits` has each source's `shares` and `remainder`. |
| `table.average(rates)` | Gives each target its sources' mean rate, weighted by unmasked area. Ground that no source covers doesn't count. |
| `table.majority(categories)` | Gives each target the `category` with the most unmasked area, and its `share`. A category is of any type that can be a Map's key. |
| `table.rows[source]` | The source's `overlaps`, `area`, `masked_area`, `uncovered_area` and `uncovered_fraction()`. |

A zone fails with a `ZoneError`, which gives the place, if its rings cross or overlap, a hole isn't inside its own outline, or a coordinate isn't a number from -1e100 to 1e100. Figures fail with a `FigureError` if there's not one for each source, a count is negative, the counts' total doesn't fit an Int, or a rate isn't finite.

## What to expect
- **Coordinates are flat.** Project longitudes and latitudes first, with a projection that keeps areas. Any unit will do, unless it makes a zone narrower than 1e-140, where its areas are too small for floats.
- **Touching allows for rounding.** An overlap or a gap that's thinner than about 1e-13 of the coordinates' size counts as none. That's around a micrometer on a national grid. Wider slivers, as between layers that were drawn separately, are real overlaps.
  - The size is that of the source's coordinates, or of a target's or mask's edge that meets the source, if those are larger. Such an edge widens the limit for all of that source's overlaps, but to no more than 1e-7 of the square root of its area, which is 1 mm for a district that's 10 km square. So a target or a mask may be drawn out to 1e100.
  - A source may not: draw "the rest of the world" just past the map. If its coordinates are some 1e13 times a target's width, that target gets no data from it.
  - It's judged on a source's whole overlap with a target. A speck can be missed if the two also share a long border, or the target lies in a bay or a hole of the source. So can a speck of unmasked ground, if the mask follows the source's border. On a national grid, that's about 10 cm square for 10 km of straight border, 50 cm for 30 km of rough shore, and 5 m for 6,000 km of it.
- **Counts are rounded by largest remainder,** one source at a time. Areas are floats, so a count with more digits than they have (15 at best) is conserved, but may be more than a unit from its share by true area. A 300 m plot on a national grid has about 11.
- **Targets may overlap each other,** and then divide the count on their common ground equally.
- **A target that's wholly masked** has a count of 0 if it overlaps a source, but no average or majority. The count of a wholly masked source is all remainder.

## How it works
Each source is cut into signed triangles, which add up to it whatever its shape. Each triangle is clipped along the borders of the targets and the mask, and the pieces' signed areas are added up for each target. The table keeps those areas, and a whole-number weight for each, by which counts are divided.

On one core, measuring a million squares against a million others takes about 6 s, and two shores of a million corners each take 1 to 3 s. Thousands of long, slanted edges side by side are much slower: a comb with 10,000 teeth takes about 30 s. Zones that are nested on both sides, like contour bands, take cubic time: 125 bands against 125 take about 12 s. bench/main.stet times these, given the argument 1000000.

## What's proved
The proofs start from the table. They hold whatever areas and weights it has, and don't show that those are right. Of `Table.measure`, they show just that it has a row for each source and the right number of targets.

For every table and every list of counts:
- A source's shares plus its remainder are exactly its count. Each target's total is the sum of its shares, so the totals and the remainders add up to all the counts.
- No share or remainder is negative, and each is less than one unit from what the table's weights make it due. An overlap that the table records as wholly masked gets 0.
- A source has no remainder if the table lists no uncovered area for it, and some target has weight in it.
- A target's count is no data exactly when the table lists no overlap for it.
- `spread` never panics, and only refuses the lists that are described above.

For every call of `average` or `majority` that doesn't panic:
- Only the lists that are described above are refused.
- A target has no data exactly when the table lists no unmasked ground for it.
- An average is the mean, in floating point, over all the unmasked ground that the table lists for its target, and no other. It's never NaN, and never outside the rates of the sources that have that ground.
- A majority's winner is the category of one of those sources. It has the most of that ground, or is short of the most by no more than the table's allowance for rounding.

For majorities, those are proved with Ints as the categories.

## What's only tested
- **The areas and weights in the table,** and so that counts, averages and majorities follow the true areas. All of them are compared with a separate, slow way of measuring, on random maps that are also turned and moved. The maps have many sources, masks, holes, several parts and long outlines.
- **That zones which only touch exchange nothing.** Overlaps and gaps are tried at 0.6 and 1.5 times the limit above, and small zones along very long borders.
- **How wide the allowance for a tie is,** which category wins a tie, and the winner's `share`.
- That spare units go to the largest fractions.
- Which zones are refused.
- That making zones, measuring, `average` and `majority` don't panic.

test/large_maps.sh checks the total areas and counts of maps with 100,000 zones or corners.

## What's checked at run time
As a table is made, it's checked that its overlaps name only its own targets, and that their unmasked areas are finite.
