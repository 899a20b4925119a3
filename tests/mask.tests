import math { tau }
import rezone { Point, Table, Zone }
import ./both_spreads { expect_both_spreads }
import ./shapes { box, box_corners, circle_corners, is_close, on_grid, origin, polygon }

test "masked ground is left out of a target's weight, and of the uncovered part" {
  mask = [box(1, -1, 3, 2)]
  row = Table.measure([box(0, 0, 6, 1)], [box(0, 0, 2, 1)], mask).rows[0]
  expect row.area == 6.0 and is_close(row.masked_area, 2) and is_close(row.uncovered_area, 3)
  expect is_close(row.overlaps[0].area, 2) and is_close(row.overlaps[0].unmasked_area, 1)
  expect is_close(row.uncovered_fraction(), 0.75)
}

test "an overlap that's wholly masked stays in the table, with no weight" {
  lake = polygon([(0.1, 0.2), (0.9, 0.3), (0.4, 0.8)])
  overlap = Table.measure([box(0, 0, 1, 1)], [lake], [lake]).rows[0].overlaps[0]
  expect is_close(overlap.area, lake.area())
    and overlap.unmasked_area == 0.0
    and overlap.weight == 0
}

test "a source that's wholly masked is all uncovered" {
  square = box(0, 0, 1, 1)
  row = Table.measure([square], [square], [box(-1, -1, 0.3, 2), box(0.3, -1, 2, 2)]).rows[0]
  expect row.uncovered_area == 0.0 and row.uncovered_fraction() == 1.0
}

test "an island in a masked lake isn't masked" {
  lake = Zone.polygon(box_corners(1, 1, 4, 4), [box_corners(2, 2, 3, 3)])
  row = Table.measure([box(0, 0, 5, 5)], [box(1, 1, 4, 4)], [lake]).rows[0]
  expect is_close(row.overlaps[0].unmasked_area, 1)
}

test "ground that's masked many times is only taken away once" {
  // Forty wedges make a disk, and each is drawn wide enough to overlap its neighbors.
  rim = circle_corners(origin, 1, 40)
  wedges = List.filled_by(40, at => {
    Zone.polygon([origin] + List.filled_by(9, step => rim[(at + step) % 40]))
  })

  row = Table.measure([box(-2, -2, 2, 2)], [], wedges).rows[0]
  expect is_close(row.masked_area, 20.0 * (tau / 40.0).sin())
}

// The source is a square on a national grid, and the targets are that square and its ten rows. The
// mask covers them all but for a gap along the left side.
fn masked_but_for(gap: F64) -> Table {
  square = Zone.polygon(on_grid(box_corners(0, 0, 100, 100)))
  rows = List.filled_by(10, at => {
    Zone.polygon(on_grid(box_corners(0, F64(10 * at), 100, F64(10 * at + 10))))
  })

  Table.measure([square], [square] + rows, [Zone.polygon(on_grid(box_corners(gap, -10, 110, 110)))])
}

test "a gap in the mask that's too thin to count gives nothing to any target along it" {
  table = masked_but_for(0.0000003)
  expect_both_spreads(table, 1000, List<Int?>.filled(11, 0), 1000)
  expect table.average([7]) == List<F64?>.filled(11, none)
  expect table.majority(["A"]).all(winner => winner is none)
}

test "a millimeter's gap in the mask holds everybody, and the targets along it divide them" {
  table = masked_but_for(0.001)
  expect_both_spreads(table, 1000, [some(500)] + List<Int?>.filled(10, 50), 0)
  expect table.average([7]) == List<F64?>.filled(11, 7.0)
}
