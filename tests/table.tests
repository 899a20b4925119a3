import rezone { Point, Row, Table, Zone }
import ./both_spreads { expect_both_spreads }
import ./shapes { box, box_corners, is_close, points, polygon }

// Each overlap as its target and its area, without the rounding.
fn areas(row: Row) -> List<(Int, F64)> {
  row.overlaps.map(overlap => (Int(overlap.target), overlap.area.round_to(9)))
}

fn horseshoe() -> Zone {
  polygon([(0, 0), (3, 0), (3, 3), (2, 3), (2, 1), (1, 1), (1, 3), (0, 3)])
}

test "a row lists just the targets that its source overlaps, and what's left" {
  targets = [box(3, 0, 9, 1), box(20, 0, 21, 1), box(-1, -1, 1, 5)]
  table = Table.measure([box(0, 0, 4, 2), box(30, 0, 31, 1)], targets)
  expect areas(table.rows[0]) == [(0, 1.0), (2, 2.0)]
  expect table.rows[0].area == 8.0 and is_close(table.rows[0].uncovered_area, 5)
  expect is_close(table.rows[0].uncovered_fraction(), 0.625)
  expect table.rows[1].overlaps.is_empty() and table.rows[1].uncovered_fraction() == 1.0
}

test "a bay or a hole isn't part of a source or a target" {
  frame = Zone.polygon(box_corners(0, 0, 3, 3), [box_corners(1, 1, 2, 2)])
  shapes = [horseshoe(), frame, box(1, 1, 2, 2)]
  table = Table.measure(shapes, shapes)
  expect areas(table.rows[0]) == [(0, 7.0), (1, 7.0)]
  expect areas(table.rows[1]) == [(0, 7.0), (1, 8.0)]
  expect areas(table.rows[2]) == [(2, 1.0)]
  expect table.rows.all(row => row.uncovered_area == 0.0 and row.uncovered_weight == 0)
}

test "an outline may reach its hole along a doubled edge" {
  outside = points([(0, 0), (10, 0), (10, 10), (0, 10), (0, 0)])
  source = Zone.polygon(outside + points([(3, 3), (3, 7), (7, 7), (7, 3), (3, 3)]))
  expect source.area() == 84.0

  table = Table.measure([source], [box(3, 3, 7, 7), box(0, 0, 10, 5)])
  expect_both_spreads(table, 84, [none, 42], 42)
}

test "zones that share a border or a corner don't overlap" {
  neighbor =
    each(box(3, 0, 4, 3), box(3, 3, 4, 4), box(1, 1, 2, 3), polygon([(3, 1), (5, 0), (5, 2)]))
  expect Table.measure([horseshoe()], [neighbor]).rows[0].overlaps.is_empty()
  expect Table.measure([neighbor], [horseshoe()]).rows[0].overlaps.is_empty()
}

test "nor do they if floats can't put a corner exactly on a slanted border" {
  (x, y) = each((0.0, 0.0), (500_000.1, 6_200_000.7))
  (start, end) = (Point { x, y }, Point { x: x + 7.3, y: y + 3.1 })
  below = Zone.polygon([start, Point { x: end.x, y }, end])
  for steps in 2..40 {
    border = List.filled_by(steps + 1, at => Point {
      x: x + 7.3 * F64(at) / F64(steps),
      y: y + 3.1 * F64(at) / F64(steps),
    })

    above = Zone.polygon(border + [Point { x, y: end.y }])
    expect Table.measure([below], [above]).rows[0].overlaps.is_empty()
    expect Table.measure([above], [below]).rows[0].overlaps.is_empty()
  }
}

test "an edge that's one rounding from level doesn't capture the ground that's in line with it" {
  target = polygon([(-5, 0), (8, 0), (2, 60.00000000000001), (1, 60)])
  neighbor = polygon([(1, 60), (0.625, 61), (0.625, 59)])
  expect Table.measure([neighbor], [target]).spread([100]).totals == [none]
}

test "a millimeter of overlap is found, even in large map coordinates" {
  (x, y) = (500_000.0, 6_200_000.0)
  source = box(x, y, x + 9000.0, y + 9000.0)
  targets = [
    box(x - 9000.0, y, x + 0.001, y + 9000.0),
    box(x + 8999.999, y + 8999.999, x + 9999.0, y + 9999.0),
  ]
  [strip, corner] = Table.measure([source], targets).rows[0].overlaps else panic("expected two")
  expect strip.area.is_near(9.0, 1e-5) and corner.area.is_near(1e-6, 1e-11)
}

test "the unit of length makes no difference" {
  unit = each(1e-90, 1e-6, 1e90)
  row = Table.measure([box(0, 0, 4.0 * unit, unit)], [box(0, 0, unit, unit)]).rows[0]
  expect is_close(row.uncovered_fraction(), 0.75)
}

test "targets that overlap each other divide the weight of their common ground" {
  row = Table.measure([box(0, 0, 4, 1)], [box(0, 0, 2, 1), box(1, 0, 4, 1)]).rows[0]
  expect areas(row) == [(0, 2.0), (1, 3.0)]
  expect is_close(F64(row.overlaps[0].weight) / F64(row.total_weight()), 1.5 / 4.0)
}

test "sources that overlap each other each keep their count, and each have a full say" {
  table = Table.measure([box(0, 0, 4, 1), box(2, 0, 4, 1)], [box(0, 0, 4, 1)])
  expect table.spread([40, 6]).totals == [46] and table.spread_balanced([40, 6]).totals == [46]
  expect is_close(try table.average([10, 40])[0], 20)

  winner = try table.majority(["A", "B"])[0]
  expect winner.category == "A" and is_close(winner.share, 2.0 / 3.0)
}

test "there may be no zones, or zones with no area" {
  expect Table.measure([], [box(0, 0, 1, 1)]).rows.is_empty()
  expect Table.measure([box(0, 0, 1, 1)], []).rows[0].uncovered_fraction() == 1.0

  nothing =
    each(polygon([]), box(1, 0, 1, 2), Zone.polygon(points([(0.3, 0.1), (0.9, 0.3), (2.1, 0.7)])))
  table = Table.measure([nothing, box(0, 0, 3, 3)], [nothing, box(0, 0, 3, 3)])
  expect table.rows[0].overlaps.is_empty() and table.rows[0].uncovered_fraction() == 1.0
  expect areas(table.rows[1]) == [(1, 9.0)]
}
