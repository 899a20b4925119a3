import random
import rezone { MinimumError, Point, Region, Table, Zone }
import ./both_spreads { expect_both_spreads }
import ./drawing { moved, placed, random_star, random_tiling }
import ./shapes { box, boxes_between, is_close, unit_squares }

test "an overlap is a sliver just if it's less than the minimum, and the first table keeps it" {
  table = Table.measure([box(0, 0, 64, 8)], [box(0, 0, 63, 8), box(63, 0, 128, 8)])
  expect_both_spreads(table.without_slivers(9), 640, [640, none], 0)
  for whole in [table, table.without_slivers(8), table.without_slivers(0)] {
    expect_both_spreads(whole, 640, [630, 10], 0)
  }
}

test "a sliver's due goes to the other targets, and none of it to the remainder" {
  table = Table.measure(boxes_between([0, 100]), boxes_between([0, 48, 72, 75])).without_slivers(5)
  expect_both_spreads(table, 1000, [500, 250, none], 250)
  row = table.rows[0]
  expect row.overlaps.map(overlap => overlap.area.round_to(9)) == [48.0, 24.0]
  expect row.area == 100.0 and is_close(row.uncovered_area, 25)
  expect is_close(row.uncovered_fraction(), 0.25)
}

test "slivers may be dropped twice, at the smaller minimum first or the larger" {
  (first, second) = each((5.0, 30.0), (30.0, 5.0))
  table = Table.measure(boxes_between([0, 100]), boxes_between([0, 40, 60, 64]))
  trimmed = table.without_slivers(first).without_slivers(second)
  expect_both_spreads(trimmed, 1000, [640, none, none], 360)
}

test "a sliver of uncovered ground goes to the targets" {
  table = Table.measure(boxes_between([0, 100]), boxes_between([0, 66, 99])).without_slivers(2)
  expect_both_spreads(table, 900, [600, 300], 0)
  expect table.rows[0].uncovered_area == 0.0 and table.rows[0].uncovered_fraction() == 0.0
}

test "uncovered ground is judged all together, without what's masked" {
  table =
    Table.measure(boxes_between([0, 16]), boxes_between([1, 9]), mask: boxes_between([10, 16]))
  expect_both_spreads(table.without_slivers(2), 100, [80], 20)
  expect_both_spreads(table.without_slivers(3), 100, [100], 0)
}

test "a sliver has no say in an average or a majority" {
  first = Table.measure(boxes_between([0, 10, 20, 30]), boxes_between([1, 22, 30]))
  (table, mean, category, share) =
    each((first, 20.0, "A", 11.0 / 21.0), (first.without_slivers(3), 10.0, "B", 10.0 / 19.0))
  expect table.average([0, 19, 115]).map(average => average?.round_to(9)) == [mean, 115.0]

  [some(left), some(right)] = table.majority(["A", "B", "A"]) else panic("expected two winners")
  expect left.category == category and is_close(left.share, share)
  expect right.category == "A" and right.share == 1.0
}

test "an overlap's masked ground counts toward the minimum" {
  table =
    Table.measure(boxes_between([0, 20]), boxes_between([0, 10, 20]), mask: boxes_between([11, 20]))
  expect_both_spreads(table.without_slivers(2), 110, [100, 10], 0)
}

test "a region that has only slivers has no data, however much they add up to" {
  sources = List.filled_by(100, at => box(0, F64(at), 10, F64(at + 1)))
  table = Table.measure(sources, [box(0, 0, 9, 100), box(9, 0, 20, 100)])
  counts = List.filled(100, 1)
  expect table.spread_balanced_by(counts, [["P", "Q"]]).regions
    == [[Region { label: "P", total: 90 }, Region { label: "Q", total: 10 }]]
  expect table.without_slivers(2).spread_balanced_by(counts, [["P", "Q"]]).regions
    == [[Region { label: "P", total: 100 }, Region { label: "Q", total: none }]]
}

test "a source that has only slivers in the targets is all remainder" {
  (source, uncovered) =
    each((boxes_between([0, 2]), 0.0), (boxes_between([0, 3]), 0.0), (boxes_between([0, 8]), 6.0))
  table = Table.measure(source, boxes_between([0, 1, 2])).without_slivers(1.5)
  expect_both_spreads(table, 7, [none, none], 7)
  expect table.rows[0].uncovered_area == uncovered and table.rows[0].uncovered_fraction() == 1.0
  expect table.average([5]) == [none, none] and table.majority(["A"]) == [none, none]
}

test "a sliver's due never goes to a target that's wholly masked" {
  table = Table.measure(boxes_between([0, 16]), boxes_between([0, 1, 4, 16]), mask: boxes_between([
    4, 16,
  ]))
  expect_both_spreads(table.without_slivers(2), 8, [none, 8, 0], 0)
  expect_both_spreads(table.without_slivers(5), 8, [none, none, 0], 8)
}

test "targets that overlap each other share a sliver by their dues, and not by their areas" {
  // The dues are 8, 4 and 3, and 5 outside.
  table = Table.measure(boxes_between([0, 20]), boxes_between([0, 12]) + boxes_between([4, 12, 15]))
  expect_both_spreads(table.without_slivers(4), 20, [10, 5, none], 5)
}

test "a source without slivers keeps its row, and a minimum of 0 keeps them all" (seed: u64) {
  var rng = random.new(seed)
  stars = placed(List.filled_by(12, _ => random_star(edit rng)), rng.float(), 1000.1)

  // The mask is a source too, and so is a flat zone.
  table = Table.measure(stars[4..] + [box(0, 0, 0, 1)], stars[..4], mask: stars[11..])
  expect table.without_slivers(0).rows == table.rows
  for source, row in table.rows {
    areas = row.overlaps.map(overlap => overlap.area) + [row.uncovered_area]
    smallest = areas.filter(area => area > 0.0).min_by(area => area) else F64.max_value()
    expect table.without_slivers(smallest).rows[source] == row
  }
}

test "districts keep their figures on a wider map of the same districts, rounded to the meter" {
  var rng = random.new(1)
  districts = random_tiling(edit rng, 44, 3)
  sources = districts[..1800].map(district => moved(district, on_national_grid))
  targets = districts.map(district => moved(district, corner => {
    Point { x: on_national_grid(corner).x.round(), y: on_national_grid(corner).y.round() }
  }))

  counts = sources.map(_ => rng.below(10_000))
  expected = List.filled_by(targets.size, target => counts.get(target))
  first = Table.measure(sources, targets)
  expect first.spread_balanced(counts).totals[..1800] != expected[..1800]
  expect first.spread(counts).totals[1800..].any(total => total is not none)

  // No border is out by a meter, and no district is 2 km around.
  table = first.without_slivers(2000)
  expect table.spread(counts).totals == expected
  expect table.spread_balanced(counts).totals == expected
  expect table.majority(counts).map(winner => winner?.category) == expected
  expect table.average(counts.map(count => F64(count)))
    == expected.map(total => total.map(count => F64(count)))
}

fn on_national_grid(corner: Point) -> Point {
  Point {
    x: 500_000.3 + 97.13 * corner.x - 20.71 * corner.y,
    y: 6_200_000.7 + 20.71 * corner.x + 97.13 * corner.y,
  }
}

test "a minimum that's negative or not finite is refused, even if there are no sources" {
  table = Table.measure(unit_squares(each(0, 1), 1), unit_squares(1, 1))
  expect table.without_slivers(each(-1.0, -1e-300)) fails MinimumError.negative
  for minimum in [F64.infinity(), -F64.infinity(), F64.nan()] {
    expect table.without_slivers(minimum) fails MinimumError.not_finite
  }

  for minimum in [-0.0, F64.max_value()] { expect table.without_slivers(minimum).target_count == 1 }
}

expect "{MinimumError.negative}" == "the minimum area is negative"
expect "{MinimumError.not_finite}" == "the minimum area isn't a finite number"
