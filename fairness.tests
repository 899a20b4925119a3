// Tries the balanced spread's checks on wrong answers, which the rounding never gives them.

import ./tests/shapes { boxes_between, unit_squares }

fn split_of(shares: [(Int, Int)], remainder: Int) -> Split {
  Split { shares: shares.map(((target, count)) => Share { target, count }), remainder }
}

test "the check of a split rejects a lost unit, an unfair part and a wrong target" {
  // The dues are 1, 1.5 and 1.5, and 4 outside.
  table = Table.measure(boxes_between([0, 8]), boxes_between([0, 1, 2.5, 4]))
  row = table.rows[0]
  expect split_of([(0, 1), (1, 1), (2, 2)], 4).is_rounding_of(row, 8)
  expect not split_of([(0, 1), (1, 1), (2, 1)], 4).is_rounding_of(row, 8)
  expect not split_of([(0, 2), (1, 1), (2, 1)], 4).is_rounding_of(row, 8)
  expect not split_of([(0, 1), (1, 1), (2, 1)], 5).is_rounding_of(row, 8)
  expect not split_of([(0, 1), (1, 1), (1, 2)], 4).is_rounding_of(row, 8)
}

test "the check of totals rejects a target or a region that's a whole unit from its due" {
  // Each target is due a half, and each region 1.
  table = Table.measure(boxes_between([0, 4]), unit_squares(4, 1))
  levels: List<List<Int>> = [[0, 0, 1, 1]]
  (given, is_fair) =
    each(([1, 0, 0, 1], true), ([2, -1, 0, 1], false), ([1, 1, 0, 1], false), ([1, 0, 0, 0], false))
  totals = given.map(total => some(total))
  spread = RegionalSpread { totals, splits: [], regions: [add_up_regions(levels[0], totals)] }
  expect table.has_fair_totals(spread, [2], levels) == is_fair
}
