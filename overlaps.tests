// Tries the balanced spread's checks on wrong answers, which the rounding never gives them.

import ./geometry/plane { Point }

fn strip(left: F64, right: F64) -> Zone {
  Zone.rectangle(Point { x: left, y: 0 }, Point { x: right, y: 1 })
}

fn split_of(shares: [(Int, Int)], remainder: Int) -> Split {
  Split { shares: shares.map(((target, count)) => Share { target, count }), remainder }
}

test "the check of a split rejects a lost unit, an unfair part and a wrong target" {
  // The dues are 1, 1.5 and 1.5, and 4 outside.
  table = Table.measure([strip(0, 8)], [strip(0, 1), strip(1, 2.5), strip(2.5, 4)])
  row = table.rows[0]
  expect split_of([(0, 1), (1, 1), (2, 2)], 4).is_rounding_of(row, 8)
  expect not split_of([(0, 1), (1, 1), (2, 1)], 4).is_rounding_of(row, 8)
  expect not split_of([(0, 2), (1, 1), (2, 1)], 4).is_rounding_of(row, 8)
  expect not split_of([(0, 1), (1, 1), (2, 1)], 5).is_rounding_of(row, 8)
  expect not split_of([(0, 1), (1, 1), (1, 2)], 4).is_rounding_of(row, 8)
}
