// Checks an answer that `spread` and `spread_balanced` should both give.

import rezone { Table }

// For a table with one source.
pub fn expect_both_spreads(table: Table, count: Int, totals: [Int?], remainder: Int) {
  for spread in [table.spread([count]), table.spread_balanced([count])] {
    expect spread.totals == totals and spread.splits[0].remainder == remainder
  }
}
