import rezone { FigureError, Share, Split, Table }
import ./shapes { box, polygon }

test "counts are spread by area, and what falls outside is reported" {
  table = Table.measure([box(0, 0, 4, 1), box(4, 0, 6, 1)], [box(1, 0, 3, 1), box(3, 0, 6, 1)])
  spread = table.spread([100, 7])
  expect spread.totals == [50, 32]
  expect spread.splits == [
    Split {
      shares: [Share { target: 0, count: 50 }, Share { target: 1, count: 25 }],
      remainder: 25,
    },
    Split { shares: [Share { target: 1, count: 7 }], remainder: 0 },
  ]

  // The table serves again.
  expect table.spread([8, 0]).totals == [4, 2]
}

test "units that are left after rounding down go to the largest fractions" {
  table = Table.measure([box(0, 0, 10, 1)], [box(0, 0, 2, 1), box(2, 0, 7, 1)])
  expect table.spread([1]).totals == [0, 1]
  expect table.spread([2]).totals == [0, 1] and table.spread([2]).splits[0].remainder == 1
  expect table.spread([3]).totals == [1, 1]
}

test "weights are fine enough to divide a hundred trillion to the unit" {
  table = Table.measure([box(0, 0, 7, 1)], [box(0, 0, 1, 1), box(1, 0, 3, 1)])
  seventh = 14_285_714_285_715
  expect table.spread([7 * seventh]).totals == [seventh, 2 * seventh]
}

test "a target that overlaps no source has no data, which isn't zero" {
  targets = [box(0, 0, 1, 1), box(1, 0, 2, 1), box(5, 5, 6, 6)]
  expect Table.measure([box(0, 0, 1, 1)], targets).spread([0]).totals == [0, none, none]
  expect Table.measure([], targets).spread([]).totals == [none, none, none]
}

test "a target that's masked gets zero, and its neighbor gets the rest" {
  lake = box(0, 0, 1, 1)
  table = Table.measure([box(0, 0, 2, 1)], [lake, box(1, 0, 2, 1)], [lake])
  expect table.spread([Int.max_value()]).totals == [0, Int.max_value()]
}

test "the count of a source that's wholly masked is its remainder" {
  lake = box(0, 0, 1, 1)
  spread = Table.measure([lake], [lake], [lake]).spread([12])
  expect spread.totals == [0] and spread.splits[0].remainder == 12
}

test "targets that overlap each other don't get the same unit" {
  square = box(0, 0, 1, 1)
  expect Table.measure([square], [square, square]).spread([10]).totals == [5, 5]
}

test "a source that's wholly covered has no remainder, however large its count" (count: Int) {
  if count < 0 { return }
  source = polygon([(0.1, 0.2), (2.9, 0.4), (1.3, 1.1), (2.7, 2.8), (0.3, 2.3)])
  cells = List.filled_by(9, at => box(F64(at % 3), F64(at / 3), F64(at % 3 + 1), F64(at / 3 + 1)))
  spread = Table.measure([source], cells).spread([count])
  expect spread.splits[0].remainder == 0
  expect spread.totals.sum(total => total else 0) == count
}

test "counts that can't be spread are refused" {
  table = Table.measure([box(0, 0, 1, 1), box(1, 0, 2, 1)], [box(0, 0, 2, 1)])
  expect table.spread([1]) fails :wrong_size(1, 2)
  expect table.spread([1, 2, 3]) fails :wrong_size(3, 2)
  expect table.spread([1, -9999]) fails :negative_count(1)
  expect table.spread([Int.max_value(), 1]) fails :total_too_large
}

test "a refusal says what's wrong with the figures" {
  expect "{FigureError.wrong_size(1, 2)}" == "got 1 figure for 2 sources"
  expect "{FigureError.negative_count(3)}" == "source 3 has a negative count"
  expect "{FigureError.total_too_large}" == "the counts add up to more than an Int can hold"
  expect "{FigureError.not_finite(4)}" == "source 4 has a rate that isn't a finite number"
}
