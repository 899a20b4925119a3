import rezone { Table }
import ./shapes { box, unit_squares }

test "small counts add up to what each target is due, where `spread` skews them" {
  sources = List.filled_by(1000, at => box(0, F64(at), 10, F64(at + 1)))
  table = Table.measure(sources, [box(0, 0, 4, 1000), box(4, 0, 9, 1000)])
  counts = List.filled(1000, 1)
  spread = table.spread_balanced(counts)
  expect spread.totals == [400, 500]
  expect spread.splits.sum(split => split.remainder) == 100
  expect table.spread(counts).totals == [0, 1000]
}

test "a ring of sources that each straddle two targets gives every target one" {
  sources = [box(1, 0, 3, 1), box(1, 3, 3, 4), box(0, 1, 1, 3), box(3, 1, 4, 3)]
  targets = [box(0, 0, 2, 2), box(2, 0, 4, 2), box(0, 2, 2, 4), box(2, 2, 4, 4)]
  spread = Table.measure(sources, targets).spread_balanced([1, 1, 1, 1])
  expect spread.totals == [1, 1, 1, 1]
  expect spread.splits.map(split => split.remainder) == [0, 0, 0, 0]
}

test "spare units don't pile up at one end of the targets" {
  spread = Table.measure([box(0, 0, 50, 50)], unit_squares(50, 50)).spread_balanced([300])
  expect spread.totals.size == 2500 and spread.totals.all(total => total == 0 or total == 1)
  for row in spread.totals.chunks(50) { expect row.count(total => total == 1) == 6 }
}

test "the largest count is halved to the unit" {
  spread = Table.measure([box(0, 0, 2, 1)], unit_squares(2, 1)).spread_balanced([Int.max_value()])
  (more, less) = (4_611_686_018_427_387_904, 4_611_686_018_427_387_903)
  expect spread.totals == [more, less] or spread.totals == [less, more]
  expect spread.splits[0].remainder == 0
}

test "a due that's whole by true area stays whole, though its weight was rounded" {
  table = Table.measure([box(0, 0, 7, 1)], [box(0, 0, 1, 1), box(1, 0, 3, 1)])
  seventh = 14_285_714_285_715 + each(0..100)
  expect table.spread_balanced([7 * seventh]).totals == [seventh, 2 * seventh]
}

test "balancing gives nothing to a target that's only touched, or only met under the mask" {
  lake = box(0, 0, 1, 30)
  sources = List.filled_by(30, at => box(0, F64(at), 4, F64(at + 1)))
  table = Table.measure(sources, [lake, box(1, 0, 2, 30), box(4, 0, 5, 30)], [lake])
  expect table.spread_balanced(List.filled(30, 1)).totals == [0, 10, none]
}

test "a map with no sources or no targets can be balanced" {
  square = box(0, 0, 1, 1)
  expect Table.measure([], []).spread_balanced([]).totals.is_empty()
  expect Table.measure([], [square]).spread_balanced([]).totals == [none]
  expect Table.measure([square], []).spread_balanced([7]).splits[0].remainder == 7
}

test "the balanced spread refuses the counts that `spread` does" {
  table = Table.measure(unit_squares(2, 1), [box(0, 0, 2, 1)])
  expect table.spread_balanced([-1]) fails :wrong_size(1, 2)
  expect table.spread_balanced([1, -9999]) fails :negative_count(1)
  expect table.spread_balanced([Int.max_value(), 1]) fails :total_too_large
}
