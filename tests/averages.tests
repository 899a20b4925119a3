import rezone { Table, Zone }
import ./shapes { box, boxes_between, is_close }

fn three_sources() -> List<Zone> { boxes_between([0, 3, 4, 11]) }

test "rates are weighted by area, over just the ground that sources cover" {
  averages =
    Table.measure(three_sources(), [box(-50, 0, 4, 9), box(2, 0, 6, 1)]).average([10, -2, 5])
  expect is_close(try averages[0], 7) and is_close(try averages[1], 4.5)
}

test "masked ground has no say in an average" {
  table = Table.measure(three_sources(), [box(0, 0, 6, 1)], [box(1, 0, 4, 1)])
  expect is_close(try table.average([3, 1e300, 6])[0], 5)
}

test "a target has no average if it only touches the sources, or is masked" {
  lake = box(1, 0, 2, 1)
  table = Table.measure(three_sources(), [box(0, 1, 9, 2), lake, box(0, 0, 1, 1)], [lake])
  expect table.average([0, 1, 1]) == [none, none, 0.0]
}

test "targets that overlap each other each weigh all of their ground" {
  averages = Table.measure(three_sources(), [box(2, 0, 4, 1), box(3, 0, 4, 1)]).average([0, 8, 0])
  expect is_close(try averages[0], 4) and averages[1] == 8.0
}

test "a sliver has its own small say in an average" {
  table = Table.measure([box(-1, 0, 0, 1), box(0, 0, 1, 1)], [box(-1, 0, 1e-10, 1)])
  expect (try table.average([0, 1e10])[0]).is_near(1, 1e-4)
}

test "the units of rates and lengths make no difference to an average" {
  (rate, unit) = (each(1e-300, 1.0, F64.max_value()), each(1e-90, 1.0, 1e90))
  sources = [box(0, 0, 3.0 * unit, unit), box(3.0 * unit, 0, 4.0 * unit, unit)]
  table = Table.measure(sources, [box(0, 0, 4.0 * unit, unit)])
  expect is_close((try table.average([rate, -rate])[0]) / rate, 0.5)
}

test "a rate that's the same everywhere comes through exactly" {
  rate = each(0.1, -7.3, 1e-320, F64.max_value())
  expect Table.measure(three_sources(), [box(0.3, 0, 9.7, 0.9)]).average([rate, rate, rate])
    == [rate]
}

test "an average is never outside its rates" (rates: [F64; 3]) {
  table = Table.measure(three_sources(), [box(0.3, 0, 9.7, 0.9)])
  if rates.any(rate => not rate.is_finite()) {
    expect table.average(rates) fails :not_finite(_)
  } else {
    average = try table.average(rates)[0]
    expect rates.any(rate => rate <= average) and rates.any(rate => rate >= average)
  }
}

test "rates that can't be averaged are refused" {
  table = Table.measure(three_sources(), [])
  expect table.average([1]) fails :wrong_size(1, 3)
  expect table.average([1, each(F64.nan(), F64.infinity()), 1]) fails :not_finite(1)
}
