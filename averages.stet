// Averages rates, such as incomes or rainfall, over the targets.

part of overlaps

// Each target gets the mean of its sources' rates, weighted by unmasked area. A part of it that no
// source covers doesn't count. It gets none if it has no unmasked ground in any source.
pub fn Table.average(self, rates: [F64]) -> List<F64?> fails FigureError {
  claim succeeds == (rates.size == @rows.size and rates.all(rate => rate.is_finite()))
  claim if succeeds {
    result.size == @target_count and every target, average in result {
      (average is not none) == @rows.any(row => row.reaches(target))
    }
  }

  // An average is between the rates of sources that have unmasked ground in its target.
  claim if succeeds {
    every target, average in result {
      if average is some(mean) {
        (any source, row in @rows { row.reaches(target) and rates[source] <= mean })
          and (any source, row in @rows { row.reaches(target) and mean <= rates[source] })
      }
    }
  }

  // It weighs all of the target's unmasked ground, and no other.
  claim if succeeds {
    every target, average in result {
      if average is some(mean) { is_weighted_mean(mean, ground_of(@rows, target), rates) }
    }
  }

  @check_size(rates.size)
  if rates.find_where(rate => not rate.is_finite()) is some(source) { fail :not_finite(source) }

  @columns().map(column => weighted_mean(column, rates))
}

fn weighted_mean(column: [Contribution], rates: [F64]) -> F64? {
  proved require every entry in column {
    entry.source < rates.size
      and rates[entry.source].is_finite()
      and 0.0 < entry.area.value <= F64.max_value()
  }

  claim (result is none) == column.is_empty()
  claim if result is some(mean) {
    column.any(entry => rates[entry.source] <= mean)
      and column.any(entry => mean <= rates[entry.source])
  }

  claim if result is some(mean) { is_weighted_mean(mean, column, rates) }

  var lowest = rates[(try column.first()).source], highest = lowest, mean = 0.0
  whole = column.sum(entry => entry.area.value)
  prove every entry in column { entry.area.value <= whole }
  for done, entry in column {
    invariant identical(mean, weighted_sum(column[..done], rates, whole))
    invariant every other in column[..done] { lowest <= rates[other.source] <= highest }
    invariant column.any(other => rates[other.source] == lowest)
    invariant column.any(other => rates[other.source] == highest)
    invariant lowest <= highest
    invariant not mean.is_nan()

    rate = rates[entry.source]
    (lowest, highest) = (min(lowest, rate), max(highest, rate))

    // Dividing first keeps a large rate times a large area from overflowing.
    mean += rate * (entry.area.value / whole)
  }

  // Only rounding can take the mean outside its rates. This lets equal rates come through exactly.
  mean.clamp(lowest, highest)
}

// Each rate times its fraction of the whole area.
spec fn weighted_sum(ground: [Contribution], rates: [F64], whole: F64) -> F64 {
  last = ground.last() else return 0.0
  weighted_sum(ground[..ground.size - 1], rates, whole)
    + last.rate(rates) * (last.area.value / whole)
}

// True if it's the weighted sum, or else the nearest rate to a sum that rounding took past them
// all.
spec fn is_weighted_mean(mean: F64, ground: [Contribution], rates: [F64]) -> Bool {
  sum = weighted_sum(ground, rates, ground.sum(entry => entry.area.value))
  is_a_rate = ground.any(entry => entry.rate(rates) == mean)
  mean == sum
    or (is_a_rate and ground.all(entry => sum < mean <= entry.rate(rates)))
    or (is_a_rate and ground.all(entry => entry.rate(rates) <= mean < sum))
}

spec fn Contribution.rate(self, rates: [F64]) -> F64 { rates.get(@source) else F64.nan() }
