// What a balanced spread promises beyond what every spread does, and the checks that each of its
// answers has to pass.

part of overlaps

// A sum of dues has no common denominator, so it's bracketed in fixed point: each share's due is
// rounded down, with an `extra` of 0 for a lower bound, or 1 for an upper one. A total that's less
// than a unit from both bounds is less than a unit from its exact due.
spec fn is_near_both(total: Int?, lower: Int, upper: Int) -> Bool {
  ((total else 0) - 1) * unit < lower and upper < ((total else 0) + 1) * unit
}

spec fn Table.is_fair_to_targets(self, counts: [Int], totals: [Int?]) -> Bool {
  every target, total in totals {
    is_near_both(total, due_to(target, @rows, counts, 0), due_to(target, @rows, counts, 1))
  }
}

spec fn Table.is_fair_to_region<Label: Key + Copy>(
  self,
  counts: [Int],
  labels: [Label],
  region: Region<Label>,
) -> Bool {
  is_near_both(
    region.total,
    @due_in(region.label, labels, counts, 0),
    @due_in(region.label, labels, counts, 1),
  )
}

spec fn Table.due_in<Label: Key + Copy>(
  self,
  region: Label,
  labels: [Label],
  counts: [Int],
  extra: Int,
) -> Int {
  label = labels.last() else return 0
  target = labels.size - 1
  @due_in(region, labels[..target], counts, extra)
    + if label == region { due_to(target, @rows, counts, extra) } else { 0 }
}

spec fn due_to(target: Int, rows: [Row], counts: [Int], extra: Int) -> Int {
  row = rows.last() else return 0
  source = rows.size - 1
  due_to(target, rows[..source], counts, extra) + row.overlaps.sum(overlap => {
    if overlap.target == target {
      row.due_of(overlap, counts.get(source) else 0) + extra
    } else {
      0
    }
  })
}

spec fn Row.due_of(self, overlap: Overlap, count: Int) -> Int {
  count * unit * overlap.weight / (@overlaps.sum(other => other.weight) + @uncovered_weight)
}

fn Split.is_rounding_of(self, row: Row, count: Int) -> Bool {
  claim result == (@accounts_for(count) and @is_fair(row, count))

  whole = row.total_weight()
  if @shares.size != row.overlaps.size { return false }
  for at, share in @shares {
    overlap = row.overlaps[at]
    if share.target != overlap.target { return false }
    if not is_rounded(share.count, count, overlap.weight, whole) { return false }
  }

  is_rounded(@remainder, count, row.uncovered_weight, whole)
    and @shares.sum(share => share.count) + @remainder == count
}

fn is_rounded(part: Int, count: Int, weight: Int, whole: Int) -> Bool {
  claim result == is_within_one(part, count, weight, whole)

  (i128(part) * whole - i128(count) * weight).abs() < whole
}

// The bounds on a total's due, in fixed point.
data Due { lower: i128 = 0, upper: i128 = 0 }

fn Due.add(edit self, other: Due) {
  @lower += other.lower
  @upper += other.upper
}

fn Due.allows(self, total: Int?) -> Bool {
  claim result == is_near_both(total, @lower, @upper)

  given = i128(total else 0) * unit
  given - unit < @lower and @upper < given + unit
}

fn Table.has_fair_totals<Label: Key + Copy>(
  self,
  spread: RegionalSpread<Label>,
  counts: [Int],
  levels: [List<Label>],
) -> Bool {
  require counts.all(count => count >= 0)
  claim if result { @is_fair_to_targets(counts, spread.totals) }
  claim if result {
    every level, labels in levels {
      level < spread.regions.size
        and spread.regions[level].all(region => @is_fair_to_region(counts, labels, region))
    }
  }

  dues = @target_dues(counts)
  for target, total in spread.totals {
    if not dues[target].allows(total) { return false }
  }

  for level, labels in levels {
    var sums = Map<Label, Due>()
    for target, label in labels {
      invariant every region: Label {
        (sums.get(region) else Due {}).lower == @due_in(region, labels[..target], counts, 0)
          and (sums.get(region) else Due {}).upper == @due_in(region, labels[..target], counts, 1)
      }

      sums.get_or_insert(label, Due {}).add(dues[target])
    }

    if not spread.regions[level].all(region => sums[region.label].allows(region.total)) {
      return false
    }
  }

  true
}

fn Table.target_dues(self, counts: [Int]) -> List<Due> {
  proved require counts.all(count => count >= 0)
  claim every target, due in result {
    due.lower == due_to(target, @rows, counts, 0) and due.upper == due_to(target, @rows, counts, 1)
  }

  var dues = List.filled(@target_count, Due {})
  for source, row in @rows {
    (amount, whole) = (i128(counts[source]) * unit, row.total_weight())
    for overlap in row.overlaps {
      lower =
        amount.mul_div(overlap.weight, whole, :floor) else panic("a part is no more than the whole")
      prove lower == row.due_of(overlap, counts[source])
      dues[overlap.target].add(Due { lower, upper: lower + 1 })
    }
  }

  dues
}
