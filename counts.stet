// Spreads whole counts, such as people or sales, over the targets.

part of overlaps

type Whole = Decimal(0)

pub data Spread {
  // One for each target. It's none if the target overlaps no source.
  totals: List<Int?>,
  // One for each source.
  splits: List<Split>,
}

// Where one source's count went.
pub data Split {
  // One for each overlap in the source's row.
  shares: List<Share>,
  // What fell outside every target.
  remainder: Int,
}

pub data Share { target: Size, count: Int }

// Divides each source's count in proportion to unmasked area. Each share is rounded down, and the
// units that are left go to the shares that lost the most. The remainder counts as a share.
pub fn Table.spread(self, counts: [Int]) -> Spread fails FigureError {
  @check_size(counts.size)
  check_counts(counts)

  splits = List.filled_by(counts.size, source => @rows[source].split(counts[source]))
  Spread { totals: add_up(splits, @target_count), splits }
}

fn check_counts(counts: [Int]) fails FigureError {
  var total = 0
  for source, count in counts {
    // Census files mark a missing count with a negative one, which would spoil its targets' totals.
    if count < 0 { fail :negative_count(source) }
    total = total.checked_add(count) else fail :total_too_large
  }
}

fn Row.split(self, count: Int) -> Split {
  var weights = @overlaps.map(overlap => Int(overlap.weight))
  weights.push(@uncovered_weight)
  parts = Whole.units(count).split_by_weights(weights) else panic("a row has some weight")
  shares = List.filled_by(@overlaps.size, at => Share {
    target: @overlaps[at].target,
    count: parts[at].units,
  })

  Split { shares, remainder: parts[shares.size].units }
}

fn add_up(splits: [Split], target_count: Size) -> List<Int?> {
  var totals = List<Int?>.filled(target_count, none)
  for split in splits {
    for share in split.shares {
      totals[share.target] = (totals[share.target] else 0) + share.count
    }
  }

  totals
}
