// Spreads whole counts, such as people or sales, over the targets.

part of overlaps

pub data Spread {
  // One for each target. It's none if the target overlaps no source.
  totals: List<Int?>,
  // One for each source.
  splits: List<Split>,
}

// Where one source's count went.
pub data Split {
  // One for each overlap in the source's row.
  shares: List<Share>,
  // What fell outside every target.
  remainder: Int,
}

pub data Share { target: Size, count: Int }

// Divides each source's count in proportion to unmasked area. Each share is rounded down, and the
// units that are left go to the shares that lost the most. The remainder counts as a share.
pub fn Table.spread(self, counts: [Int]) -> Spread fails FigureError {
  claim never panics
  claim succeeds == @can_spread(counts)
  claim if succeeds { @divides_fairly(counts, result.splits) }
  claim if succeeds { @gives_only_to_ground(result.splits) }
  claim if succeeds { @adds_up(counts, result.splits, result.totals) }

  // A source that's wholly covered has no remainder, unless no target can take any of its count.
  claim if succeeds {
    every source, row in @rows {
      if row.uncovered_area == 0.0 and row.overlaps.any(overlap => overlap.weight > 0) {
        result.splits[source].remainder == 0
      }
    }
  }

  @check_size(counts.size)
  check_counts(counts)

  splits = List.filled_by(counts.size, source => @rows[source].split(counts[source]))
  prove splits.sum(split => split.given()) + splits.sum(split => split.remainder) == counts.sum()
  prove every split in splits { split.remainder >= 0 }
  Spread { totals: add_up(splits, @target_count), splits }
}

fn check_counts(counts: [Int]) fails FigureError {
  claim never panics
  claim succeeds == (counts.all(count => count >= 0) and counts.sum() <= Int.max_value())

  var total = 0
  for source, count in counts {
    // Census files mark a missing count with a negative one, which would spoil its targets' totals.
    if count < 0 { fail :negative_count(source) }
    total = total.checked_add(count) else fail :total_too_large
  }
}

fn Row.split(self, count: Int) -> Split {
  proved require count >= 0
  claim never panics
  claim result.accounts_for(count) and result.is_fair(self, count)

  var weights = @overlaps.map(overlap => Int(overlap.weight))
  weights.push(@uncovered_weight)
  parts = Whole.units(count).split_by_weights(weights) else panic("a row has some weight")
  shares = List.filled_by(@overlaps.size, at => Share {
    target: @overlaps[at].target,
    count: parts[at].units,
  })

  Split { shares, remainder: parts[shares.size].units }
}

fn add_up(splits: [Split], target_count: Size) -> List<Int?> {
  proved require every split in splits {
    every share in split.shares { share.target < target_count and share.count >= 0 }
  }

  proved require splits.sum(split => split.given()) <= Int.max_value()
  claim never panics
  claim result.size == target_count
  claim result.sum(total => total else 0) == splits.sum(split => split.given())
  claim every target in 0..target_count {
    (result[target] is not none)
      == splits.any(split => split.shares.any(share => share.target == target))
  }

  claim every target in 0..target_count {
    (result[target] else 0) == splits.sum(split => split.given_to(target))
  }

  var totals = List<Int?>.filled(target_count, none)
  for done, split in splits {
    spec before = splits[..done].sum(other => other.given())
    for at, share in split.shares {
      invariant every total in totals {
        0 <= (total else 0) <= before + split.shares[..at].sum(other => other.count)
      }

      totals[share.target] = (totals[share.target] else 0) + share.count
    }
  }

  totals
}
