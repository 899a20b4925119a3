// What a balanced spread promises, and the checks that hold each answer to it.

part of overlaps

spec fn Table.can_spread(self, counts: [Int]) -> Bool {
  counts.size == @rows.size and counts.all(count => count >= 0) and counts.sum() <= Int.max_value()
}

// Each source's count is all accounted for, and is divided as its row's weights say.
spec fn Table.divides_fairly(self, counts: [Int], splits: [Split]) -> Bool {
  splits.size == @rows.size and counts.size == @rows.size and every source, split in splits {
    split.accounts_for(counts[source]) and split.is_fair(@rows[source], counts[source])
  }
}

// Nothing is negative, and a unit only goes to a target in which its source has unmasked ground.
spec fn Table.gives_only_to_ground(self, splits: [Split]) -> Bool {
  splits.size == @rows.size and every source, split in splits {
    split.remainder >= 0 and every share in split.shares {
      share.count == 0
        or (share.count > 0 and any overlap in @rows[source].overlaps {
          overlap.target == share.target and overlap.unmasked_area != 0.0
        })
    }
  }
}

// Nobody is lost on the whole map. A target has data just if it overlaps a source, and its total is
// the sum of its shares.
spec fn Table.adds_up(self, counts: [Int], splits: [Split], totals: [Int?]) -> Bool {
  totals.sum(total => total else 0) + splits.sum(split => split.remainder) == counts.sum()
    and totals.size == @target_count
    and every target, total in totals {
      (total is not none) == @rows.any(row => row.overlaps.any(overlap => overlap.target == target))
        and (total else 0) == splits.sum(split => split.given_to(target))
    }
}

fn Split.is_rounding_of(self, row: Row, count: Int) -> Bool {
  claim result == (@accounts_for(count) and @is_fair(row, count))

  whole = row.total_weight()
  if @shares.size != row.overlaps.size { return false }
  for at, share in @shares {
    overlap = row.overlaps[at]
    if share.target != overlap.target { return false }
    if not is_rounded(share.count, count, overlap.weight, whole) { return false }
  }

  is_rounded(@remainder, count, row.uncovered_weight, whole)
    and @shares.sum(share => share.count) + @remainder == count
}

fn is_rounded(part: Int, count: Int, weight: Int, whole: Int) -> Bool {
  claim result == is_within_one(part, count, weight, whole)

  (i128(part) * whole - i128(count) * weight).abs() < whole
}
