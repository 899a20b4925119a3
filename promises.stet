// What every spread promises, balanced or not.

part of overlaps

spec fn Table.can_spread(self, counts: [Int]) -> Bool {
  counts.size == @rows.size and counts.all(count => count >= 0) and counts.sum() <= Int.max_value()
}

// Each source's count is all accounted for, and is divided as its row's weights say.
spec fn Table.divides_fairly(self, counts: [Int], splits: [Split]) -> Bool {
  splits.size == @rows.size and counts.size == @rows.size and every source, split in splits {
    split.accounts_for(counts[source]) and split.is_fair(@rows[source], counts[source])
  }
}

// Nothing is negative, and a unit only goes to a target in which its source has unmasked ground.
spec fn Table.gives_only_to_ground(self, splits: [Split]) -> Bool {
  splits.size == @rows.size and every source, split in splits {
    overlaps = @rows[source].overlaps
    split.remainder >= 0
      and split.shares.size == overlaps.size
      and every at, share in split.shares {
        share.target == overlaps[at].target
          and share.count >= 0
          and (overlaps[at].unmasked_area != 0.0 or share.count == 0)
      }
  }
}

// Nobody is lost on the whole map. A target has data just if it overlaps a source, and its total is
// the sum of its shares.
spec fn Table.adds_up(self, counts: [Int], splits: [Split], totals: [Int?]) -> Bool {
  totals.sum(total => total else 0) + splits.sum(split => split.remainder) == counts.sum()
    and totals.size == @target_count
    and every target, total in totals {
      (total is not none) == @rows.any(row => row.overlaps.any(overlap => overlap.target == target))
        and (total else 0) == splits.sum(split => split.given_to(target))
    }
}

spec fn Split.given(self) -> Int { @shares.sum(share => share.count) }

spec fn Split.given_to(self, target: Int) -> Int {
  @shares.sum(share => if share.target == target { share.count } else { 0 })
}

spec fn Split.accounts_for(self, count: Int) -> Bool { @given() + @remainder == count }

spec fn Split.is_fair(self, row: Row, count: Int) -> Bool {
  whole = row.overlaps.sum(overlap => overlap.weight) + row.uncovered_weight
  @shares.size == row.overlaps.size
    and is_within_one(@remainder, count, row.uncovered_weight, whole)
    and every at in 0..@shares.size {
      @shares[at].target == row.overlaps[at].target
        and is_within_one(@shares[at].count, count, row.overlaps[at].weight, whole)
    }
}
