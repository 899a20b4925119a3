// Drops the slivers that appear where two maps draw one border differently.

part of overlaps

// Why a minimum area was refused.
pub type MinimumError = negative | not_finite

MinimumError is Shown {
  fn text(self) -> Text {
    match self {
      :negative => "the minimum area is negative"
      :not_finite => "the minimum area isn't a finite number"
    }
  }
}

// Returns a table without the overlaps and the uncovered ground whose areas are less than the
// minimum, in the map's square units. What they were due goes to their source's other targets, in
// proportion to those targets' dues. If none of those is due anything, it's all remainder.
pub fn Table.without_slivers(self, minimum_area: F64) -> Table fails MinimumError {
  claim succeeds == (0.0 <= minimum_area <= F64.max_value())
  claim if succeeds {
    result.rows.size == @rows.size and result.target_count == @target_count
  }

  claim if succeeds {
    every source, row in result.rows { row.has_areas_of(@rows[source], minimum_area) }
  }

  claim if succeeds {
    every source, row in result.rows { row.has_dues_of(@rows[source], minimum_area) }
  }

  // No sliver is left to give a target anything, or to have a say.
  claim if succeeds {
    every row in result.rows { not row.overlaps.any(overlap => overlap.area < minimum_area) }
  }

  // A source without slivers keeps exactly the dues that it had.
  claim if succeeds {
    every source, row in @rows {
      row.has_slivers(minimum_area) or result.rows[source].has_same_weights(row)
    }
  }

  if not minimum_area.is_finite() { fail :not_finite }
  if minimum_area < 0.0 { fail :negative }

  Table { rows: @rows.map(row => row.without_slivers(minimum_area)), target_count: @target_count }
}

fn Row.without_slivers(self, minimum: F64) -> Row {
  claim result.has_areas_of(self, minimum)
  claim result.has_dues_of(self, minimum)
  claim @has_slivers(minimum) or result.has_same_weights(self)

  kept = @overlaps.filter(overlap => not is_sliver(overlap.area, minimum))
  uncovered_area = if is_sliver(@uncovered_area, minimum) { 0.0 } else { @uncovered_area }

  (overlaps, uncovered_weight) = if not kept.any(overlap => overlap.weight > 0) {
    (kept, @total_weight())
  } else if uncovered_area == 0.0 {
    // With no remainder, the weights that are left are already in exact proportion.
    (kept, 0)
  } else {
    // The remainder gets no part of the slivers, so the targets have to take up all their weight.
    (scale_weights(kept, @total_weight() - @uncovered_weight), Int(@uncovered_weight))
  }

  Row { area: @area, masked_area: @masked_area, overlaps, uncovered_area, uncovered_weight }
}

fn is_sliver(area: F64, minimum: F64) -> Bool { area < minimum }

// Makes the weights add up to the total, and keeps their proportions but for rounding.
fn scale_weights(overlaps: [Overlap], total: Int) -> List<Overlap> {
  spec held = overlaps.sum(overlap => overlap.weight)
  claim result.size == overlaps.size and result.sum(overlap => overlap.weight) == total
  claim every at, overlap in result {
    is_within_one(overlap.weight, total, overlaps[at].weight, held)
  }

  claim if total == held { identical(result[..], overlaps) }

  weights = overlaps.map(overlap => Int(overlap.weight))
  parts = Whole.units(total).split_by_weights(weights) else panic("an overlap has some weight")
  List.filled_by(overlaps.size, at => Overlap { ..overlaps[at], weight: parts[at].units })
}

spec fn Row.has_slivers(self, minimum: F64) -> Bool {
  (@uncovered_area != 0.0 and @uncovered_area < minimum)
    or @overlaps.any(overlap => overlap.area < minimum)
}

spec fn Row.has_same_weights(self, first: Row) -> Bool {
  identical(@overlaps, first.overlaps) and @uncovered_weight == first.uncovered_weight
}

spec fn Row.large_overlaps(self, minimum: F64) -> [Overlap] {
  @overlaps.filter(overlap => not (overlap.area < minimum))
}

// Just the first row's slivers are gone, and every other area is as it was.
spec fn Row.has_areas_of(self, first: Row, minimum: F64) -> Bool {
  large = first.large_overlaps(minimum)
  identical(@area, first.area)
    and identical(@masked_area, first.masked_area)
    and identical(
      @uncovered_area,
      if first.uncovered_area < minimum { 0.0 } else { first.uncovered_area },
    )
    and @overlaps.size == large.size
    and every at, overlap in @overlaps {
      overlap.target == large[at].target
        and identical(overlap.area, large[at].area)
        and identical(overlap.unmasked_area, large[at].unmasked_area)
        and identical(overlap.margin, large[at].margin)
    }
}

// The targets that are left share all that the remainder isn't due, in the proportions that they
// had. If none of them was due anything, none is now.
spec fn Row.has_dues_of(self, first: Row, minimum: F64) -> Bool {
  large = first.large_overlaps(minimum)
  held = large.sum(overlap => overlap.weight)
  covered = first.overlaps.sum(overlap => overlap.weight)
  if @overlaps.size != large.size { return false }
  if held == 0 { return @overlaps.all(overlap => overlap.weight == 0) }
  if first.uncovered_area < minimum or first.uncovered_area == 0.0 {
    return @uncovered_weight == 0
      and every at, overlap in @overlaps { overlap.weight == large[at].weight }
  }

  @uncovered_weight == first.uncovered_weight
    and @overlaps.sum(overlap => overlap.weight) == covered
    and every at, overlap in @overlaps {
      is_within_one(overlap.weight, covered, large[at].weight, held)
    }
}
