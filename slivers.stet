// Drops the slivers that appear where two maps draw one border differently.

part of overlaps

// Why a minimum area was refused.
pub type MinimumError = negative | not_finite

MinimumError is Shown {
  fn text(self) -> Text {
    match self {
      :negative => "the minimum area is negative"
      :not_finite => "the minimum area isn't a finite number"
    }
  }
}

// Returns a table without the overlaps and the uncovered ground whose areas are less than the
// minimum, in the map's square units. What they were due goes to their source's other targets, in
// proportion to those targets' dues. If none of those is due anything, it's all remainder.
pub fn Table.without_slivers(self, minimum_area: F64) -> Table fails MinimumError {
  if not minimum_area.is_finite() { fail :not_finite }
  if minimum_area < 0.0 { fail :negative }

  Table { rows: @rows.map(row => row.without_slivers(minimum_area)), target_count: @target_count }
}

fn Row.without_slivers(self, minimum: F64) -> Row {
  kept = @overlaps.filter(overlap => not is_sliver(overlap.area, minimum))
  uncovered_area = if is_sliver(@uncovered_area, minimum) { 0.0 } else { @uncovered_area }

  (overlaps, uncovered_weight) = if not kept.any(overlap => overlap.weight > 0) {
    (kept, @total_weight())
  } else if uncovered_area == 0.0 {
    // With no remainder, the weights that are left are already in exact proportion.
    (kept, 0)
  } else {
    // The remainder gets no part of the slivers, so the targets have to take up all their weight.
    (scale_weights(kept, @total_weight() - @uncovered_weight), Int(@uncovered_weight))
  }

  Row { area: @area, masked_area: @masked_area, overlaps, uncovered_area, uncovered_weight }
}

fn is_sliver(area: F64, minimum: F64) -> Bool { area < minimum }

// Makes the weights add up to the total, and keeps their proportions but for rounding.
fn scale_weights(overlaps: [Overlap], total: Int) -> List<Overlap> {
  weights = overlaps.map(overlap => Int(overlap.weight))
  parts = Whole.units(total).split_by_weights(weights) else panic("an overlap has some weight")
  List.filled_by(overlaps.size, at => Overlap { ..overlaps[at], weight: parts[at].units })
}
