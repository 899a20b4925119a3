// Adds up the pieces that a source's triangles are clipped into.

import ./geometry/area { Area }
import ./geometry/layer { Winding }

pub type Tally {
  pub readonly by_target: Map<Size, TargetSums> = Map(),
  pub readonly masked: Area = Area {},
  // Outside both the mask and the targets.
  pub readonly uncovered: Area = Area {},
  // The targets that have had a piece since the last triangle ended.
  open_targets: List<Size> = [],
}

pub data TargetSums {
  // Masked or not.
  all: Sum = Sum {},
  unmasked: Sum = Sum {},
  // The unmasked area, with ground that several targets cover divided equally among them.
  share: F64 = 0.0,
}

pub fn Tally.new() -> Tally { Tally {} }

pub fn Tally.add(edit self, piece: Area, targets: [Winding], is_masked: Bool) {
  if is_masked { @masked.add(piece) } else if targets.is_empty() { @uncovered.add(piece) }
  for target in targets {
    edit sums = @by_target.get_or_insert(target.zone, TargetSums {})
    if sums.all.widest_margin == 0.0 { @open_targets.push(target.zone) }
    sums.all.add(piece)
    if is_masked { continue }
    sums.unmasked.add(piece)
    sums.share += piece.value * (1.0 / F64(targets.size))
  }
}

// Call this after the last of each triangle's pieces.
pub fn Tally.end_triangle(edit self) {
  while @open_targets.pop() is some(target) {
    edit sums = @by_target[target]
    sums.all.end_triangle()
    sums.unmasked.end_triangle()
  }
}

// Every piece adds to an area's margin, so other zones' borders could hide a thin overlap by
// cutting it up. A sum can tell when they may have.
pub type Sum {
  pub readonly area: Area = Area {},
  // The sum of each triangle's widest margin. No way of cutting them would give less than this.
  least_margin: F64 = 0.0,
  // Among the pieces since the last triangle ended.
  widest_margin: F64 = 0.0,
}

fn Sum.add(edit self, piece: Area) {
  @area.add(piece)
  if piece.margin > @widest_margin { @widest_margin = piece.margin }
}

fn Sum.end_triangle(edit self) { @least_margin += replace(edit @widest_margin, 0.0) }

// True if it's taken for rounding, but might not be if it were in fewer pieces.
pub fn Sum.is_in_doubt(self) -> Bool { @least_margin < @area.value and not @area.is_real() }
