// Measures what covers a source, by clipping its signed triangles along the borders of the targets
// and the mask.

import ./geometry/area { Area }
import ./geometry/layer { Layer, Winding }
import ./geometry/ring { Ring }
import ./geometry/rounding { Rounding }
import ./geometry/triangles { Triangle }
import ./zone { Zone }

// The layer has the targets first, and then the mask's zones.
pub type Surveyor { layer: Layer, targets: [Zone] }

pub data Survey {
  by_target: Map<Size, Coverage> = Map(),
  masked: Area = Area {},
  // Outside both the mask and the targets.
  uncovered: Area = Area {},
}

// What one target covers of the source.
pub data Coverage {
  whole: Tally = Tally {},
  unmasked: Tally = Tally {},
  // The unmasked area, with ground that several targets cover divided equally among them.
  share: F64 = 0.0,
}

// The area by which the target shares in the source's count. If thousands of targets divide a
// speck, rounding can leave one of them less than nothing.
pub fn Coverage.due_area(self) -> F64 {
  if @unmasked.area.real_value() == 0.0 { 0.0 } else { max(@share, 0.0) }
}

// An area that's added up from the pieces of one triangle after another.
pub data Tally {
  area: Area = Area {},
  // The sum of each triangle's widest margin. No way of cutting them would give less than this.
  least_margin: F64 = 0.0,
  last_triangle: Size = 0,
  widest_in_last: F64 = 0.0,
}

fn Tally.add(edit self, piece: Area, triangle: Size) {
  @area.add(piece)
  if triangle != @last_triangle { (@last_triangle, @widest_in_last) = (triangle, 0.0) }
  if piece.margin > @widest_in_last {
    @least_margin += piece.margin - @widest_in_last
    @widest_in_last = piece.margin
  }
}

// True if it's taken for rounding, but might not be if it were in fewer pieces.
fn Tally.is_in_doubt(self) -> Bool { @least_margin < @area.value and not @area.is_real() }

pub fn Surveyor.new(targets: [Zone], mask: [Zone]) -> Surveyor {
  var zones = List<[Ring]>()
  for target in targets { zones.push(target.rings) }
  for zone in mask { zones.push(zone.rings) }
  Surveyor { layer: Layer(zones), targets }
}

pub fn Surveyor.survey(self, source: Zone) -> Survey {
  rounding = source.rounding() else return Survey {}
  triangles = source.triangles
  var survey = @survey_in(@layer, triangles, rounding)

  // Every piece adds to a margin, so other zones' borders could hide a thin overlap by cutting it
  // up. Where they may have, it's measured again without them.
  for target, edit coverage in survey.by_target {
    if coverage.whole.is_in_doubt() {
      coverage.whole = @cover_alone(target, triangles, rounding, with_mask: false).whole
    }

    if coverage.unmasked.is_in_doubt() {
      coverage.unmasked = @cover_alone(target, triangles, rounding, with_mask: true).unmasked
    }
  }

  survey
}

// What a target would cover of the triangles if there were no others.
fn Surveyor.cover_alone(
  self,
  target: Size,
  triangles: [Triangle],
  rounding: Rounding,
  with_mask: Bool,
) -> Coverage {
  window = @targets[target].bounds() else panic("a target that covers something has a ring")
  layer = @layer.only(window, zone => zone == target or (with_mask and zone >= @targets.size))
  near = triangles.filter(triangle => triangle.bounds().meets(window))
  @survey_in(layer, near, rounding).by_target.get(target) else Coverage {}
}

fn Surveyor.survey_in(self, layer: Layer, triangles: [Triangle], rounding: Rounding) -> Survey {
  var survey = Survey {}
  for at, triangle in triangles {
    layer.clip(triangle.corners, rounding, piece => {
      targets = piece.windings[..piece.windings.count(winding => winding.zone < @targets.size)]
      is_masked = targets.size < piece.windings.size
      area = if triangle.is_negative { piece.area.negated() } else { piece.area }
      survey.add(area, at, targets, is_masked)
    })
  }

  survey
}

fn Survey.add(edit self, area: Area, triangle: Size, targets: [Winding], is_masked: Bool) {
  if is_masked { @masked.add(area) } else if targets.is_empty() { @uncovered.add(area) }
  for target in targets {
    edit coverage = @by_target.get_or_insert(target.zone, Coverage {})
    coverage.whole.add(area, triangle)
    if is_masked { continue }
    coverage.unmasked.add(area, triangle)
    coverage.share += area.value * (1.0 / F64(targets.size))
  }
}
