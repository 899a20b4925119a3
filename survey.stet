// Measures what covers a source, by clipping its signed triangles along the borders of the targets
// and the mask.

import ./geometry/area { Area }
import ./geometry/layer { Layer, Winding }
import ./geometry/ring { Ring }
import ./zone { Zone }

// The layer has the targets first, and then the mask's zones.
pub type Surveyor { layer: Layer, target_count: Size }

pub data Survey {
  by_target: Map<Size, Coverage> = Map(),
  masked: Area = Area {},
  // Outside both the mask and the targets.
  uncovered: Area = Area {},
}

// What one target covers of the source.
pub data Coverage {
  area: Area = Area {},
  unmasked: Area = Area {},
  // The unmasked area, with ground that several targets cover divided equally among them.
  share: Area = Area {},
}

// The area by which the target shares in the source's count.
pub fn Coverage.due_area(self) -> F64 {
  if @unmasked.real_value() == 0.0 { 0.0 } else { @share.real_value() }
}

pub fn Surveyor.new(targets: [Zone], mask: [Zone]) -> Surveyor {
  var zones = List<[Ring]>()
  for target in targets { zones.push(target.rings) }
  for zone in mask { zones.push(zone.rings) }
  Surveyor { layer: Layer(zones), target_count: targets.size }
}

pub fn Surveyor.survey(self, source: Zone) -> Survey {
  var survey = Survey {}
  scale = source.scale() else return survey
  for ring in source.rings {
    for triangle in ring.triangles() {
      @layer.clip(triangle.corners, scale, piece => {
        targets = piece.windings[..piece.windings.count(winding => winding.zone < @target_count)]
        is_masked = targets.size < piece.windings.size
        survey.add(piece.area.times(triangle.sign), targets, is_masked)
      })
    }
  }

  survey
}

fn Survey.add(edit self, area: Area, targets: [Winding], is_masked: Bool) {
  if is_masked { @masked.add(area) } else if targets.is_empty() { @uncovered.add(area) }
  for target in targets {
    edit coverage = @by_target.get_or_insert(target.zone, Coverage {})
    coverage.area.add(area)
    if is_masked { continue }
    coverage.unmasked.add(area)
    coverage.share.add(area.times(1.0 / F64(targets.size)))
  }
}
