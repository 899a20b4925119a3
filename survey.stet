// Measures what covers a source, by clipping its signed triangles along the targets' borders.

import ./geometry/area { Area }
import ./geometry/layer { Layer, Winding }
import ./geometry/ring { Ring }
import ./zone { Zone }

pub type Surveyor { layer: Layer }

pub data Survey { by_target: Map<Size, Coverage> = Map(), uncovered: Area = Area {} }

// What one target covers of the source.
pub data Coverage {
  area: Area = Area {},
  // The same, but with ground that several targets cover divided equally among them.
  share: Area = Area {},
}

pub fn Surveyor.new(targets: [Zone]) -> Surveyor {
  var zones = List<[Ring]>()
  for target in targets { zones.push(target.rings) }
  Surveyor { layer: Layer(zones) }
}

pub fn Surveyor.survey(self, source: Zone) -> Survey {
  var survey = Survey {}
  bounds = source.bounds() else return survey
  for ring in source.rings {
    for triangle in ring.triangles() {
      @layer.clip(triangle.corners, bounds.magnitude(), piece => {
        survey.add(piece.area.times(triangle.sign), piece.windings)
      })
    }
  }

  survey
}

fn Survey.add(edit self, area: Area, targets: [Winding]) {
  if targets.is_empty() { @uncovered.add(area) }
  for target in targets {
    edit coverage = @by_target.get_or_insert(target.zone, Coverage {})
    coverage.area.add(area)
    coverage.share.add(area.times(1.0 / F64(targets.size)))
  }
}
