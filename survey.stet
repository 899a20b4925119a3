// Measures what covers a source, by clipping its signed triangles along the borders of the targets
// and the mask. All the targets are measured together, and then any that's in doubt alone.

import ./geometry/area { Area }
import ./geometry/layer { Layer }
import ./geometry/ring { Ring }
import ./geometry/rounding { Rounding }
import ./geometry/triangles { Triangle }
import ./tally { Tally, TargetSums }
import ./zone { Zone }

pub data Survey {
  // Only the targets that overlap the source by more than rounding, in their order.
  covers: List<Cover> = [],
  masked: Area = Area {},
  // Outside both the mask and the targets.
  uncovered: Area = Area {},
}

// What one target covers of the source.
pub data Cover {
  target: Size,
  area: F64,
  unmasked: Area,
  // Its part of the unmasked area, which is less than all of it where other targets cover it too.
  share: F64,
}

// The area by which the target shares in the source's count. If thousands of targets divide a
// speck, rounding can leave one of them less than nothing.
pub fn Cover.due_area(self) -> F64 {
  if @unmasked.real_value() == 0.0 { 0.0 } else { max(@share, 0.0) }
}

// The layer has the targets first, and then the mask's zones.
pub type Surveyor { layer: Layer, targets: [Zone] }

pub fn Surveyor.new(targets: [Zone], mask: [Zone]) -> Surveyor {
  var zones = List<[Ring]>()
  for target in targets { zones.push(target.rings) }
  for zone in mask { zones.push(zone.rings) }
  Surveyor { layer: Layer(zones), targets }
}

fn Surveyor.is_mask(self, zone: Size) -> Bool { zone >= @targets.size }

pub fn Surveyor.survey(self, source: Zone) -> Survey {
  rounding = source.rounding() else return Survey {}
  together = @tally(@layer, source.triangles, rounding)
  var covers = together.by_target.filter_map((target, sums) => {
    var all = sums.all, unmasked = sums.unmasked
    if all.is_in_doubt() {
      all = @measure_alone(target, source, rounding, with_mask: false).all
    }

    if not all.area.is_real() { return none }

    if unmasked.is_in_doubt() {
      unmasked = @measure_alone(target, source, rounding, with_mask: true).unmasked
    }

    Cover { target, area: all.area.value, unmasked: unmasked.area, share: sums.share }
  })

  covers.sort_by_int(cover => cover.target)
  Survey { covers, masked: together.masked, uncovered: together.uncovered }
}

// What a target would cover of the source if there were no others.
fn Surveyor.measure_alone(
  self,
  target: Size,
  source: Zone,
  rounding: Rounding,
  with_mask: Bool,
) -> TargetSums {
  window = @targets[target].bounds() else panic("a target that covers something has a ring")
  layer = @layer.only(window, zone => zone == target or (with_mask and @is_mask(zone)))
  near = source.triangles.filter(triangle => triangle.bounds().meets(window))
  @tally(layer, near, rounding).by_target.get(target) else TargetSums {}
}

fn Surveyor.tally(self, layer: Layer, triangles: [Triangle], rounding: Rounding) -> Tally {
  var sums = Tally()
  for triangle in triangles {
    layer.clip(triangle.corners, rounding, piece => {
      area = if triangle.is_negative { piece.area.negated() } else { piece.area }
      targets = piece.windings[..piece.windings.count(winding => not @is_mask(winding.zone))]
      sums.add(area, targets, is_masked: targets.size < piece.windings.size)
    })

    sums.end_triangle()
  }

  sums
}
