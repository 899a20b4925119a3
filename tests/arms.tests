// Narrow zones whose arms reach far past the map.

import math { tau }
import random
import rezone { Point, Table, Zone }
import ./shapes { box, box_corners, is_close, points }

// The same ring from each of its corners, in both directions.
fn listings(ring: List<Point>) -> List<List<Point>> {
  forward = List.filled_by(ring.size, first => ring[first..] + ring[..first])
  forward + forward.map(listing => listing.reversed())
}

test "an L with very long arms keeps its hole, however it's listed" {
  far = each(1e19, 1e100)
  corners = points([(-100, far), (100, far), (100, 100), (far, 100), (far, -100), (-100, -100)])
  sources = [box(0, 0, 30, 10)]
  thirds = [box(0, 0, 10, 10), box(10, 0, 20, 10), box(20, 0, 30, 10)]
  for outline in listings(corners) {
    zone = Zone.polygon(outline, [box_corners(10, 0, 20, 10)])
    expect zone.area().is_near(400.0 * far, 1e-7 * far)

    masked = Table.measure(sources, thirds, [zone])
    for spread in [masked.spread([300]), masked.spread_balanced([300])] {
      expect spread.totals == [0, 300, 0] and spread.splits[0].remainder == 0
    }

    table = Table.measure(sources, [zone, thirds[1]])
    expect table.spread([300]).totals == [200, 100]
    expect table.spread_balanced([300]).totals == [200, 100]
  }
}

test "a ring's direction and first corner change no area, however long its arms are" (seed: u64) {
  var rng = random.new(seed)
  (count, turn) = (2 * rng.between(2, 5), rng.float() * tau)
  step = tau / F64(count)
  radii = List.filled_by(count, at => {
    if at % 2 == 0 and rng.chance(0.7) { F64(10).powi(rng.between(3, 99)) } else { 100.0 }
  })

  star = List.filled_by(count, at => {
    angle = turn + F64(at) * step
    Point { x: radii[at] * angle.cos(), y: radii[at] * angle.sin() }
  })

  // The triangles around its center are all positive, so nothing cancels in their sum.
  area = List.filled_by(count, at => radii[at] * radii[(at + 1) % count] * step.sin() / 2.0).sum()
  for outline in listings(star) {
    zone = Zone.polygon(outline, [box_corners(10, 0, 20, 10)])
    expect zone.area().is_near(area - 100.0, 1e-12 * area)

    row = Table.measure([box(0, 0, 30, 10)], [zone]).rows[0]
    expect is_close(row.overlaps[0].area, 200) and is_close(row.uncovered_area, 100)
  }
}
