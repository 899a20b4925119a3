// Tangles on the map, in zones that reach far past it.

import rezone { Polygon, Table, Zone }
import ./shapes { box, box_corners, points }

test "a tangle is refused though its zone reaches far past the map" {
  far = each(1e14, 1e100)
  world = box_corners(-far, -far, far, far)
  (west, east) = (box_corners(0, 0, 20, 10), box_corners(10, 0, 30, 10))
  expect Zone.polygon(world, [west, east]) fails :tangled(_)
  expect Zone.polygon(world, [points([(0, 0), (20, 10), (20, 0), (0, 10)])]) fails :tangled(_)
  expect Zone.polygon(box_corners(-far, 5, far, far), [box_corners(10, 0, 20, 10)]) fails :tangled(
    _
  )

  parts = [west, east, box_corners(1000, 1000, far, far)].map(outline => Polygon { outline })
  expect Zone.of_parts(parts) fails :tangled(_)
}

test "holes that only touch are accepted in a vast mask" {
  towns = [box_corners(0, 0, 20, 10), box_corners(20, 0, 30, 10)]
  mask = Zone.polygon(box_corners(-1e100, -1e100, 1e100, 1e100), towns)
  targets = [box(0, 0, 10, 10), box(10, 0, 20, 10), box(20, 0, 30, 10)]
  table = Table.measure([box(0, 0, 30, 10)], targets, [mask])
  expect table.spread([300]).totals == [100, 100, 100]
  expect table.spread_balanced([300]).totals == [100, 100, 100]
}
