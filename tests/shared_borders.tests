// Many targets, or many of the mask's zones, that have one border in common.

import math { tau }
import random
import rezone { Point, Table, Zone }
import ./drawing { placed, solid }
import ./shapes { box_corners, circle_corners, on_grid, origin, points }

fn square() -> Zone { Zone.polygon(on_grid(box_corners(0, 0, 100, 100))) }

// Triangles that stand on one slanted line through the square.
fn catchments(count: Int) -> List<Zone> {
  List.filled_by(count, at => {
    k = F64(at + 1)
    corners = [(-k, -3.0 * k / 10.0), (k + 100.0, 3.0 * (k + 100.0) / 10.0), (0.0, 1000.0 + k)]
    Zone.polygon(on_grid(points(corners)))
  })
}

test "a path along a border that 52 catchments share gets its people" {
  path = Zone.polygon(on_grid(points([(0, -0.01), (100, 29.99), (100, 30.01), (0, 0.01)])))
  table = Table.measure([square()], catchments(52) + [path])
  for spread in [table.spread([1_000_000]), table.spread_balanced([1_000_000])] {
    expect spread.totals[52] is some(101 | 102)
    expect spread.splits[0].remainder is 149_900 | 149_901
  }

  expect table.rows[0].overlaps[52].area.round_to(4) == 1.9998
}

test "a hundred catchments that share a border each have their own overlap" {
  row = Table.measure([square()], catchments(100)).rows[0]
  areas = row.overlaps.map(overlap => overlap.area.round_to(2))
  expect areas[0] == 8312.16 and areas[6] == 8499.07 and areas[7..] == List.filled(93, 8500.0)
  expect row.uncovered_area.round_to(2) == 1500.0
}

test "sixty catchments that share a border mask just their own ground" {
  table = Table.measure([square()], [square()], catchments(60))
  expect table.rows[0].masked_area.round_to(2) == 8500.0
  expect table.spread([1_000_000]).totals == [1_000_000]
  expect table.spread_balanced([1_000_000]).totals == [1_000_000]
}

test "a thin overlap is found however many zones share a border through it" (seed: u64) {
  var rng = random.new(seed)
  (angle, offset) = (rng.float() * tau, [0.0, 1e3, 5e6][rng.below(3)])
  limit = 1e-13 * (offset + 300.0)

  // The zones' borders differ by anything from a rounding to what counts as touching.
  jitter = limit * F64(10).pow(-4.0 * rng.float())
  crowd = placed(
    List.filled_by(rng.between(1, 60), _ => solid(points([
      (-100.0 - 50.0 * rng.float(), jitter * (rng.float() - 0.5)),
      (100.0 + 50.0 * rng.float(), jitter * (rng.float() - 0.5)),
      (0, 200.0 + 50.0 * rng.float()),
    ]))),
    angle,
    offset,
  )

  width = 2.0 * limit * F64(10).pow(2.0 * rng.float())
  boxes = [box_corners(-50, -20, 50, 80), box_corners(-50, -width / 2.0, 50, width / 2.0)]
  [source, path] = placed(boxes.map(solid), angle, offset) else panic("expected two")

  table = Table.measure([source], crowd + [path])
  masked = Table.measure([source], [path], mask: crowd)
  expect table.rows[0].overlaps.size == crowd.size + 1 and masked.rows[0].overlaps.size == 1
  for overlap in [table.rows[0].overlaps[crowd.size], masked.rows[0].overlaps[0]] {
    expect overlap.area.is_near(100.0 * width, 10.0 * limit)
  }

  expect table.average([7]) == List.filled(crowd.size + 1, some(7.0))
  expect table.spread([Int.max_value()]).totals.all(total => total is some(count) and count > 0)
  expect table.rows[0].overlaps[..crowd.size].all(
    overlap => overlap.area.is_near(8000, 100.0 * limit)
  )
  expect masked.rows[0].masked_area.is_near(8000, 100.0 * limit)
}

fn smooth_disk() -> Zone { Zone.polygon(on_grid(circle_corners(origin, 1000, 20_000))) }

test "seven copies of a smooth target divide its ground" {
  source = Zone.polygon(on_grid(box_corners(-2000, -2000, 2000, 2000)))
  table = Table.measure([source], List.filled(7, smooth_disk()))
  expect table.rows[0].overlaps.map(overlap => overlap.area.round_to(1))
    == List.filled(7, 3_141_592.6)
  for spread in [table.spread([16_000_000]), table.spread_balanced([16_000_000])] {
    expect spread.totals.all(total => total is some(448_798 | 448_799))
  }
}

test "any number of copies of a smooth target each have the same overlap" {
  set_time_limit(120s)
  copies = each(1..=16)
  source = Zone.polygon(on_grid(box_corners(-2000, -2000, 2000, 2000)))
  row = Table.measure([source], List.filled(copies, smooth_disk())).rows[0]
  expect row.overlaps.map(overlap => overlap.area.round_to(1)) == List.filled(copies, 3_141_592.6)
}

test "seven different targets may share a smooth border" {
  source = Zone.polygon(on_grid(box_corners(-2000, 0, 2000, 2000)))
  border = circle_corners(origin, 1000, 20_000, turns: 0.5)
  targets = List.filled_by(7, at => {
    Zone.polygon(on_grid(border + [Point { x: 0, y: -100.0 * F64(at + 1) }]))
  })

  row = Table.measure([source], targets).rows[0]
  expect row.overlaps.map(overlap => overlap.area.round_to(1)) == List.filled(7, 1_570_796.3)
}
