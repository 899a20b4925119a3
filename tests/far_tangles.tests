// Tangles on the map, in zones that reach far past it.

import math { tau }
import random
import rezone { Point, Polygon, Table, Zone }
import ./cell_model { cover_of, grid_side, random_polygons, sound_cover }
import ./drawing { moved, placed, random_shape }
import ./shapes { box, box_corners, points }

test "a tangle is refused though its zone reaches far past the map" {
  far = each(1e14, 1e100)
  world = box_corners(-far, -far, far, far)
  (west, east) = (box_corners(0, 0, 20, 10), box_corners(10, 0, 30, 10))
  expect Zone.polygon(world, [west, east]) fails :tangled(_)
  expect Zone.polygon(world, [points([(0, 0), (20, 10), (20, 0), (0, 10)])]) fails :tangled(_)
  expect Zone.polygon(box_corners(-far, 5, far, far), [box_corners(10, 0, 20, 10)]) fails :tangled(
    _
  )

  parts = [west, east, box_corners(1000, 1000, far, far)].map(outline => Polygon { outline })
  expect Zone.of_parts(parts) fails :tangled(_)
}

test "holes that only touch are accepted in a vast mask" {
  towns = [box_corners(0, 0, 20, 10), box_corners(20, 0, 30, 10)]
  mask = Zone.polygon(box_corners(-1e100, -1e100, 1e100, 1e100), towns)
  targets = [box(0, 0, 10, 10), box(10, 0, 20, 10), box(20, 0, 30, 10)]
  table = Table.measure([box(0, 0, 30, 10)], targets, [mask])
  expect table.spread([300]).totals == [100, 100, 100]
  expect table.spread_balanced([300]).totals == [100, 100, 100]
}

test "a far outline or part doesn't widen what counts as touching, in any unit" {
  // README.md's limit is 1e-13 of the coordinates, which here reach 1,000 units.
  (depth, is_tangled) = each((0.6e-10, false), (1.5e-10, true))
  (unit, far) = (each(1e-30, 1.0, 5e3, 1e30), each(1e5, 1e9, 1e14, 1e69))
  towns: List<List<Point>> = [box_corners(999, 0, 1000, 1), box_corners(1000.0 - depth, 0, 1001, 1)]
  as_holes: List<Polygon> = [Polygon { outline: box_corners(-far, -far, far, far), holes: towns }]
  as_parts =
    (towns + [points([(-far, -far), (far, far), (-far, far)])]).map(outline => Polygon { outline })

  shape = each(as_holes, as_parts)
  if is_tangled {
    expect scaled(shape, unit) fails :tangled(_)
  } else {
    expect scaled(shape, unit) succeeds
  }
}

fn scaled(shape: List<Polygon>, unit: F64) -> Zone {
  moved(shape, point => Point { x: point.x * unit, y: point.y * unit })
}

test "a hole may stand on a long, slanted edge, but not cross it" (seed: u64) {
  var rng = random.new(seed)
  for _ in 0..10 {
    // Past 1e14, rounding would move the edge too far, unless it goes through the origin.
    (offset, digits) = [(0.0, 99), (0.0, 16), (1000.1, 14), (5e6, 14)][rng.below(4)]
    (far, angle) = (F64(10).powi(rng.between(2, digits)), rng.float() * tau)
    outline = box_corners(-far, 0, far, far)
    standing = Polygon { outline, holes: [box_corners(10, 0, 20, 10)] }
    crossing = Polygon { outline, holes: [box_corners(10, -0.5, 20, 10)] }
    expect placed([[standing]], angle, offset) succeeds
    expect placed([[crossing]], angle, offset) fails :tangled(_)
  }
}

test "a sound zone isn't refused for rounding that falls near the origin" (seed: u64) {
  var rng = random.new(seed)
  shape = random_shape(edit rng)
  origin = shape[0].outline[0]
  for unit in [1e-90, 1.0, 1e6, 1e12, 1e90] {
    expect moved(shape, point => Point {
      x: (point.x - origin.x + 1e-16 * (rng.float() - 0.5)) * unit,
      y: (point.y - origin.y + 1e-16 * (rng.float() - 0.5)) * unit,
    }) succeeds
  }
}

test "on the map, a small hole only touches a long, level edge by that edge's limit" {
  outline = box_corners(-1e6, 0, 1e6, 1e6)
  expect Zone.polygon(outline, [box_corners(0, -0.6e-7, 10, 10)]) succeeds
  expect Zone.polygon(outline, [box_corners(0, -1.5e-7, 10, 10)]) fails :tangled(_)
}

// Where the grid's lines go along one axis. The outer ones may be far past the map.
fn random_lines(edit rng: random.Rng) -> List<F64> {
  start = [0.0, -15.0, 5e6][rng.below(3)]
  ends =
    List.filled_by(2, _ => if rng.chance(0.3) { 10.0 } else { F64(10).powi(rng.between(2, 99)) })
  [start - ends[0], start, start + 10.0, start + 10.0 + ends[1]]
}

fn on_lines(corner: Point, xs: [F64], ys: [F64]) -> Point {
  Point { x: xs[corner.x.to_int_clamped()], y: ys[corner.y.to_int_clamped()] }
}

fn stretched(polygons: List<Polygon>, xs: [F64], ys: [F64]) -> Zone {
  moved(polygons, corner => on_lines(corner, xs, ys))
}

test "a sound zone has its cells' area when the grid's outer lines are far past the map" (
  seed: u64,
) {
  var rng = random.new(seed)
  for _ in 0..200 {
    polygons = random_polygons(edit rng)
    cover = sound_cover(polygons) else continue
    (xs, ys) = (random_lines(edit rng), random_lines(edit rng))
    var area = 0.0
    for cell, count in cover {
      (column, row) = (cell % grid_side, cell / grid_side)
      area += F64(count) * (xs[column + 1] - xs[column]) * (ys[row + 1] - ys[row])
    }

    expect stretched(polygons, xs, ys).area().is_near(area, 1e-12 * area)
  }
}

// Without one, a tangle can be the same figure as rounding on a map in very small units.
fn has_coordinate_on_map(polygons: [Polygon], xs: [F64], ys: [F64]) -> Bool {
  rings = polygons.flat_map(polygon => [polygon.outline] + polygon.holes)
  rings
    .filter(ring => cover_of(ring).any(count => count != 0))
    .flat_map(ring => ring)
    .any(corner => {
      place = on_lines(corner, xs, ys)
      0.0 < place.x.abs() <= 1e9 or 0.0 < place.y.abs() <= 1e9
    })
}

test "the same zones are accepted when the grid's outer lines are far past the map" (seed: u64) {
  var rng = random.new(seed)
  for _ in 0..50 {
    polygons = random_polygons(edit rng)
    (xs, ys) = (random_lines(edit rng), random_lines(edit rng))
    if sound_cover(polygons) is not none {
      expect stretched(polygons, xs, ys) succeeds
    } else if has_coordinate_on_map(polygons, xs, ys) {
      expect stretched(polygons, xs, ys) fails :tangled(_)
    }
  }
}
