// Scribbles zones of several rings along the lines of a small grid, and judges them cell by cell.

import random
import rezone { Point, Polygon, Zone }
import ./drawing { moved }

const grid_side = 3

// How many times something covers each of the grid's cells.
type Cover = List<Int>

fn random_ring(edit rng: random.Rng) -> List<Point> {
  stops = List.filled_by(rng.between(2, 3), _ => Point {
    x: F64(rng.between(0, grid_side)),
    y: F64(rng.between(0, grid_side)),
  })

  var ring = List<Point>()
  for at, stop in stops {
    ring.extend([stop, Point { x: stops[(at + 1) % stops.size].x, y: stop.y }])
  }

  ring
}

// A ring may run either way, so its cover is made to add up to 0 or more.
fn cover_of(ring: [Point]) -> Cover {
  turns = List.filled_by(grid_side * grid_side, cell => {
    (x, y) = (F64(cell % grid_side) + 0.5, F64(cell / grid_side) + 0.5)
    var count = 0
    for at, start in ring {
      end = ring[(at + 1) % ring.size]
      if start.y < y { count += Int(end.x > x) - Int(start.x > x) }
    }

    count
  })

  turns.map(count => if turns.sum() < 0 { -count } else { count })
}

fn net(added: [Cover], removed: [Cover]) -> Cover {
  List.filled_by(grid_side * grid_side, cell => {
    added.sum(cover => cover[cell]) - removed.sum(cover => cover[cell])
  })
}

fn random_polygons(edit rng: random.Rng) -> List<Polygon> {
  List.filled_by(rng.between(1, 3), _ => Polygon {
    outline: random_ring(edit rng),
    holes: List.filled_by(rng.below(3), _ => random_ring(edit rng)),
  })
}

// It's none if the zone is tangled.
fn sound_cover(polygons: [Polygon]) -> Cover? {
  rings =
    polygons.flat_map(polygon => [polygon.outline] + polygon.holes).map(ring => cover_of(ring))
  parts = polygons.map(polygon => {
    net([cover_of(polygon.outline)], polygon.holes.map(hole => cover_of(hole)))
  })

  whole = net(parts, [])
  is_sound = (rings + parts + [whole]).all(cover => cover.all(count => 0 <= count <= 1))
  if is_sound { whole } else { none }
}

test "a zone is accepted just if each ring, each part and the whole are sound" (seed: u64) {
  var rng = random.new(seed)
  for _ in 0..50 {
    polygons = random_polygons(edit rng)
    if sound_cover(polygons) is some(cover) {
      expect Zone.of_parts(polygons).area() == F64(cover.sum())
    } else {
      expect Zone.of_parts(polygons) fails :tangled(_)
    }
  }
}

// Where the grid's lines go along one axis. The outer ones may be far past the map.
fn random_lines(edit rng: random.Rng) -> List<F64> {
  start = [0.0, -15.0, 5e6][rng.below(3)]
  ends =
    List.filled_by(2, _ => if rng.chance(0.3) { 10.0 } else { F64(10).powi(rng.between(2, 99)) })
  [start - ends[0], start, start + 10.0, start + 10.0 + ends[1]]
}

fn on_lines(corner: Point, xs: [F64], ys: [F64]) -> Point {
  Point { x: xs[corner.x.to_int_clamped()], y: ys[corner.y.to_int_clamped()] }
}

fn stretched(polygons: List<Polygon>, xs: [F64], ys: [F64]) -> Zone {
  moved(polygons, corner => on_lines(corner, xs, ys))
}

test "a sound zone has its cells' area when the grid's outer lines are far past the map" (
  seed: u64,
) {
  var rng = random.new(seed)
  for _ in 0..200 {
    polygons = random_polygons(edit rng)
    cover = sound_cover(polygons) else continue
    (xs, ys) = (random_lines(edit rng), random_lines(edit rng))
    var area = 0.0
    for cell, count in cover {
      (column, row) = (cell % grid_side, cell / grid_side)
      area += F64(count) * (xs[column + 1] - xs[column]) * (ys[row + 1] - ys[row])
    }

    expect stretched(polygons, xs, ys).area().is_near(area, 1e-12 * area)
  }
}

// Without one, a tangle can be the same figure as rounding on a map in very small units.
fn has_coordinate_on_map(polygons: [Polygon], xs: [F64], ys: [F64]) -> Bool {
  rings = polygons.flat_map(polygon => [polygon.outline] + polygon.holes)
  rings
    .filter(ring => cover_of(ring).any(count => count != 0))
    .flat_map(ring => ring)
    .any(corner => {
      place = on_lines(corner, xs, ys)
      0.0 < place.x.abs() <= 1e9 or 0.0 < place.y.abs() <= 1e9
    })
}

test "the same zones are accepted when the grid's outer lines are far past the map" (seed: u64) {
  var rng = random.new(seed)
  for _ in 0..50 {
    polygons = random_polygons(edit rng)
    (xs, ys) = (random_lines(edit rng), random_lines(edit rng))
    if sound_cover(polygons) is not none {
      expect stretched(polygons, xs, ys) succeeds
    } else if has_coordinate_on_map(polygons, xs, ys) {
      expect stretched(polygons, xs, ys) fails :tangled(_)
    }
  }
}
