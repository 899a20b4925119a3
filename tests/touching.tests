// Holds the line between touching and overlapping where README.md draws it, from both sides.

import math { tau }
import random
import rezone { Point, Polygon, Table, Zone }
import ./shapes { box, box_corners, polygon }

// README.md's figure, as a fraction of the coordinates' size. It's not taken from the code.
const touching_limit = 1e-13

table Sliver | width: F64           | is_real: Bool {
  hairline   | 0.6 * touching_limit | false
  thin       | 1.5 * touching_limit | true
}

// The way that a test's x axis points, so that each edge of a box gets to be the farthest out.
type Heading = east | north | west | south

fn Heading.point(self, x: F64, y: F64) -> Point {
  match self {
    :east => Point { x, y }
    :north => Point { x: -y, y: x }
    :west => Point { x: -x, y: -y }
    :south => Point { x: y, y: -x }
  }
}

// Two squares side by side, whose coordinates reach about `size`, and which overlap by `depth`.
fn neighbors(heading: Heading, size: F64, depth: F64) -> (Zone, Zone) {
  side = size / 100.0
  (
    Zone.rectangle(heading.point(size - side, 0), heading.point(size, side)),
    Zone.rectangle(heading.point(size - depth, 0), heading.point(size + side, side)),
  )
}

// A square whose coordinates reach `size`, and another that covers all of it but a gap at one side.
fn square_and_cover(heading: Heading, size: F64, gap: F64) -> (Zone, Zone) {
  side = size / 100.0
  corner = heading.point(size - side, 0)
  (
    Zone.rectangle(corner, heading.point(size, side)),
    Zone.rectangle(corner, heading.point(size - gap, side)),
  )
}

test "an overlap gives data just if it's wider than the limit" {
  (sliver, size) = (each(Sliver.all), each(1e-6, 1.0, 6.2e6))
  (source, target) = neighbors(each(Heading.all), size, sliver.width * size)
  table = Table.measure([source], [target])
  expect (table.spread([5]).totals[0] is not none) == sliver.is_real
  expect (table.average([5])[0] is not none) == sliver.is_real
  expect (table.majority([5])[0] is not none) == sliver.is_real
}

test "a gap leaves a remainder just if it's wider than the limit" {
  (sliver, size) = (each(Sliver.all), each(1e-6, 1.0, 6.2e6))
  (source, target) = square_and_cover(each(Heading.all), size, sliver.width * size)
  split = Table.measure([source], [target]).spread([Int.max_value()]).splits[0]
  expect (split.remainder > 0) == sliver.is_real
}

test "a gap in the mask holds people just if it's wider than the limit" {
  (sliver, size) = (each(Sliver.all), each(1e-6, 1.0, 6.2e6))
  (square, lake) = square_and_cover(each(Heading.all), size, sliver.width * size)
  table = Table.measure([square], [square], [lake])
  expect table.spread([5]).totals == [if sliver.is_real { 5 } else { 0 }]
  expect (table.average([5])[0] is not none) == sliver.is_real
  expect (table.majority([5])[0] is not none) == sliver.is_real
}

test "a mask takes ground from its neighbor just if it reaches past the limit" {
  sliver = each(Sliver.all)
  (source, lake) = neighbors(:east, 1, sliver.width)
  expect (Table.measure([source], [], [lake]).rows[0].masked_area > 0.0) == sliver.is_real
}

test "a zone's parts are tangled just if they overlap by more than the limit" {
  sliver = each(Sliver.all)
  parts = [
    Polygon { outline: box_corners(999, 0, 1000, 1) },
    Polygon { outline: box_corners(1000.0 - sliver.width * 1000.0, 0, 1001, 1) },
  ]

  if sliver.is_real {
    expect Zone.of_parts(parts) fails :tangled(_)
  } else {
    expect Zone.of_parts(parts).area().is_near(2, 1e-9)
  }
}

test "between a small zone and a vast one, the limit goes by the vast one's coordinates" {
  (sliver, heading) = (each(Sliver.all), each(Heading.all))
  plot = Zone.rectangle(heading.point(0, 0), heading.point(1, 1))
  region = Zone.rectangle(heading.point(1.0 - sliver.width * 1e6, -1e6), heading.point(1e6, 1e6))
  expect Table.measure([plot], [region]).rows[0].overlaps.size == Int(sliver.is_real)
  expect Table.measure([region], [plot]).rows[0].overlaps.size == Int(sliver.is_real)
  expect (Table.measure([plot], [], [region]).rows[0].masked_area > 0.0) == sliver.is_real
}

test "however vast a zone is, the limit goes by no more than a million times the source's width" {
  (sliver, heading, side) = (each(Sliver.all), each(Heading.all), each(1e-3, 1e4))
  far = each(1e8 * side, 1e100)
  plot = Zone.rectangle(heading.point(99.0 * side, 0), heading.point(100.0 * side, side))
  edge = 100.0 * side - sliver.width * 1e6 * side
  region = Zone.rectangle(heading.point(edge, -far), heading.point(far, far))
  expect Table.measure([plot], [region]).rows[0].overlaps.size == Int(sliver.is_real)
  expect (Table.measure([plot], [], [region]).rows[0].masked_area > 0.0) == sliver.is_real
}

test "a vast zone whose borders keep clear of a source doesn't widen its limit" {
  (source, target) = neighbors(:east, 1, Sliver.thin.width)
  world = polygon([(-1e9, -1e9), (1e9, -1e9), (0, 1e9)])
  expect Table.measure([source, world], [target, world]).rows[0].overlaps.size == 2
}

test "an overlap has to outweigh the allowance along all of a shared border" {
  // The allowance is 1e-7 wide and 1,000 long, and the tooth's area is 1e-6 or 1e-3.
  (tooth, is_real) = each((0.001, false), (0.032, true))
  edge = 1e6 - 1e-9
  target = polygon([
    (edge, 0),
    (1e6 + 9.0, 0),
    (1e6 + 9.0, 1000),
    (edge, 1000),
    (edge, 500.0 + tooth),
    (edge - tooth, 500.0 + tooth),
    (edge - tooth, 500),
    (edge, 500),
  ])

  row = Table.measure([box(1e6 - 1000.0, 0, 1e6, 1000)], [target]).rows[0]
  expect row.overlaps.size == Int(is_real)
}

// A plot stands on the left of a long border, and has a corner at each of these fractions of the
// way along it. They're rounded as coarsely as the border's ends, however small the plot is.
fn expect_plot_only_touches(start: Point, end: Point, fractions: [F64]) {
  to_left = Point { x: start.x - (end.y - start.y), y: start.y + (end.x - start.x) }
  home = Zone.polygon([start, end, to_left])
  abroad = Zone.polygon([start, end, start.toward(to_left, -1)])
  frontage = fractions.map(fraction => start.toward(end, fraction))
  plot = Zone.polygon(frontage + [frontage[0].toward(to_left, 2e-6)])

  table = Table.measure([plot], [abroad, home])
  expect table.spread([Int.max_value()]).totals == [none, Int.max_value()]
  expect table.average([7]) == [none, 7.0]
  expect Table.measure([abroad], [plot]).spread([100]).totals == [none]
  expect Table.measure([plot], [plot], mask: [home]).spread([100]).totals == [0]
  expect Table.measure([plot], [plot], mask: [abroad]).rows[0].masked_area == 0.0
}

test "a small plot with several corners on a long, slanted border only touches it" {
  for step in 1..200 {
    x = -1e6 - F64(step) * 0.37
    fractions = List.filled_by(5, at => (F64(at) - x) / (1e6 - x))
    expect_plot_only_touches(Point { x, y: x * 0.43 }, Point { x: 1e6, y: 430_000 }, fractions)
  }
}

test "a small plot only touches a long border at any angle" (seed: u64) {
  var rng = random.new(seed)
  angle = if rng.chance(0.3) { F64(rng.below(8)) * tau / 8.0 } else { rng.float() * tau }
  reach = 1e6 * (1.0 + rng.float())
  start = Point { x: reach * angle.cos(), y: reach * angle.sin() }
  end = Point { x: reach * (angle + tau / 2.0).cos(), y: reach * (angle + tau / 2.0).sin() }
  fractions = List.filled_by(rng.between(2, 20), at => 0.5 + (F64(2 * at) + rng.float()) * 1e-7)
  expect_plot_only_touches(start, end, fractions)
}

test "a source that's just inside an all but endless rectangle keeps its count there" {
  heading = each(Heading.all)
  plot = Zone.rectangle(heading.point(2, 0), heading.point(3, 1))
  beyond = Zone.rectangle(heading.point(2, -1e100), heading.point(1e100, 1e100))
  expect Table.measure([plot], [beyond]).spread([100]).totals == [100]
}
