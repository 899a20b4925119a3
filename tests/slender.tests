// Narrow, bent sources, such as roads.

import math { tau }
import random
import rezone { Point, Polygon, Table, Zone }
import ./both_spreads { expect_both_spreads }
import ./drawing { Outline, Shape, placed, random_placements, random_star, solid }
import ./shapes { box, box_corners, circle_corners, is_close }
import ./slow_model { expect_source_agrees }

// Part of a circle around the middle of the map, or all of it.
data Arc { edges: Int, turns: F64 }

fn random_arc(edit rng: random.Rng) -> Arc {
  Arc { edges: rng.between(8, 30), turns: F64(rng.between(1, 4)) / 4.0 }
}

fn Arc.at(self, radius: F64) -> Outline {
  circle_corners(Point { x: 3.37, y: 3.61 }, radius, @edges, @turns)
}

fn Arc.band(self, inner: F64, outer: F64) -> Shape {
  if @turns == 1.0 {
    return [Polygon { outline: @at(outer), holes: [@at(inner)] }]
  }

  solid(@at(outer) + @at(inner).reversed())
}

test "a road's row agrees with areas that are measured in strips" (seed: u64) {
  var rng = random.new(seed)
  road = random_arc(edit rng).band(2, 2.01 + 0.2 * rng.float())
  targets = List.filled_by(rng.between(1, 4), _ => random_star(edit rng))
  mask = List.filled_by(rng.between(0, 2), _ => random_star(edit rng))
  expect_source_agrees(edit rng, road, targets, mask)
}

test "a road overlaps the land on either side just if that reaches in past the limit" (seed: u64) {
  var rng = random.new(seed)
  (arc, angle) = (random_arc(edit rng), rng.float() * tau)

  // The limit is 1e-10 here, or up to 1.4 times that across a slanted edge.
  for (depth, overlaps) in [(0.0, 0), (0.6e-10, 0), (1.6e-10, 2)] {
    zones =
      placed([arc.band(2, 2.02), arc.band(1, 2.0 + depth), arc.band(2.02 - depth, 3)], angle, 1000)
    expect Table.measure(zones[..1], zones[1..]).rows[0].overlaps.size == overlaps
  }
}

test "a ring road with one side masked gives nothing to the land inside it" {
  road = Zone.polygon(box_corners(0, 0, 100, 100), [box_corners(1, 1, 99, 99)])
  targets = [box(0, 0, 50, 100), box(50, 0, 100, 100), box(1, 1, 99, 99)]
  table = Table.measure([road], targets, [box(0, 0, 1, 100)])
  expect table.rows[0].area == 396.0 and is_close(table.rows[0].masked_area, 100)
  expect_both_spreads(table, 592, [196, 396, none], 0)
}
