// Compares one source's row with the areas that the slow model measures.

import math { tau }
import random
import rezone { Point, Table, Zone }
import ./drawing { Shape, moved, placed, random_placements, random_shape, random_star, solid }
import ./slow_model { agrees, expect_source_agrees, measure_by_strips, turns_of }

test "a table agrees with areas that are measured in strips" (seed: u64) {
  var rng = random.new(seed)
  source = random_star(edit rng)
  targets = List.filled_by(rng.between(1, 4), _ => random_star(edit rng))
  mask = List.filled_by(rng.between(0, 2), _ => random_star(edit rng))
  expect_source_agrees(edit rng, source, targets, mask)
}

test "so does one of zones with holes, several parts and long outlines" (seed: u64) {
  var rng = random.new(seed)
  source = random_shape(edit rng)
  targets = List.filled_by(rng.between(1, 3), _ => random_shape(edit rng)) + [source]
  mask = List.filled_by(rng.between(0, 2), _ => random_shape(edit rng))

  // Half of the time, the last target has all of the source's own borders.
  count = targets.size - rng.below(2)
  expect_source_agrees(edit rng, source, targets[..count], mask)
}

test "borders that nearly coincide barely change an area" (seed: u64) {
  var rng = random.new(seed)
  stars = List.filled_by(5, _ => random_star(edit rng))
  expected = measure_by_strips(stars[0], stars[1..4], stars[4..])

  // The nudges run from one rounding to well past what's taken for touching.
  nudge = F64(10).powi(-rng.between(9, 15))
  zones = stars.map(star => moved(star, point => Point {
    x: point.x + nudge * (rng.float() - 0.5),
    y: point.y + nudge * (rng.float() - 0.5),
  }))

  row = Table.measure(zones[..1], zones[1..4], zones[4..]).rows[0]
  tolerance = 50.0 * nudge + 1e-9
  expect row.uncovered_area.is_near(expected.uncovered, tolerance)
  for target, area in expected.unmasked {
    overlap = row.overlaps.first_where(overlap => overlap.target == target)
    expect area.is_near(overlap?.unmasked_area else 0.0, tolerance)
  }
}

test "a scribble is refused if it's tangled, and otherwise is measured correctly" (seed: u64) {
  var rng = random.new(seed)
  scribble =
    List.filled_by(rng.between(3, 8), _ => Point { x: F64(rng.below(6)), y: F64(rng.below(6)) })
  angle = if rng.chance(0.5) { 0.0 } else { rng.float() * tau }
  turns = turns_of(scribble)
  if turns.size > 1 or turns.any(count => count.abs() > 1) {
    expect placed([solid(scribble)], angle, 0.0) fails :tangled(_)
    return
  }

  other = random_star(edit rng)
  expected = measure_by_strips(solid(scribble), [other], []).areas[0]
  zones = placed([solid(scribble), other], angle, 0.0)
  for row in [
    Table.measure(zones[..1], zones[1..]).rows[0],
    Table.measure(zones[1..], zones[..1]).rows[0],
  ] {
    expect agrees(row.overlaps.sum(overlap => overlap.area), expected)
  }
}
