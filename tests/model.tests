// Compares one source's row with the areas that are measured in strips.

import math { tau }
import random
import rezone { Point, Table, Zone }
import ./drawing { placed, random_outline }
import ./strips { agrees, measure_by_strips, turns_of }

test "a table agrees with areas that are measured in strips" (seed: u64) {
  var rng = random.new(seed)
  source = random_outline(edit rng)
  targets = List.filled_by(rng.between(1, 4), _ => random_outline(edit rng))
  mask = List.filled_by(rng.between(0, 2), _ => random_outline(edit rng))
  expected = measure_by_strips(source, targets, mask)
  unmasked = expected.shares.sum() + expected.uncovered

  for (angle, offset) in [(0.0, 0.0), (rng.float() * tau, 0.0), (rng.float() * tau, 1000.1)] {
    table = Table.measure(
      placed([source], angle, offset),
      placed(targets, angle, offset),
      placed(mask, angle, offset),
    )
    row = table.rows[0]
    expect agrees(row.area, unmasked + expected.masked)
    expect agrees(row.masked_area, expected.masked)
      and agrees(row.uncovered_area, expected.uncovered)
    for target in 0..targets.size {
      overlap = row.overlaps.first_where(overlap => overlap.target == target)
      expect (overlap is none) == (expected.areas[target] < 1e-10)
      expect agrees(overlap?.area else 0.0, expected.areas[target])
      expect agrees(overlap?.unmasked_area else 0.0, expected.unmasked[target])
      fraction = F64(overlap?.weight else 0) / F64(row.total_weight())
      expect agrees(fraction * unmasked, expected.shares[target])
    }
  }
}

test "borders that nearly coincide barely change an area" (seed: u64) {
  var rng = random.new(seed)
  outlines = List.filled_by(5, _ => random_outline(edit rng))
  expected = measure_by_strips(outlines[0], outlines[1..4], outlines[4..])

  // The nudges run from one rounding to well past what's taken for touching.
  nudge = F64(10).powi(-rng.between(9, 15))
  zones = outlines.map(outline => {
    Zone.polygon(outline.map(point => Point {
      x: point.x + nudge * (rng.float() - 0.5),
      y: point.y + nudge * (rng.float() - 0.5),
    }))
  })

  row = Table.measure(zones[..1], zones[1..4], zones[4..]).rows[0]
  tolerance = 50.0 * nudge + 1e-9
  expect row.uncovered_area.is_near(expected.uncovered, tolerance)
  for target, area in expected.unmasked {
    overlap = row.overlaps.first_where(overlap => overlap.target == target)
    expect area.is_near(overlap?.unmasked_area else 0.0, tolerance)
  }
}

test "a scribble is refused if it's tangled, and otherwise is measured correctly" (seed: u64) {
  var rng = random.new(seed)
  scribble =
    List.filled_by(rng.between(3, 8), _ => Point { x: F64(rng.below(6)), y: F64(rng.below(6)) })
  angle = if rng.chance(0.5) { 0.0 } else { rng.float() * tau }
  turns = turns_of(scribble)
  if turns.size > 1 or turns.any(count => count.abs() > 1) {
    expect placed([scribble], angle, 0.0) fails :tangled(_)
    return
  }

  other = random_outline(edit rng)
  expected = measure_by_strips(scribble, [other], []).areas[0]
  zones = placed([scribble, other], angle, 0.0)
  for row in [
    Table.measure(zones[..1], zones[1..]).rows[0],
    Table.measure(zones[1..], zones[..1]).rows[0],
  ] {
    expect agrees(row.overlaps.sum(overlap => overlap.area), expected)
  }
}
