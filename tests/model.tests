// Compares tables with a slow way to measure area that has no triangles and no clipping.

import math { tau }
import random
import rezone { Point, Table, Zone }

type Outline = List<Point>

// Whether a point is inside, by counting the edges that pass below it.
fn is_inside(outline: [Point], x: F64, y: F64) -> Bool {
  heights(outline, x).count(height => height < y) % 2 == 1
}

fn edges(outline: [Point]) -> List<(Point, Point)> {
  List.filled_by(outline.size, at => (outline[at], outline[(at + 1) % outline.size]))
}

// Where an upright line crosses the outline.
fn heights(outline: [Point], x: F64) -> List<F64> {
  crossed = edges(outline).filter(((a, b)) => (a.x < x) != (b.x < x))
  crossed.map(((a, b)) => a.y + (b.y - a.y) * (x - a.x) / (b.x - a.x))
}

// Each x at which an edge ends, or the lines of two edges cross.
fn breaks(outlines: [Outline]) -> List<F64> {
  all = outlines.flat_map(outline => edges(outline))
  var xs = all.map(((a, _)) => a.x)
  for (a, b) in all {
    for (c, d) in all {
      slant = (b.x - a.x) * (d.y - c.y) - (b.y - a.y) * (d.x - c.x)
      along = ((c.x - a.x) * (d.y - c.y) - (c.y - a.y) * (d.x - c.x)) / slant
      if 0.0 < along < 1.0 { xs.push((a.x + along * (b.x - a.x)).round_to(12)) }
    }
  }

  xs.sort_by(x => x)
  xs.dedup()
  xs
}

data Measured {
  areas: List<F64>,
  unmasked: List<F64>,
  shares: List<F64>,
  masked: F64,
  uncovered: F64,
}

// Between two breaks, the plane is a stack of trapezoids, and each is judged by its middle.
fn measure_by_strips(source: Outline, targets: [Outline], mask: [Outline]) -> Measured {
  outlines = [source] + targets + mask
  zeros = List.filled(targets.size, 0.0)
  var measured = Measured { areas: zeros, unmasked: zeros, shares: zeros, masked: 0, uncovered: 0 }
  xs = breaks(outlines)
  for strip in 1..xs.size {
    x = (xs[strip - 1] + xs[strip]) / 2.0
    ys = outlines.flat_map(outline => heights(outline, x)).sorted_by(y => y)
    for level in 1..ys.size {
      y = (ys[level - 1] + ys[level]) / 2.0
      if not is_inside(source, x, y) { continue }

      area = (xs[strip] - xs[strip - 1]) * (ys[level] - ys[level - 1])
      is_masked = mask.any(outline => is_inside(outline, x, y))
      takers = targets.count(outline => is_inside(outline, x, y))
      if is_masked { measured.masked += area } else if takers == 0 { measured.uncovered += area }
      for target, outline in targets {
        if not is_inside(outline, x, y) { continue }
        measured.areas[target] += area
        if is_masked { continue }
        measured.unmasked[target] += area
        measured.shares[target] += area / F64(takers)
      }
    }
  }

  measured
}

// A star whose corners are whole numbers up to 7, so that borders often meet or coincide.
fn random_outline(edit rng: random.Rng) -> Outline {
  (x, y) = (F64(rng.between(2, 5)), F64(rng.between(2, 5)))
  var outline = Outline()
  for step in 0..12 {
    if step % 4 != 0 and rng.chance(0.5) { continue }
    (dx, dy) = [(1, 0), (2, 1), (1, 2), (0, 1), (-1, 2), (-2, 1)][step % 6]
    reach = F64(if dx * dy == 0 { rng.between(1, 3) } else { 1 })
      * if step < 6 { 1.0 } else { -1.0 }
    outline.push(Point { x: x + F64(dx) * reach, y: y + F64(dy) * reach })
  }

  if rng.chance(0.5) { outline.reversed() } else { outline }
}

// Turning and moving the zones leaves their areas alone, but puts rounding in every coordinate.
fn placed(outlines: [Outline], angle: F64, offset: F64) -> List<Zone> {
  outlines.map(outline => {
    Zone.polygon(outline.map(point => Point {
      x: point.x * angle.cos() - point.y * angle.sin() + offset,
      y: point.x * angle.sin() + point.y * angle.cos() - offset,
    }))
  })
}

// What should be nothing has to be exactly 0.
fn agrees(actual: F64, expected: F64) -> Bool {
  if expected < 1e-10 { actual == 0.0 } else { actual.is_near(expected, 1e-9) }
}

test "a table agrees with areas that are measured in strips" (seed: u64) {
  var rng = random.new(seed)
  source = random_outline(edit rng)
  targets = List.filled_by(rng.between(1, 4), _ => random_outline(edit rng))
  mask = List.filled_by(rng.between(0, 2), _ => random_outline(edit rng))
  expected = measure_by_strips(source, targets, mask)
  unmasked = expected.shares.sum() + expected.uncovered

  for (angle, offset) in [(0.0, 0.0), (rng.float() * tau, 0.0), (rng.float() * tau, 1000.1)] {
    table = Table.measure(
      placed([source], angle, offset),
      placed(targets, angle, offset),
      placed(mask, angle, offset),
    )
    row = table.rows[0]
    expect agrees(row.area, unmasked + expected.masked)
    expect agrees(row.masked_area, expected.masked)
      and agrees(row.uncovered_area, expected.uncovered)
    for target in 0..targets.size {
      overlap = row.overlaps.first_where(overlap => overlap.target == target)
      expect (overlap is none) == (expected.areas[target] < 1e-10)
      expect agrees(overlap?.area else 0.0, expected.areas[target])
      expect agrees(overlap?.unmasked_area else 0.0, expected.unmasked[target])
      fraction = F64(overlap?.weight else 0) / F64(row.total_weight())
      expect agrees(fraction * unmasked, expected.shares[target])
    }
  }
}

test "borders that nearly coincide barely change an area" (seed: u64) {
  var rng = random.new(seed)
  outlines = List.filled_by(5, _ => random_outline(edit rng))
  expected = measure_by_strips(outlines[0], outlines[1..4], outlines[4..])

  // The nudges run from one rounding to well past what's taken for touching.
  nudge = F64(10).powi(-rng.between(9, 15))
  zones = outlines.map(outline => {
    Zone.polygon(outline.map(point => Point {
      x: point.x + nudge * (rng.float() - 0.5),
      y: point.y + nudge * (rng.float() - 0.5),
    }))
  })

  row = Table.measure(zones[..1], zones[1..4], zones[4..]).rows[0]
  tolerance = 50.0 * nudge + 1e-9
  expect row.uncovered_area.is_near(expected.uncovered, tolerance)
  for target, area in expected.unmasked {
    overlap = row.overlaps.first_where(overlap => overlap.target == target)
    expect area.is_near(overlap?.unmasked_area else 0.0, tolerance)
  }
}

// The different numbers of times that an outline goes around some patch of ground, apart from 0.
fn turns_of(outline: Outline) -> Set<Int> {
  var found = Set<Int>()
  xs = breaks([outline])
  for strip in 1..xs.size {
    x = (xs[strip - 1] + xs[strip]) / 2.0
    crossed = edges(outline).filter(((a, b)) => (a.x < x) != (b.x < x))
    steps = crossed
      .map(((a, b)) => (heights([a, b], x)[0], if a.x < x { 1 } else { -1 }))
      .sorted_by(step => step.0)
    var turns = 0
    for level in 1..steps.size {
      turns += steps[level - 1].1
      area = (xs[strip] - xs[strip - 1]) * (steps[level].0 - steps[level - 1].0)
      if turns != 0 and area > 1e-10 { found.add(turns) }
    }
  }

  found
}

test "a scribble is refused if it's tangled, and otherwise is measured correctly" (seed: u64) {
  var rng = random.new(seed)
  scribble =
    List.filled_by(rng.between(3, 8), _ => Point { x: F64(rng.below(6)), y: F64(rng.below(6)) })
  angle = if rng.chance(0.5) { 0.0 } else { rng.float() * tau }
  turns = turns_of(scribble)
  if turns.size > 1 or turns.any(count => count.abs() > 1) {
    expect placed([scribble], angle, 0.0) fails :tangled(_)
    return
  }

  other = random_outline(edit rng)
  expected = measure_by_strips(scribble, [other], []).areas[0]
  zones = placed([scribble, other], angle, 0.0)
  for row in [
    Table.measure(zones[..1], zones[1..]).rows[0],
    Table.measure(zones[1..], zones[..1]).rows[0],
  ] {
    expect agrees(row.overlaps.sum(overlap => overlap.area), expected)
  }
}
