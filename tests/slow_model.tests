// A slow way to measure area, in upright strips, which has no triangles and no clipping.

import random
import rezone { Point, Row, Table }
import ./drawing { Outline, Shape, placed, random_placements }

type Edge = (Point, Point)

fn edges(outline: [Point]) -> List<Edge> {
  List.filled_by(outline.size, at => (outline[at], outline[(at + 1) % outline.size]))
}

fn border(shape: Shape) -> List<Edge> {
  shape.flat_map(polygon => edges(polygon.outline) + polygon.holes.flat_map(hole => edges(hole)))
}

// Where an upright line crosses the edges.
fn heights(all: [Edge], x: F64) -> List<F64> {
  crossed = all.filter(((a, b)) => (a.x < x) != (b.x < x))
  crossed.map(((a, b)) => a.y + (b.y - a.y) * (x - a.x) / (b.x - a.x))
}

// Whether a point on that line is inside, by counting the edges that pass below it.
fn is_inside(crossings: [F64], y: F64) -> Bool { crossings.count(height => height < y) % 2 == 1 }

// Each x at which an edge ends, or two edges cross.
fn breaks(all: [Edge]) -> List<F64> {
  var xs = all.map(((a, _)) => a.x)
  for (a, b) in all {
    for (c, d) in all {
      slant = (b.x - a.x) * (d.y - c.y) - (b.y - a.y) * (d.x - c.x)
      along = ((c.x - a.x) * (d.y - c.y) - (c.y - a.y) * (d.x - c.x)) / slant
      across = ((c.x - a.x) * (b.y - a.y) - (c.y - a.y) * (b.x - a.x)) / slant
      if 0.0 < along < 1.0 and 0.0 < across < 1.0 {
        xs.push((a.x + along * (b.x - a.x)).round_to(12))
      }
    }
  }

  xs.sort_by(x => x)
  xs.dedup()
  xs
}

pub data Measured {
  areas: List<F64>,
  unmasked: List<F64>,
  shares: List<F64>,
  masked: F64,
  uncovered: F64,
  // What slivers were due, if no target was left to take it.
  stranded: F64 = 0.0,
}

pub fn Measured.remainder(self) -> F64 { @uncovered + @stranded }

pub fn Measured.unmasked_area(self) -> F64 { @shares.sum() + @remainder() }

pub fn Measured.without_slivers(self, minimum: F64) -> Measured {
  var left = self, freed = 0.0
  if @uncovered < minimum { freed += replace(edit left.uncovered, 0.0) }
  for target, area in @areas {
    if area >= minimum { continue }
    left.areas[target] = 0.0
    left.unmasked[target] = 0.0
    freed += replace(edit left.shares[target], 0.0)
  }

  held = left.shares.sum()
  if not is_some_area(held) { return Measured { ..left, stranded: @stranded + freed } }
  Measured { ..left, shares: left.shares.map(share => share + freed * share / held) }
}

// Between two breaks, the plane is a stack of trapezoids, and each is judged by its middle.
pub fn measure_by_strips(source: Shape, targets: [Shape], mask: [Shape]) -> Measured {
  borders = ([source] + targets + mask).map(shape => border(shape))
  zeros = List.filled(targets.size, 0.0)
  var measured = Measured { areas: zeros, unmasked: zeros, shares: zeros, masked: 0, uncovered: 0 }
  xs = breaks(borders.flat_map(all => all))
  for strip in 1..xs.size {
    x = (xs[strip - 1] + xs[strip]) / 2.0
    crossings = borders.map(all => heights(all, x))
    (of_targets, of_mask) = (crossings[1..1 + targets.size], crossings[1 + targets.size..])
    ys = crossings.flat_map(zone => zone).sorted_by(y => y)
    for level in 1..ys.size {
      y = (ys[level - 1] + ys[level]) / 2.0
      if not is_inside(crossings[0], y) { continue }

      area = (xs[strip] - xs[strip - 1]) * (ys[level] - ys[level - 1])
      is_masked = of_mask.any(zone => is_inside(zone, y))
      takers = of_targets.count(zone => is_inside(zone, y))
      if is_masked { measured.masked += area } else if takers == 0 { measured.uncovered += area }
      for target, zone in of_targets {
        if not is_inside(zone, y) { continue }
        measured.areas[target] += area
        if is_masked { continue }
        measured.unmasked[target] += area
        measured.shares[target] += area / F64(takers)
      }
    }
  }

  measured
}

// The different numbers of times that an outline goes around some patch of ground, apart from 0.
pub fn turns_of(outline: Outline) -> Set<Int> {
  var found = Set<Int>()
  xs = breaks(edges(outline))
  for strip in 1..xs.size {
    x = (xs[strip - 1] + xs[strip]) / 2.0
    crossed = edges(outline).filter(((a, b)) => (a.x < x) != (b.x < x))
    steps = crossed
      .map(((a, b)) => (heights([(a, b)], x)[0], if a.x < x { 1 } else { -1 }))
      .sorted_by(step => step.0)
    var turns = 0
    for level in 1..steps.size {
      turns += steps[level - 1].1
      area = (xs[strip] - xs[strip - 1]) * (steps[level].0 - steps[level - 1].0)
      if turns != 0 and is_some_area(area) { found.add(turns) }
    }
  }

  found
}

// False for the model's own rounding. No drawn map has a real area that's this small.
pub fn is_some_area(area: F64) -> Bool { area >= 1e-10 }

// What should be nothing has to be exactly 0.
pub fn agrees(actual: F64, expected: F64) -> Bool {
  if is_some_area(expected) { actual.is_near(expected, 1e-9) } else { actual == 0.0 }
}

pub fn expect_row_agrees(row: Row, expected: Measured) {
  unmasked = expected.unmasked_area()
  expect agrees(row.area, unmasked + expected.masked)
  expect agrees(row.masked_area, expected.masked) and agrees(row.uncovered_area, expected.uncovered)
  if is_some_area(unmasked) {
    expect agrees(row.uncovered_fraction() * unmasked, expected.remainder())
  } else {
    expect row.uncovered_fraction() == 1.0
  }

  all = List.filled_by(expected.areas.size, target => Int(target))
  expect row.overlaps.map(overlap => Int(overlap.target))
    == all.filter(target => is_some_area(expected.areas[target]))
  for overlap in row.overlaps {
    expect agrees(overlap.area, expected.areas[overlap.target])
    expect agrees(overlap.unmasked_area, expected.unmasked[overlap.target])
    fraction = F64(overlap.weight) / F64(row.total_weight())
    expect agrees(fraction * unmasked, expected.shares[overlap.target])
  }
}

// Compares the package with the model on one source, as it's drawn and also turned and moved.
pub fn expect_source_agrees(edit rng: random.Rng, source: Shape, targets: [Shape], mask: [Shape]) {
  expected = measure_by_strips(source, targets, mask)
  for (angle, offset) in random_placements(edit rng) {
    table = Table.measure(
      placed([source], angle, offset),
      placed(targets, angle, offset),
      placed(mask, angle, offset),
    )
    expect_row_agrees(table.rows[0], expected)
  }
}
