// A slow way to measure area, which has no triangles and no clipping.

import rezone { Point }
import ./drawing { Outline }

// Whether a point is inside, by counting the edges that pass below it.
fn is_inside(outline: [Point], x: F64, y: F64) -> Bool {
  heights(outline, x).count(height => height < y) % 2 == 1
}

fn edges(outline: [Point]) -> List<(Point, Point)> {
  List.filled_by(outline.size, at => (outline[at], outline[(at + 1) % outline.size]))
}

// Where an upright line crosses the outline.
fn heights(outline: [Point], x: F64) -> List<F64> {
  crossed = edges(outline).filter(((a, b)) => (a.x < x) != (b.x < x))
  crossed.map(((a, b)) => a.y + (b.y - a.y) * (x - a.x) / (b.x - a.x))
}

// Each x at which an edge ends, or the lines of two edges cross.
fn breaks(outlines: [Outline]) -> List<F64> {
  all = outlines.flat_map(outline => edges(outline))
  var xs = all.map(((a, _)) => a.x)
  for (a, b) in all {
    for (c, d) in all {
      slant = (b.x - a.x) * (d.y - c.y) - (b.y - a.y) * (d.x - c.x)
      along = ((c.x - a.x) * (d.y - c.y) - (c.y - a.y) * (d.x - c.x)) / slant
      if 0.0 < along < 1.0 { xs.push((a.x + along * (b.x - a.x)).round_to(12)) }
    }
  }

  xs.sort_by(x => x)
  xs.dedup()
  xs
}

pub data Measured {
  areas: List<F64>,
  unmasked: List<F64>,
  shares: List<F64>,
  masked: F64,
  uncovered: F64,
}

// Between two breaks, the plane is a stack of trapezoids, and each is judged by its middle.
pub fn measure_by_strips(source: Outline, targets: [Outline], mask: [Outline]) -> Measured {
  outlines = [source] + targets + mask
  zeros = List.filled(targets.size, 0.0)
  var measured = Measured { areas: zeros, unmasked: zeros, shares: zeros, masked: 0, uncovered: 0 }
  xs = breaks(outlines)
  for strip in 1..xs.size {
    x = (xs[strip - 1] + xs[strip]) / 2.0
    ys = outlines.flat_map(outline => heights(outline, x)).sorted_by(y => y)
    for level in 1..ys.size {
      y = (ys[level - 1] + ys[level]) / 2.0
      if not is_inside(source, x, y) { continue }

      area = (xs[strip] - xs[strip - 1]) * (ys[level] - ys[level - 1])
      is_masked = mask.any(outline => is_inside(outline, x, y))
      takers = targets.count(outline => is_inside(outline, x, y))
      if is_masked { measured.masked += area } else if takers == 0 { measured.uncovered += area }
      for target, outline in targets {
        if not is_inside(outline, x, y) { continue }
        measured.areas[target] += area
        if is_masked { continue }
        measured.unmasked[target] += area
        measured.shares[target] += area / F64(takers)
      }
    }
  }

  measured
}

// The different numbers of times that an outline goes around some patch of ground, apart from 0.
pub fn turns_of(outline: Outline) -> Set<Int> {
  var found = Set<Int>()
  xs = breaks([outline])
  for strip in 1..xs.size {
    x = (xs[strip - 1] + xs[strip]) / 2.0
    crossed = edges(outline).filter(((a, b)) => (a.x < x) != (b.x < x))
    steps = crossed
      .map(((a, b)) => (heights([a, b], x)[0], if a.x < x { 1 } else { -1 }))
      .sorted_by(step => step.0)
    var turns = 0
    for level in 1..steps.size {
      turns += steps[level - 1].1
      area = (xs[strip] - xs[strip - 1]) * (steps[level].0 - steps[level - 1].0)
      if turns != 0 and area > 1e-10 { found.add(turns) }
    }
  }

  found
}

// What should be nothing has to be exactly 0.
pub fn agrees(actual: F64, expected: F64) -> Bool {
  if expected < 1e-10 { actual == 0.0 } else { actual.is_near(expected, 1e-9) }
}
