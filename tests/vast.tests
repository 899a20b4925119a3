// Targets and masks that are drawn far past the map, to mean "everything on that side".

import random
import rezone { Point, Table }
import ./drawing { Shape, placed, random_star, solid }
import ./shapes { box, polygon }
import ./slow_model { agrees, measure_by_strips }

test "a vast target gets its share, and leaves its neighbor's alone" {
  far = each(1e3, 1e13, 1e100)
  table = Table.measure([box(0, 0, 4, 1)], [box(0, 0, 1, 1), box(1, -far, far, far)])
  expect table.spread([1000]).totals == [250, 750]
}

test "a vast mask hides just the ground that it covers" {
  far = each(1e3, 1e12, 1e100)
  sources = [box(0, 0, 0.4, 1), box(0.4, 0, 2, 1)]
  table = Table.measure(sources, [box(0, 0, 2, 1)], [box(1, -far, far, far)])
  expect table.spread([10, 20]).totals == [30]
  expect table.majority(["narrow", "wide"])[0]?.category == "wide"
}

test "a vast, slanted border cuts a source where it's drawn" {
  far = each(1e3, 1e11, 1e100)
  northwest = polygon([(-far, -far), (far, far), (-far, far)])
  table = Table.measure([box(0.3, 0, 1.3, 1)], [northwest])
  expect table.spread([1_000_000_000]).totals == [245_000_000]
}

// The ground that's swept by rays from an apex. It's the same on the map however far it's drawn.
data Fan { apex: Point, rays: List<(Int, Int)> }

fn Fan.drawn_to(self, reach: F64) -> Shape {
  ends = @rays.map(((x, y)) => Point { x: @apex.x + F64(x) * reach, y: @apex.y + F64(y) * reach })

  // Two opposite rays make one border, with no corner on the map.
  solid(if ends.size == 3 { ends } else { [@apex] + ends })
}

// A fan's ends aren't rounded if its reach is a whole number of this many bits.
const exact_bits = 48

// A half or a quarter of the plane.
fn random_fan(edit rng: random.Rng, reach: F64) -> Fan {
  spot = Point { x: F64(rng.below(8)), y: F64(rng.below(8)) }
  (x, y) = (rng.between(1, 5), if rng.chance(0.3) { 0 } else { rng.between(1, 5) })
  first = rng.below(4)
  rays = List.filled_by(3, turn => [(x, y), (-y, x), (-x, -y), (y, -x)][(first + turn) % 4])
  if rng.chance(0.5) { return Fan { apex: spot, rays: rays[..2] } }

  // Rounding its far ends would move a slanted border, unless it goes through the origin.
  stays_put = y == 0 or reach <= F64(1 << exact_bits)
  Fan { apex: if stays_put { spot } else { Point { x: 0, y: 0 } }, rays }
}

// Beside a vast border, a speck may be taken for touching. Whatever is found has to be right.
fn agrees_but_for_specks(actual: F64, expected: F64) -> Bool {
  agrees(actual, expected) or (actual == 0.0 and expected < 1e-4)
}

test "it makes no difference how far past the map a target or a mask is drawn" (seed: u64) {
  var rng = random.new(seed)
  digits = F64(rng.between(30, 1 << rng.between(6, exact_bits)))
  reach = digits * F64(2).powi(if rng.chance(0.5) { 0 } else { rng.below(280) })
  (source, neighbor) = (random_star(edit rng), random_star(edit rng))
  targets = List.filled_by(rng.between(0, 3), _ => random_fan(edit rng, reach))
  mask = List.filled_by(rng.between(0, 1), _ => random_fan(edit rng, reach))
  expected = measure_by_strips(
    source,
    [neighbor] + targets.map(fan => fan.drawn_to(30)),
    mask.map(fan => fan.drawn_to(30)),
  )

  row = Table.measure(
    placed([source], 0, 0),
    placed([neighbor] + targets.map(fan => fan.drawn_to(reach)), 0, 0),
    placed(mask.map(fan => fan.drawn_to(reach)), 0, 0),
  ).rows[0]

  expect agrees_but_for_specks(row.uncovered_area, expected.uncovered)
  expect agrees_but_for_specks(row.masked_area, expected.masked)
  for target, area in expected.areas {
    overlap = row.overlaps.first_where(overlap => overlap.target == target)
    expect agrees_but_for_specks(overlap?.area else 0.0, area)
    expect agrees_but_for_specks(overlap?.unmasked_area else 0.0, expected.unmasked[target])
  }
}
