// Compares what `spread`, `average` and `majority` return for whole maps with what the slow
// model's areas call for. Nothing that's expected here comes from a table.

import random
import rezone { Majority, Split, Spread, Table }
import ./drawing { Shape, placed, random_placements, random_shape, random_star, random_tiling }
import ./slow_model { Measured, expect_row_agrees, is_some_area, measure_by_strips }

data Drawing { sources: List<Shape>, targets: List<Shape>, mask: List<Shape> }

// How far the model's areas may be from the package's.
const area_error = 1e-9

fn expect_figures_agree(edit rng: random.Rng, drawing: Drawing) {
  model = drawing.sources.map(source => measure_by_strips(source, drawing.targets, drawing.mask))
  for (angle, offset) in random_placements(edit rng) {
    table = Table.measure(
      placed(drawing.sources, angle, offset),
      placed(drawing.targets, angle, offset),
      placed(drawing.mask, angle, offset),
    )
    expect_table_agrees(edit rng, table, model, drawing.targets.size)

    // Slivers are dropped from the first table, and then again from the new one.
    var trimmed = table, trimmed_model = model
    for _ in 0..2 {
      minimum = 12.0 * rng.float().powi(3)
      trimmed = trimmed.without_slivers(minimum)
      trimmed_model = trimmed_model.map(measured => measured.without_slivers(minimum))
      expect_table_agrees(edit rng, trimmed, trimmed_model, drawing.targets.size)
    }
  }
}

fn expect_table_agrees(edit rng: random.Rng, table: Table, model: [Measured], target_count: Size) {
  expect table.rows.size == model.size and table.target_count == target_count
  for source, row in table.rows { expect_row_agrees(row, model[source]) }

  counts = model.map(_ => rng.below(Int(10).pow(rng.between(0, 9))))
  expect_counts_agree(table.spread(counts), counts, model)

  rates = model.map(_ => rng.float() * 2.0 - 1.0)
  for target, average in table.average(rates) {
    expect_average_agrees(average, rates, ground_of(target, model))
  }

  kinds = rng.between(2, 8)
  categories = model.map(_ => rng.below(kinds))
  for target, winner in table.majority(categories) {
    expect_majority_agrees(winner, categories, ground_of(target, model))
  }
}

fn expect_counts_agree(spread: Spread, counts: [Int], model: [Measured]) {
  for source, measured in model {
    expect_split_agrees(spread.splits[source], counts[source], measured)
  }

  for target, total in spread.totals {
    if model.any(measured => is_some_area(measured.areas[target])) {
      expect total == spread.splits.sum(split => given_to(target, split))
    } else {
      expect total is none
    }
  }
}

fn given_to(target: Int, split: Split) -> Int {
  split.shares.filter(share => share.target == target).sum(share => share.count)
}

fn expect_split_agrees(split: Split, count: Int, measured: Measured) {
  whole = measured.unmasked_area()
  areas = measured.shares + [measured.remainder()]
  parts =
    List.filled_by(measured.shares.size, target => given_to(target, split)) + [split.remainder]
  expect parts.sum() == count and parts.all(part => part >= 0)
  if not is_some_area(whole) {
    expect split.remainder == count
    return
  }

  slack = F64(count) * area_error / whole
  excesses = List.filled_by(parts.size, at => F64(parts[at]) - F64(count) * areas[at] / whole)
  for at, excess in excesses {
    expect excess.abs() < 1.0 + slack
    expect is_some_area(areas[at]) or parts[at] == 0

    // Spare units went to the largest fractions, so moving one to another part is no fairer.
    expect excesses.all(other => excess - other <= 1.0 + slack)
  }
}

// A target's unmasked area in each source.
fn ground_of(target: Int, model: [Measured]) -> List<F64> {
  model.map(measured => measured.unmasked[target])
}

fn expect_average_agrees(average: F64?, rates: [F64], ground: [F64]) {
  expect (average is not none) == ground.any(is_some_area)
  mean = average else return
  var weighted = 0.0
  for source, area in ground { weighted += area * rates[source] }
  expect mean.is_near(weighted / ground.sum(), area_error / ground.sum())
}

fn expect_majority_agrees(majority: Majority<Int>?, categories: [Int], ground: [F64]) {
  expect (majority is not none) == ground.any(is_some_area)
  winner = majority else return
  var held = List.filled((categories.max() else 0) + 1, 0.0)
  var candidates = List<Int>()
  for source, area in ground {
    held[categories[source]] += area
    if is_some_area(area) { candidates.push(categories[source]) }
  }

  tied = candidates.filter(category => held.all(area => area <= held[category] + area_error))
  expect winner.category == tied[0]
  expect winner.share.is_near(held[tied[0]] / ground.sum(), area_error / ground.sum())
}

fn random_layer(edit rng: random.Rng, most: Int) -> List<Shape> {
  List.filled_by(rng.between(0, most), _ => {
    if rng.chance(0.25) { random_shape(edit rng) } else { random_star(edit rng) }
  })
}

test "figures follow the areas on a map of zones that overlap each other" (seed: u64) {
  var rng = random.new(seed)
  drawing = Drawing {
    sources: random_layer(edit rng, 9),
    targets: random_layer(edit rng, 7),
    mask: random_layer(edit rng, 3),
  }

  expect_figures_agree(edit rng, drawing)
}

test "figures follow the areas between two tilings, with some tiles masked" (seed: u64) {
  var rng = random.new(seed)
  sources = random_tiling(edit rng, 5, 3)
  targets = if rng.chance(0.5) {
    random_tiling(edit rng, 2, 9)
  } else {
    random_tiling(edit rng, 3, 3)
  }

  mask = rng.sample(sources, rng.below(4)) + rng.sample(targets, rng.below(2))
  expect_figures_agree(edit rng, Drawing { sources, targets, mask })
}

test "figures follow the areas with hundreds of zones on either side" {
  var rng = random.new(1)
  (fine, coarse) = (random_tiling(edit rng, 18, 3), random_tiling(edit rng, 1, 50))
  mask = rng.sample(fine, 45)
  (sources, targets) = each((fine, coarse), (coarse, fine))
  expect_figures_agree(edit rng, Drawing { sources, targets, mask })
}
