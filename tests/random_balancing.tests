// Judges balanced spreads by the definition of fair, in exact fractions and with no network.

import big { Integer }
import random
import rezone { Spread, Table, Zone }
import ./drawing { placed, random_star }
import ./shapes { box, unit_squares }

// A number in an answer, and its due, which is `due / scale`.
data Figure { given: Int, due: Integer, scale: Integer }

fn part_of(given: Int, count: Int, weight: Int, whole: Int) -> Figure {
  Figure { given, due: Integer.from_int(count).mul_int(weight), scale: Integer.from_int(whole) }
}

fn Figure.plus(self, other: Figure) -> Figure {
  given = @given + other.given
  if @scale == other.scale {
    return Figure { given, due: @due.add(other.due), scale: @scale }
  }

  due = @due.mul(other.scale).add(other.due.mul(@scale))
  Figure { given, due, scale: @scale.mul(other.scale) }
}

fn sum_of(figures: [Figure]) -> Figure {
  var sum = part_of(0, 0, 0, 1)
  for figure in figures { sum = sum.plus(figure) }
  sum
}

// A number that's further than this from its due either isn't next to it, or was rounded the long
// way from within a billionth of another.
fn Figure.is_fair(self) -> Bool {
  distance = @scale.mul_int(@given).sub(@due).abs()
  distance.mul_int(1_000_000_000).compare(@scale.mul_int(999_999_999)) < 0
}

test "the judge knows what's fair" {
  fair = List.filled_by(5, given => part_of(given, 5, 1, 2).is_fair())
  expect fair == [false, false, true, true, false]
  expect not part_of(1, 1, 1, 1_000_000_000).is_fair() and part_of(1, 1, 1, 999_999_999).is_fair()
  expect not part_of(0, 1, 999_999_999, 1_000_000_000).is_fair()
}

fn expect_balanced(table: Table, counts: [Int], levels: [List<Int>]) {
  spread = table.spread_balanced_by(counts, levels)
  expect spread == table.spread_balanced_by(counts, levels)
  plain = Spread { totals: spread.totals, splits: spread.splits }
  if levels.is_empty() { expect plain == table.spread_balanced(counts) }

  // Each member is its first target and its figure.
  of_targets = expect_fair_targets(table, counts, plain)
  var members = List.filled_by(of_targets.size, target => (target, of_targets[target]))
  expect spread.regions.size == levels.size
  for level, labels in levels {
    expect spread.regions[level].map(region => region.label) == Set.of(labels).keys()
    var next = List<(Int, Figure)>()
    for region in spread.regions[level] {
      own = members.filter(member => labels[member.0] == region.label)
      figure = expect_fair_running(own.map(member => member.1))
      has_data = List.filled_by(labels.size, target => {
        labels[target] == region.label and spread.totals[target] is not none
      })

      expect region.total == if has_data.has(true) { figure.given } else { none }
      next.push((own[0].0, figure))
    }

    members = next
  }

  _ = expect_fair_running(members.map(member => member.1))
}

// Returns each target's figure.
fn expect_fair_targets(table: Table, counts: [Int], spread: Spread) -> List<Figure> {
  var shares = List.filled(table.target_count, List<Figure>()), remainders = List<Figure>()
  expect spread.splits.size == counts.size and spread.totals.size == table.target_count
  for source, split in spread.splits {
    (row, count) = (table.rows[source], counts[source])
    expect split.shares.sum(share => share.count) + split.remainder == count
    expect split.shares.map(share => share.target) == row.overlaps.map(overlap => overlap.target)
    remainders.push(part_of(split.remainder, count, row.uncovered_weight, row.total_weight()))
    for at, share in split.shares {
      weight = row.overlaps[at].weight
      shares[share.target].push(part_of(share.count, count, weight, row.total_weight()))
    }
  }

  for parts in shares + [remainders] {
    expect parts.all(part => part.is_fair()) and sum_of(parts).is_fair()
  }

  totals = shares.map(parts => sum_of(parts))
  for target, unbalanced in table.spread(counts).totals {
    expect spread.totals[target] == unbalanced.map(_ => totals[target].given)
  }

  totals
}

// Returns the last running total.
fn expect_fair_running(members: [Figure]) -> Figure {
  var running = sum_of([])
  for member in members {
    running = running.plus(member)
    expect running.is_fair()
  }

  running
}

// Up to four levels that nest, whose regions are scattered through the list.
fn random_levels(edit rng: random.Rng, target_count: Size) -> List<List<Int>> {
  var labels = List.filled_by(target_count, target => Int(target)), kinds = target_count + 1
  List.filled_by(rng.below(5), _ => {
    next_kinds = rng.between(1, kinds)
    parents = List.filled_by(kinds, _ => rng.below(next_kinds))
    labels = labels.map(label => parents[label])
    kinds = next_kinds
    labels
  })
}

fn random_counts(edit rng: random.Rng, table: Table) -> List<Int> {
  limit = [2, 5, 5, 1000, Int.max_value() / max(table.rows.size, 1)][rng.below(5)]
  table.rows.map(_ => rng.below(limit))
}

fn random_stars(edit rng: random.Rng, most: Int, angle: F64) -> List<Zone> {
  placed(List.filled_by(rng.between(0, most), _ => random_star(edit rng)), angle, 1000.1)
}

test "everything is fair on a masked map of zones that overlap each other" (seed: u64) {
  var rng = random.new(seed)
  angle = rng.float()
  sources = random_stars(edit rng, 9, angle)
  targets = random_stars(edit rng, 9, angle)
  table = Table.measure(sources, targets, random_stars(edit rng, 2, angle))
  counts = random_counts(edit rng, table)
  expect_balanced(table, counts, random_levels(edit rng, targets.size))
}

test "everything is fair once slivers are dropped" (seed: u64) {
  var rng = random.new(seed)
  sources = random_stars(edit rng, 9, 0.3)
  targets = random_stars(edit rng, 9, 0.3)
  mask = random_stars(edit rng, 2, 0.3)
  table = Table.measure(sources, targets, mask).without_slivers(5.0 * rng.float())
  counts = random_counts(edit rng, table)
  expect_balanced(table, counts, random_levels(edit rng, targets.size))
}

// A whole number from 0 to 6, or one that's a hair off.
fn near_grid_line(edit rng: random.Rng) -> F64 {
  F64(rng.below(7)) + [0.0, 0.0, 0.0, 1e-9, -1e-9, 5e-9][rng.below(6)]
}

test "everything is fair on a grid where many dues are whole, or a hair off" (seed: u64) {
  var rng = random.new(seed)
  sources = List.filled_by(rng.between(1, 12), _ => {
    sides = List.filled_by(4, _ => near_grid_line(edit rng))
    box(sides[0], sides[1], sides[2], sides[3])
  })

  table = Table.measure(sources, unit_squares(6, 5))
  counts = random_counts(edit rng, table)
  expect_balanced(table, counts, random_levels(edit rng, 30))
}

test "everything is fair on a road through hundreds of districts with a few cases each" {
  var rng = random.new(each(0..4))
  table = Table.measure(unit_squares(3, 100), [box(0, 0, 1.4, 100), box(1.4, 0, 1.6, 100)])
  expect_balanced(table, table.rows.map(_ => rng.below(5)), [])
}
