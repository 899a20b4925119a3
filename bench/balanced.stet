// Times the balanced spread on large maps, and checks its totals against their dues. The argument,
// if there is one, is about how many targets each map has.

import random
import rezone { Point, Table, Zone }
import ./common { WrongAnswer, grid }

fn unit_grid(side: Int, left: F64, bottom: F64) -> List<Zone> {
  grid(side, (x, y) => Point { x: left + x, y: bottom + y })
}

// Each level has half the regions of the one below, and they're scattered through the list.
fn scattered_levels(target_count: Size) -> List<List<Int>> {
  var rng = random.new(1), labels = List.filled_by(target_count, target => Int(target))
  rng.shuffle(edit labels)
  List.filled_by(20, level => labels.map(label => label >> level))
}

fn time(map: Str, table: Table, counts: [Int], levels: [List<Int>]) {
  start = Clock.monotonic()
  spread = table.spread_balanced_by(counts, levels)
  Console.print("{map}, {levels.size} levels: {Clock.monotonic() - start}")

  var excesses = spread.totals.map(total => F64(total else 0))
  for source, row in table.rows {
    each_weight = F64(counts[source]) / F64(row.total_weight())
    for overlap in row.overlaps {
      excesses[overlap.target] -= each_weight * F64(overlap.weight)
    }
  }

  if not is_balanced(excesses, levels) { fail WrongAnswer { map } }
}

// True if every target, every region and each of the map's running totals is within one of its due.
fn is_balanced(excesses: [F64], levels: [List<Int>]) -> Bool {
  var members = copy excesses, all = copy excesses
  for labels in levels {
    var regions = Map<Int, F64>()
    for target, label in labels { regions.get_or_insert(label, 0.0) += excesses[target] }
    members = regions.values()
    all.extend(members)
  }

  for at in 1..members.size { members[at] += members[at - 1] }
  (all + members).all(excess => excess.abs() < 1.0)
}

fn main() {
  size = Env.args().first()?.to_int() else 10_000
  side = size.isqrt() + 1
  targets = unit_grid(side, 0, 0)
  shifted = Table.measure(unit_grid(side, 0.3, 0.45), targets)
  whole_map = Zone.rectangle(Point { x: 0, y: 0 }, Point { x: F64(side), y: F64(side) })
  single = Table.measure([whole_map], targets)

  var rng = random.new(2)
  shuffled = Table.measure(
    rng.sample(unit_grid(side, 0.3, 0.45), targets.size),
    rng.sample(targets, targets.size),
  )
  cases = targets.map(_ => rng.below(5))
  columns = List.filled_by(targets.size, target => target % side)
  by_column: List<List<Int>> = [columns, columns.map(column => column % 7)]
  for levels in [List<List<Int>>(), by_column, scattered_levels(targets.size)] {
    time("grid to shifted grid", shifted, cases, levels)
    time("the same, shuffled", shuffled, cases, levels)
    time("one source to grid", single, [targets.size / 3], levels)
  }
}
