// Times long roads over a million squares, whole and as four-sided parts, and checks that the two
// agree. The argument, if there is one, is how many roads there are of each shape, up to 400.

import math { tau }
import rezone { Point, Polygon, Table, Zone }
import ./common { WrongAnswer, grid }

data TooSlow { map: Text }

// They take about as long as each other. This leaves room for a busy machine.
const max_slowdown = 5

// Each corner on one side is across from that on the other.
data Road { left: List<Point>, right: List<Point> }

fn Road.whole(self) -> Zone {
  is_loop = @left.first() == @left.last()
  if is_loop { Zone.polygon(@right, [@left]) } else { Zone.polygon(@left + @right.reversed()) }
}

fn Road.in_parts(self) -> Zone {
  Zone.of_parts(List.filled_by(@left.size - 1, at => Polygon {
    outline: [@left[at], @left[at + 1], @right[at + 1], @right[at]],
  }))
}

fn on_grid(x: F64, y: F64) -> Point { Point { x: x + 500_000.0, y: y + 5_000_000.0 } }

// Roads that are 10 wide and 50 apart. `place` is given how far a corner is along its road, from 0
// to 1, and how far it is from the first road.
fn roads(count: Int, place: fn(F64, F64) -> Point) -> List<Road> {
  List.filled_by(count, road => Road {
    left: List.filled_by(101, at => place(F64(at) / 100.0, 50.0 * F64(road))),
    right: List.filled_by(101, at => place(F64(at) / 100.0, 50.0 * F64(road) + 10.0)),
  })
}

fn around(center: F64, radius: F64, turns: F64) -> Point {
  on_grid(center + radius * (turns * tau).cos(), center + radius * (turns * tau).sin())
}

fn bend(along: F64, across: F64) -> Point { around(0, 30_000.0 + across, along / 4.0) }

fn slope(along: F64, across: F64) -> Point { on_grid(49_999.3 * along, 29_000.7 * along + across) }

fn wave(along: F64, across: F64) -> Point {
  on_grid(50_000.0 * along, 10_000.0 + 3000.0 * (20.0 * along).sin() + across)
}

fn ring(along: F64, across: F64) -> Point { around(25_000, 4000.0 + across, along.floor_mod(1)) }

fn spiral(along: F64, across: F64) -> Point {
  around(25_000, 1000.0 + 3000.0 * along + across, 2.0 * along)
}

// Returns the table of the whole roads.
fn compare(map: Str, all: [Road], squares: [Zone]) -> Table {
  (whole, in_parts) = (all.map(road => road.whole()), all.map(road => road.in_parts()))
  start = Clock.monotonic()
  table = Table.measure(whole, squares)
  middle = Clock.monotonic()
  expected = Table.measure(in_parts, squares)
  (whole_time, parts_time) = (middle - start, Clock.monotonic() - middle)
  Console.print("{map}: measured whole in {whole_time}, and in parts in {parts_time}")

  for source, row in table.rows {
    var errors = Map.of(expected.rows[source].overlaps, overlap => (overlap.target, overlap.area))
    for overlap in row.overlaps { errors.get_or_insert(overlap.target, 0.0) -= overlap.area }
    if row.uncovered_area > 0.0 or errors.any((_, error) => error.abs() > 0.01) {
      fail WrongAnswer { map }
    }
  }

  if whole_time > parts_time * max_slowdown { fail TooSlow { map } }
  table
}

fn check_forty_bends(squares: [Zone]) {
  map = "forty bends"
  table = compare(map, roads(40, bend), squares)
  areas = table.rows.map(row => row.overlaps.sum(overlap => overlap.area))
  if areas[0].round() != 471_298.0 or areas.sum().round() != 19_464_508.0 {
    fail WrongAnswer { map }
  }

  counts = List.filled(40, 1000)
  for spread in [table.spread(counts), table.spread_balanced(counts)] {
    placed = spread.totals.sum(total => total else 0)
    if placed != 40_000 or spread.splits.any(split => split.remainder != 0) {
      fail WrongAnswer { map }
    }
  }
}

fn main() {
  squares = grid(1000, (x, y) => on_grid(50.0 * x, 50.0 * y))
  check_forty_bends(squares)

  count = Env.args().first()?.to_int() else 100
  _ = compare("bends", roads(count, bend), squares)
  _ = compare("slopes", roads(count, slope), squares)
  _ = compare("waves", roads(count, wave), squares)
  _ = compare("rings", roads(count, ring), squares)
  _ = compare("spirals", roads(count, spiral), squares)
}
