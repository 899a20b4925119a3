// Times large and awkward maps, and checks that each is measured in full. The argument, if there is
// one, is about how many zones or corners each map has.

import math { tau }
import random
import rezone { Point, Table, Zone }
import ./common { WrongAnswer, grid }

// Squares that tile -1 to 1, turned by an angle.
fn turned_grid(side: Int, angle: F64) -> List<Zone> {
  grid(side, (x, y) => turned(x / F64(side) * 2.0 - 1.0, y / F64(side) * 2.0 - 1.0, angle))
}

fn turned(x: F64, y: F64, angle: F64) -> Point {
  Point { x: x * angle.cos() - y * angle.sin(), y: x * angle.sin() + y * angle.cos() }
}

// An island whose shore is rough at every scale.
fn island(corners: Int, radius: F64, seed: Int) -> Zone {
  var rng = random.new(seed)
  phases = List.filled_by(18, _ => rng.float() * tau)
  Zone.polygon(List.filled_by(corners, at => {
    angle = tau * F64(at) / F64(corners)
    var reach = 1.0
    for octave, phase in phases {
      reach += 0.1 * (angle * F64(2 << octave) + phase).sin() * F64(0.6).powi(octave)
    }

    turned(radius * reach, 0.0, angle)
  }))
}

fn circle(corners: Int, radius: F64) -> List<Point> {
  List.filled_by(corners, at => turned(radius, 0.0, tau * F64(at) / F64(corners)))
}

fn disk(corners: Int) -> Zone { Zone.polygon(circle(corners, 0.6)) }

// Like contours. Each band's box holds all the bands inside it.
fn nested_bands(count: Int) -> List<Zone> {
  List.filled_by(count, at => Zone.polygon(circle(64, F64(at + 2)), [circle(64, F64(at + 1))]))
}

// Long, thin, slanted teeth, whose boxes all overlap.
fn comb(teeth: Int) -> Zone {
  var outline = List.filled_by(2 * teeth + 1, at => {
    turned(F64(at) / F64(2 * teeth) - 0.5, if at % 2 == 0 { -0.4 } else { 0.5 }, 0.8)
  })

  outline.extend([turned(0.5, -0.5, 0.8), turned(-0.5, -0.5, 0.8)])
  Zone.polygon(outline)
}

// A square with a lattice of ponds in it.
fn marsh(side: Int) -> Zone {
  ponds = List.filled_by(side * side, pond => {
    [(0.2, 0.2), (0.8, 0.3), (0.4, 0.9)].map(((x, y)) => Point {
      x: (F64(pond % side) + x) / F64(side) - 0.5,
      y: (F64(pond / side) + y) / F64(side) - 0.5,
    })
  })

  Zone.polygon(List.filled_by(4, at => turned(0.5, 0.5, tau * F64(at) / 4.0)), ponds)
}

// Returns the area that the sources and the targets have in common.
fn time(map: Str, sources: [Zone], targets: [Zone], mask: [Zone] = []) -> F64 {
  start = Clock.monotonic()
  table = Table.measure(sources, targets, mask)
  measured = Clock.monotonic()
  spread = table.spread(List.filled(sources.size, 1_000_000))
  Console.print("{map}: measured in {measured - start}, spread in {Clock.monotonic() - measured}")

  // No map here has targets that overlap each other.
  for row in table.rows {
    found =
      row.overlaps.sum(overlap => overlap.unmasked_area) + row.uncovered_area + row.masked_area
    if not found.is_near(row.area, 1e-7 * row.area) { fail WrongAnswer { map } }
  }

  placed = spread.totals.sum(total => total else 0) + spread.splits.sum(split => split.remainder)
  if placed != 1_000_000 * sources.size { fail WrongAnswer { map } }
  common = table.rows.sum(row => row.overlaps.sum(overlap => overlap.area))
  time_slivers(map, table, 0.5 * common / F64(overlap_count(table)))
  common
}

fn overlap_count(table: Table) -> Int { table.rows.sum(row => row.overlaps.size) }

fn time_slivers(map: Str, table: Table, minimum: F64) {
  start = Clock.monotonic()
  dropped = overlap_count(table) - overlap_count(table.without_slivers(minimum))
  Console.print("  dropped {dropped} slivers in {Clock.monotonic() - start}")

  if dropped != table.rows.sum(row => row.overlaps.count(overlap => overlap.area < minimum)) {
    fail WrongAnswer { map }
  }
}

// Times a map whose common area is known.
fn time_known(map: Str, common: F64, sources: [Zone], targets: [Zone], mask: [Zone] = []) {
  if not time(map, sources, targets, mask).is_near(common, 1e-7 * common) {
    fail WrongAnswer { map }
  }
}

fn main() {
  size = Env.args().first()?.to_int() else 10_000
  side = size.isqrt()
  start = Clock.monotonic()
  (squares, slanted, coarse) = (turned_grid(side, 0), turned_grid(side, 0.3), turned_grid(30, 0.3))
  (shore, other_shore, round) = (island(size, 0.6, 1), island(size, 0.6, 2), disk(size))
  (teeth, ponds) = (comb(size / 100), marsh(side / 2))
  bands = nested_bands(side / 8)
  Console.print("made the zones in {Clock.monotonic() - start}")

  // Two squares of side 2, turned about the same center, overlap in an octagon.
  octagon = 8.0 / (1.0 + F64(0.3).cos() + F64(0.3).sin())
  time_known("grid to slanted grid", octagon, squares, slanted)
  time_known("slanted grid to itself", 4, slanted, slanted)
  time_known("island to grid", shore.area(), [shore], squares)
  time_known("wider square to grid", 4, [Zone.polygon(circle(4, 3))], squares)
  time_known("grid to island", shore.area(), squares, [shore])
  common = time("island to island", [shore], [other_shore])
  time_known("the same, the other way", common, [other_shore], [shore])
  time_known("island to itself", shore.area(), [shore], [shore])
  time_known("coarse grid to disk, island masked", round.area(), coarse, [round], [shore])
  time_known("comb to coarse grid", teeth.area(), [teeth], coarse)
  time_known("coarse grid to comb", teeth.area(), coarse, [teeth])
  time_known("comb to itself", teeth.area(), [teeth], [teeth])
  time_known("marsh to coarse grid", ponds.area(), [ponds], coarse)
  time_known("coarse grid to marsh", ponds.area(), coarse, [ponds])
  time_known("nested bands to themselves", bands.sum(band => band.area()), bands, bands)
}
