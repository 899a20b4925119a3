// Scribbles zones of several rings along the lines of a small grid, and judges them cell by cell.

import random
import rezone { Point, Polygon }

pub const grid_side = 3

// How many times something covers each of the grid's cells.
pub type Cover = List<Int>

fn random_ring(edit rng: random.Rng) -> List<Point> {
  stops = List.filled_by(rng.between(2, 3), _ => Point {
    x: F64(rng.between(0, grid_side)),
    y: F64(rng.between(0, grid_side)),
  })

  var ring = List<Point>()
  for at, stop in stops {
    ring.extend([stop, Point { x: stops[(at + 1) % stops.size].x, y: stop.y }])
  }

  ring
}

// A ring may run either way, so its cover is made to add up to 0 or more.
pub fn cover_of(ring: [Point]) -> Cover {
  turns = List.filled_by(grid_side * grid_side, cell => {
    (x, y) = (F64(cell % grid_side) + 0.5, F64(cell / grid_side) + 0.5)
    var count = 0
    for at, start in ring {
      end = ring[(at + 1) % ring.size]
      if start.y < y { count += Int(end.x > x) - Int(start.x > x) }
    }

    count
  })

  turns.map(count => if turns.sum() < 0 { -count } else { count })
}

fn net(added: [Cover], removed: [Cover]) -> Cover {
  List.filled_by(grid_side * grid_side, cell => {
    added.sum(cover => cover[cell]) - removed.sum(cover => cover[cell])
  })
}

pub fn random_polygons(edit rng: random.Rng) -> List<Polygon> {
  List.filled_by(rng.between(1, 3), _ => Polygon {
    outline: random_ring(edit rng),
    holes: List.filled_by(rng.below(3), _ => random_ring(edit rng)),
  })
}

// It's none if the zone is tangled.
pub fn sound_cover(polygons: [Polygon]) -> Cover? {
  rings =
    polygons.flat_map(polygon => [polygon.outline] + polygon.holes).map(ring => cover_of(ring))
  parts = polygons.map(polygon => {
    net([cover_of(polygon.outline)], polygon.holes.map(hole => cover_of(hole)))
  })

  whole = net(parts, [])
  is_sound = (rings + parts + [whole]).all(cover => cover.all(count => 0 <= count <= 1))
  if is_sound { whole } else { none }
}
