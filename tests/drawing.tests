// Draws random zones. Their corners are on a coarse grid, so that borders often meet or coincide.

import math { tau }
import random
import rezone { Point, Polygon, Zone }

pub type Outline = List<Point>

// A zone as it's drawn, before the package has seen it.
pub type Shape = List<Polygon>

pub fn solid(outline: Outline) -> Shape { [Polygon { outline }] }

// A star with no holes, whose corners are whole numbers from -1 to 8.
pub fn random_star(edit rng: random.Rng) -> Shape {
  center = random_center(edit rng)
  solid(either_way(edit rng, star(edit rng, center)))
}

// Up to four stars and ridges in a block, where they may touch. Stars may have holes and islands.
pub fn random_shape(edit rng: random.Rng) -> Shape {
  first = random_center(edit rng)
  var shape = Shape()
  for (right, up) in rng.sample([(0, 0), (6, 0), (0, 6), (6, 6)], rng.between(1, 4)) {
    center = Point { x: first.x + F64(right), y: first.y + F64(up) }
    shape += match rng.below(4) {
      0 => solid(star(edit rng, center))
      1 => solid(ridge(edit rng, center))
      2 => star_with_lake(edit rng, center)
      else => star_with_wedges(edit rng, center)
    }
  }

  rng.shuffle(edit shape)
  shape.map(polygon => Polygon {
    outline: either_way(edit rng, polygon.outline),
    holes: polygon.holes.map(hole => either_way(edit rng, hole)),
  })
}

// A grid of squares, in any order. Some of their common corners are moved by 1, so `side` has to be
// at least 3 for them not to tangle.
pub fn random_tiling(edit rng: random.Rng, across: Int, side: Int) -> List<Shape> {
  corners = List.filled_by(across + 1, column => List.filled_by(across + 1, row => {
    (right, up) = if rng.chance(0.3) { (rng.between(-1, 1), rng.between(-1, 1)) } else { (0, 0) }
    Point { x: F64(column * side + right), y: F64(row * side + up) }
  }))

  var tiles = List.filled_by(across * across, tile => {
    (x, y) = (tile % across, tile / across)
    outline = [corners[x][y], corners[x + 1][y], corners[x + 1][y + 1], corners[x][y + 1]]
    solid(either_way(edit rng, outline))
  })

  rng.shuffle(edit tiles)
  tiles
}

fn random_center(edit rng: random.Rng) -> Point {
  Point { x: F64(rng.between(2, 5)), y: F64(rng.between(2, 5)) }
}

// Reaches up to 3 from its center, which can see all of its corners.
fn star(edit rng: random.Rng, center: Point) -> Outline {
  var outline = Outline()
  for step in 0..12 {
    if step % 4 != 0 and rng.chance(0.5) { continue }
    (dx, dy) = [(1, 0), (2, 1), (1, 2), (0, 1), (-1, 2), (-2, 1)][step % 6]
    reach = F64(if dx * dy == 0 { rng.between(1, 3) } else { 1 })
      * if step < 6 { 1.0 } else { -1.0 }
    outline.push(Point { x: center.x + F64(dx) * reach, y: center.y + F64(dy) * reach })
  }

  outline
}

// A band with 50 corners that zigzags across a square of side 6, from side to side or upward.
fn ridge(edit rng: random.Rng, center: Point) -> Outline {
  var near = List<(Int, Int)>(), far = List<(Int, Int)>()
  for along in -12..=12 {
    low = rng.between(-3, 2)
    near.push((along, low))
    far.push((along, rng.between(low + 1, 3)))
  }

  is_upward = rng.chance(0.5)
  (near + far.reversed()).map(((along, across)) => {
    (x, y) = if is_upward {
      (F64(across), F64(along) / 4.0)
    } else {
      (F64(along) / 4.0, F64(across))
    }

    Point { x: center.x + x, y: center.y + y }
  })
}

fn star_with_lake(edit rng: random.Rng, center: Point) -> Shape {
  outline = star(edit rng, center)
  lake = outline.map(corner => halfway(center, corner))
  var shape: Shape = [Polygon { outline, holes: [lake] }]
  if rng.chance(0.5) { shape += solid(lake.map(corner => halfway(center, corner))) }
  shape
}

// The holes all meet at the center. They may share an edge with each other, or with the outline.
fn star_with_wedges(edit rng: random.Rng, center: Point) -> Shape {
  outline = star(edit rng, center)
  var holes = List<Outline>()
  for at in 1..outline.size {
    if rng.chance(0.5) { continue }
    tips = outline[at - 1..at + 1].map(corner => if rng.chance(0.3) {
      corner
    } else {
      halfway(center, corner)
    })

    holes.push([center] + tips)
  }

  [Polygon { outline, holes }]
}

fn halfway(a: Point, b: Point) -> Point { Point { x: (a.x + b.x) / 2.0, y: (a.y + b.y) / 2.0 } }

// The same ring, from any of its corners and in either direction.
fn either_way(edit rng: random.Rng, outline: Outline) -> Outline {
  start = rng.below(outline.size)
  ring = outline[start..] + outline[..start]
  if rng.chance(0.5) { ring.reversed() } else { ring }
}

// The zone that has each of a shape's corners in a new place.
pub fn moved(shape: Shape, place: fn(Point) -> Point) -> Zone {
  Zone.of_parts(shape.map(polygon => Polygon {
    outline: polygon.outline.map(place),
    holes: polygon.holes.map(hole => hole.map(place)),
  }))
}

// Turning and moving the zones leaves their areas alone, but puts rounding in every coordinate.
pub fn placed(shapes: [Shape], angle: F64, offset: F64) -> List<Zone> {
  shapes.map(shape => moved(shape, point => Point {
    x: point.x * angle.cos() - point.y * angle.sin() + offset,
    y: point.x * angle.sin() + point.y * angle.cos() - offset,
  }))
}

// Angles and offsets for `placed`: as drawn, turned, and turned far from the origin.
pub fn random_placements(edit rng: random.Rng) -> List<(F64, F64)> {
  [(0.0, 0.0), (rng.float() * tau, 0.0), (rng.float() * tau, 1000.1)]
}
