// Short ways to write zones in tests.

import math { tau }
import rezone { Point, Zone }

pub fn points(pairs: [(F64, F64)]) -> List<Point> { pairs.map(((x, y)) => Point { x, y }) }

pub fn polygon(pairs: [(F64, F64)]) -> Zone { Zone.polygon(points(pairs)) }

pub fn box_corners(left: F64, bottom: F64, right: F64, top: F64) -> List<Point> {
  points([(left, bottom), (right, bottom), (right, top), (left, top)])
}

pub fn box(left: F64, bottom: F64, right: F64, top: F64) -> Zone {
  Zone.rectangle(Point { x: left, y: bottom }, Point { x: right, y: top })
}

// Zones of height 1, side by side between these borders.
pub fn boxes_between(borders: [F64]) -> List<Zone> {
  List.filled_by(borders.size - 1, at => box(borders[at], 0, borders[at + 1], 1))
}

// Unit squares from the origin, row by row.
pub fn unit_squares(across: Int, up: Int) -> List<Zone> {
  List.filled_by(across * up, at => {
    (x, y) = (F64(at % across), F64(at / across))
    box(x, y, x + 1.0, y + 1.0)
  })
}

pub const origin = Point { x: 0, y: 0 }

// The ends of equal edges along a circle, counterclockwise from due east. A whole turn ends with
// exactly its first corner.
pub fn circle_corners(center: Point, radius: F64, edges: Int, turns: F64 = 1.0) -> List<Point> {
  List.filled_by(edges + 1, at => {
    angle = tau * (turns * F64(at) / F64(edges)).floor_mod(1)
    Point { x: center.x + radius * angle.cos(), y: center.y + radius * angle.sin() }
  })
}

// Equal, but for rounding.
pub fn is_close(a: F64, b: F64) -> Bool { a.is_near(b, 1e-9) }

// Moves points to where they'd be on a national grid, in meters.
pub fn on_grid(corners: [Point]) -> List<Point> {
  corners.map(corner => Point { x: corner.x + 500_000.0, y: corner.y + 5_000_000.0 })
}
