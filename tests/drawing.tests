// Draws random zones.

import random
import rezone { Point, Zone }

pub type Outline = List<Point>

// A star whose corners are whole numbers up to 7, so that borders often meet or coincide.
pub fn random_outline(edit rng: random.Rng) -> Outline {
  (x, y) = (F64(rng.between(2, 5)), F64(rng.between(2, 5)))
  var outline = Outline()
  for step in 0..12 {
    if step % 4 != 0 and rng.chance(0.5) { continue }
    (dx, dy) = [(1, 0), (2, 1), (1, 2), (0, 1), (-1, 2), (-2, 1)][step % 6]
    reach = F64(if dx * dy == 0 { rng.between(1, 3) } else { 1 })
      * if step < 6 { 1.0 } else { -1.0 }
    outline.push(Point { x: x + F64(dx) * reach, y: y + F64(dy) * reach })
  }

  if rng.chance(0.5) { outline.reversed() } else { outline }
}

// Turning and moving the zones leaves their areas alone, but puts rounding in every coordinate.
pub fn placed(outlines: [Outline], angle: F64, offset: F64) -> List<Zone> {
  outlines.map(outline => {
    Zone.polygon(outline.map(point => Point {
      x: point.x * angle.cos() - point.y * angle.sin() + offset,
      y: point.x * angle.sin() + point.y * angle.cos() - offset,
    }))
  })
}
