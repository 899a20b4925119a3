// The signed triangles by which a zone is measured.
//
// A ring's chain of edges is halved at its middle corner, which makes a triangle with the chain's
// two ends, and then so is each half. Counting the clockwise triangles as negative, they add up to
// the inside of the ring, whatever its shape. Unlike those of a fan, nearly all of them are small,
// so few borders cross each one.
//
// In a slender zone, such as a road, they span its bends and holes, and all the ground there would
// be clipped only to cancel out. So it's measured by the triangles of its convex patches, which
// stay inside it.

import ./frames { Window }
import ./plane { Bounds, Point, signed_area }
import ./ring { Ring, area_of }

// The squares of a disk's triangles' spans add up to about 16 times its area. At this many times,
// a bent band's triangles cover between two and three times the ground that it does.
const max_sprawl = 64.0

// The corners run counterclockwise. A negative one takes away from the zone.
pub data Triangle { corners: [Point; 3], is_negative: Bool }

pub fn Triangle.bounds(self) -> Bounds { Bounds.around(@corners) }

// The windows hold the patches that the rings were cut into.
pub fn triangles_of(rings: [Ring], windows: [Window]) -> List<Triangle> {
  of_rings = triangles_of_rings(rings)
  if is_slender(rings, of_rings) { triangles_of_patches(windows) } else { of_rings }
}

fn is_slender(rings: [Ring], of_rings: [Triangle]) -> Bool {
  of_rings.any(triangle => triangle.is_negative)
    and of_rings.sum(triangle => triangle.bounds().span().powi(2)) > max_sprawl * area_of(rings)
}

fn triangles_of_rings(rings: [Ring]) -> List<Triangle> {
  // A zone keeps these, so the list is given no spare room.
  var triangles = List<Triangle>()
  triangles.reserve_exact(rings.sum(ring => ring.corners.size - 3))
  for ring in rings { add_triangles(ring.corners, edit triangles) }
  triangles
}

fn triangles_of_patches(windows: [Window]) -> List<Triangle> {
  var triangles = List<Triangle>()
  for window in windows {
    var inside = List<Triangle>()
    for patch in window.patches {
      if patch.turns == 1 { add_triangles(patch.corners, edit inside) }
    }

    // Cutting can leave two corners a rounding apart. The triangle on them has no area to speak of,
    // but would add its margin along a whole edge, so it's left out.
    slack = window.rounding.slack()
    inside.retain(triangle => signed_area(triangle.corners) > slack * triangle.bounds().span())
    triangles.append(inside)
  }

  triangles
}

// Adds triangles that add up to what's between a chain and the line that joins its ends.
// allow(deep-input): each call has half as much as its caller.
fn add_triangles(chain: [Point], edit triangles: List<Triangle>) {
  claim terminates

  if chain.size <= 2 { return }
  middle = (chain.size - 1) / 2
  (a, b, c) = (chain[0], chain[middle], chain[chain.size - 1])
  area = signed_area([a, b, c])
  if area > 0.0 {
    triangles.push(Triangle { corners: [a, b, c], is_negative: false })
  }

  if area < 0.0 {
    triangles.push(Triangle { corners: [a, c, b], is_negative: true })
  }

  add_triangles(chain[..middle + 1], edit triangles)
  add_triangles(chain[middle..], edit triangles)
}
