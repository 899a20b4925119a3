// Triangles for a slender zone, such as a road.
//
// Its rings' triangles span its bends and holes, and all the ground there would be clipped only to
// cancel out. So it's cut into convex pieces first, whose triangles stay inside it.

import ./plane { Bounds, Point, signed_area }
import ./ring { Ring, Triangle, add_triangles, area_of, triangles_of }

// The squares of a disk's triangles' spans add up to about 16 times its area. At this many times,
// a bent band's triangles cover between two and three times the ground that it does.
const max_sprawl = 64.0

pub fn is_slender(rings: [Ring]) -> Bool {
  triangles = triangles_of(rings)
  triangles.any(triangle => triangle.sign < 0.0)
    and triangles.sum(triangle => span_of(triangle).powi(2)) > max_sprawl * area_of(rings)
}

// Cutting can leave two corners a rounding apart. The triangle on them has no area to speak of, but
// would add its margin along a whole edge, so it's left out.
pub fn triangles_of_piece(corners: [Point], slack: F64) -> List<Triangle> {
  var triangles = List<Triangle>()
  add_triangles(corners, edit triangles)
  triangles.retain(triangle => signed_area(triangle.corners) > slack * span_of(triangle))
  triangles
}

fn span_of(triangle: Triangle) -> F64 { Bounds.around(triangle.corners).span() }
