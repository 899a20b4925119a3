// Finds where a zone's rings cross or overlap by more than rounding.
//
// Rounding goes by the size of the coordinates, and a zone that's drawn far past the map has them
// of very different sizes. So the plane is divided into square frames around the origin, one inside
// another, and each is clipped and judged at its own magnitude.

import ./area { Area }
import ./layer { Layer }
import ./plane { Bounds, Point, Segment }
import ./ring { Ring, bounds_of, magnitude_within }
import ./rounding { Rounding, float_step_at, map_limit }

// A ring starts a new frame if the next larger one has this many times its magnitude.
const frame_ratio = 8.0

// Each frame's magnitude, from the innermost.
pub type Frames { magnitudes: List<F64> }

pub fn Frames.new(rings: [Ring]) -> Frames {
  var magnitudes = List<F64>()
  of_rings = rings.map(ring => ring.bounds.magnitude()).sorted_by(magnitude => magnitude)
  for at, magnitude in of_rings {
    if at + 1 == of_rings.size or of_rings[at + 1] > frame_ratio * magnitude {
      magnitudes.push(magnitude)
    }
  }

  // Rings that go past the map can tangle on it too. But if a zone has no coordinate there, nor the
  // digits to place an edge there, it's taken for a map in very small units.
  if of_rings.last() is some(largest) and largest > map_limit {
    on_map = magnitude_within(rings, map_limit)
    if on_map > 0.0 or float_step_at(largest) < map_limit {
      magnitudes.extend([max(on_map, 1.0), map_limit])
    }

    magnitudes.sort_by(magnitude => magnitude)
  }

  Frames { magnitudes }
}

// Returns a place that the rings go around, but not this many times. They have to be among those
// that the frames were made for. `visit` gets each convex piece that they do go around that often,
// and its frame's slack.
pub fn Frames.find_tangle(self, rings: [Ring], turns: Int, visit: fn([Point], F64)) -> Point? {
  bounds = try bounds_of(rings)
  layer = Layer([rings])
  var tangle: Point? = none
  @each_window(bounds, (window, magnitude) => {
    rounding = Rounding.of_frame(magnitude)
    long_edges = if bounds.magnitude() > magnitude {
      long_edges_near(window, rounding, layer)
    } else {
      []
    }

    layer.clip(window.corners(), rounding, piece => {
      winding = piece.windings.first() else return
      if winding.turns == turns {
        visit(piece.corners, rounding.slack())
      } else if piece.area.is_real() and not long_edges.any(edge => edge.excuses(piece.corners)) {
        tangle = piece.inner_point
      }
    })
  })

  tangle
}

// Divides a box among the frames, and visits each part with its frame's magnitude.
fn Frames.each_window(self, bounds: Bounds, visit: fn(Bounds, F64)) {
  for at, magnitude in @magnitudes {
    // A frame ends well clear of the rings that it's for, so as not to split a thin tangle.
    outer = 1.5 * magnitude
    square = Bounds { left: -outer, bottom: -outer, right: outer, top: outer }
    if at == 0 {
      if square.overlap(bounds) is some(window) { visit(window, magnitude) }
      continue
    }

    inner = 1.5 * @magnitudes[at - 1]
    for side in [
      Bounds { ..square, top: -inner },
      Bounds { ..square, bottom: inner },
      Bounds { left: -outer, bottom: -inner, right: -inner, top: inner },
      Bounds { left: inner, bottom: -inner, right: outer, top: inner },
    ] {
      if side.overlap(bounds) is some(window) { visit(window, magnitude) }
    }
  }
}

// An edge that goes past a frame, and so has a wider allowance beside it.
data LongEdge { line: Segment, allowance: F64 }

fn long_edges_near(window: Bounds, rounding: Rounding, layer: Layer) -> List<LongEdge> {
  // No edge's allowance is wider than a unit.
  layer.edges_near(window.grown(rounding.unit())).filter_map(line => {
    LongEdge { line, allowance: try rounding.allowance_beside(line) }
  })
}

// True if a convex piece is beside the edge, and the edge's rounding could account for it.
fn LongEdge.excuses(self, corners: [Point]) -> Bool {
  near = @allowance * @line.span()
  corners.any(corner => @line.local_side(corner).abs() <= near)
    and not Area.of_piece(corners, @allowance).is_real()
}
