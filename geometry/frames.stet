// Cuts the ground that a zone's rings go around into convex patches, along their own edges.
//
// Rounding goes by the size of the coordinates, and a zone that's drawn far past the map has them
// of very different sizes. So the plane is divided into square frames around the origin, one inside
// another, and each is clipped and judged at its own magnitude.

import ./layer { Layer }
import ./plane { Bounds, Point, Segment }
import ./ring { Ring, bounds_of, magnitude_within }
import ./rounding { Rounding, float_step_at, map_limit }

// A ring starts a new frame if the next larger one has this many times its magnitude.
const frame_ratio = 8.0

// Each frame's magnitude, from the innermost.
pub type Frames { magnitudes: List<F64> }

pub fn Frames.new(rings: [Ring]) -> Frames {
  var magnitudes = List<F64>()
  of_rings = rings.map(ring => ring.bounds.magnitude()).sorted_by(magnitude => magnitude)
  for at, magnitude in of_rings {
    if at + 1 == of_rings.size or of_rings[at + 1] > frame_ratio * magnitude {
      magnitudes.push(magnitude)
    }
  }

  // Rings that go past the map can tangle on it too. But if a zone has no coordinate there, nor the
  // digits to place an edge there, it's taken for a map in very small units.
  if of_rings.last() is some(largest) and largest > map_limit {
    on_map = magnitude_within(rings, map_limit)
    if on_map > 0.0 or float_step_at(largest) < map_limit {
      magnitudes.extend([max(on_map, 1.0), map_limit])
    }

    magnitudes.sort_by(magnitude => magnitude)
  }

  Frames { magnitudes }
}

// A convex piece of ground that rings go around. Its corners run counterclockwise.
pub data Patch {
  corners: List<Point>,
  // How many times they go counterclockwise around it, which isn't 0.
  turns: Int,
}

// The patches in one upright box of a frame, and the rounding that they're judged by.
pub data Window { patches: List<Patch>, rounding: Rounding, long_edges: List<LongEdge> }

// The rings have to be among those that the frames were made for.
pub fn Frames.cut(self, rings: [Ring]) -> List<Window> {
  var windows = List<Window>()
  around = bounds_of(rings) else return windows
  layer = Layer([rings])
  @each_window(around, (bounds, magnitude) => {
    rounding = Rounding.of_frame(magnitude)
    var patches = List<Patch>()
    layer.clip(bounds.corners(), rounding, piece => {
      if piece.windings is [winding] {
        patches.push(Patch { corners: piece.corners, turns: winding.turns })
      }
    })

    goes_past = around.magnitude() > magnitude
    long_edges = if goes_past { long_edges_near(bounds, rounding, layer) } else { [] }
    windows.push(Window { patches, rounding, long_edges })
  })

  windows
}

// Divides a box among the frames, and visits each part with its frame's magnitude.
fn Frames.each_window(self, bounds: Bounds, visit: fn(Bounds, F64)) {
  for at, magnitude in @magnitudes {
    // A frame ends well clear of the rings that it's for, so as not to split a thin tangle.
    outer = 1.5 * magnitude
    square = Bounds { left: -outer, bottom: -outer, right: outer, top: outer }
    if at == 0 {
      if square.overlap(bounds) is some(window) { visit(window, magnitude) }
      continue
    }

    inner = 1.5 * @magnitudes[at - 1]
    for side in [
      Bounds { ..square, top: -inner },
      Bounds { ..square, bottom: inner },
      Bounds { left: -outer, bottom: -inner, right: -inner, top: inner },
      Bounds { left: inner, bottom: -inner, right: outer, top: inner },
    ] {
      if side.overlap(bounds) is some(window) { visit(window, magnitude) }
    }
  }
}

// An edge that goes past a frame, and so has a wider allowance beside it.
pub data LongEdge { line: Segment, allowance: F64 }

fn long_edges_near(window: Bounds, rounding: Rounding, layer: Layer) -> List<LongEdge> {
  // No edge's allowance is wider than a unit.
  layer.edges_near(window.grown(rounding.unit())).filter_map(line => {
    LongEdge { line, allowance: try rounding.allowance_beside(line) }
  })
}
