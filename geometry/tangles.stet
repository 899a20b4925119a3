// Finds where a zone's rings cross or overlap by more than rounding.
//
// Rounding goes by the size of the coordinates, and a zone that's drawn far past the map has them
// of very different sizes. So the plane is divided into square frames around the origin, one inside
// another, and each is clipped and judged at its own magnitude.

import ./area { Area, Scale, touching_width }
import ./layer { Layer }
import ./plane { Bounds, Point, Segment }
import ./ring { Ring, bounds_of, magnitude_within }

// A larger coordinate may be past the map. This has to be a fixed size: unit squares that overlap
// by a rounding are the same figure as squares drawn out to 1e17 that overlap by 10.
const map_limit = 1e9

// A level or upright edge that reaches no further than a national grid does may have been worked
// out from coordinates as large as its own. A longer one was drawn out, which doesn't move it.
const grid_limit = 1e7

// A ring starts a new frame if the next larger one reaches this many times as far.
const frame_ratio = 8.0

// Each frame's magnitude, from the innermost.
pub type Frames { magnitudes: List<F64> }

pub fn Frames.new(rings: [Ring]) -> Frames {
  var magnitudes = List<F64>()
  reaches = rings.map(ring => ring.bounds.magnitude()).sorted_by(reach => reach)
  for at, reach in reaches {
    if at + 1 == reaches.size or reaches[at + 1] > frame_ratio * reach { magnitudes.push(reach) }
  }

  // Rings that reach past the map can tangle on it too. But if a zone has no coordinate there, nor
  // the digits to place an edge there, it's taken for a map in very small units.
  if reaches.last() is some(reach) and reach > map_limit {
    on_map = magnitude_within(rings, map_limit)
    if on_map > 0.0 or F64.epsilon() * reach < map_limit {
      magnitudes.extend([max(on_map, 1.0), map_limit])
    }

    magnitudes.sort_by(magnitude => magnitude)
  }

  Frames { magnitudes }
}

// Returns a place that the rings go around, but not this many times. They have to be among those
// that the frames were made for. `visit` gets each convex piece that they do go around that often,
// and its frame's magnitude.
pub fn Frames.find_tangle(self, rings: [Ring], turns: Int, visit: fn([Point], F64)) -> Point? {
  bounds = try bounds_of(rings)
  layer = Layer([rings])
  var tangle: Point? = none
  @each_window(bounds, (window, magnitude) => {
    long_edges = if bounds.magnitude() > magnitude {
      long_edges_near(window, magnitude, layer)
    } else {
      []
    }

    // With no area in the scale, no long edge widens the margins of the whole window.
    layer.clip(window.corners(), Scale { magnitude, area: 0.0 }, piece => {
      winding = piece.windings.first() else return
      if winding.turns == turns {
        visit(piece.corners, magnitude)
      } else if piece.area.is_real() and not long_edges.any(edge => edge.excuses(piece.corners)) {
        tangle = piece.inner_point
      }
    })
  })

  tangle
}

// Divides a box among the frames, and visits each part with its frame's magnitude.
fn Frames.each_window(self, bounds: Bounds, visit: fn(Bounds, F64)) {
  for at, magnitude in @magnitudes {
    // A frame ends well clear of the rings that it's for, so as not to split a thin tangle.
    outer = 1.5 * magnitude
    square = Bounds { left: -outer, bottom: -outer, right: outer, top: outer }
    if at == 0 {
      if square.overlap(bounds) is some(window) { visit(window, magnitude) }
      continue
    }

    inner = 1.5 * @magnitudes[at - 1]
    for side in [
      Bounds { ..square, top: -inner },
      Bounds { ..square, bottom: inner },
      Bounds { left: -outer, bottom: -inner, right: -inner, top: inner },
      Bounds { left: inner, bottom: -inner, right: outer, top: inner },
    ] {
      if side.overlap(bounds) is some(window) { visit(window, magnitude) }
    }
  }
}

// An edge that reaches past a frame, and the magnitude at which it's rounded there.
data LongEdge { line: Segment, magnitude: F64 }

fn long_edges_near(window: Bounds, magnitude: F64, layer: Layer) -> List<LongEdge> {
  // A frame of a size that no map has in ordinary units serves as its own unit.
  unit = if 1.0 <= magnitude <= map_limit { 1.0 } else { magnitude }
  layer.edges_near(window.grown(unit)).filter_map(line => {
    reach = line.bounds().magnitude()
    is_rounded = line.is_slanted() or reach <= grid_limit * unit
    if reach <= magnitude or not is_rounded { return none }
    LongEdge { line, magnitude: unit * magnitude_to_allow(reach / unit) }
  })
}

// The full allowance for an edge that's drawn far past the map would hide any tangle. So it only
// gets the rounding that its ends really have. If that comes to a whole unit, nothing could have
// been placed along it except as it's drawn.
fn magnitude_to_allow(reach: F64) -> F64 {
  rounding = F64.epsilon() * reach
  max(min(reach, map_limit), if rounding < 1.0 { rounding / touching_width(1.0) } else { 0.0 })
}

// True if a convex piece is beside the edge, and the edge's rounding could account for it.
fn LongEdge.excuses(self, corners: [Point]) -> Bool {
  near = touching_width(@magnitude) * @line.span()
  corners.any(corner => @line.local_side(corner).abs() <= near)
    and not Area.of_piece(corners, @magnitude).is_real()
}
