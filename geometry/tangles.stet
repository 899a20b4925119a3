// Finds where a zone's rings cross or overlap by more than rounding.

import ./area { Area }
import ./frames { LongEdge, Window }
import ./plane { Point, inner_point }

// Returns a place that the rings go around, but not this many times.
pub fn find_tangle(windows: [Window], turns: Int) -> Point? {
  for window in reverse windows {
    for patch in reverse window.patches {
      if patch.turns != turns and is_real(patch.corners, window) {
        return inner_point(patch.corners)
      }
    }
  }

  none
}

// False if the frame's rounding could account for a patch, or that of a long edge beside it.
fn is_real(corners: [Point], window: Window) -> Bool {
  Area.of_piece(corners, window.rounding.allowance()).is_real()
    and not window.long_edges.any(edge => is_excused_by(edge, corners))
}

fn is_excused_by(edge: LongEdge, corners: [Point]) -> Bool {
  near = edge.allowance * edge.line.span()
  corners.any(corner => edge.line.local_side(corner).abs() <= near)
    and not Area.of_piece(corners, edge.allowance).is_real()
}
