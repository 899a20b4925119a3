// How much is allowed for rounding, in measuring zones and in finding tangles.
//
// - A *magnitude* is the size of the largest coordinate of a box, an edge or a frame.
// - An *allowance* is how far a border may be from where it's meant to be. An overlap or a gap
//   that's no wider only touches.
// - *Slack* is how far clipping can put a corner from its line. It's about a hundredth as wide.

import ./clip { passes_through }
import ./plane { Bounds, Point, Segment }

// The allowance, as a fraction of the magnitude. It's a few hundred roundings, which also covers
// coordinates that were printed to 15 digits.
const relative_allowance = 1e-13

// A border's magnitude counts as no more than this many times the width of a source that it meets.
// Otherwise the allowance for one that's drawn far past the map would swallow the whole source.
const max_border_ratio = 1e6

// A larger coordinate may be past the map. This has to be a fixed size: unit squares that overlap
// by a rounding are the same figure as squares drawn out to 1e17 that overlap by 10.
pub const map_limit = 1e9

// A level or upright edge that goes no further than a national grid does may have been worked out
// from coordinates as large as its own. A longer one was drawn out, which doesn't move it.
const grid_limit = 1e7

fn allowance_at(magnitude: F64) -> F64 { relative_allowance * magnitude }

// How far apart floats can be at this magnitude.
pub fn float_step_at(magnitude: F64) -> F64 { F64.epsilon() * magnitude }

// The rounding in a source or a frame that's being clipped.
pub type Rounding {
  magnitude: F64,
  // Borders of a larger magnitude widen the allowance, but only to this.
  max_allowance: F64,
}

pub fn Rounding.of_source(bounds: Bounds, area: F64) -> Rounding {
  magnitude = bounds.magnitude()
  width = area.abs().sqrt()
  Rounding { magnitude, max_allowance: allowance_at(max(magnitude, max_border_ratio * width)) }
}

// No border widens the allowance of a whole frame, since that could hide a tangle far from it.
pub fn Rounding.of_frame(magnitude: F64) -> Rounding {
  Rounding { magnitude, max_allowance: allowance_at(magnitude) }
}

// The allowance before any border widens it.
pub fn Rounding.allowance(self) -> F64 { allowance_at(@magnitude) }

pub fn Rounding.slack(self) -> F64 { 4.0 * float_step_at(@magnitude) }

// Up to this magnitude, a ring's rounding is already covered by the allowance.
fn Rounding.far_limit(self) -> F64 { 2.0 * @magnitude }

pub fn Rounding.goes_far(self, bounds: Bounds) -> Bool { bounds.magnitude() > @far_limit() }

// Cutting by ends that are far away would lose the digits of a shape's own corners.
pub fn Rounding.trim(self, edge: Segment) -> Segment {
  if @goes_far(edge.bounds()) { edge.trimmed(@far_limit()) } else { edge }
}

// The allowance for all of a convex shape's pieces. The borders are those that cut it, and the far
// edges are those near it of the rings that go far, as they're drawn.
pub fn Rounding.allowance_in(
  self,
  shape: [Point],
  borders: [Segment],
  far_edges: [Segment],
) -> F64 {
  var widest = @allowance()
  for border in borders { widest = max(widest, allowance_at(border.magnitude())) }
  for edge in far_edges {
    is_border = not borders.is_empty() and passes_through(@trim(edge), shape)
    if is_border { widest = max(widest, allowance_at(edge.magnitude())) }

    // An edge that only touches the shape cuts nothing, but its rounding can still put a sliver on
    // its wrong side.
    across = allowance_across(edge)
    if shape.any(corner => edge.side(corner).abs() <= across * edge.span()) {
      widest = max(widest, across)
    }
  }

  min(widest, @max_allowance)
}

// The allowance for just the coordinates whose rounding moves an edge's line. That's x for an
// upright edge and y for a level one, however long they are. Its ends have to differ.
fn allowance_across(edge: Segment) -> F64 {
  bounds = edge.bounds()
  from_x = max(-bounds.left, bounds.right) * bounds.height()
  from_y = max(-bounds.bottom, bounds.top) * bounds.width()
  allowance_at((from_x + from_y) / edge.span())
}

// A frame of a size that no map has in ordinary units serves as its own unit.
pub fn Rounding.unit(self) -> F64 {
  if 1.0 <= @magnitude <= map_limit { 1.0 } else { @magnitude }
}

// The allowance just beside an edge that goes past a frame. It's none if the frame's own will do.
pub fn Rounding.allowance_beside(self, edge: Segment) -> F64? {
  (magnitude, unit) = (edge.magnitude(), @unit())
  is_rounded = edge.is_slanted() or magnitude <= grid_limit * unit
  if magnitude <= @magnitude or not is_rounded { return none }

  // The full allowance for an edge that's drawn far past the map would hide any tangle. So it gets
  // that at the map's end, or else the float step at its own ends. If that step comes to a whole
  // unit, nothing could have been placed along it except as it's drawn.
  in_units = magnitude / unit
  step = float_step_at(in_units)
  for_step = if step < 1.0 { step / relative_allowance } else { 0.0 }
  allowance_at(unit * max(min(in_units, map_limit), for_step))
}
