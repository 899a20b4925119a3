// An area that knows how much of it could be rounding.
//
// Signed triangles cancel only to within rounding, and a corner that's meant to lie on a slanted
// border is usually a hair to one side of it. Either leaves a speck of area where there's none, and
// a speck would be enough to turn "no data" into a number.

import ./plane { Bounds, Point, Segment, signed_area }

// How far a border may be from where it's meant to be, as a fraction of the coordinates' size. It's
// a few hundred roundings, which also covers coordinates that were printed to 15 digits.
const relative_error = 1e-13

pub fn touching_width(magnitude: F64) -> F64 { relative_error * magnitude }

// A border's coordinates count as no more than this many times the width of a zone that it meets.
// Otherwise the allowance for one that's drawn far past the map would swallow the whole zone.
const max_border_ratio = 1e6

// How large a zone is, which decides how much rounding is allowed for in its pieces.
pub data Scale { magnitude: F64, area: F64 }

// The magnitude to allow for where the zone meets borders whose coordinates reach this far.
pub fn Scale.magnitude_beside(self, of_borders: F64) -> F64 {
  max(@magnitude, min(of_borders, max_border_ratio * @area.abs().sqrt()))
}

pub data Area { value: F64 = 0.0, margin: F64 = 0.0 }

// The area of a convex piece that was cut by lines whose coordinates reach this magnitude.
pub fn Area.of_piece(corners: [Point], magnitude: F64) -> Area {
  Area {
    value: signed_area(corners),
    margin: touching_width(magnitude) * Bounds.around(corners).span(),
  }
}

// Values may cancel, but margins never do.
pub fn Area.add(edit self, other: Area) {
  @value += other.value
  @margin += other.margin
}

// False if rounding could account for all of it.
pub fn Area.is_real(self) -> Bool { @value > @margin }

// The value, or exactly 0 if rounding could account for it.
pub fn Area.real_value(self) -> F64 {
  if @is_real() { @value } else { 0.0 }
}

pub fn Area.times(self, factor: F64) -> Area {
  Area { value: @value * factor, margin: @margin * factor.abs() }
}

// True if rounding could account for the difference.
pub fn Area.is_same(self, other: Area) -> Bool {
  @value.is_near(other.value, @margin + other.margin)
}

// True if rounding in a border's ends could account for how far a point is from its line.
pub fn is_on_line(border: Segment, point: Point) -> Bool {
  border.side(point).abs() <= touching_width(border.magnitude_across()) * border.span()
}
