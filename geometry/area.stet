// An area that knows how much of it could be rounding.
//
// Signed triangles cancel only to within rounding, and a corner that's meant to lie on a slanted
// border is usually a hair to one side of it. Either leaves a speck of area where there's none, and
// a speck would be enough to turn "no data" into a number.

import ./plane { Bounds, Point, signed_area }

pub data Area { value: F64 = 0.0, margin: F64 = 0.0 }

// The area of a convex piece whose edges may each be out by the allowance.
pub fn Area.of_piece(corners: [Point], allowance: F64) -> Area {
  Area { value: signed_area(corners), margin: allowance * Bounds.around(corners).span() }
}

// Values may cancel, but margins never do.
pub fn Area.add(edit self, other: Area) {
  @value += other.value
  @margin += other.margin
}

// False if rounding could account for all of it.
pub fn Area.is_real(self) -> Bool { @value > @margin }

// The value, or exactly 0 if rounding could account for it.
pub fn Area.real_value(self) -> F64 {
  if @is_real() { @value } else { 0.0 }
}

pub fn Area.negated(self) -> Area { Area { value: -@value, margin: @margin } }

// True if rounding could account for the difference.
pub fn Area.is_same(self, other: Area) -> Bool {
  @value.is_near(other.value, @margin + other.margin)
}
