// Weights stand for areas as whole numbers, so that counts can be divided by them exactly.

// As measured, a source's weights add up to about this, which keeps all the digits of its areas.
pub const full_weight = 1 << 52

pub fn weight_of(area: F64, total: F64) -> Size {
  if area == 0.0 { return 0 }
  scaled = (area / total * F64(full_weight)).round()
  scaled.to_int(0, full_weight) else panic("a part is no larger than the sum of the parts")
}

// A whole number that can be split by weights, with no unit lost.
pub type Whole = Decimal(0)

// True if a part is less than one unit from `count * weight / whole`.
pub spec fn is_within_one(part: Int, count: Int, weight: Int, whole: Int) -> Bool {
  (part - 1) * whole < count * weight < (part + 1) * whole
}
