import ./plane { Segment }

type Step = Int where 0 <= it <= 8

fn Triangle.sign(self) -> F64 {
  if @is_negative { -1.0 } else { 1.0 }
}

fn Triangle.holds(self, point: Point) -> Bool {
  [0, 1, 2].all(
    at => Segment { start: @corners[at], end: @corners[(at + 1) % 3] }.side(point) > 0.0
  )
}

test "the triangles add up to the ring, however it's tangled" (pairs: List<(Step, Step)>) {
  corners = pairs.map(((x, y)) => Point { x: F64(x), y: F64(y) })
  ring = Ring.of(corners, :outline) else return
  triangles = triangles_of_rings([ring])
  expect triangles.sum(triangle => triangle.sign() * signed_area(triangle.corners)) == ring.area

  for cell in 0..64 {
    // No line through two corners comes near this point.
    point = Point { x: F64(cell % 8) + 0.37, y: F64(cell / 8) + 0.6113 }
    covering = triangles.filter(triangle => triangle.holds(point))
    expect covering.sum(triangle => triangle.sign()) == F64(ring.winding(point))
  }
}
