import rezone { Point, Polygon, Zone, ZoneError }
import ./shapes { box, box_corners, points, polygon }

test "a zone's area is that of its parts, less their holes" {
  shore = Polygon { outline: box_corners(0, 0, 10, 10), holes: [box_corners(2, 2, 8, 8)] }
  island = Polygon { outline: box_corners(4, 4, 5, 5).reversed() }
  expect Zone.of_parts([shore, island]).area() == 65.0
  expect box(3, 2, 0, 0).area() == 6.0
}

test "parts and holes may touch" {
  halves = [
    Polygon { outline: box_corners(0, 0, 1, 1) },
    Polygon { outline: box_corners(1, 0, 2, 1) },
  ]
  expect Zone.of_parts(halves).area() == 2.0

  // The hole's first edge lies along the slanted side, as nearly as floats allow.
  hole = points([(0.3, 0.1), (2.1, 0.7), (2.1, 0.2)])
  expect Zone.polygon(points([(0, 0), (3, 0), (3, 1)]), [hole]).area().is_near(1.05, 1e-12)
}

test "a zone may be empty or flat" {
  expect Zone.of_parts([]).area() == 0.0
  expect polygon([]).area() == 0.0
  expect polygon([(0, 0), (1, 1), (2, 2)]).area() == 0.0
  expect box(1, 0, 1, 5).area() == 0.0
}

test "an outline that crosses itself is refused" {
  expect polygon([(0, 0), (2, 2), (2, 0), (0, 2)]) fails :tangled(_)
  expect Zone.polygon(box_corners(0, 0, 1, 1) + box_corners(0, 0, 1, 1)) fails :tangled(_)
}

test "overlapping parts are refused, with the place" {
  parts = [
    Polygon { outline: box_corners(0, 0, 2, 2) },
    Polygon { outline: box_corners(1, 1, 3, 3) },
  ]
  expect Zone.of_parts(parts) fails :tangled(place) and place == Point { x: 1.5, y: 1.5 }
}

test "holes that stick out or overlap are refused" {
  square = box_corners(0, 0, 9, 9)
  expect Zone.polygon(square, [box_corners(8, 1, 10, 2)]) fails :tangled(_)
  expect Zone.polygon(square, [box_corners(1, 1, 3, 3), box_corners(2, 2, 4, 4)]) fails :tangled(_)
  expect Zone.polygon([], [square]) fails :tangled(_)
}

test "a hole that's outside its own part is refused, even inside another" {
  parts = [
    Polygon { outline: box_corners(0, 0, 1, 1), holes: [box_corners(3, 3, 4, 4)] },
    Polygon { outline: box_corners(2, 2, 5, 5) },
  ]
  expect Zone.of_parts(parts) fails :tangled(place) and place == Point { x: 3.5, y: 3.5 }
}

test "a hole that crosses itself is refused, even where it leaves the outline" {
  bow = points([(2, 0), (5, 3), (5, 1), (2, 4)])
  expect Zone.polygon(box_corners(0, 0, 4, 4), [bow]) fails :tangled(place) and place.x > 4.0
}

test "an outline that crosses itself is refused, even where it enters another part" {
  bow = Polygon { outline: points([(2, 0), (5, 3), (5, 1), (2, 4)]) }
  expect Zone.of_parts([bow, Polygon { outline: box_corners(4, 0, 8, 4) }]) fails :tangled(_)
}

test "a coordinate that can't be measured is refused" {
  bad = each(F64.nan(), F64.infinity(), -1e101)
  expect polygon([(0, 0), (1, 0), (bad, 1)]) fails :bad_coordinate(_)
  expect Zone.polygon(box_corners(0, 0, 9, 9), [points([(1, bad)])]) fails :bad_coordinate(_)
}

test "coordinates may reach 1e100, and no further" {
  expect box(-1e100, -1e100, 1e100, 1e100).area().is_near(4e200, 1e190)
  (x, y) = each((1.000001e100, 1.0), (1.0, 1.000001e100), (1.0, -1.000001e100))
  expect polygon([(0, 0), (1, 0), (x, y)]) fails :bad_coordinate(place) and place == Point { x, y }
}

test "a tangle is found in any of a zone's parts" {
  var parts =
    List.filled_by(6, at => Polygon { outline: box_corners(F64(3 * at), 0, F64(3 * at + 2), 2) })
  bad = each(0..6)
  parts[bad].holes.push(box_corners(F64(3 * bad), 1, F64(3 * bad + 1), 3))
  expect Zone.of_parts(parts) fails :tangled(place)
    and place == Point { x: F64(3 * bad) + 0.5, y: 2.5 }
}

test "a refusal says what's wrong with the zone, and where" {
  place = Point { x: 1.5, y: -2 }
  expect "{ZoneError.tangled(place)}" == "the zone's rings cross or overlap near (1.5, -2)"
  expect "{ZoneError.bad_coordinate(place)}"
    == "(1.5, -2) has a coordinate that isn't a number from -1e100 to 1e100"
}
