import math { tau }
import random
import /tests/shapes { circle_corners }
import ./plane { signed_area }
import ./rounding { Rounding }

type Step = Int where -2 <= it <= 10

fn point(x: Int, y: Int) -> Point { Point { x: F64(x), y: F64(y) } }

const triangle = [point(0, 0), point(8, 0), point(0, 8)]

fn pieces_of(borders: [Segment]) -> List<List<Point>> {
  var pieces = List<List<Point>>()
  each_piece(
    triangle,
    borders_through(triangle, borders),
    Rounding.of_frame(10).slack(),
    piece => pieces.push(piece),
  )
  pieces
}

test "a border through a triangle cuts it in two" {
  pieces = pieces_of([Segment { start: point(4, -1), end: point(4, 9) }])
  expect pieces.map(piece => signed_area(piece)) == [8.0, 24.0]
}

test "a border that only touches a triangle, or stops short of it, leaves it whole" {
  (start, end) = each(
    (point(8, 0), point(0, 8)),
    (point(4, 4), point(9, 9)),
    (point(8, -1), point(8, 1)),
    (point(2, -2), point(2, -1)),
  )

  expect pieces_of([Segment { start, end }]).size == 1
}

test "the pieces fill the shape, and no border passes through one" (
  ends: List<(Step, Step, Step, Step)>,
) {
  borders = ends.map(((x1, y1, x2, y2)) => Segment { start: point(x1, y1), end: point(x2, y2) })
  pieces = pieces_of(borders)
  expect pieces.sum(piece => signed_area(piece)).is_near(32.0, 1e-11)

  // Points along each border are tried against the pieces, with room for rounding.
  for border in borders.filter(border => border.start != border.end) {
    for step in 0..=16 {
      spot = border.start.toward(border.end, F64(step) / 16.0)
      expect not pieces.any(piece => is_well_inside(spot, piece))
    }
  }
}

test "a border's box is outside a shape only if the border doesn't pass through it" (
  ends: (Step, Step, Step, Step),
) {
  (x1, y1, x2, y2) = ends
  border = Segment { start: point(x1, y1), end: point(x2, y2) }
  bounds = border.bounds()
  expect bounds.is_outside(triangle)
    == (bounds.right < 0.0 or bounds.top < 0.0 or bounds.left + bounds.bottom > 8.0)
  expect not (bounds.is_outside(triangle) and passes_through(border, triangle))
}

fn is_well_inside(spot: Point, corners: [Point]) -> Bool {
  for at, start in corners {
    end = corners[(at + 1) % corners.size]
    length = (end.x - start.x).hypot(end.y - start.y)
    if length > 1e-9 and Segment { start, end }.side(spot) < 1e-9 * length { return false }
  }

  signed_area(corners) > 1e-9
}

test "a round border is cut into a few small pieces for each of its edges" {
  rim = circle_corners(point(2, 2), 1, 1000)
  pieces = pieces_of(List.filled_by(1000, at => Segment { start: rim[at], end: rim[at + 1] }))
  expect pieces.size < 2000 and pieces.all(piece => piece.size < 20)
}

test "borders that differ only by rounding make no more than a few pieces" (seed: u64) {
  var rng = random.new(seed)
  angle = rng.float() * tau
  center = Point { x: 1.0 + rng.float(), y: 1.0 + rng.float() }
  ahead = Point { x: center.x + angle.cos(), y: center.y + angle.sin() }
  pieces = pieces_of(List.filled_by(rng.between(2, 200), _ => Segment {
    start: center.toward(ahead, -7.0 - rng.float()),
    end: center.toward(ahead, 7.0 + rng.float()),
  }))

  expect pieces.size <= 4
}

// Uneven cuts take off one edge at a time, which leaves a piece with a corner for each of them.
test "a round border is cut evenly, however many zones share it" {
  (copies, turns) = (each(1..=30), each(1.0, 0.5))
  rim = circle_corners(point(2, 2), 1, 1000, turns)
  borders =
    List.filled_by(1000 * copies, at => Segment { start: rim[at % 1000], end: rim[at % 1000 + 1] })
  expect pieces_of(borders).map(piece => piece.size).max() is some(most) and most < 20
}
