import random

type Step = Int where 0 <= it <= 8

fn points(pairs: [(Step, Step)]) -> List<Point> {
  pairs.map(((x, y)) => Point { x: F64(x), y: F64(y) })
}

const horseshoe = points([(0, 0), (3, 0), (3, 3), (2, 3), (2, 1), (1, 1), (1, 3), (0, 3)])

test "an outline adds area and a hole takes it away, whichever way they run" {
  corners = each(horseshoe, horseshoe.reversed(), horseshoe + [horseshoe[0]])
  expect Ring.of(corners, :outline)?.area == 7.0
  expect Ring.of(corners, :hole)?.area == -7.0
}

test "fewer than three corners make no ring" {
  expect Ring.of(horseshoe[..each(0..3)], :outline) is none
  expect Ring.of(points([(0, 0), (1, 1), (1, 1), (0, 0)]), :outline) is none
}

test "a ring winds around its arms, and not around the gap between them" {
  ring = try Ring.of(horseshoe, :outline)
  expect ring.winding(Point { x: each(0.5, 2.5), y: each(1.0, 2.0) }) == 1
  expect ring.winding(Point { x: each(-1.0, 1.5, 4.0), y: each(2.0, 3.0) }) == 0
}

// Moves each coordinate by a rounding or two.
fn nudged(edit rng: random.Rng, point: Point) -> Point {
  Point { x: point.x + 2e-15 * (rng.float() - 0.5), y: point.y + 2e-15 * (rng.float() - 0.5) }
}

test "rounding doesn't change how a ring winds around a point that's level with its corners" (
  pairs: List<(Step, Step)>,
  seed: u64,
) {
  var rng = random.new(seed)
  exact = Ring.of(points(pairs), :outline) else return

  // With no area, rounding would decide which way the ring runs.
  if exact.area == 0.0 { return }
  rounded = try Ring.of(points(pairs).map(corner => nudged(edit rng, corner)), :outline)
  for cell in 0..72 {
    point = Point { x: F64(cell % 8) + 0.37, y: F64(cell / 8) }
    var edges = List<Segment>()
    exact.add_edges_near(Bounds.at(point), edit edges)
    if edges.any(edge => edge.side(point) == 0.0) { continue }
    expect rounded.winding(nudged(edit rng, point)) == exact.winding(point)
  }
}

test "the edges near a window are those that a plain search finds" (
  pairs: List<(Step, Step)>,
  a: (Step, Step),
  b: (Step, Step),
) {
  ring = Ring.of(points(pairs), :outline) else return
  window = Bounds.around(points([a, b]))
  edges = List.filled_by(ring.corners.size - 1, at => Segment {
    start: ring.corners[at],
    end: ring.corners[at + 1],
  })

  var found = List<Segment>()
  ring.add_edges_near(window, edit found)
  expect found == edges.filter(edge => edge.bounds().meets(window))
}
