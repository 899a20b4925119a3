// Clips a convex shape along borders, into convex pieces that no border passes through.

import random
import ./plane { Bounds, Point, Segment }

// With no more borders than this, looking for an even cut costs more than it saves.
const few_borders = 6

// A convex shape whose corners run counterclockwise, and the borders that have yet to cut it.
type Uncut { corners: List<Point>, borders: List<Segment> }

// Returns those of the borders that pass through a convex shape. One that only touches it doesn't.
pub fn borders_through(corners: [Point], take borders: List<Segment>) -> List<Segment> {
  borders.retain(border => passes_through(border, corners))
  borders
}

pub fn passes_through(border: Segment, corners: [Point]) -> Bool {
  var start = corners[corners.size - 1]
  for end in corners {
    if not reaches_left_of(Segment { start, end }, border, slack: 0.0) { return false }
    start = end
  }

  divides(border, corners, slack: 0.0)
}

// Calls `visit` with the corners of each piece. The shape has to run counterclockwise.
//
// A border that's within `slack` of a cut is taken to lie along it. A piece between them would be
// too thin to stay convex, so each border near it could cut it again, and double the pieces.
pub fn each_piece(corners: [Point], take borders: List<Segment>, slack: F64, visit: fn([Point])) {
  // Each cut leaves fewer borders on either side of it, so this ends.
  var pending: List<Uncut> = [Uncut { corners, borders }]
  while pending.pop() is some(shape) {
    if shape.borders.is_empty() {
      visit(shape.corners)
      continue
    }

    cut = choose_cut(shape.borders, slack)
    (left, right) = split(shape.corners, cut)
    if left.size >= 3 { pending.push(Uncut.left_of(cut, left, shape.borders, slack)) }
    if right.size >= 3 {
      pending.push(Uncut.left_of(cut.reversed(), right, shape.borders, slack))
    }
  }
}

fn Uncut.left_of(cut: Segment, take corners: List<Point>, borders: [Segment], slack: F64) -> Uncut {
  bounds = Bounds.around(corners)
  inside = borders.filter(border => {
    reaches_left_of(cut, border, slack)
      and border.bounds().meets(bounds)
      and divides(border, corners, slack)
  })

  Uncut { corners, borders: inside }
}

fn reaches_left_of(line: Segment, border: Segment, slack: F64) -> Bool {
  least = slack * line.span()
  line.side(border.start) > least or line.side(border.end) > least
}

// True if the line has corners on both sides of it, by more than the slack.
fn divides(line: Segment, corners: [Point], slack: F64) -> Bool {
  least = slack * line.span()
  corners.any(corner => line.side(corner) > least)
    and corners.any(corner => line.side(corner) < -least)
}

// Cutting along a border always gets rid of that one, but on a round zone it leaves all the others
// on one side, which takes quadratic time. So an upright or level cut is made if it does better.
fn choose_cut(borders: [Segment], slack: F64) -> Segment {
  var best = borders[borders.size / 2]
  if borders.size <= few_borders { return best }

  Point { x, y } = sample_median(borders)
  upright = Segment { start: Point { x, y: 0.0 }, end: Point { x, y: 1.0 } }
  level = Segment { start: Point { x: 0.0, y }, end: Point { x: 1.0, y } }

  var least = work_after(best, borders, slack)
  for cut in [upright, level] {
    work = work_after(cut, borders, slack)
    if work < least { (best, least) = (cut, work) }
  }

  best
}

// Evenly spaced samples could all fall at the same place on a border that several zones share, so
// these are scattered. Each cut changes the seed, so a poor sample isn't drawn again.
fn sample_median(borders: [Segment]) -> Point {
  var rng = random.new(u64(borders.size))
  var xs = [0.0; 7], ys = [0.0; 7]
  for at in 0..xs.size {
    corner = borders[(at * borders.size + rng.below(borders.size)) / xs.size].start
    (xs[at], ys[at]) = (corner.x, corner.y)
  }

  xs.sort_by(x => x)
  ys.sort_by(y => y)
  Point { x: xs[xs.size / 2], y: ys[ys.size / 2] }
}

// An estimate, which is infinite if one side of the cut would keep every border.
fn work_after(cut: Segment, borders: [Segment], slack: F64) -> F64 {
  left = borders.count(border => reaches_left_of(cut, border, slack))
  right = borders.count(border => reaches_left_of(cut.reversed(), border, slack))
  if max(left, right) == borders.size { return F64.infinity() }
  F64(left) * F64(left) + F64(right) * F64(right)
}

// Returns the parts of a convex shape that are to the left and to the right of a line.
fn split(corners: [Point], line: Segment) -> (List<Point>, List<Point>) {
  var left = List<Point>(), right = List<Point>()
  left.reserve(corners.size + 1)
  right.reserve(corners.size + 1)
  var previous = corners[corners.size - 1]
  for corner in corners {
    (before, side) = (line.side(previous), line.side(corner))
    if (before < 0.0 and side > 0.0) or (before > 0.0 and side < 0.0) {
      crossing = previous.toward(corner, before / (before - side))
      left.push(crossing)
      right.push(crossing)
    }

    if side >= 0.0 { left.push(corner) }
    if side <= 0.0 { right.push(corner) }
    previous = corner
  }

  (left, right)
}
