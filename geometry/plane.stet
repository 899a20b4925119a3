// Points, segments and upright boxes in a flat plane, where y points up.

pub data Point { x: F64, y: F64 }

// The point that's a fraction of the way to another.
pub fn Point.toward(self, other: Point, fraction: F64) -> Point {
  Point { x: @x + (other.x - @x) * fraction, y: @y + (other.y - @y) * fraction }
}

pub data Segment { start: Point, end: Point }

// Positive if the point is to the left of the segment's line, and negative if it's to the right.
// It's twice the signed area of the triangle that they make, and exactly 0 at the segment's ends.
pub fn Segment.side(self, point: Point) -> F64 {
  (@end.x - @start.x) * (point.y - @start.y) - (@end.y - @start.y) * (point.x - @start.x)
}

// Like `side`, but rounded only as coarsely as the point's own coordinates, however far away the
// segment's ends are. It needn't be exactly 0 at those ends.
pub fn Segment.local_side(self, point: Point) -> F64 {
  (@end.x - @start.x) * point.y - (@end.y - @start.y) * point.x + @side_of_origin()
}

// The two products nearly cancel if the line passes near the origin, so neither may be rounded.
fn Segment.side_of_origin(self) -> F64 {
  product = @start.y * @end.x
  @start.x.mul_add(@end.y, -product) - @start.y.mul_add(@end.x, -product)
}

// Moves each far end in along the line, until its x is within `limit` of 0, or its y if the segment
// is steep. Its ends have to differ.
pub fn Segment.trimmed(self, limit: F64) -> Segment {
  Segment { start: @pull_in(@start, limit), end: @pull_in(@end, limit) }
}

fn Segment.pull_in(self, point: Point, limit: F64) -> Point {
  (run, rise) = (@end.x - @start.x, @end.y - @start.y)
  (x, y) = (point.x.clamp(-limit, limit), point.y.clamp(-limit, limit))
  if run.abs() >= rise.abs() {
    if x == point.x { point } else { Point { x, y: (rise * x - @side_of_origin()) / run } }
  } else {
    if y == point.y { point } else { Point { x: (run * y + @side_of_origin()) / rise, y } }
  }
}

pub fn Segment.bounds(self) -> Bounds { Bounds.at(@start).union(Bounds.at(@end)) }

// Its width plus its height, which is near enough to its length.
pub fn Segment.span(self) -> F64 { (@end.x - @start.x).abs() + (@end.y - @start.y).abs() }

pub fn Segment.is_slanted(self) -> Bool { @start.x != @end.x and @start.y != @end.y }

pub fn Segment.reversed(self) -> Segment { Segment { start: @end, end: @start } }

pub fn Segment.magnitude(self) -> F64 { @bounds().magnitude() }

// An upright box, which includes its edges.
pub data Bounds { left: F64, bottom: F64, right: F64, top: F64 }

pub fn Bounds.at(point: Point) -> Bounds {
  Bounds { left: point.x, bottom: point.y, right: point.x, top: point.y }
}

pub fn Bounds.around(points: [Point]) -> Bounds {
  require not points.is_empty()

  var bounds = Bounds.at(points[0])
  for point in points[1..] { bounds = bounds.union(Bounds.at(point)) }
  bounds
}

pub fn Bounds.union(self, other: Bounds) -> Bounds {
  Bounds {
    left: min(@left, other.left),
    bottom: min(@bottom, other.bottom),
    right: max(@right, other.right),
    top: max(@top, other.top),
  }
}

// The ground that's in both boxes, or none if they at most touch.
pub fn Bounds.overlap(self, other: Bounds) -> Bounds? {
  (left, right) = (max(@left, other.left), min(@right, other.right))
  (bottom, top) = (max(@bottom, other.bottom), min(@top, other.top))
  if left < right and bottom < top { Bounds { left, bottom, right, top } } else { none }
}

pub fn Bounds.grown(self, by: F64) -> Bounds {
  Bounds { left: @left - by, bottom: @bottom - by, right: @right + by, top: @top + by }
}

pub fn Bounds.width(self) -> F64 { @right - @left }
pub fn Bounds.height(self) -> F64 { @top - @bottom }

// The span of its diagonal.
pub fn Bounds.span(self) -> F64 {
  Segment { start: Point { x: @left, y: @bottom }, end: Point { x: @right, y: @top } }.span()
}

pub fn Bounds.center(self) -> Point {
  Point { x: (@left + @right) / 2.0, y: (@bottom + @top) / 2.0 }
}

// Counterclockwise.
pub fn Bounds.corners(self) -> [Point; 4] {
  [
    Point { x: @left, y: @bottom },
    Point { x: @right, y: @bottom },
    Point { x: @right, y: @top },
    Point { x: @left, y: @top },
  ]
}

// The size of the largest coordinate, which decides how coarsely floats are rounded in this box.
pub fn Bounds.magnitude(self) -> F64 { max(max(-@left, @right), max(-@bottom, @top)) }

// True if the boxes have any point in common, even a corner.
pub fn Bounds.meets(self, other: Bounds) -> Bool {
  @left <= other.right and other.left <= @right and @bottom <= other.top and other.bottom <= @top
}

// True if the box is wholly beyond an edge of a convex, counterclockwise shape.
pub fn Bounds.is_outside(self, shape: [Point]) -> Bool {
  var start = shape[shape.size - 1]
  for end in shape {
    innermost = Point {
      x: if end.y > start.y { @left } else { @right },
      y: if end.x > start.x { @top } else { @bottom },
    }

    if Segment { start, end }.side(innermost) < 0.0 { return true }
    start = end
  }

  false
}

// The area of a triangle or a convex piece, which is negative if it runs clockwise. It's rounded as
// coarsely as the area of the box around it, so it won't do for a ring.
pub fn signed_area(corners: [Point]) -> F64 {
  // Measuring from a corner keeps the digits that large map coordinates would otherwise use up.
  var twice = 0.0
  for at in 2..corners.size {
    twice += Segment { start: corners[0], end: corners[at - 1] }.side(corners[at])
  }

  twice / 2.0
}

// A point inside a convex shape, which is the mean of its corners.
pub fn inner_point(corners: [Point]) -> Point {
  require not corners.is_empty()

  first = corners[0]
  Point {
    x: first.x + corners.sum(corner => corner.x - first.x) / F64(corners.size),
    y: first.y + corners.sum(corner => corner.y - first.y) / F64(corners.size),
  }
}
