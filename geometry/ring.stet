// One closed outline. Its chain of edges is halved at the middle corner, and then so is each half,
// which makes a search tree for the edges.

import math { ExactSum }
import ./plane { Bounds, Point, Segment }

pub type Ring {
  // These end with the first corner again, and have the zone on their left.
  pub readonly corners: List<Point>,
  // The box around each chain of two or more edges, at the position of its middle corner.
  chain_bounds: List<Bounds>,
  pub readonly bounds: Bounds,
  // Negative for a hole.
  pub readonly area: F64,
}

pub type Role = outline | hole

// The corners may run either way. Returns none if there are too few to enclose anything.
pub fn Ring.of(points: [Point], role: Role) -> Ring? {
  var corners = List<Point>()
  corners.reserve_exact(points.size + 1)
  corners.extend(points)
  corners.push(try points.first())
  corners.dedup()
  if corners.size < 4 { return none }

  var twice = ExactSum.new()
  add_twice_area(corners, edit twice)
  var area = twice.value() / 2.0
  if (area < 0.0) == (role == :outline) {
    corners.reverse()
    area = -area
  }

  var chain_bounds = List.filled(corners.size, Bounds.at(corners[0]))
  bounds = bound_chains(corners, edit chain_bounds)
  Ring { corners, chain_bounds, bounds, area }
}

// The products can be 1e100 times the area of a ring with long arms, so none may be rounded.
fn add_twice_area(corners: [Point], edit sum: ExactSum) {
  for at in 1..corners.size {
    sum.add_product(corners[at - 1].x, corners[at].y)
    sum.add_product(-corners[at - 1].y, corners[at].x)
  }
}

// Records the box around a chain and those around its parts, and returns the first.
// allow(deep-input): each call has half as much as its caller.
fn bound_chains(corners: [Point], edit chain_bounds: [Bounds]) -> Bounds {
  claim terminates

  if corners.size <= 2 { return Bounds.around(corners) }
  middle = (corners.size - 1) / 2
  before = bound_chains(corners[..middle + 1], edit chain_bounds[..middle + 1])
  after = bound_chains(corners[middle..], edit chain_bounds[middle..])
  chain_bounds[middle] = before.union(after)
  chain_bounds[middle]
}

// It's rounded only once, since a vast hole may take away nearly all of a vast outline.
pub fn area_of(rings: [Ring]) -> F64 {
  if rings is [ring] { return ring.area }
  var twice = ExactSum.new()
  for ring in rings { add_twice_area(ring.corners, edit twice) }
  twice.value() / 2.0
}

pub fn bounds_of(rings: [Ring]) -> Bounds? {
  var bounds = (try rings.first()).bounds
  for ring in rings { bounds = bounds.union(ring.bounds) }
  bounds
}

// The size of the largest coordinate that's no larger than the limit, or 0 if there's none.
pub fn magnitude_within(rings: [Ring], limit: F64) -> F64 {
  var largest = 0.0
  for ring in rings {
    for corner in ring.corners {
      for size in [corner.x.abs(), corner.y.abs()] {
        if size <= limit { largest = max(largest, size) }
      }
    }
  }

  largest
}

// Adds each edge whose box meets the window.
pub fn Ring.add_edges_near(self, window: Bounds, edit edges: List<Segment>) {
  @add_chain_near(0, @corners.size - 1, window, edit edges)
}

fn Ring.add_chain_near(self, first: Int, last: Int, window: Bounds, edit edges: List<Segment>) {
  claim terminates
  decreases last - first

  middle = (first + last) / 2
  if last - first <= 1 {
    edge = Segment { start: @corners[first], end: @corners[last] }
    if edge.bounds().meets(window) { edges.push(edge) }
  } else if @chain_bounds[middle].meets(window) {
    @add_chain_near(first, middle, window, edit edges)
    @add_chain_near(middle, last, window, edit edges)
  }
}

// How many times the ring goes counterclockwise around a point that isn't on it.
pub fn Ring.winding(self, point: Point) -> Int { @crossings(0, @corners.size - 1, point) }

// How often a chain crosses the ray that goes right from the point: upward, less downward.
fn Ring.crossings(self, first: Int, last: Int, point: Point) -> Int {
  claim terminates
  decreases last - first

  (start, end) = (@corners[first], @corners[last])
  rise = Int(end.y > point.y) - Int(start.y > point.y)
  if last - first <= 1 {
    // Rounding decides the side of a point that's in line with an edge, even far past its end.
    if rise == 0 or point.x > max(start.x, end.x) { return 0 }
    if point.x < min(start.x, end.x) { return rise }
    return if F64(rise) * Segment { start, end }.local_side(point) > 0.0 { rise } else { 0 }
  }

  middle = (first + last) / 2
  bounds = @chain_bounds[middle]
  if bounds.meets(Bounds.at(point)) {
    return @crossings(first, middle, point) + @crossings(middle, last, point)
  }

  // A chain that keeps clear of the point crosses the ray just as its two ends say.
  if point.x < bounds.left { rise } else { 0 }
}
