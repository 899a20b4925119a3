// A district, a grid square or a masked place: one or more polygons that have been checked.

import ./geometry/frames { Frames, Window }
import ./geometry/plane { Bounds, Point }
import ./geometry/ring { Ring, area_of, bounds_of }
import ./geometry/rounding { Rounding }
import ./geometry/tangles { find_tangle }
import ./geometry/triangles { Triangle, triangles_of }

// Areas are sums of products of coordinates, and this keeps them far from overflowing an F64.
const max_coordinate = 1e100

// A ring may run either way, and may end with its first point or not.
pub data Polygon { outline: List<Point>, holes: List<List<Point>> = [] }

pub type Zone {
  internal rings: List<Ring>,
  // These add up to the zone, and it's measured by them when it's a source.
  internal triangles: List<Triangle>,
}

pub type ZoneError =
  | bad_coordinate(Point)
  // Near this point a ring crosses itself, two parts or holes overlap, or a hole sticks out of its
  // own outline. The zone's area would be wrong.
  | tangled(Point)

ZoneError is Shown {
  fn text(self) -> Text {
    match self {
      :bad_coordinate(point) =>
        "({point.x}, {point.y}) has a coordinate that isn't a number from -1e100 to 1e100"
      :tangled(point) => "the zone's rings cross or overlap near ({point.x}, {point.y})"
    }
  }
}

pub fn Zone.polygon(outline: [Point], holes: [List<Point>] = []) -> Zone fails ZoneError {
  Zone.of_parts([Polygon { outline, holes }])
}

// The upright rectangle that has these opposite corners.
pub fn Zone.rectangle(corner: Point, opposite: Point) -> Zone fails ZoneError {
  Zone.polygon([
    corner,
    Point { x: opposite.x, y: corner.y },
    opposite,
    Point { x: corner.x, y: opposite.y },
  ])
}

// A zone in several parts, such as a coast and its islands. They may touch, but not overlap.
pub fn Zone.of_parts(parts: [Polygon]) -> Zone fails ZoneError {
  var rings = List<Ring>(), part_ends = List<Size>()
  rings.reserve_exact(parts.sum(polygon => 1 + polygon.holes.size))
  for polygon in parts {
    check_coordinates(polygon.outline)
    if Ring.of(polygon.outline, :outline) is some(ring) { rings.push(ring) }
    for hole in polygon.holes {
      check_coordinates(hole)
      if Ring.of(hole, :hole) is some(ring) { rings.push(ring) }
    }

    part_ends.push(rings.size)
  }

  frames = Frames(rings)
  windows = frames.cut(rings)
  check_turns(windows, 1)
  check_parts(rings, part_ends, frames)
  triangles = triangles_of(rings, windows)
  Zone { rings, triangles }
}

fn check_coordinates(points: [Point]) fails ZoneError {
  for point in points {
    // NaN fails both comparisons.
    is_usable = point.x.abs() <= max_coordinate and point.y.abs() <= max_coordinate
    if not is_usable { fail :bad_coordinate(point) }
  }
}

// Two faults can cancel in the whole zone, so each part and each ring has to be sound by itself.
// Each part is given as the position at which its rings end.
fn check_parts(all: [Ring], part_ends: [Size], frames: Frames) fails ZoneError {
  var start = 0
  for end in part_ends {
    rings = all[start..end]
    start = end
    if rings.size < all.size { check_turns(frames.cut(rings), 1) }
    if rings.size == 1 { continue }
    for at, ring in rings {
      check_turns(frames.cut(rings[at..at + 1]), if ring.area < 0.0 { -1 } else { 1 })
    }
  }
}

// Together, the rings that were cut have to go around each place this many times, or not at all.
fn check_turns(windows: [Window], turns: Int) fails ZoneError {
  if find_tangle(windows, turns) is some(point) { fail :tangled(point) }
}

internal fn Zone.bounds(self) -> Bounds? { bounds_of(@rings) }

// It's none if the zone has no rings.
internal fn Zone.rounding(self) -> Rounding? { Rounding.of_source(try @bounds(), @area()) }

pub fn Zone.area(self) -> F64 { area_of(@rings) }
