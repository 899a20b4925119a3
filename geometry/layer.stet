// A set of zones, indexed so that a shape can be clipped against all of them at once.

import ./area { Area, Scale, is_on_line }
import ./box_tree { BoxTree }
import ./clip
import ./plane { Bounds, Point, Segment, inner_point }
import ./ring { Ring }

pub type Layer { members: List<Member>, tree: BoxTree }

type Member { zone: Size, ring: read Ring }

// How many times a zone's rings go around a place. In a sound zone that's 1 inside and 0 outside.
pub data Winding { zone: Size, turns: Int }

// Part of a clipped shape, which is wholly inside or wholly outside each zone.
pub data Piece {
  corners: [Point],
  area: Area,
  inner_point: Point,
  // In the zones' order, and leaving out those with no turns.
  windings: [Winding],
}

// Each zone is given as its rings, and is then known by its position.
pub fn Layer.new(zones: [[Ring]]) -> Layer {
  var members = List<Member>()
  for zone, rings in zones {
    for ring in rings { members.push(Member { zone, ring }) }
  }

  Layer.of_members(members)
}

fn Layer.of_members(take members: List<Member>) -> Layer {
  tree = BoxTree(members.map(member => member.ring.bounds))
  Layer { members, tree }
}

// A layer of just some of the zones, which keep their positions. It's only right inside the window.
pub fn Layer.only(self, window: Bounds, is_kept: fn(Size) -> Bool) -> Layer {
  var members = List<Member>()
  @tree.each_near(window, at => {
    if is_kept(@members[at].zone) { members.push(@members[at]) }
  })

  Layer.of_members(members)
}

// Clips a convex, counterclockwise shape along the zones' borders, and visits each piece.
// `scale` is that of the zone that the shape belongs to.
pub fn Layer.clip(self, shape: [Point], scale: Scale, visit: fn(Piece)) {
  (borders, largest) = @borders_through(shape, scale.magnitude)
  magnitude = scale.magnitude_beside(largest)
  var windings = List<Winding>()
  clip.each_piece(shape, borders, clip.slack_at(scale.magnitude), corners => {
    point = inner_point(corners)
    @find_windings(point, edit windings)
    visit(Piece { corners, area: Area.of_piece(corners, magnitude), inner_point: point, windings })
  })
}

// Each edge whose box meets the window, as it's drawn.
pub fn Layer.edges_near(self, window: Bounds) -> List<Segment> {
  var edges = List<Segment>()
  @tree.each_near(window, at => @members[at].ring.add_edges_near(window, edit edges))
  edges
}

// Returns the borders that pass through a shape, and the largest magnitude that its pieces'
// rounding can come from.
fn Layer.borders_through(self, shape: [Point], magnitude: F64) -> (List<Segment>, F64) {
  window = Bounds.around(shape)
  reach = 2.0 * magnitude
  var near = List<Segment>(), largest = magnitude

  // A long, slanted shape meets few of the rings that its box does.
  @tree.each_where(
    bounds => bounds.meets(window) and not bounds.is_outside(shape),
    at => {
      ring = @members[at].ring
      first = near.size
      ring.add_edges_near(window, edit near)

      // The margin already covers the rounding of a ring of about the same magnitude.
      if ring.bounds.magnitude() <= reach { return }
      for edit border in near[first..] {
        // A border that only touches the shape cuts nothing, but its rounding can still put a
        // sliver on its wrong side.
        if shape.any(corner => is_on_line(border, corner)) {
          largest = max(largest, border.magnitude_across())
        }

        // Cutting by ends that are far away would lose the digits of the shape's own corners.
        as_drawn = border.bounds().magnitude()
        if as_drawn <= reach { continue }
        border = border.trimmed(reach)
        if clip.passes_through(border, shape) { largest = max(largest, as_drawn) }
      }
    },
  )

  borders = clip.borders_through(shape, near)
  for border in borders { largest = max(largest, border.bounds().magnitude()) }
  (borders, largest)
}

fn Layer.find_windings(self, point: Point, edit windings: List<Winding>) {
  windings.clear()
  @tree.each_near(Bounds.at(point), at => {
    member = @members[at]
    turns = member.ring.winding(point)
    if turns == 0 { return }
    place = windings.partition_point(winding => winding.zone < member.zone)
    if windings.get(place)?.zone == member.zone {
      windings[place].turns += turns
    } else {
      windings.insert(place, Winding { zone: member.zone, turns })
    }
  })

  windings.retain(winding => winding.turns != 0)
}
