// A set of zones, indexed so that a shape can be clipped against all of them at once.

import ./area { Area }
import ./box_tree { BoxTree }
import ./clip
import ./plane { Bounds, Point, Segment, inner_point }
import ./ring { Ring }
import ./rounding { Rounding }

pub type Layer { members: List<Member>, tree: BoxTree }

type Member { zone: Size, ring: read Ring }

// How many times a zone's rings go around a place. In a sound zone that's 1 inside and 0 outside.
pub data Winding { zone: Size, turns: Int }

// Part of a clipped shape, which is wholly inside or wholly outside each zone.
pub data Piece {
  corners: [Point],
  area: Area,
  inner_point: Point,
  // In the zones' order, and leaving out those with no turns.
  windings: [Winding],
}

// Each zone is given as its rings, and is then known by its position.
pub fn Layer.new(zones: [[Ring]]) -> Layer {
  var members = List<Member>()
  for zone, rings in zones {
    for ring in rings { members.push(Member { zone, ring }) }
  }

  Layer.of_members(members)
}

fn Layer.of_members(take members: List<Member>) -> Layer {
  tree = BoxTree(members.map(member => member.ring.bounds))
  Layer { members, tree }
}

// A layer of just some of the zones, which keep their positions. It's only right inside the window.
pub fn Layer.only(self, window: Bounds, is_kept: fn(Size) -> Bool) -> Layer {
  var members = List<Member>()
  @tree.each_near(window, at => {
    if is_kept(@members[at].zone) { members.push(@members[at]) }
  })

  Layer.of_members(members)
}

// Clips a convex, counterclockwise shape along the zones' borders, and visits each piece.
// `rounding` is that of the source or the frame that the shape belongs to.
pub fn Layer.clip(self, shape: [Point], rounding: Rounding, visit: fn(Piece)) {
  var edges = @edges_around(shape, rounding)
  if not edges.of_far_rings.is_empty() {
    for edit edge in edges.all { edge = rounding.trim(edge) }
  }

  borders = clip.borders_through(shape, take edges.all)
  allowance = rounding.allowance_in(shape, borders, edges.of_far_rings)
  var windings = List<Winding>()
  clip.each_piece(shape, borders, rounding.slack(), corners => {
    point = inner_point(corners)
    @find_windings(point, edit windings)
    visit(Piece { corners, area: Area.of_piece(corners, allowance), inner_point: point, windings })
  })
}

// Each edge whose box meets the window, as it's drawn.
pub fn Layer.edges_near(self, window: Bounds) -> List<Segment> {
  var edges = List<Segment>()
  @tree.each_near(window, at => @members[at].ring.add_edges_near(window, edit edges))
  edges
}

// The edges that may meet a shape, as they're drawn.
data Edges { all: List<Segment> = [], of_far_rings: List<Segment> = [] }

fn Layer.edges_around(self, shape: [Point], rounding: Rounding) -> Edges {
  window = Bounds.around(shape)
  var edges = Edges {}

  // A long, slanted shape meets few of the rings that its box does.
  @tree.each_where(
    bounds => bounds.meets(window) and not bounds.is_outside(shape),
    at => {
      ring = @members[at].ring
      first = edges.all.size
      ring.add_edges_near(window, edit edges.all)
      if rounding.goes_far(ring.bounds) { edges.of_far_rings.extend(edges.all[first..]) }
    },
  )

  edges
}

fn Layer.find_windings(self, point: Point, edit windings: List<Winding>) {
  windings.clear()
  @tree.each_near(Bounds.at(point), at => {
    member = @members[at]
    turns = member.ring.winding(point)
    if turns == 0 { return }
    place = windings.partition_point(winding => winding.zone < member.zone)
    if windings.get(place)?.zone == member.zone {
      windings[place].turns += turns
    } else {
      windings.insert(place, Winding { zone: member.zone, turns })
    }
  })

  windings.retain(winding => winding.turns != 0)
}
