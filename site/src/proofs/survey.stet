part of survey

// What holds all through a survey. Within a piece, each difference in height is that of a real
// walk.
spec fn is_walkable(places: Map<Node, Place>, figure: Figure) -> Bool {
  (every _, place in places { place.piece < places.size }) and every from, low in places {
    every to, high in places {
      if low.piece == high.piece { climbs(figure, from, to, high.height - low.height) }
    }
  }
}

// What holds between one piece and the next: no strut leads out of a piece.
spec fn has_whole_pieces(places: Map<Node, Place>, figure: Figure) -> Bool {
  every strut in figure.struts {
    places.get(foot_of(figure, strut))?.piece == places.get(head_of(figure, strut))?.piece
  }
}

spec fn grew_one_piece(before: Map<Node, Place>, after: Map<Node, Place>, piece: Int) -> Bool {
  (every node, place in before { after.get(node) == place })
    and every node, place in after { before.has(node) or place.piece == piece }
}

// Whether this is an earlier survey with more of one piece measured.
spec fn Survey.carries_on(self, earlier: Survey, figure: Figure, piece: Int) -> Bool {
  is_walkable(@places, figure)
    and grew_one_piece(earlier.places, @places, piece)
    and (every strut in @tree { earlier.tree.has(strut) or fits(@places, figure, strut) })
    and identical(@impossible_pieces, earlier.impossible_pieces)
}

spec fn queued_the_new(
  before: Map<Node, Place>,
  after: Map<Node, Place>,
  waited: [Node],
  waiting: [Node],
) -> Bool {
  every node: Node {
    waiting.has(node) == (waited.has(node) or (after.has(node) and not before.has(node)))
  }
}

spec fn Survey.has_judged(self, figure: Figure, strut: Strut) -> Bool {
  @places.get(foot_of(figure, strut)) is some(low)
    and (fits(@places, figure, strut) or @impossible_pieces.has(low.piece))
}

spec fn has_misfit(places: Map<Node, Place>, figure: Figure, piece: Int) -> Bool {
  any strut in figure.struts {
    places.get(foot_of(figure, strut))?.piece == piece and not fits(places, figure, strut)
  }
}

spec fn has_looked(places: Map<Node, Place>, figure: Figure, node: Node, heading: Heading) -> Bool {
  if can_leave(figure, node, heading) { places.has(neighbor(figure, node, heading)) }
}

spec fn has_looked_round(places: Map<Node, Place>, figure: Figure, node: Node) -> Bool {
  every heading: Heading { has_looked(places, figure, node, heading) }
}

proof fn a_neighbor_is_walkable(
  places: Map<Node, Place>,
  figure: Figure,
  at: Node,
  heading: Heading,
) {
  require is_walkable(places, figure) and places.has(at) and can_leave(figure, at, heading)

  spec next = neighbor(figure, at, heading)
  spec height = places[at].height + heading.rise()
  claim climbs(figure, next, next, 0)
  claim every node, place in places {
    if place.piece == places[at].piece {
      climbs(figure, node, next, height - place.height)
        and climbs(figure, next, node, place.height - height)
    }
  } by {
    a_step_is_along_a_strut(figure, at, heading)
    a_strut_goes_both_ways(figure, Strut.leaving(at.point, heading))
    climbs_add_up(figure, node, at, next, places[at].height - place.height, heading.rise())
    climbs_add_up(figure, next, at, node, -heading.rise(), place.height - places[at].height)
  }

  a_walk_climbs(figure, next, [], next)
}

proof fn what_was_seen_stays(before: Map<Node, Place>, after: Map<Node, Place>, figure: Figure) {
  require every node, _ in before { after.has(node) }
  claim every node: Node {
    if has_looked_round(before, figure, node) { has_looked_round(after, figure, node) }
  }
}
