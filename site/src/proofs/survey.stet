part of survey

// What holds all through a survey. Within a piece, each difference in height is that of a real
// walk.
spec fn is_walkable(places: Map<Node, Place>, figure: Figure) -> Bool {
  (every _, place in places { place.piece < places.size }) and every from, low in places {
    every to, high in places {
      if low.piece == high.piece { climbs(figure, from, to, high.height - low.height) }
    }
  }
}

// What holds between one piece and the next: no strut leads out of a piece.
spec fn has_whole_pieces(places: Map<Node, Place>, figure: Figure) -> Bool {
  every strut in figure.struts {
    places.get(foot_of(figure, strut))?.piece == places.get(head_of(figure, strut))?.piece
  }
}

spec fn grew_one_piece(before: Map<Node, Place>, after: Map<Node, Place>, piece: Int) -> Bool {
  (every node, place in before { after.get(node) == place })
    and every node, place in after { before.has(node) or place.piece == piece }
}

// Whether this is an earlier survey with more of one piece measured.
spec fn Survey.carries_on(self, earlier: Survey, figure: Figure, piece: Int) -> Bool {
  is_walkable(@places, figure)
    and grew_one_piece(earlier.places, @places, piece)
    and (every strut in @tree { earlier.tree.has(strut) or fits(@places, figure, strut) })
    and identical(@impossible_pieces, earlier.impossible_pieces)
}

spec fn queued_the_new(
  before: Map<Node, Place>,
  after: Map<Node, Place>,
  waited: [Node],
  waiting: [Node],
) -> Bool {
  every node: Node {
    waiting.has(node) == (waited.has(node) or (after.has(node) and not before.has(node)))
  }
}

spec fn Survey.has_judged(self, figure: Figure, strut: Strut) -> Bool {
  @places.get(foot_of(figure, strut)) is some(low)
    and (fits(@places, figure, strut) or @impossible_pieces.has(low.piece))
}

spec fn has_misfit(places: Map<Node, Place>, figure: Figure, piece: Int) -> Bool {
  any strut in figure.struts {
    places.get(foot_of(figure, strut))?.piece == piece and not fits(places, figure, strut)
  }
}

spec fn has_looked(places: Map<Node, Place>, figure: Figure, node: Node, heading: Heading) -> Bool {
  if can_leave(figure, node, heading) { places.has(neighbor(figure, node, heading)) }
}

spec fn has_looked_round(places: Map<Node, Place>, figure: Figure, node: Node) -> Bool {
  every heading: Heading { has_looked(places, figure, node, heading) }
}

proof fn a_neighbor_is_walkable(
  places: Map<Node, Place>,
  figure: Figure,
  at: Node,
  heading: Heading,
) {
  require is_walkable(places, figure) and places.has(at) and can_leave(figure, at, heading)

  spec next = neighbor(figure, at, heading)
  spec height = places[at].height + heading.rise()
  claim climbs(figure, next, next, 0)
  claim every node, place in places {
    if place.piece == places[at].piece {
      climbs(figure, node, next, height - place.height)
        and climbs(figure, next, node, place.height - height)
    }
  } by {
    walks.a_step_is_along_a_strut(figure, at, heading)
    walks.a_strut_goes_both_ways(figure, Strut.leaving(at.point, heading))
    walks.climbs_add_up(figure, node, at, next, places[at].height - place.height, heading.rise())
    walks.climbs_add_up(figure, next, at, node, -heading.rise(), place.height - places[at].height)
  }
}

proof fn what_was_seen_stays(before: Map<Node, Place>, after: Map<Node, Place>, figure: Figure) {
  require every node, _ in before { after.has(node) }
  claim every node: Node {
    if has_looked_round(before, figure, node) { has_looked_round(after, figure, node) }
  }
}

// A walk stays in its piece, and unless that has a misfit, it rises by just what the survey says.
proof fn a_walk_agrees(survey: Survey, figure: Figure, from: Node, steps: [Heading], to: Node) {
  require survey.describes(figure) and survey.places.has(from) and leads(figure, from, steps, to)

  spec start = survey.places[from]
  claim survey.places.get(to) is some(end)
    and end.piece == start.piece
    and (survey.impossible_pieces.has(start.piece) or rise_of(steps) == end.height - start.height)

  if steps.size > 0 {
    walks.a_step_is_along_a_strut(figure, from, steps[0])
    a_walk_agrees(survey, figure, neighbor(figure, from, steps[0]), steps[1..], to)
  }
}

// Going to a misfit's foot, up it, and back from its head makes a round trip that doesn't add up.
proof fn a_misfit_spoils_its_piece(survey: Survey, figure: Figure, node: Node, strut: Strut) {
  require survey.describes(figure) and survey.places.has(node) and figure.struts.has(strut)
  require survey.places.get(foot_of(figure, strut))?.piece == survey.places[node].piece
  require not fits(survey.places, figure, strut)
  claim not could_be_built(figure, node)

  (foot, head) = (foot_of(figure, strut), head_of(figure, strut))
  out = survey.places[foot].height - survey.places[node].height
  back = survey.places[node].height - survey.places[head].height
  walks.a_strut_goes_both_ways(figure, strut)
  walks.climbs_add_up(figure, node, foot, head, out, 1)
  walks.climbs_add_up(figure, node, head, node, out + 1, back)
}

proof fn the_survey_knows_what_could_be_built(survey: Survey, figure: Figure, node: Node) {
  require survey.describes(figure) and survey.places.has(node)

  spec piece = survey.places[node].piece
  claim could_be_built(figure, node) == not survey.impossible_pieces.has(piece)

  if survey.impossible_pieces.has(piece) {
    prove every strut in figure.struts {
      if survey.places.get(foot_of(figure, strut))?.piece == piece
          and not fits(survey.places, figure, strut) {
        not could_be_built(figure, node)
      }
    } by {
      a_misfit_spoils_its_piece(survey, figure, node, strut)
    }
  } else {
    prove every walk: Walk {
      if leads(figure, node, walk.steps, node) { rise_of(walk.steps) == 0 }
    } by {
      a_walk_agrees(survey, figure, node, walk.steps, node)
    }
  }
}

proof fn the_survey_compares_truly(survey: Survey, figure: Figure, near: Node, far: Node) {
  require survey.describes(figure)
  claim survey.is_nearer(near, far) == is_really_nearer(figure, near, far)

  if survey.places.has(far) { the_survey_knows_what_could_be_built(survey, figure, far) }
  if survey.is_nearer(near, far) {
    // The survey's difference in height is that of a real walk.
    prove climbs(figure, far, near, survey.places[near].height - survey.places[far].height)
  } else if could_be_built(figure, far) {
    // Every walk agrees with the survey, so none of them rises.
    prove every walk: Walk {
      if leads(figure, far, walk.steps, near) { rise_of(walk.steps) <= 0 }
    } by {
      if walk.steps.size > 0 {
        walks.a_step_is_along_a_strut(figure, far, walk.steps[0])
        a_walk_agrees(survey, figure, far, walk.steps, near)
      }
    }
  }
}

proof fn the_survey_knows_what_is_nearer(survey: Survey, figure: Figure) {
  require survey.describes(figure)
  claim every near: Node {
    every far: Node {
      survey.is_nearer(near, far) == is_really_nearer(figure, near, far)
    }
  } by {
    the_survey_compares_truly(survey, figure, near, far)
  }
}

pub proof fn all_can_be_built_if_all_fit(survey: Survey, figure: Figure) {
  require survey.describes(figure)

  spec all_fit = every strut in figure.struts { fits(survey.places, figure, strut) }
  claim every node: Node {
    if all_fit { could_be_built(figure, node) }
  } by {
    if survey.places.has(node) {
      the_survey_knows_what_could_be_built(survey, figure, node)
    } else {
      prove every heading: Heading { not can_leave(figure, node, heading) }
    }
  }
}
