// Tries to build a figure in space, by giving a height to each of its nodes.
part proofs/survey

import ./figure { Figure }
import ./grid { Axis, Heading, Point, Strut }
import ./stack { Level, Stack }
import ./walks {
  Walk, can_leave, cheats_at, climbs, could_be_built, is_really_nearer, leads, neighbor, rise_of,
  would_cheat,
}

// A point of one beam, or of several that are joined there. A crossing has a node for each level.
pub data Node { point: Point, level: Level }

pub fn node_at(figure: Figure, point: Point, axis: Axis) -> Node {
  Node { point, level: figure.stack(point).level(axis) }
}

// The claims about walks share node_at with the code, so this ties it to what a joint is.
pub proof fn beams_share_a_node_just_at_a_joint(
  figure: Figure,
  point: Point,
  one: Axis,
  other: Axis,
) {
  require figure.has_beam(point, one) and figure.has_beam(point, other) and one != other
  claim node_at(figure, point, one).point == point
  claim (node_at(figure, point, one) == node_at(figure, point, other))
    == figure.joins(point, one, other)
}

pub fn foot_of(figure: Figure, strut: Strut) -> Node { node_at(figure, strut.foot, strut.axis) }

pub fn head_of(figure: Figure, strut: Strut) -> Node { node_at(figure, strut.head(), strut.axis) }

// Nodes that are connected by beams are in the same piece.
pub data Place { piece: Int, height: Int }

// Heights are measured along the `tree`, which reaches each node just once. Each other strut closes
// a loop, and is a `misfit` if the heights of its ends don't differ by its one step.
pub type Survey {
  pub readonly places: Map<Node, Place> = Map(),
  pub readonly tree: Set<Strut> = Set(),
  pub readonly misfits: Set<Strut> = Set(),
  impossible_pieces: Set<Int> = Set(),
}

// Whether the head of a strut is one step above its foot.
pub spec fn fits(places: Map<Node, Place>, figure: Figure, strut: Strut) -> Bool {
  figure.struts.has(strut)
    and places.get(foot_of(figure, strut)) is some(low)
    and places.get(head_of(figure, strut)) is some(high)
    and high.height == low.height + 1
}

// Whether this is a finished survey of the figure.
pub spec fn Survey.describes(self, figure: Figure) -> Bool {
  is_walkable(@places, figure)
    and has_whole_pieces(@places, figure)
    and (every strut in @tree { fits(@places, figure, strut) })
    and (every strut in figure.struts { @has_judged(figure, strut) })
    and every piece in @impossible_pieces { has_misfit(@places, figure, piece) }
}

pub fn Survey.new(figure: Figure) -> Survey {
  claim result.describes(figure)

  var survey = Survey {}
  for strut in figure.struts {
    invariant is_walkable(survey.places, figure) and has_whole_pieces(survey.places, figure)
    invariant every branch in survey.tree { fits(survey.places, figure, branch) }
    invariant every done in figure.struts { _rest.has(done) or survey.has_judged(figure, done) }
    invariant every piece in survey.impossible_pieces { has_misfit(survey.places, figure, piece) }

    foot = foot_of(figure, strut)
    if not survey.places.has(foot) { survey.measure_piece(figure, foot) }
    (low, high) = (survey.place(foot), survey.place(head_of(figure, strut)))
    if high.height != low.height + 1 {
      survey.misfits.add(strut)
      survey.impossible_pieces.add(low.piece)
    }
  }

  survey
}

pub fn Survey.place(self, node: Node) -> Place {
  @places.get(node) else panic("the node isn't part of the figure")
}

// Whether some struts have all or none of each of a figure's pieces.
pub spec fn are_whole_pieces(figure: Figure, struts: Set<Strut>) -> Bool {
  every point: Point {
    every one: Heading {
      every other: Heading {
        if figure.has_arm(point, one)
            and figure.has_arm(point, other)
            and (one.axis == other.axis or figure.joins(point, one.axis, other.axis)) {
          struts.has(Strut.leaving(point, one)) == struts.has(Strut.leaving(point, other))
        }
      }
    }
  }
}

// The struts that are joined to one of the figure's, however far round.
pub fn piece_of(figure: Figure, strut: Strut) -> Set<Strut> {
  claim are_whole_pieces(figure, result) and result.has(strut) == figure.struts.has(strut)

  survey = Survey(figure)
  piece = survey.place(foot_of(figure, strut)).piece
  figure.struts.filter(other => survey.place(foot_of(figure, other)).piece == piece)
}

fn Survey.measure_piece(edit self, figure: Figure, first: Node) {
  proved require is_walkable(@places, figure)
    and has_whole_pieces(@places, figure)
    and not @places.has(first)
  claim @carries_on(old self, figure, old @places.size) and has_whole_pieces(@places, figure)

  piece = @places.size
  proof walks.a_walk_climbs(figure, first, [], first)
  @places[first] = Place { piece, height: 0 }
  var waiting = Deque<Node>()
  waiting.push_back(first)
  while waiting.pop_front() is some(start) {
    invariant @carries_on(old self, figure, piece)
    invariant every node in waiting { @places.get(node)?.piece == piece }
    invariant every node, _ in @places {
      old @places.has(node) or waiting.items().has(node) or has_looked_round(@places, figure, node)
    }

    prove every node, _ in @places {
      node == start
        or old @places.has(node)
        or waiting.items().has(node)
        or has_looked_round(@places, figure, node)
    }

    spec earlier = @places
    @look_round(figure, start, edit waiting)
    proof what_was_seen_stays(earlier, @places, figure)
  }

  prove every strut in figure.struts {
    @places.has(foot_of(figure, strut)) == @places.has(head_of(figure, strut))
  } by {
    walks.a_strut_goes_both_ways(figure, strut)
  }
}

fn Survey.look_round(edit self, figure: Figure, start: Node, edit waiting: Deque<Node>) {
  proved require is_walkable(@places, figure) and @places.has(start)
  claim @carries_on(old self, figure, old @places[start].piece)
  claim queued_the_new(old @places, @places, old waiting.items(), waiting.items())
  claim has_looked_round(@places, figure, start)

  for i, heading in Heading.all {
    invariant @carries_on(old self, figure, old @places[start].piece)
    invariant queued_the_new(old @places, @places, old waiting.items(), waiting.items())
    invariant every done: Heading {
      if Int(done) < i { has_looked(@places, figure, start, done) }
    }

    @measure_run(figure, start, heading, edit waiting)
  }
}

// Each straight run is followed to its end at once, so that a misfit always ends at a joint.
fn Survey.measure_run(
  edit self,
  figure: Figure,
  start: Node,
  heading: Heading,
  edit waiting: Deque<Node>,
) {
  proved require is_walkable(@places, figure) and @places.has(start)
  claim @carries_on(old self, figure, old @places[start].piece)
  claim queued_the_new(old @places, @places, old waiting.items(), waiting.items())
  claim has_looked(@places, figure, start, heading)

  var at = start
  while next_node(figure, at, heading) is some(next) and not @places.has(next) {
    invariant @carries_on(old self, figure, old @places[start].piece)
    invariant queued_the_new(old @places, @places, old waiting.items(), waiting.items())
    invariant @places.get(at)?.piece == old @places[start].piece
    invariant at == start or has_looked(@places, figure, start, heading)

    proof a_neighbor_is_walkable(@places, figure, at, heading)
    proof walks.a_step_is_along_a_strut(figure, at, heading)
    last = @place(at)
    @places[next] = Place { ..last, height: last.height + heading.rise() }
    @tree.add(Strut.leaving(at.point, heading))
    waiting.push_back(next)
    at = next
  }
}

fn next_node(figure: Figure, from: Node, heading: Heading) -> Node? {
  claim if can_leave(figure, from, heading) {
    result == neighbor(figure, from, heading)
  } else {
    result is none
  }

  if not figure.has_arm(from.point, heading) { return none }
  if node_at(figure, from.point, heading.axis) != from { return none }
  node_at(figure, from.point.step(heading), heading.axis)
}

// Heights can only be compared within one piece, and only if that piece could be built.
fn Survey.is_nearer(self, one: Node, other: Node) -> Bool {
  (some(near), some(far)) = (@places.get(one), @places.get(other)) else return false
  near.piece == far.piece and not @impossible_pieces.has(near.piece) and near.height > far.height
}

// The stack at a point, with each beam in front of those that it's really nearer than.
pub fn Survey.true_order(self, figure: Figure, point: Point) -> Stack {
  proved require @describes(figure)
  claim not would_cheat(figure, point, result)
  claim result.is_a_reordering_of(figure.stack(point))

  proof the_survey_knows_what_is_nearer(self, figure)
  figure.stack(point)
    .by_depth((near, far) => @is_nearer(Node { point, level: near }, Node { point, level: far }))
}

// The crossings that the page says are cheating.
pub fn find_cheats(figure: Figure) -> Set<Point> {
  claim every point: Point { result.has(point) == cheats_at(figure, point) }

  Set.of(Survey(figure).cheating_crossings(figure))
}

pub fn Survey.cheating_crossings(self, figure: Figure) -> List<Point> {
  proved require @describes(figure)
  claim every point: Point { result.has(point) == cheats_at(figure, point) }

  proof the_survey_knows_what_is_nearer(self, figure)
  prove every point: Point { @finds_a_cheat_at(figure, point) == cheats_at(figure, point) }
  figure.crossings().filter(point => @finds_a_cheat_at(figure, point))
}

fn Survey.finds_a_cheat_at(self, figure: Figure, point: Point) -> Bool {
  Axis.all.any(front => Axis.all.any(back => {
    figure.covers(point, front, back)
      and @is_nearer(node_at(figure, point, back), node_at(figure, point, front))
  }))
}
