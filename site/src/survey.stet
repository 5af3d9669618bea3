// Tries to build a figure in space, by giving a height to each of its nodes.
import ./figure { Figure }
import ./grid { Axis, Heading, Point, Strut }
import ./stack { Level, Stack }

// A point of one beam, or of several that are joined there. A crossing has a node for each level.
pub data Node { point: Point, level: Level }

pub fn node_at(figure: Figure, point: Point, axis: Axis) -> Node {
  Node { point, level: figure.stack(point).level(axis) }
}

// Nodes that are connected by beams are in the same piece.
pub data Place { piece: Int, height: Int }

// Heights are measured along the `tree`, which reaches each node just once. Each other strut closes
// a loop, and is a `misfit` if the heights of its ends don't differ by its one step.
pub type Survey {
  pub readonly places: Map<Node, Place> = Map(),
  pub readonly tree: Set<Strut> = Set(),
  pub readonly misfits: Set<Strut> = Set(),
  impossible_pieces: Set<Int> = Set(),
}

pub fn Survey.new(figure: Figure) -> Survey {
  var survey = Survey {}
  for strut in figure.struts {
    foot = node_at(figure, strut.foot, strut.axis)
    if not survey.places.has(foot) { survey.measure_piece(figure, foot) }
    (low, high) = (survey.place(foot), survey.place(node_at(figure, strut.head(), strut.axis)))
    if high.height != low.height + 1 {
      survey.misfits.add(strut)
      survey.impossible_pieces.add(low.piece)
    }
  }

  survey
}

pub fn Survey.place(self, node: Node) -> Place {
  @places.get(node) else panic("the node isn't part of the figure")
}

// Each straight run is followed to its end at once, so that a misfit always ends at a joint.
fn Survey.measure_piece(edit self, figure: Figure, first: Node) {
  piece = @places.size
  @places[first] = Place { piece, height: 0 }
  var waiting = Deque<Node>()
  waiting.push_back(first)
  while waiting.pop_front() is some(start) {
    for heading in Heading.all {
      var at = start
      while next_node(figure, at, heading) is some(next) and not @places.has(next) {
        @places[next] = Place { piece, height: @place(at).height + heading.rise() }
        @tree.add(Strut.leaving(at.point, heading))
        waiting.push_back(next)
        at = next
      }
    }
  }
}

fn next_node(figure: Figure, from: Node, heading: Heading) -> Node? {
  if not figure.has_arm(from.point, heading) { return none }
  if node_at(figure, from.point, heading.axis) != from { return none }
  node_at(figure, from.point.step(heading), heading.axis)
}

// Heights can only be compared within one piece, and only if that piece could be built.
fn Survey.is_nearer(self, one: Node, other: Node) -> Bool {
  (some(near), some(far)) = (@places.get(one), @places.get(other)) else return false
  near.piece == far.piece and not @impossible_pieces.has(near.piece) and near.height > far.height
}

// The stack at a point, with each beam in front of those that it's really nearer than.
pub fn Survey.true_order(self, figure: Figure, point: Point) -> Stack {
  figure.stack(point)
    .by_depth((near, far) => @is_nearer(Node { point, level: near }, Node { point, level: far }))
}

pub fn Survey.defiant_crossings(self, figure: Figure) -> List<Point> {
  figure.crossings().filter(point => @is_defied_at(figure, point))
}

// Whether a crossing shows a beam in front of one that's really nearer, as Escher's cube does.
fn Survey.is_defied_at(self, figure: Figure, point: Point) -> Bool {
  Axis.all.any(front => Axis.all.any(back => {
    figure.covers(point, front, back)
      and @is_nearer(node_at(figure, point, back), node_at(figure, point, front))
  }))
}
