// Sets a figure's separate pieces apart in depth, for the side view. They have no true depth
// between them, so each may slide toward the eye, which changes nothing that's seen from the front.
import graph
import ./facets { arms_of }
import ./figure { Figure }
import ./grid { Axis, Heading, Point, Strut }
import ./paper { position }
import ./slides { Lead, Slides, find_slides }
import ./survey { Node, Survey, node_at }

// With one step between them, two beams that cross would still touch.
const clearance = 2

pub fn part_pieces(figure: Figure, survey: Survey) -> Slides {
  leads = untangled(leads_in(figure, survey), pieces_from_the_top(survey))
  find_slides(leads) else panic("pieces that aren't tangled can always be parted")
}

// What it takes to keep the front view's order, wherever one piece covers another.
fn leads_in(figure: Figure, survey: Survey) -> List<Lead> {
  figure.crossings().flat_map(point => Axis.all.flat_map(front => Axis.all.filter_map(back => {
    if not figure.covers(point, front, back) { return none }
    lead_between(figure, survey, node_at(figure, point, front), node_at(figure, point, back))
  })))
}

// Returns none if the two nodes are in one piece.
fn lead_between(figure: Figure, survey: Survey, front: Node, back: Node) -> Lead? {
  (near, far) = (survey.place(front), survey.place(back))
  if near.piece == far.piece { return none }
  Lead {
    front: near.piece,
    back: far.piece,
    least: far.height + clearance - near.height,
    barred: grazes(figure, survey, front, back)
      + grazes(figure, survey, back, front).map(steps => -steps),
  }
}

// Where a gap is next to a crossing, the broken end beyond it is at quite another depth, and would
// graze a beam that crossed level with its node. These are the slides of `one` past `other` that do
// that. The other beam may have a broken end beside it too, which counts as if it carried on.
fn grazes(figure: Figure, survey: Survey, one: Node, other: Node) -> List<Int> {
  broken_ends(figure, survey, one).flat_map(((arm, height)) => {
    beside = broken_ends(figure, survey, other).filter(end => end.0.rise() != arm.rise())
    [survey.place(other).height - height] + beside.map(end => end.1 - end.0.rise() - height)
  })
}

// Each of a node's arms that leads to a gap, and the height of the node beyond that.
fn broken_ends(figure: Figure, survey: Survey, node: Node) -> List<(Heading, Int)> {
  arms_of(figure, node)
    .filter(arm => survey.misfits.has(Strut.leaving(node.point, arm)))
    .map(arm => (arm, survey.place(node_at(figure, node.point.step(arm), arm.axis)).height))
}

// A weave is some pieces that each pass over all the others, directly or by way of the rest. It's a
// tangle if no sliding can keep its order, and then a piece that's later in `order` goes in front.
fn untangled(leads: [Lead], order: Set<Int>) -> List<Lead> {
  edges = leads.map(lead => (lead.front, lead.back))
  tangles = graph.strongly_connected_components(order.keys(), edges)
    .filter(weave => weave.size > 1)
    .map(weave => Set.of(weave))
    .filter(weave => find_slides(leads.filter(lead => is_within(lead, weave))) is none)
  leads.map(lead => {
    is_tangled = tangles.any(tangle => is_within(lead, tangle))
    if is_tangled and rank(order, lead.front) < rank(order, lead.back) {
      reversed(lead)
    } else {
      lead
    }
  })
}

fn rank(order: Set<Int>, piece: Int) -> Int {
  order.position(piece) else panic("a piece isn't listed")
}

fn is_within(lead: Lead, pieces: Set<Int>) -> Bool {
  pieces.has(lead.front) and pieces.has(lead.back)
}

// The same crossing, with its other beam in front.
fn reversed(lead: Lead) -> Lead {
  Lead {
    front: lead.back,
    back: lead.front,
    least: 2 * clearance - lead.least,
    barred: lead.barred.map(steps => -steps),
  }
}

// The pieces, in the order that their highest points come down the page.
fn pieces_from_the_top(survey: Survey) -> Set<Int> {
  nodes = survey.places.keys().sorted_by(node => (position(node.point).y, node.level))
  Set.of(nodes.map(node => survey.place(node).piece))
}
