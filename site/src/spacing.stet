// Sets a figure's separate pieces apart in depth, for the side view. They have no true depth
// between them, so each may slide toward the eye, which changes nothing that's seen from the front.
import graph
import ./facets { arms_of }
import ./figure { Figure }
import ./grid { Axis, Heading, Point, Strut }
import ./paper { position }
import ./slides { Lead, Slides, find_slides }
import ./survey { Node, Place, Survey, node_at }

// With one step between them, two beams that cross would still touch.
const clearance = 2

// One beam over another.
data Pass { point: Point, front: Axis, back: Axis }

// The places of two beams at a point, if the first covers the second and they're in separate
// pieces.
spec fn passing(figure: Figure, survey: Survey, at: Pass) -> (Place, Place)? {
  Pass { point, front, back } = at
  near = try survey.places.get(node_at(figure, point, front))
  far = try survey.places.get(node_at(figure, point, back))
  if figure.covers(point, front, back) and near.piece != far.piece { (near, far) } else { none }
}

spec fn depth(slides: Slides, place: Place) -> Int { place.height + slides.of(place.piece) }

spec fn is_apart(figure: Figure, survey: Survey, slides: Slides) -> Bool {
  every at: Pass {
    if passing(figure, survey, at) is some((near, far)) {
      depth(slides, near) >= depth(slides, far) + 2 or depth(slides, far) >= depth(slides, near) + 2
    }
  }
}

spec fn is_in_order(figure: Figure, survey: Survey, slides: Slides) -> Bool {
  every at: Pass {
    if passing(figure, survey, at) is some((near, far)) {
      depth(slides, near) >= depth(slides, far) + 2
    }
  }
}

pub fn part_pieces(figure: Figure, survey: Survey) -> Slides {
  claim is_apart(figure, survey, result)

  // The front view's order is kept if any slides keep it, other than those that graze a broken end.
  claim if leads_in(figure, survey) returns wanted {
    every other: Slides {
      if is_in_order(figure, survey, other) and every lead in wanted { other.avoids(lead) } {
        is_in_order(figure, survey, result)
      }
    }
  }

  leads = untangled(leads_in(figure, survey), pieces_from_the_top(survey))
  find_slides(leads) else panic("pieces that aren't tangled can always be parted")
}

// What it takes to keep the front view's order, wherever one piece covers another.
fn leads_in(figure: Figure, survey: Survey) -> List<Lead> {
  claim every at: Pass {
    if passing(figure, survey, at) is some((near, far)) {
      any lead in result { is_for(lead, near, far) }
    }
  }

  claim every lead in result {
    any at: Pass {
      passing(figure, survey, at) is some((near, far)) and is_for(lead, near, far)
    }
  }

  passes_in(figure).filter_map(at => lead_at(figure, survey, at))
}

fn passes_in(figure: Figure) -> List<Pass> {
  claim every at: Pass { result.has(at) == figure.covers(at.point, at.front, at.back) }

  prove every at: Pass {
    if figure.covers(at.point, at.front, at.back) {
      figure.stacks.keys().has(at.point) and passes_at(at.point).has(at)
    }
  }

  figure.stacks.keys().flat_map(passes_at).filter(at => figure.covers(at.point, at.front, at.back))
}

// Every way for one beam to pass over another at a point.
fn passes_at(point: Point) -> List<Pass> {
  pairs = [(Axis.x, Axis.y), (:x, :z), (:y, :x), (:y, :z), (:z, :x), (:z, :y)]
  pairs.map(((front, back)) => Pass { point, front, back })
}

spec fn is_for(lead: Lead, near: Place, far: Place) -> Bool {
  lead.front == near.piece and lead.back == far.piece and near.height + lead.least == far.height + 2
}

// Returns none if the two beams are in one piece.
fn lead_at(figure: Figure, survey: Survey, at: Pass) -> Lead? {
  (front, back) = (node_at(figure, at.point, at.front), node_at(figure, at.point, at.back))
  (near, far) = (survey.place(front), survey.place(back))
  if near.piece == far.piece { return none }
  Lead {
    front: near.piece,
    back: far.piece,
    least: far.height + clearance - near.height,
    barred: grazes(figure, survey, front, back)
      + grazes(figure, survey, back, front).map(steps => -steps),
  }
}

// Where a gap is next to a crossing, the broken end beyond it is at quite another depth, and would
// graze a beam that crossed level with its node. These are the slides of `one` past `other` that do
// that. The other beam may have a broken end beside it too, which counts as if it carried on.
fn grazes(figure: Figure, survey: Survey, one: Node, other: Node) -> List<Int> {
  broken_ends(figure, survey, one).flat_map(((arm, height)) => {
    beside = broken_ends(figure, survey, other).filter(end => end.0.rise() != arm.rise())
    [survey.place(other).height - height] + beside.map(end => end.1 - end.0.rise() - height)
  })
}

// Each of a node's arms that leads to a gap, and the height of the node beyond that.
fn broken_ends(figure: Figure, survey: Survey, node: Node) -> List<(Heading, Int)> {
  arms_of(figure, node)
    .filter(arm => survey.misfits.has(Strut.leaving(node.point, arm)))
    .map(arm => (arm, survey.place(node_at(figure, node.point.step(arm), arm.axis)).height))
}

// A weave is some pieces that each pass over all the others, directly or by way of the rest. It's a
// tangle if no sliding can keep its order, and then a piece that's later in `order` goes in front.
fn untangled(leads: [Lead], order: Set<Int>) -> List<Lead> {
  claim result.size == leads.size
    and every i, lead in leads { result[i] == lead or result[i] == reversed(lead) }
  claim every slides: Slides {
    if slides.keeps_all(leads) { result == leads }
  }

  edges = leads.map(lead => (lead.front, lead.back))
  tangles = graph.strongly_connected_components(order.keys(), edges)
    .filter(weave => weave.size > 1)
    .map(weave => Set.of(weave))
    .filter(weave => find_slides(leads.filter(lead => is_within(lead, weave))) is none)
  leads.map(lead => {
    is_tangled = tangles.any(tangle => is_within(lead, tangle))
    if is_tangled and rank(order, lead.front) < rank(order, lead.back) {
      reversed(lead)
    } else {
      lead
    }
  })
}

fn rank(order: Set<Int>, piece: Int) -> Int {
  order.position(piece) else panic("a piece isn't listed")
}

fn is_within(lead: Lead, pieces: Set<Int>) -> Bool {
  pieces.has(lead.front) and pieces.has(lead.back)
}

// The same crossing, with its other beam in front.
fn reversed(lead: Lead) -> Lead {
  Lead {
    front: lead.back,
    back: lead.front,
    least: 2 * clearance - lead.least,
    barred: lead.barred.map(steps => -steps),
  }
}

// The pieces, in the order that their highest points come down the page.
fn pieces_from_the_top(survey: Survey) -> Set<Int> {
  nodes = survey.places.keys().sorted_by(node => (position(node.point).y, node.level))
  Set.of(nodes.map(node => survey.place(node).piece))
}
