// What it means to walk along a figure's beams. The claims about loops and depth are written in
// these terms, so that they don't depend on how the survey or the census works. None of it runs.
part proofs/walks

import ./figure { Figure }
import ./grid { Heading, Strut }
import ./survey { Node, foot_of, head_of, node_at }

// A proof's lists can be any length, so this stands for every walk.
pub spec data Walk { steps: List<Heading> }

pub spec fn rise_of(steps: [Heading]) -> Int { steps.sum(step => step.rise()) }

// A walk can only go on along its own beam, or one that's joined to it.
pub spec fn can_leave(figure: Figure, node: Node, heading: Heading) -> Bool {
  figure.has_arm(node.point, heading) and node == node_at(figure, node.point, heading.axis)
}

pub spec fn neighbor(figure: Figure, node: Node, heading: Heading) -> Node {
  require node.point.is_on_sheet()

  node_at(figure, node.point.step(heading), heading.axis)
}

pub spec fn leads(figure: Figure, from: Node, steps: [Heading], to: Node) -> Bool {
  first = steps.first() else return from == to
  can_leave(figure, from, first) and leads(figure, neighbor(figure, from, first), steps[1..], to)
}

// Whether some walk from one node to another rises by just this much.
pub spec fn climbs(figure: Figure, from: Node, to: Node, rise: Int) -> Bool {
  opaque

  any walk: Walk {
    leads(figure, from, walk.steps, to) and rise_of(walk.steps) == rise
  }
}
