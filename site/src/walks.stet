// What it means to walk along a figure's beams. The claims about loops and depth are written in
// these terms, so that they don't depend on how the survey or the census works. None of it runs.
part proofs/walks

import ./figure { Figure, has_same_frame }
import ./grid { Axis, Heading, Point, Strut, is_track }
import ./stack { Stack }
import ./survey { Node, foot_of, head_of, node_at }

// A proof's lists can be any length, so this stands for every walk.
pub spec data Walk { steps: List<Heading> }

pub spec fn rise_of(steps: [Heading]) -> Int { steps.sum(step => step.rise()) }

// A walk can only go on along its own beam, or one that's joined to it.
pub spec fn can_leave(figure: Figure, node: Node, heading: Heading) -> Bool {
  figure.has_arm(node.point, heading) and node == node_at(figure, node.point, heading.axis)
}

pub spec fn neighbor(figure: Figure, node: Node, heading: Heading) -> Node {
  require node.point.is_on_sheet()

  node_at(figure, node.point.step(heading), heading.axis)
}

pub spec fn leads(figure: Figure, from: Node, steps: [Heading], to: Node) -> Bool {
  first = steps.first() else return from == to
  can_leave(figure, from, first) and leads(figure, neighbor(figure, from, first), steps[1..], to)
}

// Whether some steps from a point keep to the figure, and come back to the beam that they began on.
pub spec fn is_round_trip(figure: Figure, start: Point, steps: [Heading]) -> Bool {
  any node: Node { node.point == start and leads(figure, node, steps, node) }
}

pub spec fn backward(steps: [Heading]) -> [Heading] {
  steps.map(step => step.opposite()).reversed()
}

// Whether some walk from one node to another rises by just this much.
pub spec fn climbs(figure: Figure, from: Node, to: Node, rise: Int) -> Bool {
  opaque

  any walk: Walk {
    leads(figure, from, walk.steps, to) and rise_of(walk.steps) == rise
  }
}

// A node's piece could be built if every walk that comes back to it comes back to the same height.
pub spec fn could_be_built(figure: Figure, node: Node) -> Bool {
  opaque

  every walk: Walk {
    if leads(figure, node, walk.steps, node) { rise_of(walk.steps) == 0 }
  }
}

// Whether two nodes are part of one piece that could be built, with the first nearer to the eye.
pub spec fn is_really_nearer(figure: Figure, near: Node, far: Node) -> Bool {
  opaque

  could_be_built(figure, far) and any walk: Walk {
    leads(figure, far, walk.steps, near) and rise_of(walk.steps) > 0
  }
}

// Whether true depth has a say at a point, since one of its beams is really nearer than another.
pub spec fn has_a_nearer_beam(figure: Figure, point: Point) -> Bool {
  any near: Axis {
    any far: Axis {
      figure.has_beam(point, near)
        and figure.has_beam(point, far)
        and is_really_nearer(figure, node_at(figure, point, near), node_at(figure, point, far))
    }
  }
}

// Whether a crossing shows a beam in front of one that's really nearer, as Escher's cube does.
pub spec fn cheats_at(figure: Figure, point: Point) -> Bool {
  would_cheat(figure, point, figure.stack(point))
}

// Whether a crossing would cheat, if its beams were put in this order.
pub spec fn would_cheat(figure: Figure, point: Point, order: Stack) -> Bool {
  any front: Axis {
    any back: Axis {
      figure.has_beam(point, front)
        and figure.has_beam(point, back)
        and order.level(front) > order.level(back)
        and is_really_nearer(figure, node_at(figure, point, back), node_at(figure, point, front))
    }
  }
}
