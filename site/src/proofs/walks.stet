part of walks

pub proof fn walks_join(
  figure: Figure,
  from: Node,
  first: [Heading],
  via: Node,
  second: [Heading],
  to: Node,
) {
  require leads(figure, from, first, via) and leads(figure, via, second, to)
  claim leads(figure, from, first + second, to)

  if first.size > 0 {
    walks_join(figure, neighbor(figure, from, first[0]), first[1..], via, second, to)
  }
}

pub proof fn a_walk_climbs(figure: Figure, from: Node, steps: [Heading], to: Node) {
  require leads(figure, from, steps, to)
  claim climbs(figure, from, to, rise_of(steps))
}

pub proof fn climbs_add_up(
  figure: Figure,
  from: Node,
  via: Node,
  to: Node,
  first: Int,
  second: Int,
) {
  require climbs(figure, from, via, first) and climbs(figure, via, to, second)
  claim climbs(figure, from, to, first + second)

  prove every one: Walk {
    if leads(figure, from, one.steps, via) and rise_of(one.steps) == first {
      climbs(figure, from, to, first + second)
    }
  } by {
    prove every other: Walk {
      if leads(figure, via, other.steps, to) and rise_of(other.steps) == second {
        climbs(figure, from, to, first + second)
      }
    } by {
      walks_join(figure, from, one.steps, via, other.steps, to)
    }
  }
}

pub proof fn a_strut_goes_both_ways(figure: Figure, strut: Strut) {
  require figure.struts.has(strut)

  spec foot = foot_of(figure, strut)
  spec head = head_of(figure, strut)
  claim can_leave(figure, foot, strut.axis.uphill())
    and neighbor(figure, foot, strut.axis.uphill()) == head
  claim can_leave(figure, head, strut.axis.downhill())
    and neighbor(figure, head, strut.axis.downhill()) == foot
  claim climbs(figure, foot, head, 1) and climbs(figure, head, foot, -1)

  a_walk_climbs(figure, foot, [strut.axis.uphill()], head)
  a_walk_climbs(figure, head, [strut.axis.downhill()], foot)
}

pub proof fn a_step_is_along_a_strut(figure: Figure, from: Node, heading: Heading) {
  require can_leave(figure, from, heading)

  spec strut = Strut.leaving(from.point, heading)
  spec to = neighbor(figure, from, heading)
  claim figure.struts.has(strut)
  claim (heading.rise() == 1 and from == foot_of(figure, strut) and to == head_of(figure, strut))
    or (heading.rise() == -1 and from == head_of(figure, strut) and to == foot_of(figure, strut))
}

// Walks depend only on beams and joints, so reordering a crossing can't change what's nearer.
pub proof fn crossings_leave_depth_alone(before: Figure, after: Figure) {
  require has_same_frame(before, after)
  claim every point: Point {
    cheats_at(after, point) == would_cheat(before, point, after.stack(point))
      and has_a_nearer_beam(after, point) == has_a_nearer_beam(before, point)
  } by {
    prove every near: Axis {
      every far: Axis {
        if before.has_beam(point, near) and before.has_beam(point, far) {
          is_really_nearer(before, node_at(before, point, near), node_at(before, point, far))
            == is_really_nearer(after, node_at(after, point, near), node_at(after, point, far))
        }
      }
    } by {
      the_same_beam_is_nearer(before, after, point, near, far)
    }
  }
}

pub proof fn crossings_leave_loops_alone(before: Figure, after: Figure) {
  claim every start: Point {
    every walk: Walk {
      if has_same_frame(before, after) {
        is_round_trip(after, start, walk.steps) == is_round_trip(before, start, walk.steps)
      }
    }
  } by {
    if has_same_frame(before, after) { the_same_trip_is_round(before, after, start, walk.steps) }
  }
}

proof fn the_same_trip_is_round(before: Figure, after: Figure, start: Point, steps: [Heading]) {
  require has_same_frame(before, after)
  claim is_round_trip(after, start, steps) == is_round_trip(before, start, steps)

  if steps.first() is some(first) and before.has_arm(start, first) {
    the_same_walk_leads(before, after, (start, first.axis), steps, (start, first.axis))
  }
}

proof fn the_same_beam_is_nearer(
  before: Figure,
  after: Figure,
  point: Point,
  near: Axis,
  far: Axis,
) {
  require has_same_frame(before, after)
    and before.has_beam(point, near)
    and before.has_beam(point, far)
  claim is_really_nearer(before, node_at(before, point, near), node_at(before, point, far))
    == is_really_nearer(after, node_at(after, point, near), node_at(after, point, far))

  (was, now) = (node_at(before, point, far), node_at(after, point, far))
  prove every walk: Walk {
    leads(before, was, walk.steps, was) == leads(after, now, walk.steps, now)
  } by {
    the_same_walk_leads(before, after, (point, far), walk.steps, (point, far))
  }

  prove every walk: Walk {
    leads(before, was, walk.steps, node_at(before, point, near))
      == leads(after, now, walk.steps, node_at(after, point, near))
  } by {
    the_same_walk_leads(before, after, (point, far), walk.steps, (point, near))
  }
}

proof fn the_same_walk_leads(
  before: Figure,
  after: Figure,
  from: (Point, Axis),
  steps: [Heading],
  to: (Point, Axis),
) {
  require has_same_frame(before, after)
    and before.has_beam(from.0, from.1)
    and before.has_beam(to.0, to.1)
  claim leads(before, node_at(before, from.0, from.1), steps, node_at(before, to.0, to.1))
    == leads(after, node_at(after, from.0, from.1), steps, node_at(after, to.0, to.1))

  if steps.first() is some(first) {
    prove before.joins(from.0, from.1, first.axis) == after.joins(from.0, from.1, first.axis)
    prove can_leave(before, node_at(before, from.0, from.1), first)
      == can_leave(after, node_at(after, from.0, from.1), first)
    if before.has_arm(from.0, first) {
      the_same_walk_leads(before, after, (from.0.step(first), first.axis), steps[1..], to)
    }
  } else {
    prove before.joins(from.0, from.1, to.1) == after.joins(from.0, from.1, to.1)
  }
}

proof fn a_walk_reverses(figure: Figure, from: Node, steps: [Heading], to: Node) {
  require leads(figure, from, steps, to)
  claim leads(figure, to, backward(steps), from)

  if steps.first() is some(first) {
    next = neighbor(figure, from, first)
    a_walk_reverses(figure, next, steps[1..], to)
    a_strut_goes_both_ways(figure, Strut.leaving(from.point, first))
    walks_join(figure, to, backward(steps[1..]), next, [first.opposite()], from)
    prove backward(steps) == backward(steps[1..]) + [first.opposite()]
  }
}

pub proof fn a_round_trip_reverses(figure: Figure, start: Point, steps: [Heading]) {
  require is_round_trip(figure, start, steps)
  claim is_round_trip(figure, start, backward(steps))

  prove every node: Node {
    if leads(figure, node, steps, node) { leads(figure, node, backward(steps), node) }
  } by {
    a_walk_reverses(figure, node, steps, node)
  }
}

proof fn a_walk_rotates(
  figure: Figure,
  node: Node,
  steps: [Heading],
  done: [Heading],
  points: [Point],
  count: Int,
) {
  require leads(figure, node, steps + done, node)
  require is_track(points, node.point, steps) and 0 <= count <= steps.size
  claim is_round_trip(figure, points[count], steps[count..] + done + steps[..count])
  decreases count

  if count > 0 {
    next = neighbor(figure, node, steps[0])
    walks_join(figure, next, steps[1..] + done, node, [steps[0]], next)
    a_walk_rotates(figure, next, steps[1..], done + [steps[0]], points[1..], count - 1)
  }
}

pub proof fn a_round_trip_starts_anywhere(
  start: Point,
  steps: [Heading],
  points: [Point],
  first: Int,
) {
  require is_track(points, start, steps) and 0 <= first <= steps.size

  spec rotated = steps[first..] + steps[..first]
  claim every figure: Figure {
    if is_round_trip(figure, start, steps) { is_round_trip(figure, points[first], rotated) }
  } by {
    prove every node: Node {
      if node.point == start and leads(figure, node, steps, node) {
        is_round_trip(figure, points[first], rotated)
      }
    } by {
      a_walk_rotates(figure, node, steps, [], points, first)
    }
  }
}
