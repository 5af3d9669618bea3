part of pose

// A pose that leaves anything on the sheet hasn't gone far enough for a sum to overflow.
pub spec fn Pose.is_within_reach(self) -> Bool { -40 <= @shift.a <= 40 and -40 <= @shift.b <= 40 }

proof fn a_point_is_carried(pose: Pose, figure: Figure, moved: Figure, point: Point) {
  require figure.touches(point) and pose.is_within_reach()
  require every made in moved.struts {
    any from in figure.struts { pose.strut(from) == made }
  }

  require every strut in figure.struts { moved.struts.has(pose.strut(strut)) }
  require moved.stack(pose.point(point)) == pose.stack(figure.stack(point))
  claim pose.finds_at(figure, moved, point)

  prove every arm: Heading {
    moved.has_arm(pose.point(point), pose.heading(arm)) == figure.has_arm(point, arm)
  } by {
    prove Strut.leaving(pose.point(point), pose.heading(arm))
      == pose.strut(Strut.leaving(point, arm))
  }
}

spec fn Pose.takes(self, steps: [Heading], posed: [Heading]) -> Bool {
  posed.size == steps.size and every i, step in steps { posed[i] == @heading(step) }
}

// The heading that a pose turns into this one.
spec fn Pose.source_of(self, heading: Heading) -> Heading {
  axis = if @axis(:x) == heading.axis {
    Axis.x
  } else if @axis(:y) == heading.axis {
    Axis.y
  } else {
    Axis.z
  }

  if heading.rise() > 0 { axis.uphill() } else { axis.downhill() }
}

proof fn a_posed_walk_rises(pose: Pose, steps: [Heading], posed: [Heading]) {
  require pose.takes(steps, posed)
  claim rise_of(posed) == rise_of(steps)

  if steps.size > 0 { a_posed_walk_rises(pose, steps[1..], posed[1..]) }
}

proof fn a_posed_walk_leads(
  pose: Pose,
  part: Figure,
  whole: Figure,
  from: (Point, Axis),
  steps: [Heading],
  posed: [Heading],
  to: (Point, Axis),
) {
  require pose.finds(part, whole) and pose.takes(steps, posed)
  require part.has_beam(from.0, from.1) and part.has_beam(to.0, to.1)

  spec was = node_at(part, from.0, from.1)
  spec now = node_at(whole, pose.point(from.0), pose.axis(from.1))
  claim leads(part, was, steps, node_at(part, to.0, to.1))
    == leads(whole, now, posed, node_at(whole, pose.point(to.0), pose.axis(to.1)))

  prove pose.finds_at(part, whole, from.0)
  if steps.first() is some(first) {
    prove can_leave(part, was, first) == can_leave(whole, now, posed[0])
    if can_leave(part, was, first) {
      prove pose.point(from.0.step(first)) == pose.point(from.0).step(posed[0])
      a_posed_walk_leads(
        pose,
        part,
        whole,
        (from.0.step(first), first.axis),
        steps[1..],
        posed[1..],
        to,
      )
    }
  }
}

proof fn the_same_beam_is_nearer(
  pose: Pose,
  part: Figure,
  whole: Figure,
  point: Point,
  near: Axis,
  far: Axis,
) {
  require pose.finds(part, whole) and part.has_beam(point, near) and part.has_beam(point, far)

  spec at = pose.point(point)
  spec was = node_at(part, point, far)
  spec was_near = node_at(part, point, near)
  spec now = node_at(whole, at, pose.axis(far))
  spec now_near = node_at(whole, at, pose.axis(near))
  claim is_really_nearer(part, was_near, was) == is_really_nearer(whole, now_near, now)

  prove every walk: Walk {
    (if leads(part, was, walk.steps, was) { walks.climbs(whole, now, now, rise_of(walk.steps)) })
      and (if leads(part, was, walk.steps, was_near) {
        walks.climbs(whole, now, now_near, rise_of(walk.steps))
      })
  } by {
    posed = pose.steps(walk.steps)
    a_posed_walk_rises(pose, walk.steps, posed)
    a_posed_walk_leads(pose, part, whole, (point, far), walk.steps, posed, (point, far))
    a_posed_walk_leads(pose, part, whole, (point, far), walk.steps, posed, (point, near))
  }

  prove every walk: Walk {
    (if leads(whole, now, walk.steps, now) { walks.climbs(part, was, was, rise_of(walk.steps)) })
      and (if leads(whole, now, walk.steps, now_near) {
        walks.climbs(part, was, was_near, rise_of(walk.steps))
      })
  } by {
    steps = walk.steps.map(step => pose.source_of(step))

    // Each walk in the whole is one of the part's, posed, and rises just as far.
    a_posed_walk_rises(pose, steps, walk.steps)
    a_posed_walk_leads(pose, part, whole, (point, far), steps, walk.steps, (point, far))
    a_posed_walk_leads(pose, part, whole, (point, far), steps, walk.steps, (point, near))
  }
}
