// Where some beams have been carried, and how they've been turned on the way.
part proofs/pose

import ./figure { Figure }
import ./grid { Axis, Heading, Point, Strut }
import ./stack { Stack }
import ./survey { node_at }
import ./walks { Walk, can_leave, is_really_nearer, leads, rise_of }

pub type Thirds = Int where 0 <= it <= 2

// The beams are mirrored, then turned round the middle of the sheet, and then shifted. None of that
// changes which way is uphill, so it leaves depth alone.
pub data Pose { is_mirrored: Bool = false, turns: Thirds = 0, shift: Point = Point {} }

pub fn Pose.axis(self, axis: Axis) -> Axis {
  mirrored = if @is_mirrored { mirror_of(axis) } else { axis }
  match @turns {
    0 => mirrored
    1 => turn_of(mirrored)
    else => turn_of(turn_of(mirrored))
  }
}

table turn_of(axis: Axis) -> Axis {
  :x => :y
  :y => :z
  :z => :x
}

table mirror_of(axis: Axis) -> Axis {
  :x => :y
  :y => :x
  :z => :z
}

pub fn Pose.point(self, point: Point) -> Point {
  (a, b) = if @is_mirrored { (point.b, point.a) } else { (point.a, point.b) }
  turned = match @turns {
    0 => Point { a, b }
    1 => Point { a: -b, b: a - b }
    else => Point { a: b - a, b: -a }
  }

  turned.plus(@shift)
}

pub fn Pose.strut(self, strut: Strut) -> Strut {
  Strut { foot: @point(strut.foot), axis: @axis(strut.axis) }
}

// Each beam takes its level with it.
fn Pose.stack(self, stack: Stack) -> Stack {
  (x, y) = if @is_mirrored { (stack.y, stack.x) } else { (stack.x, stack.y) }
  match @turns {
    0 => Stack { ..stack, x, y }
    1 => Stack { ..stack, x: stack.z, y: x, z: y }
    else => Stack { ..stack, x: y, y: stack.z, z: x }
  }
}

// Whether one figure, in this pose, is whole pieces of another. It has the same beams, joints,
// crossings and choices there, and is joined to nothing else.
pub spec fn Pose.finds(self, part: Figure, whole: Figure) -> Bool {
  every point: Point {
    if part.touches(point) { @finds_at(part, whole, point) }
  }
}

pub spec fn Pose.finds_at(self, part: Figure, whole: Figure, point: Point) -> Bool {
  at = @point(point)
  (if part.is_crossing(point) { whole.stack(at).is_chosen == part.stack(point).is_chosen })
    and every axis: Axis {
      along = @axis(axis)
      if part.has_beam(point, axis) {
        whole.has_arm(at, along.uphill()) == part.has_arm(point, axis.uphill())
          and whole.has_arm(at, along.downhill()) == part.has_arm(point, axis.downhill())
          and every other: Axis {
            whole.joins(at, along, @axis(other)) == part.joins(point, axis, other)
              and (if part.has_beam(point, other) {
                whole.covers(at, along, @axis(other)) == part.covers(point, axis, other)
              })
          }
      }
    }
}

// Returns none if any of the figure would be off the sheet.
pub fn Pose.figure(self, figure: Figure) -> Figure? {
  claim (result is none) == any strut in figure.struts { not @strut(strut).is_on_sheet() }
  claim if result is some(moved) {
    @finds(figure, moved) and (figure.is_empty() or @is_within_reach())
  }

  claim if result is some(moved) {
    every made in moved.struts {
      any strut in figure.struts { @strut(strut) == made }
    }
  }

  var struts = Set<Strut>(), stacks = Map<Point, Stack>()
  for strut in figure.struts {
    invariant every made in struts {
      any from in figure.struts { @strut(from) == made }
    }

    invariant every done in figure.struts { _rest.has(done) or struts.has(@strut(done)) }
    invariant struts.size == 0 or @is_within_reach()

    if not @strut(strut).is_on_sheet() { return none }
    struts.add(@strut(strut))
  }

  points = figure.points()
  prove every point in points { point.is_on_sheet() and @is_within_reach() }
  for point in points {
    invariant every from in points {
      is_carried = not _rest.has(from) and figure.stacks.has(from)
      stacks.get(@point(from)) == if is_carried { some(@stack(figure.stack(from))) } else { none }
    }

    if figure.stacks.get(point) is some(stack) { stacks[@point(point)] = @stack(stack) }
  }

  moved = try Figure.from_parts(struts, stacks)
  prove every point: Point {
    if figure.touches(point) { @finds_at(figure, moved, point) }
  } by {
    a_point_is_carried(self, figure, moved, point)
  }

  moved
}

// Pieces that are found whole in a figure have the same loops there, each with the same sum.
pub proof fn a_piece_keeps_its_loops(
  pose: Pose,
  part: Figure,
  whole: Figure,
  start: Point,
  axis: Axis,
  steps: [Heading],
) {
  require pose.finds(part, whole) and part.has_beam(start, axis)

  spec was = node_at(part, start, axis)
  spec now = node_at(whole, pose.point(start), pose.axis(axis))
  claim leads(whole, now, pose.steps(steps), now) == leads(part, was, steps, was)
  claim rise_of(pose.steps(steps)) == rise_of(steps)

  a_posed_walk_leads(pose, part, whole, (start, axis), steps, pose.steps(steps), (start, axis))
  a_posed_walk_rises(pose, steps, pose.steps(steps))
}

// And wherever two of their beams cross, that cheats just if it did.
pub proof fn a_piece_keeps_its_cheats(
  pose: Pose,
  part: Figure,
  whole: Figure,
  point: Point,
  front: Axis,
  back: Axis,
) {
  require pose.finds(part, whole) and part.has_beam(point, front) and part.has_beam(point, back)
  claim hides_a_nearer_beam(whole, pose.point(point), pose.axis(front), pose.axis(back))
    == hides_a_nearer_beam(part, point, front, back)

  the_same_beam_is_nearer(pose, part, whole, point, back, front)
}

spec fn hides_a_nearer_beam(figure: Figure, point: Point, front: Axis, back: Axis) -> Bool {
  figure.covers(point, front, back)
    and is_really_nearer(figure, node_at(figure, point, back), node_at(figure, point, front))
}

spec fn Pose.steps(self, steps: [Heading]) -> [Heading] { steps.map(step => @heading(step)) }

spec fn Pose.heading(self, heading: Heading) -> Heading {
  if heading.rise() > 0 { @axis(heading.axis).uphill() } else { @axis(heading.axis).downhill() }
}

pub fn Pose.shifted(self, offset: Point) -> Pose { Pose { ..self, shift: @shift.plus(offset) } }

// A third of a circle clockwise. The pivot is a point of the beams as they were, and stays still.
pub fn Pose.turned(self, pivot: Point) -> Pose {
  claim result.point(pivot) == @point(pivot)
  claim every axis: Axis { result.axis(axis) == turn_of(@axis(axis)) }

  Pose { ..self, turns: (@turns + 1) % 3 }.pinned(pivot, @point(pivot))
}

// In a mirror, the turns that have been made so far go the other way.
pub fn Pose.mirrored(self, pivot: Point) -> Pose {
  claim result.point(pivot) == @point(pivot)
  claim every axis: Axis { result.axis(axis) == mirror_of(@axis(axis)) }

  Pose { is_mirrored: not @is_mirrored, turns: (3 - @turns) % 3 }.pinned(pivot, @point(pivot))
}

fn Pose.pinned(self, pivot: Point, place: Point) -> Pose { @shifted(place.minus(@point(pivot))) }

pub proof fn three_turns_or_two_mirrors_change_nothing(pose: Pose, pivot: Point) {
  claim pose.turned(pivot).turned(pivot).turned(pivot) == pose
  claim pose.mirrored(pivot).mirrored(pivot) == pose
}
