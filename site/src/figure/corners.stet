// Finding a stroke's corners that weren't joined, for the notice that says so.
part of figure

// Whether a stroke that has been drawn goes from one beam onto another that it isn't joined to.
pub fn Figure.parts_a_corner_of(self, stroke: Stroke) -> Bool {
  claim if stroke.points() returns track {
    result == any i in 0..stroke.steps.size { @crosses_after(stroke.steps, track, i) }
  }

  points = stroke.points()
  for i, heading in stroke.steps {
    invariant every done in 0..i { not @crosses_after(stroke.steps, points, done) }

    next = stroke.step_at(i + 1) else continue
    corner = points[i + 1]
    is_drawn = @has_arm(corner, heading.opposite()) and @has_arm(corner, next)
    if is_drawn and heading.axis != next.axis and not @joins(corner, heading.axis, next.axis) {
      return true
    }
  }

  false
}

// Whether a step and the next are both drawn, and one of their beams covers the other where they
// meet. The first step comes next after the last, if that ends where the first began.
spec fn Figure.crosses_after(self, steps: [Heading], track: [Point], i: Int) -> Bool {
  require 0 <= i < steps.size < track.size

  (corner, arriving, leaving) =
    (track[i + 1], steps[i], steps[if i + 1 < steps.size { i + 1 } else { 0 }])
  (i + 1 < steps.size or corner == track[0])
    and @has_arm(corner, arriving.opposite())
    and @has_arm(corner, leaving)
    and (@covers(corner, arriving.axis, leaving.axis)
      or @covers(corner, leaving.axis, arriving.axis))
}

// Nobody closes a stroke and is left with no loop and no notice.
pub proof fn a_closed_stroke_is_a_loop_or_says_why(figure: Figure, stroke: Stroke) {
  require stroke.steps.size > 0 and stroke.is_at(stroke.steps.size, stroke.start)

  // This is how `draw` leaves a figure.
  require every strut: Strut {
    if stroke.runs_along(strut) { figure.struts.has(strut) == strut.is_on_sheet() }
  }

  claim if stroke.leaves_the_sheet() returns false
      and figure.parts_a_corner_of(stroke) returns false {
    is_round_trip(figure, stroke.start, stroke.steps)
  }

  if stroke.leaves_the_sheet() returns false
      and figure.parts_a_corner_of(stroke) returns false
      and stroke.points() returns points {
    a_track_has_the_struts(stroke, points)
    prove points[stroke.steps.size] == stroke.start
    prove every i, step in stroke.steps {
      figure.has_arm(points[i], step) and figure.has_arm(points[i + 1], step.opposite())
    }

    prove every i in 0..stroke.steps.size { not figure.crosses_after(stroke.steps, points, i) }
    a_closed_track_is_a_round_trip(figure, stroke.steps, points)
  }
}

proof fn a_closed_track_is_a_round_trip(figure: Figure, steps: [Heading], track: [Point]) {
  require track.size > 1 and is_track(track, track[0], steps) and track[steps.size] == track[0]
  require every i, step in steps {
    figure.has_arm(track[i], step)
      and figure.has_arm(track[i + 1], step.opposite())
      and not figure.crosses_after(steps, track, i)
  }

  claim is_round_trip(figure, track[0], steps)

  a_joined_track_leads(figure, steps, track, 0)
  prove node_at(figure, track[0], steps[0].axis)
    == node_at(figure, track[0], steps[steps.size - 1].axis)
}

proof fn a_joined_track_leads(figure: Figure, steps: [Heading], track: [Point], from: Int) {
  require track.size > 0 and is_track(track, track[0], steps) and 0 <= from < steps.size
  require every i, step in steps {
    figure.has_arm(track[i], step)
      and figure.has_arm(track[i + 1], step.opposite())
      and not figure.crosses_after(steps, track, i)
  }

  claim leads(
    figure,
    node_at(figure, track[from], steps[from].axis),
    steps[from..],
    node_at(figure, track[steps.size], steps[steps.size - 1].axis),
  )
  decreases steps.size - from

  if from + 1 < steps.size {
    a_joined_track_leads(figure, steps, track, from + 1)
    prove not figure.crosses_after(steps, track, from)
    prove node_at(figure, track[from + 1], steps[from].axis)
      == node_at(figure, track[from + 1], steps[from + 1].axis)
  }
}
