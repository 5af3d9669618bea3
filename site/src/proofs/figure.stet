part of figure

proof fn a_joined_track_leads(figure: Figure, steps: [Heading], track: [Point], from: Int) {
  require track.size > 0 and is_track(track, track[0], steps) and 0 <= from < steps.size
  require every i, step in steps {
    figure.has_arm(track[i], step)
      and figure.has_arm(track[i + 1], step.opposite())
      and not figure.crosses_after(steps, track, i)
  }

  claim leads(
    figure,
    node_at(figure, track[from], steps[from].axis),
    steps[from..],
    node_at(figure, track[steps.size], steps[steps.size - 1].axis),
  )
  decreases steps.size - from

  if from + 1 < steps.size {
    a_joined_track_leads(figure, steps, track, from + 1)
    prove not figure.crosses_after(steps, track, from)
    prove node_at(figure, track[from + 1], steps[from].axis)
      == node_at(figure, track[from + 1], steps[from + 1].axis)
  }
}

proof fn a_closed_track_is_a_round_trip(figure: Figure, steps: [Heading], track: [Point]) {
  require track.size > 1 and is_track(track, track[0], steps) and track[steps.size] == track[0]
  require every i, step in steps {
    figure.has_arm(track[i], step)
      and figure.has_arm(track[i + 1], step.opposite())
      and not figure.crosses_after(steps, track, i)
  }

  claim is_round_trip(figure, track[0], steps)

  a_joined_track_leads(figure, steps, track, 0)
  prove node_at(figure, track[0], steps[0].axis)
    == node_at(figure, track[0], steps[steps.size - 1].axis)
}

// The axis of the last listed pass through a point.
spec fn last_axis_at(passes: [(Point, Axis)], point: Point) -> Axis? {
  last = try passes.last()
  if last.0 == point { last.1 } else { last_axis_at(passes[..passes.size - 1], point) }
}

spec fn Figure.lists_the_last_passes(
  self,
  stroke: Stroke,
  end: Int,
  passes: [(Point, Axis)],
) -> Bool {
  every point: Point {
    every i, step in stroke.steps {
      if stroke.passes_last(i, point, end) and @has_beam(point, step.axis) {
        last_axis_at(passes, point) == step.axis
      }
    }
  }
}

spec fn Figure.has_the_last_in_front(self, passes: [(Point, Axis)]) -> Bool {
  every point: Point {
    if last_axis_at(passes, point) is some(axis) and @has_beam(point, axis) {
      @is_in_front(point, axis) or @stack(point).is_chosen
    }
  }
}

spec fn overtakes_only_by(before: Figure, after: Figure, passes: [(Point, Axis)]) -> Bool {
  every point: Point {
    every front: Axis {
      every back: Axis {
        if before.covers(point, front, back) and not after.covers(point, front, back) {
          any axis: Axis {
            passes.has((point, axis)) and (axis == back or after.joins(point, axis, back))
          }
        }
      }
    }
  }
}
