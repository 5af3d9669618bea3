// Bringing forward the beams that a stroke goes over.
part of figure

// Where a stroke goes straight through a point, along a beam that's there already or for a second
// time, in the order that it does so. A stroke that leaves the sheet ends at the border.
fn Figure.passes_to_bring_forward(self, stroke: Stroke) -> List<(Point, Axis)> {
  claim every (point, axis) in result { stroke.passes_along(point, axis) }
  claim @lists_the_last_passes(stroke, stroke.steps.size, result)

  points = stroke.points()
  proof a_track_has_the_struts(stroke, points)
  var passes = List<(Point, Axis)>(), passed = Set<Point>()
  for i in 1..stroke.steps.size {
    invariant every (point, axis) in passes { stroke.passes_along(point, axis) }
    invariant @lists_the_last_passes(stroke, i, passes)

    (point, heading) = (points[i], stroke.steps[i])
    if stroke.steps[i - 1] != heading { continue }
    if not points[i - 1].is_on_sheet() or not points[i + 1].is_on_sheet() { continue }
    if @has_beam(point, heading.axis) or passed.has(point) { passes.push((point, heading.axis)) }
    passed.add(point)
  }

  passes
}

spec fn Figure.lists_the_last_passes(
  self,
  stroke: Stroke,
  end: Int,
  passes: [(Point, Axis)],
) -> Bool {
  every point: Point {
    every i, step in stroke.steps {
      if stroke.passes_last(i, point, end) and @has_beam(point, step.axis) {
        last_axis_at(passes, point) == step.axis
      }
    }
  }
}

// Brings each beam to the front in turn. A crossing that someone has chosen stays as it is.
fn Figure.bring_forward(edit self, passes: [(Point, Axis)]) {
  claim preserves(old self, self) and has_same_frame(old self, self)
  claim @has_the_last_in_front(passes) and overtakes_only_by(old self, self, passes)

  for i, (point, axis) in passes {
    invariant preserves(old self, self) and has_same_frame(old self, self)
    invariant @has_the_last_in_front(passes[..i]) and overtakes_only_by(old self, self, passes)

    if not @stack(point).is_chosen and Axis.all.any(other => @covers(point, other, axis)) {
      @stacks[point] = @stack(point).brought_forward(axis)
    }
  }
}

spec fn Figure.has_the_last_in_front(self, passes: [(Point, Axis)]) -> Bool {
  every point: Point {
    if last_axis_at(passes, point) is some(axis) and @has_beam(point, axis) {
      @is_in_front(point, axis) or @stack(point).is_chosen
    }
  }
}

spec fn overtakes_only_by(before: Figure, after: Figure, passes: [(Point, Axis)]) -> Bool {
  every point: Point {
    every front: Axis {
      every back: Axis {
        if before.covers(point, front, back) and not after.covers(point, front, back) {
          any axis: Axis {
            passes.has((point, axis)) and (axis == back or after.joins(point, axis, back))
          }
        }
      }
    }
  }
}

// The axis of the last listed pass through a point.
spec fn last_axis_at(passes: [(Point, Axis)], point: Point) -> Axis? {
  last = try passes.last()
  if last.0 == point { last.1 } else { last_axis_at(passes[..passes.size - 1], point) }
}
