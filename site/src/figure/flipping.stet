// Choosing a crossing's order by hand, which is what a tap does.
part of figure

// Brings the beam at the back of a crossing to the front.
pub fn Figure.flip(edit self, point: Point) {
  claim @struts == old @struts
  claim every other: Point { other == point or @stack(other) == old @stack(other) }
  claim if old @is_crossing(point) { @stack(point).is_chosen } else { identical(self, old self) }

  // No joint is made or broken, so the loops stay as they were.
  claim every one: Axis {
    every other: Axis { @joins(point, one, other) == old @joins(point, one, other) }
  }

  // Whatever was in front is now behind something.
  claim every front: Axis {
    if old @is_crossing(point) and old @is_in_front(point, front) { not @is_in_front(point, front) }
  }

  claim if old @shows_true_depths() { @shows_true_depths() }

  if not @is_crossing(point) { return }
  @stacks[point] = @stack(point).chosen_in_front(@beams_at(point)[0])
  proof walks.crossings_leave_depth_alone(old self, self)
}
