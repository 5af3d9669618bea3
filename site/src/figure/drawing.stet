// Drawing a stroke, which lays its beams, brings old ones forward and then settles the figure.
part of figure

// Adds a stroke's beams, apart from any part of them that's off the sheet, and brings forward those
// that it goes over.
pub fn Figure.draw(edit self, stroke: Stroke) {
  claim preserves(old self, self)
  claim @shows_true_depths()
  claim every strut: Strut {
    if stroke.runs_along(strut) {
      @struts.has(strut) == strut.is_on_sheet()
    } else {
      @struts.has(strut) == old @struts.has(strut)
    }
  }

  // Going over old beams changes no beam or joint, and so no loop. A label is a sum of its steps.
  claim if @struts == old @struts { has_same_frame(old self, self) }
  claim every start: Point {
    every walk: Walk {
      if @struts == old @struts {
        is_round_trip(self, start, walk.steps) == is_round_trip(old self, start, walk.steps)
      }
    }
  }

  // If its last pass through a point is along an old beam, that beam is in front, unless a choice
  // or true depth decides there.
  claim every point: Point {
    every i, step in stroke.steps {
      if stroke.passes_last(i, point, stroke.steps.size) and old @has_beam(point, step.axis) {
        @is_in_front(point, step.axis) or @stack(point).is_chosen or has_a_nearer_beam(self, point)
      }
    }
  }

  // No beam overtakes another, unless it or one that's joined to it was drawn over at that point.
  claim every point: Point {
    every front: Axis {
      every back: Axis {
        if old @covers(point, front, back) and not @covers(point, front, back) {
          has_a_nearer_beam(self, point) or any axis: Axis {
            stroke.passes_along(point, axis) and (axis == back or @joins(point, axis, back))
          }
        }
      }
    }
  }

  passes = @passes_to_bring_forward(stroke)

  // The order decides which beam a new one joins, so it's left alone until they've all been laid.
  @lay_along(stroke)
  @bring_forward(passes)
  @settle()
  proof walks.crossings_leave_loops_alone(old self, self)
}
