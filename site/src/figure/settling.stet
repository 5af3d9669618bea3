// The nearer-beam rule, which drawing, erasing, joining and landing all end with.
part of figure

// Puts the nearer beam in front, at each crossing that has one and that nobody has chosen.
pub fn Figure.settle(edit self) {
  claim preserves(old self, self) and has_same_frame(old self, self)
  claim @shows_true_depths()
  claim every point: Point {
    (cheats_at(old self, point) and has_a_nearer_beam(self, point))
      or @stack(point) == old @stack(point)
  }

  survey = Survey(self)
  orders = survey.cheating_crossings(self).map(point => (point, survey.true_order(self, point)))
  for i, (point, order) in orders {
    invariant preserves(old self, self) and has_same_frame(old self, self)
    invariant every at: Point {
      @stack(at) == old @stack(at)
        or (cheats_at(old self, at) and not would_cheat(old self, at, @stack(at)))
    }

    invariant every done in orders[..i] {
      @stack(done.0).is_chosen or not would_cheat(old self, done.0, @stack(done.0))
    }

    if not @stack(point).is_chosen { @stacks[point] = order }
  }

  proof walks.crossings_leave_depth_alone(old self, self)
}

// At each crossing that nobody has chosen, the nearer beam is in front.
pub spec fn Figure.shows_true_depths(self) -> Bool {
  every point: Point { @stack(point).is_chosen or not cheats_at(self, point) }
}
