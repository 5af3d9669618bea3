part of meeting

spec fn Side.describes(self, figure: Figure, point: Point) -> Bool {
  @is_chosen() == has_choice(figure, point) and every axis: Axis {
    @level(axis)
      == if figure.has_beam(point, axis) { Int(figure.stack(point).level(axis)) } else { -1 }
  }
}

// This is `suits`, with no figures to look things up in.
spec fn Meeting.is_suited_by(self, order: Stack) -> Bool {
  @keeps_choice(@resting, order) and @keeps_choice(@held, order) and every one: Axis {
    every other: Axis {
      if one != other and @has_beam(one) and @has_beam(other) {
        (order.level(one) == order.level(other)) == @will_join(one, other)
      }
    }
  }
}
