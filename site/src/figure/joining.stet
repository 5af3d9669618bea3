// Joining a crossing's beams, or parting a joint's.
part of figure

// Joins all the beams of a crossing, or parts those of a joint. Returns false if it can do neither.
pub fn Figure.join_or_part(edit self, point: Point) -> Bool {
  spec was_crossing = old @is_crossing(point)
  spec goes_straight_on = every arm: Heading {
    old @has_arm(point, arm) == old @has_arm(point, arm.opposite())
  }

  spec was_joint = any one: Axis {
    any other: Axis { old @joins(point, one, other) }
  }

  claim result == (was_crossing or (was_joint and goes_straight_on))
  claim @struts == old @struts
  claim if result {
    @shows_true_depths() and not @stack(point).is_chosen
  } else {
    identical(self, old self)
  }

  // A crossing's beams are all joined, and a joint's are all parted.
  claim every one: Axis {
    every other: Axis {
      if result and one != other and @has_beam(point, one) and @has_beam(point, other) {
        @joins(point, one, other) == was_crossing
      }
    }
  }

  // Every other joint, crossing and choice is still there.
  claim every other: Point { other == point or preserves_at(old self, self, other) }

  if @is_crossing(point) {
    @stacks.swap_remove(point)
  } else if @can_part(point) {
    @stacks[point] = Stack { x: 0, y: 1, z: 2 }
  } else {
    return false
  }

  @settle()
  true
}

// Whether a point is a joint where every beam goes straight on.
pub fn Figure.can_part(self, point: Point) -> Bool {
  @is_junction(point)
    and not @is_crossing(point)
    and not Axis.all.any(axis => @has_end(point, axis))
}
