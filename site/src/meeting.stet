// What happens at one point where held beams land on resting ones.
part proofs/meeting

import ./figure { Figure }
import ./grid { Axis, Point }
import ./stack { Stack }

// Whether two beams have to be joined once they've landed. It's what the claims go by, and never
// runs.
pub spec fn must_join(resting: Figure, held: Figure, point: Point, one: Axis, other: Axis) -> Bool {
  stops = any axis: Axis { resting.has_end(point, axis) or held.has_end(point, axis) }
  only_cross = resting.is_crossing(point) or held.is_crossing(point)
  one != other
    and has_either(resting, held, point, one)
    and has_either(resting, held, point, other)
    and (resting.joins(point, one, other)
      or held.joins(point, one, other)
      or (stops and not only_cross)
      or any via: Axis {
        (resting.joins(point, one, via) and held.joins(point, via, other))
          or (held.joins(point, one, via) and resting.joins(point, via, other))
      })
}

spec fn has_either(resting: Figure, held: Figure, point: Point, axis: Axis) -> Bool {
  resting.has_beam(point, axis) or held.has_beam(point, axis)
}

pub spec fn must_join_a_crossing(resting: Figure, held: Figure, point: Point) -> Bool {
  any one: Axis {
    any other: Axis {
      (resting.covers(point, one, other) or held.covers(point, one, other))
        and must_join(resting, held, point, one, other)
    }
  }
}

pub spec fn has_choice(side: Figure, point: Point) -> Bool {
  side.is_crossing(point) and side.stack(point).is_chosen
}

// Whether an order has just the joints that it must, and leaves each side's choice as it was.
pub spec fn suits(order: Stack, resting: Figure, held: Figure, point: Point) -> Bool {
  every one: Axis {
    every other: Axis {
      if one != other
          and has_either(resting, held, point, one)
          and has_either(resting, held, point, other) {
        (order.level(one) == order.level(other)) == must_join(resting, held, point, one, other)
          and respects(order, resting, point, one, other)
          and respects(order, held, point, one, other)
      }
    }
  }
}

spec fn respects(order: Stack, side: Figure, point: Point, one: Axis, other: Axis) -> Bool {
  if has_choice(side, point) {
    (if side.covers(point, one, other) { order.level(one) > order.level(other) })
      and (if side.is_in_front(point, one) { order.level(one) >= order.level(other) })
  }
}

pub fn joins_a_crossing(resting: Figure, held: Figure, point: Point) -> Bool {
  claim result == must_join_a_crossing(resting, held, point)

  Meeting(resting, held, point).joins_a_crossing()
}

// How the beams lie once they've landed, or none if they can't without changing a chosen crossing.
pub fn order_at(resting: Figure, held: Figure, point: Point) -> Stack? {
  proved require not must_join_a_crossing(resting, held, point)
  claim if result is some(order) {
    suits(order, resting, held, point)
      and order.is_chosen == (has_choice(resting, point) or has_choice(held, point))
  } else {
    every order: Stack { not suits(order, resting, held, point) }
  }

  meeting = Meeting(resting, held, point)
  prove every order: Stack {
    suits(order, resting, held, point) == meeting.is_suited_by(order)
  }

  meeting.stack()
}

// What one of the two figures has at the point.
data Side { x: Bool, y: Bool, z: Bool, has_end: Bool, stack: Stack }

fn Side.of(figure: Figure, point: Point) -> Side {
  Side {
    x: figure.has_beam(point, :x),
    y: figure.has_beam(point, :y),
    z: figure.has_beam(point, :z),
    has_end: Axis.all.any(axis => figure.has_end(point, axis)),
    stack: figure.stack(point),
  }
}

// A beam's level, or -1 if there's none along that axis.
fn Side.level(self, axis: Axis) -> Int {
  is_there = match axis {
    :x => @x
    :y => @y
    :z => @z
  }

  if is_there { @stack.level(axis) } else { -1 }
}

fn Side.joins(self, one: Axis, other: Axis) -> Bool { @level(one) == @level(other) >= 0 }

fn Side.covers(self, front: Axis, back: Axis) -> Bool { @level(front) > @level(back) >= 0 }

fn Side.is_crossing(self) -> Bool { any_two((front, back) => @covers(front, back)) }

fn Side.is_chosen(self) -> Bool { @stack.is_chosen and @is_crossing() }

fn any_two(test: fn(Axis, Axis) -> Bool) -> Bool {
  Axis.all.any(one => Axis.all.any(other => test(one, other)))
}

type Meeting { resting: Side, held: Side }

fn Meeting.new(resting: Figure, held: Figure, point: Point) -> Meeting {
  claim result.resting.describes(resting, point) and result.held.describes(held, point)
  claim result.joins_a_crossing() == must_join_a_crossing(resting, held, point)
  claim every one: Axis {
    every other: Axis {
      one == other or result.will_join(one, other) == must_join(resting, held, point, one, other)
    }
  }

  Meeting { resting: Side.of(resting, point), held: Side.of(held, point) }
}

fn Meeting.has_beam(self, axis: Axis) -> Bool {
  @resting.level(axis) >= 0 or @held.level(axis) >= 0
}

// Beams along one line become one, so a joint on each side can link two others through it.
fn Meeting.will_join(self, one: Axis, other: Axis) -> Bool {
  if (@resting.has_end or @held.has_end)
      and not @resting.is_crossing()
      and not @held.is_crossing() {
    return @has_beam(one) and @has_beam(other)
  }

  Axis.all.any(via => @is_joined_already(one, via) and @is_joined_already(via, other))
}

fn Meeting.is_joined_already(self, one: Axis, other: Axis) -> Bool {
  @resting.joins(one, other) or @held.joins(one, other)
}

fn Meeting.joins_a_crossing(self) -> Bool {
  any_two((one, other) => {
    (@resting.covers(one, other) or @held.covers(one, other)) and @will_join(one, other)
  })
}

// Held beams start in front. They go behind a chosen crossing, unless their own choice forbids
// that.
fn Meeting.stack(self) -> Stack? {
  proved require not @joins_a_crossing()
  claim if result is some(order) { @is_suited_by(order) }
  claim if result is some(order) {
    order.is_chosen == (@resting.is_chosen() or @held.is_chosen())
  }

  claim if result is none {
    every order: Stack { not @is_suited_by(order) }
  }

  held_first = @stacked(@held, @resting)
  if not @resting.is_chosen() { return held_first }
  [@stacked(@resting, @held), held_first].first_where(
    stack => @keeps_choice(@resting, stack) and @keeps_choice(@held, stack)
  )
}

// One side's beams in their own order, in front of whatever the other side adds.
fn Meeting.stacked(self, front: Side, back: Side) -> Stack {
  Stack { is_chosen: @resting.is_chosen() or @held.is_chosen() }.ordered_by(
    axis => @level_in(front, axis) * 4 + @level_in(back, axis)
  )
}

// The level that a side has for a beam, or for one that it will be joined to.
fn Meeting.level_in(self, side: Side, axis: Axis) -> Int {
  Axis.all
      .first_where(other => side.level(other) >= 0 and @will_join(axis, other))
      .map(other => side.level(other))
    else -1
}

fn Meeting.keeps_choice(self, side: Side, stack: Stack) -> Bool {
  not side.is_chosen() or not any_two((one, other) => {
    is_front = Axis.all.all(axis => side.level(axis) <= side.level(one))
    (side.covers(one, other) and stack.level(one) <= stack.level(other))
      or (is_front and @has_beam(other) and stack.level(one) < stack.level(other))
  })
}
