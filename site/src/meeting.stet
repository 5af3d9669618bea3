// What happens at one point where held beams land on resting ones.
import ./figure { Figure }
import ./grid { Axis, Point }
import ./stack { Stack }

// What one of the two figures has at the point.
data Side { x: Bool, y: Bool, z: Bool, has_end: Bool, stack: Stack }

fn Side.of(figure: Figure, point: Point) -> Side {
  Side {
    x: figure.has_beam(point, :x),
    y: figure.has_beam(point, :y),
    z: figure.has_beam(point, :z),
    has_end: Axis.all.any(axis => figure.has_end(point, axis)),
    stack: figure.stack(point),
  }
}

// A beam's level, or -1 if there's none along that axis.
fn Side.level(self, axis: Axis) -> Int {
  is_there = match axis {
    :x => @x
    :y => @y
    :z => @z
  }

  if is_there { @stack.level(axis) } else { -1 }
}

fn Side.joins(self, one: Axis, other: Axis) -> Bool { @level(one) == @level(other) >= 0 }

fn Side.covers(self, front: Axis, back: Axis) -> Bool { @level(front) > @level(back) >= 0 }

fn Side.is_crossing(self) -> Bool { any_two((front, back) => @covers(front, back)) }

fn Side.is_chosen(self) -> Bool { @stack.is_chosen and @is_crossing() }

fn any_two(test: fn(Axis, Axis) -> Bool) -> Bool {
  Axis.all.any(one => Axis.all.any(other => test(one, other)))
}

pub type Meeting { resting: Side, held: Side }

pub fn Meeting.new(resting: Figure, held: Figure, point: Point) -> Meeting {
  Meeting { resting: Side.of(resting, point), held: Side.of(held, point) }
}

fn Meeting.has_beam(self, axis: Axis) -> Bool {
  @resting.level(axis) >= 0 or @held.level(axis) >= 0
}

// Beams along one line become one, so a joint on each side can link two others through it.
fn Meeting.will_join(self, one: Axis, other: Axis) -> Bool {
  if (@resting.has_end or @held.has_end)
      and not @resting.is_crossing()
      and not @held.is_crossing() {
    return @has_beam(one) and @has_beam(other)
  }

  Axis.all.any(via => @is_joined_already(one, via) and @is_joined_already(via, other))
}

fn Meeting.is_joined_already(self, one: Axis, other: Axis) -> Bool {
  @resting.joins(one, other) or @held.joins(one, other)
}

pub fn Meeting.joins_a_crossing(self) -> Bool {
  any_two((one, other) => {
    (@resting.covers(one, other) or @held.covers(one, other)) and @will_join(one, other)
  })
}

// How the beams lie once they've landed, or none if they can't without changing a chosen crossing.
pub fn Meeting.stack(self) -> Stack? {
  held_first = @stacked(@held, @resting)
  if not @resting.is_chosen() { return held_first }
  [@stacked(@resting, @held), held_first].first_where(
    stack => @keeps_choice(@resting, stack) and @keeps_choice(@held, stack)
  )
}

// One side's beams in their own order, in front of whatever the other side adds.
fn Meeting.stacked(self, front: Side, back: Side) -> Stack {
  Stack { is_chosen: @resting.is_chosen() or @held.is_chosen() }.ordered_by(
    axis => @level_in(front, axis) * 4 + @level_in(back, axis)
  )
}

// The level that a side has for a beam, or for one that it will be joined to.
fn Meeting.level_in(self, side: Side, axis: Axis) -> Int {
  Axis.all
      .first_where(other => side.level(other) >= 0 and @will_join(axis, other))
      .map(other => side.level(other))
    else -1
}

fn Meeting.keeps_choice(self, side: Side, stack: Stack) -> Bool {
  not side.is_chosen() or not any_two((one, other) => {
    is_front = Axis.all.all(axis => side.level(axis) <= side.level(one))
    (side.covers(one, other) and stack.level(one) <= stack.level(other))
      or (is_front and @has_beam(other) and stack.level(one) < stack.level(other))
  })
}
