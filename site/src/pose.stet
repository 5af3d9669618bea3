// Where some beams have been carried, and how they've been turned on the way.
import ./figure { Figure }
import ./grid { Axis, Point, Strut }
import ./stack { Stack }

pub type Thirds = Int where 0 <= it <= 2

// The beams are mirrored, then turned round the middle of the sheet, and then shifted. None of that
// changes which way is uphill, so it leaves depth alone.
pub data Pose { is_mirrored: Bool = false, turns: Thirds = 0, shift: Point = Point {} }

fn Pose.axis(self, axis: Axis) -> Axis {
  mirrored = if @is_mirrored { mirror_of(axis) } else { axis }
  match @turns {
    0 => mirrored
    1 => turn_of(mirrored)
    else => turn_of(turn_of(mirrored))
  }
}

table turn_of(axis: Axis) -> Axis {
  :x => :y
  :y => :z
  :z => :x
}

table mirror_of(axis: Axis) -> Axis {
  :x => :y
  :y => :x
  :z => :z
}

pub fn Pose.point(self, point: Point) -> Point {
  (a, b) = if @is_mirrored { (point.b, point.a) } else { (point.a, point.b) }
  turned = match @turns {
    0 => Point { a, b }
    1 => Point { a: -b, b: a - b }
    else => Point { a: b - a, b: -a }
  }

  turned.plus(@shift)
}

fn Pose.strut(self, strut: Strut) -> Strut {
  Strut { foot: @point(strut.foot), axis: @axis(strut.axis) }
}

// Each beam takes its level with it.
fn Pose.stack(self, stack: Stack) -> Stack {
  (x, y) = if @is_mirrored { (stack.y, stack.x) } else { (stack.x, stack.y) }
  match @turns {
    0 => Stack { ..stack, x, y }
    1 => Stack { ..stack, x: stack.z, y: x, z: y }
    else => Stack { ..stack, x: y, y: stack.z, z: x }
  }
}

// Returns none if any of the figure would be off the sheet.
pub fn Pose.figure(self, figure: Figure) -> Figure? {
  var struts = Set<Strut>(), stacks = Map<Point, Stack>()
  for strut in figure.struts { struts.add(@strut(strut)) }
  for point, stack in figure.stacks { stacks[@point(point)] = @stack(stack) }
  Figure.from_parts(struts, stacks)
}

pub fn Pose.shifted(self, offset: Point) -> Pose { Pose { ..self, shift: @shift.plus(offset) } }

// A third of a circle clockwise. The pivot is a point of the beams as they were, and stays still.
pub fn Pose.turned(self, pivot: Point) -> Pose {
  Pose { ..self, turns: (@turns + 1) % 3 }.pinned(pivot, @point(pivot))
}

// In a mirror, the turns that have been made so far go the other way.
pub fn Pose.mirrored(self, pivot: Point) -> Pose {
  Pose { is_mirrored: not @is_mirrored, turns: (3 - @turns) % 3 }.pinned(pivot, @point(pivot))
}

fn Pose.pinned(self, pivot: Point, place: Point) -> Pose { @shifted(place.minus(@point(pivot))) }
