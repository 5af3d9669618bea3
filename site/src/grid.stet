// The grid that beams lie on. Space has three axes, and the page looks at it along the diagonal
// (1, 1, 1). So one step along each axis comes back to the same point of the page, three steps
// nearer to the eye. Every illusion here rests on that.
import json { Json }

pub type Axis = x | y | z
pub Axis is Json

// The six ways to leave a point, in clockwise order, and the step in space that each one takes.
pub table Heading | axis: Axis | dx: Int | dy: Int | dz: Int {
  plus_x          | :x         | 1       | 0       | 0
  minus_z         | :z         | 0       | 0       | -1
  plus_y          | :y         | 0       | 1       | 0
  minus_x         | :x         | -1      | 0       | 0
  plus_z          | :z         | 0       | 0       | 1
  minus_y         | :y         | 0       | -1      | 0
}

// A step either rises toward the eye by one, or sinks away from it by one. No beam is level.
pub fn Heading.rise(self) -> Int { @dx + @dy + @dz }

pub fn Heading.turned(self, sixths: Int) -> Heading {
  Heading.all[(Int(self) + sixths).floor_mod(6)]
}

pub fn Heading.opposite(self) -> Heading {
  claim result.dx == -@dx and result.dy == -@dy and result.dz == -@dz

  if @rise() > 0 { @axis.downhill() } else { @axis.uphill() }
}

pub fn Axis.uphill(self) -> Heading {
  match self {
    :x => :plus_x
    :y => :plus_y
    :z => :plus_z
  }
}

pub fn Axis.downhill(self) -> Heading {
  match self {
    :x => :minus_x
    :y => :minus_y
    :z => :minus_z
  }
}

// A point of the page's grid. Every (x, y, z) with a = x - z and b = y - z is seen there.
pub data Point { a: Int = 0, b: Int = 0 }
pub Point is Json

pub fn Point.step(self, heading: Heading, count: Int = 1) -> Point {
  Point { a: @a + (heading.dx - heading.dz) * count, b: @b + (heading.dy - heading.dz) * count }
}

pub fn Point.plus(self, offset: Point) -> Point { Point { a: @a + offset.a, b: @b + offset.b } }
pub fn Point.minus(self, other: Point) -> Point { Point { a: @a - other.a, b: @b - other.b } }

// This point, and then the point after each step.
pub fn Point.walk(self, steps: [Heading]) -> List<Point> {
  claim is_track(result, self, steps)

  var points: List<Point> = [self], at = self
  for i, heading in steps {
    invariant is_track(points, self, steps[..i]) and at == points[i]

    at = at.step(heading)
    points.push(at)
  }

  points
}

pub spec fn is_track(points: [Point], start: Point, steps: [Heading]) -> Bool {
  points.size == steps.size + 1 and points[0] == start and every i, step in steps {
    points[i + 1].a == points[i].a + step.dx - step.dz
      and points[i + 1].b == points[i].b + step.dy - step.dz
  }
}

pub fn Point.steps_to(self, other: Point) -> Int {
  (a, b) = (other.a - @a, other.b - @b)
  max(max(a.abs(), b.abs()), (a - b).abs())
}

// The sheet is a hexagon that reaches this many steps from its middle.
pub const sheet_radius = 20

pub fn Point.is_on_sheet(self) -> Bool {
  -sheet_radius <= @a <= sheet_radius
    and -sheet_radius <= @b <= sheet_radius
    and -sheet_radius <= @a - @b <= sheet_radius
}

// One step's length of beam. It's named by its lower end, so that it has just one name.
pub data Strut { foot: Point, axis: Axis }
pub Strut is Json

pub fn Strut.leaving(point: Point, heading: Heading) -> Strut {
  Strut { foot: if heading.rise() > 0 { point } else { point.step(heading) }, axis: heading.axis }
}

pub fn Strut.head(self) -> Point { @foot.step(@axis.uphill()) }

pub fn Strut.is_on_sheet(self) -> Bool { @foot.is_on_sheet() and @head().is_on_sheet() }
