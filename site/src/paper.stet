// Where the grid lies on the page, in SVG's units, with y pointing down.
import ./grid { Axis, Heading, Point }

pub data Vector { x: F64 = 0.0, y: F64 = 0.0 }
pub Vector is vector

pub fn Vector.dot(self, other: Vector) -> F64 { @x * other.x + @y * other.y }
pub fn Vector.cross(self, other: Vector) -> F64 { @x * other.y - @y * other.x }
pub fn Vector.length(self) -> F64 { @dot(self).sqrt() }
pub fn Vector.distance_to(self, other: Vector) -> F64 { (other - self).length() }
pub fn Vector.toward(self, other: Vector, share: F64) -> Vector { self + (other - self) * share }

// The two numbers, as a path or a transform takes them.
pub fn Vector.svg(self) -> Text { "{@x.round_to(1)} {@y.round_to(1)}" }

pub const step_length = 60.0

// This is isometric paper, turned by 15 degrees. All three directions then slant, and a stroke
// that's level or upright is close to just one of them.
const step_a = at_angle(45.0)
const step_b = at_angle(165.0)

fn at_angle(degrees: F64) -> Vector {
  Vector { x: degrees.to_radians().cos(), y: degrees.to_radians().sin() } * step_length
}

pub fn position(point: Point) -> Vector { step_a * F64(point.a) + step_b * F64(point.b) }

// One step on the page.
pub fn stride(heading: Heading) -> Vector { strides[Int(heading)] }

const strides = Heading.all.map(heading => position(Point {}.step(heading)))

// A pointer that's within a quarter of a step of a line is following it. The little extra is for
// rounding.
pub const close = 0.251 * step_length

// How far a position is from an arm that starts at the origin.
pub fn gap(offset: Vector, arm: Heading) -> F64 {
  if offset.dot(stride(arm)) < 0.0 {
    offset.length()
  } else {
    offset.cross(stride(arm)).abs() / step_length
  }
}

// How many steps a position is from the origin, in the direction of a heading.
pub fn along(at: Vector, heading: Heading) -> F64 {
  at.dot(stride(heading)) / step_length / step_length
}

pub const row_spacing = step_length * 0.75.sqrt()

// The ruled lines along an axis are numbered, and this says where a position is among them.
pub fn row(at: Vector, axis: Axis) -> F64 {
  stride(axis.uphill()).cross(at) / step_length / row_spacing
}

pub fn line_near(at: Vector, axis: Axis) -> Int { whole(row(at, axis)) }

pub fn whole(number: F64) -> Int {
  number.round().to_int() else panic("a position isn't finite")
}

// The four points of the grid that surround a position, with the nearest first.
pub fn points_near(at: Vector) -> List<Point> {
  area = step_a.cross(step_b)
  a = (at.cross(step_b) / area).floor().to_int() else panic("a position isn't finite")
  b = (step_a.cross(at) / area).floor().to_int() else panic("a position isn't finite")
  corners = [(0, 0), (1, 0), (0, 1), (1, 1)].map(((da, db)) => Point { a: a + da, b: b + db })
  corners.sorted_by(point => position(point).distance_to(at))
}

pub data Bounds { low: Vector, high: Vector }

// The smallest box round some positions, or none if there aren't any.
pub fn Bounds.around(positions: [Vector]) -> Bounds? {
  var low = try positions.first(), high = low
  for at in positions {
    low = Vector { x: min(low.x, at.x), y: min(low.y, at.y) }
    high = Vector { x: max(high.x, at.x), y: max(high.y, at.y) }
  }

  Bounds { low, high }
}

pub fn Bounds.padded(self, margin: F64) -> Bounds {
  corner = Vector { x: margin, y: margin }
  Bounds { low: @low - corner, high: @high + corner }
}

pub fn Bounds.size(self) -> Vector { @high - @low }
pub fn Bounds.middle(self) -> Vector { @low.toward(@high, 0.5) }
pub fn Bounds.view_box(self) -> Text { "{@low.svg()} {@size().svg()}" }

// The data of an SVG path through some positions.
pub fn polyline(positions: [Vector]) -> Text { "M{positions.map(at => at.svg()).join("L")}" }
pub fn polygon(positions: [Vector]) -> Text { "{polyline(positions)}Z" }
