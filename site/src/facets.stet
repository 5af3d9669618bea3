// Works out what's seen of a figure. Beams are rows of cubes, three to a step of the grid. Each
// node owns the cube at its middle and the first cube of each of its arms, and no other node's
// faces overlap those, unless it's at the same crossing. So every joint is a true picture of a
// small solid, whatever the figure does as a whole. Points here are counted in cubes.
import ./figure { Figure }
import ./grid { Axis, Heading, Point, Strut }
import ./survey { Node, node_at }

pub const cubes_per_step = 3

pub fn in_cubes(point: Point) -> Point {
  Point { a: point.a * cubes_per_step, b: point.b * cubes_per_step }
}

// A triangle of the cubes' grid. Its sides run clockwise, and the first leaves `corner` by
// `heading`.
pub data Triangle { corner: Point, heading: Heading }

// The sum of its corners, which is the same whichever of them it starts from.
pub fn Triangle.id(self) -> Point {
  Point { a: @corner.a * 3, b: @corner.b * 3 }.step(@heading).step(@heading.turned(1))
}

// Half of a cube's face. `arm` is the strut that the cube is part of, unless it's a node's middle.
pub data Facet { triangle: Triangle, facing: Axis, node: Node, arm: Strut?, nearness: Int }

// Whether two facets that touch on the page are parts of one flat face, with no edge between them.
pub fn Facet.continues(self, other: Facet) -> Bool {
  @facing == other.facing and (@node == other.node or (@arm is not none and @arm == other.arm))
}

// The nearest facet in each triangle, by the triangle's id.
pub fn visible_facets(figure: Figure) -> Map<Point, Facet> {
  var nodes = Set<Node>(), seen = Map<Point, Facet>()
  for strut in figure.struts {
    nodes.add(node_at(figure, strut.foot, strut.axis))
    nodes.add(node_at(figure, strut.head(), strut.axis))
  }

  // They're sorted so that a figure has the same paths, whatever order it was drawn in.
  for node in nodes.keys().sorted_by(node => (node.point.a, node.point.b, node.level)) {
    for facet in facets_of(node, arms_of(figure, node)) {
      id = facet.triangle.id()
      is_hidden = seen.get(id) is some(other) and other.nearness > facet.nearness
      if not is_hidden { seen[id] = facet }
    }
  }

  seen
}

pub fn arms_of(figure: Figure, node: Node) -> List<Heading> {
  stack = figure.stack(node.point)
  Heading.all.filter(arm => stack.level(arm.axis) == node.level and figure.has_arm(node.point, arm))
}

// The faces that look toward the eye, apart from those that are pressed against the next cube.
fn facets_of(node: Node, arms: [Heading]) -> List<Facet> {
  var facets = List<Facet>()
  for facing in Axis.all {
    if not arms.has(facing.uphill()) { facets.extend(face(node, none, facing)) }
    for arm in arms {
      if arm.axis != facing { facets.extend(face(node, arm, facing)) }
    }
  }

  facets
}

// A cube is seen as a hexagon. Each face is the two triangles on either side of the way it points.
fn face(node: Node, arm: Heading?, facing: Axis) -> List<Facet> {
  middle = in_cubes(node.point)
  corner = arm.map(heading => middle.step(heading)) else middle
  strut = arm.map(heading => Strut.leaving(node.point, heading))

  // A node's cubes are within one of its middle, so this keeps each level clear of the next.
  nearness = node.level * 3 + (arm.map(heading => heading.rise()) else 0)
  [facing.uphill().turned(-1), facing.uphill()].map(heading => Facet {
    triangle: Triangle { corner, heading },
    facing,
    node,
    arm: strut,
    nearness,
  })
}
