// The figure as it would really have to be built, seen from a little to one side. An impossible
// loop can't be closed in space, so it shows a gap. Separate pieces are set apart in depth.
import ./facets { arms_of, cubes_per_step, in_cubes }
import ./figure { Figure }
import ./grid { Axis, Heading, Point }
import ./paper { Bounds, Vector, polygon, polyline, step_length }
import ./picture { cube_position }
import ./slides { Slides }
import ./spacing { part_pieces }
import ./survey { Node, Survey, node_at }

// A cube in space: where it's seen from the front, and x + y + z. Both are counted in cubes.
data Cube { point: Point, height: Int }

fn Cube.step(self, heading: Heading) -> Cube {
  Cube { point: @point.step(heading), height: @height + heading.rise() }
}

// A position in space, in the page's units. z is toward the eye.
data Spot { x: F64, y: F64, z: F64 }
Spot is vector

fn Cube.spot(self) -> Spot {
  at = cube_position(@point)
  Spot { x: at.x, y: at.y, z: F64(@height) * step_length / F64(cubes_per_step) / 2.0.sqrt() }
}

fn half_cube(heading: Heading) -> Spot {
  Cube { point: Point {}, height: 0 }.step(heading).spot() / 2.0
}

// The cubes of one height. None of them can hide another, so they're painted together.
data Layer { faces: List<(Axis, List<Spot>)> = [], edges: List<List<Spot>> = [] }

pub type Sculpture { layers: List<Layer>, gaps: List<List<Spot>>, middle: Spot }

pub fn Sculpture.new(figure: Figure) -> Sculpture {
  survey = Survey(figure)
  slides = part_pieces(figure, survey)
  var cubes = Set<Cube>()
  for node, _ in survey.places {
    middle = cube_at(survey, slides, node)
    cubes.add(middle)
    for arm in arms_of(figure, node) { cubes.add(middle.step(arm)) }
  }

  gaps = survey.misfits.keys().map(strut => {
    foot = cube_at(survey, slides, node_at(figure, strut.foot, strut.axis)).spot()
    head = cube_at(survey, slides, node_at(figure, strut.head(), strut.axis)).spot()
    to_end = half_cube(strut.axis.uphill()) * F64(cubes_per_step)
    [foot + to_end, head - to_end].list()
  })

  lowest_first = cubes.keys().sorted_by(cube => cube.height)
  layers = lowest_first.chunks_by(cube => cube.height).map(level => layer_of(level, cubes))
  Sculpture { layers, gaps, middle: middle_of(lowest_first.map(cube => cube.spot())) }
}

fn cube_at(survey: Survey, slides: Slides, node: Node) -> Cube {
  place = survey.place(node)
  Cube {
    point: in_cubes(node.point),
    height: (place.height + slides.of(place.piece)) * cubes_per_step,
  }
}

// The spots are in order of z.
fn middle_of(spots: [Spot]) -> Spot {
  bounds = Bounds.around(spots.map(spot => Vector { x: spot.x, y: spot.y }))
    else return Spot { x: 0.0, y: 0.0, z: 0.0 }
  Spot {
    x: bounds.middle().x,
    y: bounds.middle().y,
    z: (spots[0].z + spots[spots.size - 1].z) / 2.0,
  }
}

fn layer_of(level: [Cube], cubes: Set<Cube>) -> Layer {
  var layer = Layer {}
  for cube in level {
    for facing in Axis.all {
      if not cubes.has(cube.step(facing.uphill())) { layer.add_face(cube, facing, cubes) }
    }
  }

  layer
}

fn Layer.add_face(edit self, cube: Cube, facing: Axis, cubes: Set<Cube>) {
  out = facing.uphill()
  sides = [2, 4, 5, 1].map(turn => out.turned(turn))
  middle = cube.spot() + half_cube(out)
  corners = List.filled_by(4, i => middle + half_cube(sides[i]) + half_cube(sides[(i + 3) % 4]))
  for i, side in sides {
    goes_on = cubes.has(cube.step(side)) and not cubes.has(cube.step(side).step(out))
    if not goes_on { @edges.push([corners[i], corners[(i + 1) % 4]]) }
  }

  @faces.push((facing, corners))
}

// Within this angle the same three faces of a cube show, and a higher cube is still never behind a
// lower one. That ends at about 0.61 radians.
pub const max_turn = 0.58

// SVG paths. `faces` has one for each axis.
pub data LayerPaths { faces: List<Text>, edges: Text }
pub data Projection { layers: List<LayerPaths>, gaps: List<Text> }

// The near side of the sculpture swings the way that `turn` points, by its length in radians.
pub fn Sculpture.turned(self, turn: Vector) -> Projection {
  lens = Lens(@middle, turn)
  layers = @layers.map(layer => LayerPaths {
    faces: Axis.all.map(
      axis => layer.faces
        .filter(face => face.0 == axis)
        .map(face => polygon(lens.project(face.1)))
        .join("")
    ),
    edges: layer.edges.map(edge => polyline(lens.project(edge))).join(""),
  })

  Projection { layers, gaps: @gaps.map(gap => polyline(lens.project(gap))) }
}

type Lens { middle: Spot, direction: Vector, cos: F64, sin: F64 }

fn Lens.new(middle: Spot, turn: Vector) -> Lens {
  angle = turn.length()
  Lens {
    middle,
    direction: if angle > 0.0 { turn / angle } else { turn },
    cos: angle.cos(),
    sin: angle.sin(),
  }
}

fn Lens.project(self, spots: [Spot]) -> List<Vector> {
  spots.map(spot => {
    from_middle = spot - @middle
    across = @direction.dot(Vector { x: from_middle.x, y: from_middle.y })
    Vector { x: spot.x, y: spot.y } + @direction * (across * (@cos - 1.0) + from_middle.z * @sin)
  })
}
