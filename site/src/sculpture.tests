import ./examples { Example }
import ./paper { points_near }
import ./sketch { figure_of, stroke }

fn gap_lengths(example: Example, turn: Vector) -> List<F64> {
  sculpture = Sculpture(example.figure())
  sculpture.gaps.map(gap => {
    ends = Lens(sculpture.middle, turn).project(gap)
    ends[0].distance_to(ends[1]).round()
  })
}

test "the triangle's gap can't be seen from the front, and opens as it's turned" {
  expect gap_lengths(:triangle, Vector {}) == [0.0]

  // Its ends are 15 steps of 42.43 apart in depth, and the sine of a half is 0.4794.
  expect gap_lengths(:triangle, Vector { x: 0.3, y: 0.4 }) == [305.0]
}

test "a figure whose loops add up has no gap" {
  expect gap_lengths(:cube, Vector { x: 0.5 }) == [] and gap_lengths(:ring, Vector { x: 0.5 }) == []
}

test "a beam of four cubes has two long faces and an end, and its faces are squares" {
  layers = Sculpture(figure_of([stroke(0, 0, "+x1")])).layers
  expect layers.map(layer => layer.faces.size) == [2, 2, 2, 3]
  expect layers.map(layer => layer.edges.size) == [6, 4, 4, 10]
  for (_, corners) in layers[3].faces {
    for i in 0..4 {
      side = corners[(i + 1) % 4] - corners[i]
      expect (side.x * side.x + side.y * side.y + side.z * side.z).is_near(600.0, 0.001)
    }
  }
}

test "an empty figure makes an empty sculpture" {
  expect Sculpture(Figure()).turned(Vector { x: 0.5 }) == Projection { layers: [], gaps: [] }
}

test "the side view shows true depth, whatever was chosen at a crossing" {
  var cube = Example.cube.figure()
  turn = Vector { x: 0.3, y: 0.1 }
  cheating = Sculpture(cube).turned(turn)
  cube.flip(Point { a: 1, b: -1 })
  expect Sculpture(cube).turned(turn) == cheating
}

// The cubes that a figure's sculpture shows, worked back from their faces.
fn cubes_shown(figure: Figure) -> Set<Cube> {
  faces = Sculpture(figure).layers.flat_map(layer => layer.faces)
  Set.of(faces.map(((facing, corners)) => {
    middle = (corners[0] + corners[2]) / 2.0 - half_cube(facing.uphill())
    height = middle.z / Cube { point: Point {}, height: 1 }.spot().z
    Cube {
      point: points_near(Vector { x: middle.x, y: middle.y } * F64(cubes_per_step))[0],
      height: height.round().to_int() else panic("a height isn't finite"),
    }
  }))
}

// How many steps nearer one beam is shown than another, where both go straight through a point.
fn steps_nearer(figure: Figure, a: Int, b: Int, front: Axis, back: Axis) -> Int {
  cubes = cubes_shown(figure)
  here = cubes.keys().filter(cube => cube.point == in_cubes(Point { a, b }))
  [near, far] = [front, back].map(axis => {
    here.first_where(cube => cubes.has(cube.step(axis.uphill()))) else panic("a beam isn't shown")
  }) else panic("there are two beams")

  (near.height - far.height) / cubes_per_step
}

test "two beams that only cross are shown apart, in the order that the front view has" {
  var cross = figure_of([stroke(-2, 0, "+x4"), stroke(0, -2, "+y4")])
  expect steps_nearer(cross, 0, 0, :y, :x) == 2 and cubes_shown(cross).size == 2 * 13
  cross.flip(Point {})
  expect steps_nearer(cross, 0, 0, :x, :y) == 2 and cubes_shown(cross).size == 2 * 13
}
