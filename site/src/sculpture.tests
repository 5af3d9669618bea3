import ./examples { Example }
import ./sketch { figure_of, stroke }

fn gap_lengths(example: Example, turn: Vector) -> List<F64> {
  sculpture = Sculpture(example.figure())
  sculpture.gaps.map(gap => {
    ends = Lens(sculpture.middle, turn).project(gap)
    ends[0].distance_to(ends[1]).round()
  })
}

test "the triangle's gap can't be seen from the front, and opens as it's turned" {
  expect gap_lengths(:triangle, Vector {}) == [0.0]

  // Its ends are 15 steps of 42.43 apart in depth, and the sine of a half is 0.4794.
  expect gap_lengths(:triangle, Vector { x: 0.3, y: 0.4 }) == [305.0]
}

test "a figure whose loops add up has no gap" {
  expect gap_lengths(:cube, Vector { x: 0.5 }) == [] and gap_lengths(:ring, Vector { x: 0.5 }) == []
}

test "a beam of four cubes has two long faces and an end, and its faces are squares" {
  layers = Sculpture(figure_of([stroke(0, 0, "+x1")])).layers
  expect layers.map(layer => layer.faces.size) == [2, 2, 2, 3]
  expect layers.map(layer => layer.edges.size) == [6, 4, 4, 10]
  for (_, corners) in layers[3].faces {
    for i in 0..4 {
      side = corners[(i + 1) % 4] - corners[i]
      expect (side.x * side.x + side.y * side.y + side.z * side.z).is_near(600.0, 0.001)
    }
  }
}

test "an empty figure makes an empty sculpture" {
  expect Sculpture(Figure()).turned(Vector { x: 0.5 }) == Projection { layers: [], gaps: [] }
}

test "the side view shows true depth, whatever was chosen at a crossing" {
  var cube = Example.cube.figure()
  turn = Vector { x: 0.3, y: 0.1 }
  cheating = Sculpture(cube).turned(turn)
  cube.flip(Point { a: 1, b: -1 })
  expect Sculpture(cube).turned(turn) == cheating
}
