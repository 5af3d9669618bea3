import ./examples { Example }
import ./fixtures { chosen_cross, cross }
import ./helpers { Scribble, Strand, scribbled, woven }
import ./landing { land }
import ./model { pieces_of }
import ./paper { points_near }
import ./sketch { figure_of, stroke }
import ./space { Space }

fn gap_lengths(example: Example, turn: Vector) -> List<F64> {
  sculpture = Sculpture(example.figure())
  sculpture.gaps.map(gap => {
    ends = Lens(sculpture.middle, turn).project(gap)
    ends[0].distance_to(ends[1]).round()
  })
}

test "the triangle's gap can't be seen from the front, and opens as it's turned" {
  expect gap_lengths(:triangle, Vector {}) == [0.0]

  // Its ends are 15 steps of 42.43 apart in depth, and the sine of a half is 0.4794.
  expect gap_lengths(:triangle, Vector { x: 0.3, y: 0.4 }) == [305.0]
}

test "a figure whose loops add up has no gap" {
  expect gap_lengths(:cube, Vector { x: 0.5 }) == [] and gap_lengths(:ring, Vector { x: 0.5 }) == []
}

test "a beam of four cubes has two long faces and an end, and its faces are squares" {
  layers = Sculpture(figure_of([stroke(0, 0, "+x1")])).layers
  expect layers.map(layer => layer.faces.size) == [2, 2, 2, 3]
  expect layers.map(layer => layer.edges.size) == [6, 4, 4, 10]
  for (_, corners) in layers[3].faces {
    for i in 0..4 {
      side = corners[(i + 1) % 4] - corners[i]
      expect (side.x * side.x + side.y * side.y + side.z * side.z).is_near(600.0, 0.001)
    }
  }
}

test "an empty figure makes an empty sculpture" {
  expect Sculpture(Figure()).turned(Vector { x: 0.5 }) == Projection { layers: [], gaps: [] }
}

test "the side view shows true depth, whatever was chosen at a crossing" {
  var cube = Example.cube.figure()
  turn = Vector { x: 0.3, y: 0.1 }
  cheating = Sculpture(cube).turned(turn)
  cube.flip(Point { a: 1, b: -1 })
  expect Sculpture(cube).turned(turn) == cheating
}

// The cubes that a figure's sculpture shows, worked back from their faces.
fn cubes_shown(figure: Figure) -> Set<Cube> {
  faces = Sculpture(figure).layers.flat_map(layer => layer.faces)
  Set.of(faces.map(((facing, corners)) => {
    middle = (corners[0] + corners[2]) / 2.0 - half_cube(facing.uphill())
    height = middle.z / Cube { point: Point {}, height: 1 }.spot().z
    Cube {
      point: points_near(Vector { x: middle.x, y: middle.y } * F64(cubes_per_step))[0],
      height: height.round().to_int() else panic("a height isn't finite"),
    }
  }))
}

// How high each beam is shown at each of its points. Nothing else is in line with an arm's cube.
fn heights_shown(figure: Figure) -> Map<(Point, Axis), Int> {
  cubes = Map.of(cubes_shown(figure).keys(), cube => (cube.point, cube.height))
  var heights = Map<(Point, Axis), Int>()
  for strut in figure.struts {
    for (point, arm) in [(strut.foot, strut.axis.uphill()), (strut.head(), strut.axis.downhill())] {
      heights[(point, arm.axis)] = (cubes[in_cubes(point).step(arm)] - arm.rise()) / cubes_per_step
    }
  }

  heights
}

fn steps_nearer(figure: Figure, a: Int, b: Int, front: Axis, back: Axis) -> Int {
  heights = heights_shown(figure)
  heights[(Point { a, b }, front)] - heights[(Point { a, b }, back)]
}

test "two beams that only cross are shown apart, in the order that the front view has" {
  expect steps_nearer(cross, 0, 0, :y, :x) == 2 and cubes_shown(cross).size == 2 * 13
  expect steps_nearer(chosen_cross, 0, 0, :x, :y) == 2 and cubes_shown(chosen_cross).size == 2 * 13
}

fn check_pieces(figure: Figure) {
  (heights, survey) = (heights_shown(figure), Survey(figure))
  pieces = pieces_of(figure)
  for piece in pieces {
    slides = piece.spots.keys()
      .map(beam => heights[beam] - survey.place(node_at(figure, beam.0, beam.1)).height)
    expect slides.all(slide => slide == if pieces.size == 1 { 0 } else { slides[0] })
  }

  space = Space(figure, heights)
  expect space.is_apart()
  expect space.is_in_order() == space.can_be_in_order()
}

test "pieces keep their shapes, never touch, and keep their order if they can" (
  strands: List<Strand>,
  taps: List<Bool>,
  scribbles: List<Scribble>,
) {
  check_pieces(woven(strands, taps))
  check_pieces(scribbled(scribbles))
}

test "so do pieces that have landed on each other, and then been joined or parted" (
  strands: List<Strand>,
  taps: List<Bool>,
  scribbles: List<Scribble>,
) {
  var figure = land(woven(strands, taps), scribbled(scribbles)) catch _ { return }
  check_pieces(figure)
  for point in figure.points().keys().filter(point => (point.a + point.b) % 3 == 0) {
    _ = figure.join_or_part(point)
  }

  check_pieces(figure)
}

test "so do a beam and a triangle, wherever the beam passes its gap, over or under" {
  (heading, is_large) = (each(Heading.all), each(false, true))
  for axis in Axis.all {
    for row in -2..=2 {
      for lead_in in 1..=4 {
        strands = [Strand.triangle(0, 0, heading, is_large), :beam(axis, row, lead_in)]
        for taps in [[false, false], [false, true], [true, false], [true, true]] {
          check_pieces(woven(strands, taps))
        }
      }
    }
  }
}

fn three_beams(taps: [(Int, Int)]) -> Figure {
  var figure = figure_of([stroke(-1, 0, "+x5"), stroke(3, -1, "+y5"), stroke(4, 4, "+z5")])
  for (a, b) in taps { figure.flip(Point { a, b }) }
  figure
}

// How far x is over y, y over z, and z over x.
fn leads_round(figure: Figure) -> List<Int> {
  [
    steps_nearer(figure, 3, 0, :x, :y),
    steps_nearer(figure, 3, 3, :y, :z),
    steps_nearer(figure, 0, 0, :z, :x),
  ]
}

test "three beams are each shown over the next, when straight beams can do that" {
  figure = three_beams([(3, 0), (3, 3)])
  expect leads_round(figure).all(lead => lead >= 2)
  check_pieces(figure)
}

test "three beams are still whole and apart, when no sliding can keep their order" {
  figure = three_beams([(0, 0)])
  expect leads_round(figure).all(lead => lead.abs() >= 2) and cubes_shown(figure).size == 3 * 16
  check_pieces(figure)
}

// The z beam reaches highest on the page, and the y beam least high.
test "in a tangle, the piece that reaches higher on the page goes behind" {
  expect leads_round(three_beams([(0, 0)])).map(lead => lead > 0) == [false, true, false]
}

test "a tangle leaves the order alone everywhere else" {
  var figure = three_beams([(0, 0)])

  // One beam crosses the tangle, and three more make a weave that can be kept.
  for beam in [
    stroke(2, -1, "+y2"), stroke(-11, 0, "+x5"), stroke(-7, -1, "+y5"), stroke(-6, 4, "+z5"),
  ] {
    figure.draw(beam)
  }

  for (a, b) in [(-7, 0), (-7, 3)] { figure.flip(Point { a, b }) }
  for _ in 0..each(0, 1) { figure.flip(Point { a: 2 }) }
  for (a, b) in [(2, 0), (-7, 0), (-7, 3), (-10, 0)] {
    [back, front] = figure.beams_at(Point { a, b }) else panic("two beams should cross there")
    expect figure.is_crossing(Point { a, b }) and steps_nearer(figure, a, b, front, back) >= 2
  }
}
