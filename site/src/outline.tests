import ./facets { in_cubes, visible_facets }
import ./figure { Figure }
import ./fixtures { cross }
import ./helpers { Scribble, scribbled }
import ./sketch { figure_of, stroke }
import ./strokes { Stroke }
import ./survey { Survey, node_at }

// The shades that are painted at a position, by the rule that SVG fills a path with.
fn painted(shapes: [(Axis, List<List<Point>>)], a: F64, b: F64) -> List<Axis> {
  shapes.filter(shape => shape.1.sum(polygon => winding(polygon, a, b)) != 0).map(shape => shape.0)
}

fn winding(polygon: [Point], a: F64, b: F64) -> Int {
  var turns = 0
  for i, from in polygon {
    to = polygon[(i + 1) % polygon.size]
    if (F64(from.b) < b) == (F64(to.b) < b) { continue }
    crossing = F64(from.a) + F64(to.a - from.a) * (b - F64(from.b)) / F64(to.b - from.b)
    if crossing > a {
      turns += if to.b > from.b { 1 } else { -1 }
    }
  }

  turns
}

fn shapes_of(figure: Figure) -> List<(Axis, List<List<Point>>)> {
  Axis.all.map(axis => (axis, outlines(visible_facets(figure), axis)))
}

// The model builds the figure out of cubes in space.
fn cubes_of(figure: Figure) -> List<(F64, F64, F64)> {
  survey = Survey(figure)
  figure.struts.keys().flat_map(strut => {
    (foot, up) = (in_cubes(strut.foot), strut.axis.uphill())
    height = 3 * survey.place(node_at(figure, strut.foot, strut.axis)).height
    z = (height - foot.a - foot.b) / 3
    List.filled_by(
      4,
      i => (F64(foot.a + z + i * up.dx), F64(foot.b + z + i * up.dy), F64(z + i * up.dz)),
    )
  })
}

// It then casts the ray (a + t, b + t, t) from the eye, and returns the first face that it meets.
fn ray_cast(cubes: [(F64, F64, F64)], a: F64, b: F64) -> List<Axis> {
  var nearest = -1000.0, faces = List<Axis>()
  for (x, y, z) in cubes {
    entry = min(min(x - a, y - b), z)
    if max(max(x - a, y - b), z) - entry < 1.0 and entry > nearest {
      nearest = entry
      faces = [if entry == z { Axis.z } else if entry == x - a { Axis.x } else { Axis.y }]
    }
  }

  faces
}

// One position in each triangle round a point of the grid.
fn samples_near(point: Point) -> List<(F64, F64)> {
  middle = in_cubes(point)
  var samples = List<(F64, F64)>()
  for a in middle.a - 2..middle.a + 2 {
    for b in middle.b - 2..middle.b + 2 {
      samples.extend([(F64(a) + 0.7, F64(b) + 0.3), (F64(a) + 0.3, F64(b) + 0.7)])
    }
  }

  samples
}

fn expect_true_picture(figure: Figure) {
  (shapes, cubes) = (shapes_of(figure), cubes_of(figure))
  for strut in figure.struts {
    for (a, b) in samples_near(strut.foot) + samples_near(strut.head()) {
      expect painted(shapes, a, b) == ray_cast(cubes, a, b)
    }
  }
}

test "each of the 63 joints is a true picture of its solid" {
  for arms in 1..64 {
    var figure = Figure()
    for heading in Heading.all {
      if (arms >> Int(heading)) % 2 == 1 {
        figure.draw(Stroke { start: Point {}, steps: [heading] })
      }
    }

    expect_true_picture(figure)
  }
}

test "a box is a true picture, crossings and all" {
  frames = stroke(0, 0, "+x4 +y3 -x4 -y3 +z2 +x4 +y3 -x4 -y3")
  box = figure_of([frames, stroke(4, 0, "+z2"), stroke(4, 3, "+z2"), stroke(0, 3, "+z2")])
  expect box.crossings().size == 2
  expect_true_picture(box)
}

test "any figure that could be built is a true picture" (scribbles: List<Scribble>) {
  figure = figure_of(scribbles.first_items(2).map(scribble => scribble.stroke()))
  survey = Survey(figure)
  if survey.misfits.size > 0 { return }
  for point in figure.crossings() {
    nodes = Set.of(figure.beams_at(point).map(axis => node_at(figure, point, axis)))
    places = nodes.keys().map(node => survey.place(node))
    if places.any(place => place.piece != places[0].piece) { return }
    if Set.of(places).size < places.size { return }
  }

  expect_true_picture(figure)
}

test "in any figure, each facet is painted just once, in the shade of its axis" (
  scribbles: List<Scribble>,
) {
  figure = scribbled(scribbles)
  shapes = shapes_of(figure)
  for id, facet in visible_facets(figure) {
    expect painted(shapes, F64(id.a) / 3.0, F64(id.b) / 3.0) == [facet.facing]
  }
}

test "Penrose's triangle is three faces, one in each shade" {
  shapes = shapes_of(figure_of([stroke(0, 0, "+x3 +y3 +z3")]))
  expect shapes.map(shape => shape.1.size) == [1, 1, 1]
}

test "a flip changes which beam's faces are seen at a crossing" {
  var figure = cross

  // Just below the crossing's middle is the side of the front beam, which faces along the other.
  expect painted(shapes_of(figure), 0.7, 0.3) == [:x]
    and painted(shapes_of(figure), 0.3, 0.7) == [:x]
  figure.flip(Point {})
  expect painted(shapes_of(figure), 0.7, 0.3) == [:y]
    and painted(shapes_of(figure), 0.3, 0.7) == [:y]
}
