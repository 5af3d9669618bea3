import ./helpers { Strand, woven }
import ./sketch { figure_of, stroke }
import ./space { Space }

// Compares the leads of a figure of two pieces with its cubes, however far the second is slid.
fn check_grazes(figure: Figure) {
  survey = Survey(figure)
  beams = survey.places.keys()
    .flat_map(node => figure.beams_at(node.point).map(axis => (node.point, axis)))
  space = Space(
    figure,
    Map.of(beams, beam => (beam, survey.place(node_at(figure, beam.0, beam.1)).height)),
  )
  leads = leads_in(figure, survey)
  for slide in -20..=20 {
    is_apart = leads.all(lead => [lead, reversed(lead)].any(way => {
      steps = if way.back == 0 { slide } else { -slide }
      steps >= way.least and not way.barred.has(steps)
    }))

    expect is_apart == space.is_apart(slide: slide)
  }
}

test "two triangles are kept from just the slides that touch, wherever their gaps are" {
  (first, second) = (each(Heading.plus_x, Heading.minus_z), each(Heading.all))
  for a in -2..=2 {
    for b in -2..=2 {
      for is_large in [false, true] {
        figure = woven([Strand.triangle(0, 0, first, false), :triangle(a, b, second, is_large)], [])
        check_grazes(figure)
      }
    }
  }
}

// The broken ends are side by side in the first two, and too far round to touch in the others.
test "so are two loops whose gaps are next to the same crossing" {
  for loops in [
    [stroke(0, 0, "+x4 +y4 +z4"), stroke(2, -2, "+x3 +y6 +z3 -y3")],
    [stroke(0, 0, "-x3 -y8 -z3 +y5"), stroke(2, -4, "-x4 -y4 -z4")],
    [stroke(0, 0, "-z4 -x4 -y4"), stroke(-3, 1, "+y2 +x4 +z2 -x2")],
    [stroke(0, 0, "+y4 +z4 +x4"), stroke(-3, -2, "-z4 -x4 -y4")],
  ] {
    check_grazes(figure_of(loops))
  }
}
