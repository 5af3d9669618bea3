import ./figure { Stroke }
import ./grid { Axis, Point }
import ./helpers { Scribble, scribbled }
import ./sketch { figure_of, stroke }

// The length of each loop, and how far it drops in a lap.
fn summary(strokes: [Stroke]) -> List<(Int, Int)> {
  take_census(figure_of(strokes)).loops.map(found => (found.steps.size, found.drop()))
}

test "an open figure has no loops" {
  expect summary([]) == []
  expect summary([stroke(0, 0, "+x3 +y3 +z2")]) == []
}

test "beams that only cross don't make a loop" {
  expect summary([stroke(-1, 0, "+x5"), stroke(3, -1, "+y5"), stroke(4, 4, "+z5")]) == []
}

test "a frame with a diagonal has two impossible loops and a possible one" {
  frame = stroke(0, 0, "+x3 +y3 -x3 -y3")
  expect summary([frame, stroke(0, 0, "-z3")]) == [(9, 9), (9, 9), (12, 0)]
}

test "the loop round two impossible ones can be impossible too" {
  expect summary([stroke(0, 0, "+x4 +y4 +z4"), stroke(2, 0, "-z2")]) == [(6, 6), (10, 6), (12, 12)]
}

test "a box has 28 loops, and they're all possible" {
  loops = summary([
    stroke(0, 0, "+x7 +y5 -x7 -y5 +z3 +x7 +y5 -x7 -y5"),
    stroke(7, 0, "+z3"),
    stroke(7, 5, "+z3"),
    stroke(0, 5, "+z3"),
  ])

  expect loops.size == 28 and loops.all(((_, drop)) => drop == 0)
}

test "a tangle lists one loop for each of its windows" {
  var strokes = List<Stroke>()
  for a in 0..5 {
    for b in 0..5 { strokes.push(stroke(a, b, "+x1 +y1 -x1 -y1")) }
  }

  census = take_census(figure_of(strokes))
  expect not census.is_complete and census.loops.size == 25
}

// The model tries every walk from every strut, and keeps each loop as its sorted struts.
fn walk_on(
  figure: Figure,
  first: (Point, Axis),
  at: Point,
  axis: Axis,
  edit path: List<Strut>,
  edit found: Set<List<(Int, Int, Int)>>,
) {
  is_with = at == first.0 and (axis == first.1 or figure.joins(at, axis, first.1))
  if is_with { return found.add(sorted_struts(path)) }
  if path[..path.size - 1].any(strut => meets(figure, strut, at, axis)) { return }
  for heading in Heading.all {
    strut = Strut.leaving(at, heading)
    if not figure.struts.has(strut) or path.has(strut) or not meets(figure, strut, at, axis) {
      continue
    }

    path.push(strut)
    walk_on(figure, first, at.step(heading), heading.axis, edit path, edit found)
    path.pop()
  }
}

fn meets(figure: Figure, strut: Strut, at: Point, axis: Axis) -> Bool {
  (strut.foot == at or strut.head() == at)
    and (strut.axis == axis or figure.joins(at, axis, strut.axis))
}

fn sorted_struts(struts: [Strut]) -> List<(Int, Int, Int)> {
  struts.map(strut => (strut.foot.a, strut.foot.b, Int(strut.axis))).sorted()
}

test "the census agrees with trying every walk" (scribbles: List<Scribble>) {
  figure = scribbled(scribbles)
  census = take_census(figure)
  expect census.loops.any(found => found.is_impossible()) == (Survey(figure).misfits.size > 0)
  if not census.is_complete { return }

  var expected = Set<List<(Int, Int, Int)>>()
  for strut in figure.struts {
    var path: List<Strut> = [strut]
    walk_on(figure, (strut.foot, strut.axis), strut.head(), strut.axis, edit path, edit expected)
  }

  expect census.loops.size == expected.size
  expect Set.of(census.loops.map(found => sorted_struts(found.struts()))) == expected
}
