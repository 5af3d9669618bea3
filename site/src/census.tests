import ./grid { Axis, Point }
import ./helpers { Scribble, scribbled, scribbled_over, trellis }
import ./model { count_windows, pieces_of }
import ./sketch { figure_of, stroke }
import ./strokes { Stroke }

// The length of each loop, and how far it drops in a lap.
fn summary(strokes: [Stroke]) -> List<(Int, Int)> {
  take_census(figure_of(strokes)).loops.map(found => (found.steps.size, found.drop()))
}

test "an open figure has no loops" {
  expect summary([]) == []
  expect summary([stroke(0, 0, "+x3 +y3 +z2")]) == []
}

test "beams that only cross don't make a loop" {
  expect summary([stroke(-1, 0, "+x5"), stroke(3, -1, "+y5"), stroke(4, 4, "+z5")]) == []
}

test "a frame with a diagonal has two impossible loops and a possible one" {
  frame = stroke(0, 0, "+x3 +y3 -x3 -y3")
  expect summary([frame, stroke(0, 0, "-z3")]) == [(9, 9), (9, 9), (12, 0)]
}

test "the loop round two impossible ones can be impossible too" {
  expect summary([stroke(0, 0, "+x4 +y4 +z4"), stroke(2, 0, "-z2")]) == [(6, 6), (10, 6), (12, 12)]
}

test "a box has 28 loops, and they're all possible" {
  loops = summary([
    stroke(0, 0, "+x7 +y5 -x7 -y5 +z3 +x7 +y5 -x7 -y5"),
    stroke(7, 0, "+z3"),
    stroke(7, 5, "+z3"),
    stroke(0, 5, "+z3"),
  ])

  expect loops.size == 28 and loops.all(((_, drop)) => drop == 0)
}

test "a tangle lists one loop for each of its windows" {
  var strokes = List<Stroke>()
  for a in 0..5 {
    for b in 0..5 { strokes.push(stroke(a, b, "+x1 +y1 -x1 -y1")) }
  }

  census = take_census(figure_of(strokes))
  expect not census.is_complete and census.loops.size == 25
}

// The model tries every walk from every strut, and keeps each loop as its sorted struts.
fn walk_on(
  figure: Figure,
  first: (Point, Axis),
  at: Point,
  axis: Axis,
  edit path: List<Strut>,
  edit found: Set<List<(Int, Int, Int)>>,
) {
  is_with = at == first.0 and (axis == first.1 or figure.joins(at, axis, first.1))
  if is_with { return found.add(sorted_struts(path)) }
  if path[..path.size - 1].any(strut => meets(figure, strut, at, axis)) { return }
  for heading in Heading.all {
    strut = Strut.leaving(at, heading)
    if not figure.struts.has(strut) or path.has(strut) or not meets(figure, strut, at, axis) {
      continue
    }

    path.push(strut)
    walk_on(figure, first, at.step(heading), heading.axis, edit path, edit found)
    path.pop()
  }
}

fn meets(figure: Figure, strut: Strut, at: Point, axis: Axis) -> Bool {
  (strut.foot == at or strut.head() == at)
    and (strut.axis == axis or figure.joins(at, axis, strut.axis))
}

fn sorted_struts(struts: [Strut]) -> List<(Int, Int, Int)> {
  struts.map(strut => (strut.foot.a, strut.foot.b, Int(strut.axis))).sorted()
}

test "the census agrees with trying every walk" (scribbles: List<Scribble>) {
  figure = scribbled(scribbles)
  census = take_census(figure)
  expect census.loops.any(found => found.is_impossible()) == (Survey(figure).misfits.size > 0)
  expect_to_stand_for_all(figure, census.loops)
  if not census.is_complete { return }

  var expected = Set<List<(Int, Int, Int)>>()
  for strut in figure.struts {
    var path: List<Strut> = [strut]
    walk_on(figure, (strut.foot, strut.axis), strut.head(), strut.axis, edit path, edit expected)
  }

  expect census.loops.size == expected.size
  expect Set.of(census.loops.map(found => sorted_struts(found.struts()))) == expected
}

// Whether a loop keeps to the figure's beams, uses none twice, and turns only at joints.
fn lies_on(figure: Figure, found: Loop) -> Bool {
  var at = found.start, axis = found.steps[found.steps.size - 1].axis
  for step in found.steps {
    if not figure.has_arm(at, step) { return false }
    if step.axis != axis and not figure.joins(at, axis, step.axis) { return false }
    (at, axis) = (at.step(step), step.axis)
  }

  at == found.start and Set.of(found.struts()).size == found.steps.size
}

// How many of the loops aren't combinations of the ones before them, by Gaussian elimination. Two
// loops are combined by leaving out the struts that they share.
fn count_independent(loops: [Loop]) -> Int {
  var rows = List<(Strut, Set<Strut>)>()
  for found in loops {
    var rest = Set.of(found.struts())
    for (pivot, row) in rows {
      if not rest.has(pivot) { continue }
      for strut in row {
        if rest.has(strut) { rest.swap_remove(strut) } else { rest.add(strut) }
      }
    }

    if rest.keys().first() is some(pivot) { rows.push((pivot, rest)) }
  }

  rows.size
}

// Loops on a figure combine to make all its others if as many are independent as it has windows.
fn expect_to_stand_for_all(figure: Figure, loops: [Loop]) {
  expect loops.all(found => lies_on(figure, found))
  expect count_independent(loops) == count_windows(figure)
  expect loops.any(found => found.is_impossible())
    == pieces_of(figure).any(piece => not piece.is_buildable)
}

test "a tangle's short list stands for all of its loops" (scribbles: List<Scribble>) {
  figure = scribbled_over(trellis(), scribbles)
  census = take_census(figure)
  expect not census.is_complete and census.loops.size == count_windows(figure)
  expect_to_stand_for_all(figure, census.loops)
}

test "the short list would do for any figure" (scribbles: List<Scribble>) {
  figure = scribbled(scribbles)
  loops = find_loops(figure, Survey(figure), wants_all: false) else panic("it gave up")
  expect loops.size == count_windows(figure)
  expect_to_stand_for_all(figure, loops)
}

test "64 loops are a complete list, and 65 aren't" {
  count = each(64, 65)
  figure =
    figure_of(List.filled_by(count, i => stroke(i % 9 * 2 - 9, i / 9 * 2 - 9, "+x1 +y1 +z1")))
  census = take_census(figure)
  expect census.loops.size == count and census.is_complete == (count == 64)
}

test "a search that gets too long falls back on the short list" {
  // There are 2^16 ways along this chain of diamonds, to the triangle at its end.
  chain = List.filled_by(17, i => stroke(i - 9, i - 9, "+x1 +y1 -x1 -y1"))
  figure = figure_of(chain + [stroke(8, 8, "+x1 +y1 +z1")])
  census = take_census(figure)
  expect not census.is_complete and census.loops.size == 18
  expect_to_stand_for_all(figure, census.loops)
}

test "flipping crossings changes no loop or label" (scribbles: List<Scribble>) {
  var figure = scribbled(scribbles)
  before = take_census(figure)
  for point in figure.crossings() { figure.flip(point) }
  expect take_census(figure) == before
}

test "a sheet that's full of joints has a loop for each of its 2,400 windows" {
  var struts = Set<Strut>()
  for a in -20..=20 {
    for b in -20..=20 {
      for axis in Axis.all {
        strut = Strut { foot: Point { a, b }, axis }
        if strut.is_on_sheet() { struts.add(strut) }
      }
    }
  }

  figure = Figure.from_parts(struts, Map()) else panic("it's off the sheet")
  loops = take_census(figure).loops
  expect loops.size == 2400 and count_independent(loops) == 2400
  expect loops.all(found => lies_on(figure, found))
}
