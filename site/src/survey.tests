import ./examples { Example }
import ./fixtures { bar, coil, middle }
import ./helpers { Scribble, scribbled_over }
import ./model { is_nearer_in, pieces_of }
import ./sketch { figure_of, stroke }
import ./strokes { Stroke }

const sinking_coil = figure_of([coil])

test "a figure that could be built has no misfit, and Penrose's triangle has one" {
  expect Survey(figure_of([stroke(0, 0, "+x3 +y2 -x3 -y2")])).misfits.size == 0
  expect Survey(figure_of([stroke(0, 0, "+x3 +y3 +z3")])).misfits.size == 1
}

test "a crossing follows the true depth of its beams, and not the order of drawing" {
  expect sinking_coil.covers(middle, :x, :y)
  expect not Survey(sinking_coil).finds_a_cheat_at(sinking_coil, middle)
}

test "a crossing is put right when a later stroke connects its beams" {
  var figure = figure_of([stroke(-1, 0, "+x2"), stroke(0, 1, "-y3")])
  expect figure.covers(middle, :y, :x)
  figure.draw(stroke(1, 0, "-z1 -x2"))
  expect figure.covers(middle, :x, :y)
}

test "a crossing that was chosen by hand isn't put right, and cheats" {
  var figure = figure_of([stroke(-1, 0, "+x2"), stroke(0, 1, "-y3")])
  figure.flip(middle)
  figure.flip(middle)
  figure.draw(stroke(1, 0, "-z1 -x2"))
  expect figure.covers(middle, :y, :x)
  expect Survey(figure).finds_a_cheat_at(figure, middle)
}

test "a piece with an impossible loop has no true heights, and so no cheats" {
  var figure = sinking_coil
  figure.flip(middle)
  (upper, lower) = (node_at(figure, middle, :x), node_at(figure, middle, :y))
  expect Survey(figure).is_nearer(upper, lower)
  figure.draw(stroke(-1, 0, "-x1 -y1 -z1"))
  expect not Survey(figure).is_nearer(upper, lower) and not Survey(figure).is_nearer(lower, upper)
  expect not Survey(figure).finds_a_cheat_at(figure, middle)
}

test "a cheat is still reported when a stray beam passes through it" {
  var cube = Example.cube.figure()
  point = Point { a: 1, b: -1 }
  cube.draw(stroke(2, 0, "+z2"))
  expect cube.beams_at(point).size == 3 and Survey(cube).cheating_crossings(cube) == [point]
}

test "two beams are put right even if a stray one crosses them too" {
  (upper, lower, stray) = (bar, stroke(0, 2, "-y4"), stroke(1, 1, "+z2"))
  ramp = stroke(-2, 0, "-z2")
  expect figure_of([stray, upper, lower, ramp]).beams_at(middle) == [:z, :y, :x]
  expect figure_of([upper, stray, lower, ramp]).beams_at(middle) == [:z, :y, :x]
  expect figure_of([upper, lower, stray, ramp]).beams_at(middle) == [:y, :x, :z]
  expect figure_of([lower, stray, upper, ramp]).beams_at(middle) == [:y, :z, :x]
}

test "beams that are equally near stay in the order that they were drawn" {
  level = stroke(2, 0, "+y2 -x2")
  back_post = stroke(0, 2, "-y4")
  expect figure_of([bar, back_post, level]).beams_at(middle) == [:x, :y]
  expect figure_of([back_post, bar, level]).beams_at(middle) == [:y, :x]

  // That holds when both come forward past a third, too.
  below = stroke(1, 1, "+z3 +y2")
  expect figure_of([bar, back_post, level, below]).beams_at(middle) == [:z, :x, :y]
  expect figure_of([back_post, bar, level, below]).beams_at(middle) == [:z, :y, :x]
}

// The crossings that are said to cheat are those that the model says do, and each was chosen by
// hand.
fn expect_true_depths(figure: Figure) {
  pieces = pieces_of(figure)
  cheats = figure.crossings().filter(point => Axis.all.any(front => Axis.all.any(back => {
    figure.covers(point, front, back) and is_nearer_in(pieces, point, back, front)
  })))

  expect Survey(figure).cheating_crossings(figure) == cheats
  expect cheats.all(point => figure.stack(point).is_chosen)
}

// Parts of a wheel's rim tie its three spokes into pieces in every way, with ties in height too.
test "three beams show their true depths, however they're connected" {
  (first, turn, rim) = (each(0..3), each(1, 2), each(0..64))
  var figure = Figure()
  for i in 0..3 {
    along = Axis.all[(first + i * turn) % 3].uphill()
    figure.draw(Stroke { start: middle.step(along, -2), steps: List.filled(4, along) })
  }

  for i, spoke in Heading.all {
    if (rim >> i) % 2 == 0 { continue }
    figure.draw(Stroke { start: middle.step(spoke, 2), steps: List.filled(2, spoke.turned(2)) })
    expect_true_depths(figure)
  }

  for _ in 0..3 {
    figure.flip(middle)
    expect_true_depths(figure)
  }
}

test "crossings show true depths after any strokes and erasing" (
  scribbles: List<Scribble>,
  cuts: List<u8>,
) {
  var figure = scribbled_over(each(Figure(), sinking_coil), scribbles)
  expect_true_depths(figure)
  for cut in cuts {
    if figure.is_empty() { return }
    strut = figure.struts.keys()[Int(cut) % figure.struts.size]
    figure.erase([strut])
    expect_true_depths(figure)
  }
}
