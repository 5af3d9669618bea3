import ./sketch { figure_of, stroke }

const middle = Point {}

// The last run passes the middle three steps lower than the first does.
fn sinking_coil() -> Figure { figure_of([stroke(-1, 0, "+x2 -z1 -x2 -y3")]) }

test "a figure that could be built has no misfit, and Penrose's triangle has one" {
  expect Survey(figure_of([stroke(0, 0, "+x3 +y2 -x3 -y2")])).misfits.size == 0
  expect Survey(figure_of([stroke(0, 0, "+x3 +y3 +z3")])).misfits.size == 1
}

test "a crossing follows the true depth of its beams, and not the order of drawing" {
  expect sinking_coil().covers(middle, :x, :y)
  expect not Survey(sinking_coil()).is_defied_at(sinking_coil(), middle)
}

test "a crossing is put right when a later stroke connects its beams" {
  var figure = figure_of([stroke(-1, 0, "+x2"), stroke(0, 1, "-y3")])
  expect figure.covers(middle, :y, :x)
  figure.draw(stroke(1, 0, "-z1 -x2"))
  expect figure.covers(middle, :x, :y)
}

test "a crossing that was chosen by hand isn't put right, and defies depth" {
  var figure = figure_of([stroke(-1, 0, "+x2"), stroke(0, 1, "-y3")])
  figure.flip(middle)
  figure.flip(middle)
  figure.draw(stroke(1, 0, "-z1 -x2"))
  expect figure.covers(middle, :y, :x)
  expect Survey(figure).is_defied_at(figure, middle)
}

test "a piece with an impossible loop has no true heights to defy" {
  var figure = sinking_coil()
  figure.flip(middle)
  expect Survey(figure).true_heights(figure, middle) is not none
  figure.draw(stroke(-1, 0, "-x1 -y1 -z1"))
  expect Survey(figure).true_heights(figure, middle) is none
  expect not Survey(figure).is_defied_at(figure, middle)
}
