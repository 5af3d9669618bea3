import ../fixtures { bar, coil, cross, middle, post, with_stroke }
import ../sketch { figure_of, stroke }

test "drawing the front beam again, from either end, changes nothing" {
  var figure = cross
  figure.draw(each(post, stroke(0, 2, "-y4")))
  expect figure == cross
}

test "drawing the back beam again, from either end, brings it forward and doesn't choose it" {
  figure = with_stroke(cross, each(bar, stroke(2, 0, "-x4")))
  expect figure.struts == cross.struts
  expect figure.covers(middle, :x, :y) and not figure.stack(middle).is_chosen
}

test "drawing over a beam leaves a chosen crossing alone" {
  var figure = with_stroke(cross, stroke(2, 2, "+z4"))
  figure.flip(middle)
  expect with_stroke(figure, through_middle(each(Axis.x, Axis.y, Axis.z))) == figure
}

test "a beam that's drawn over stays behind a nearer one, and still overtakes a stray one" {
  expect with_stroke(figure_of([coil]), through_middle(:y)).covers(middle, :x, :y)
  figure = figure_of([bar, stroke(0, 2, "-y4"), stroke(-2, 0, "-z2")])
  crossed = with_stroke(figure, through_middle(:z))
  expect crossed.beams_at(middle) == [:y, :x, :z]
  expect with_stroke(crossed, through_middle(:y)).beams_at(middle) == [:z, :y, :x]
}

test "a stroke that makes its piece impossible can bring the further beam forward" {
  figure = with_stroke(figure_of([coil]), stroke(0, 1, "-y3 +x1 +y1 +z1"))
  expect figure.covers(middle, :y, :x)
}

test "a closed stroke that meets its start at a crossing brings nothing forward there" {
  figure = with_stroke(cross, stroke(0, 0, "+x2 +y3 -x4 -y3 +x2"))
  expect figure.covers(middle, :y, :x)
}

test "a stroke that leaves the sheet at a crossing brings nothing forward there" {
  var figure = figure_of([stroke(20, 2, "+y4"), stroke(18, 4, "+x2")])
  edge = Point { a: 20, b: 4 }
  figure.stacks[edge] = Stack { y: 1 }
  expect with_stroke(figure, each(stroke(18, 4, "+x4"), stroke(22, 4, "-x4"))) == figure
}

test "a beam that ends at a crossing comes forward when it's drawn on through, either way" {
  figure = with_stroke(cut_cross(), each(bar, stroke(2, 0, "-x4")))
  expect figure.struts == cross.struts and figure.covers(middle, :x, :y)
}

test "a stroke's later pass is in front, whether its beam is old or new" {
  // The triangle on the way makes each of these impossible, so that no beam is nearer.
  old_then_new = stroke(-2, 0, "+x5 +y1 +z1 +x1 +y3 +z5")
  new_then_old = stroke(-2, -2, "-z5 +x1 +y1 +z1 -y4 -z1 -x6")
  expect with_stroke(cross, old_then_new).beams_at(middle) == [:y, :x, :z]
  expect with_stroke(cross, new_then_old).beams_at(middle) == [:y, :z, :x]
  expect figure_of([stroke(-2, 0, "+x4 +y2 +z4 +y2 +x3")]).covers(middle, :x, :z)
}
