import ../fixtures { cross, middle }
import ../sketch { stroke }

test "a flip swaps two beams, and does nothing anywhere else" {
  var figure = cross
  figure.flip(Point { a: 1 })
  expect figure == cross
  figure.flip(middle)
  expect figure.covers(middle, :x, :y)
  figure.flip(middle)
  expect figure.covers(middle, :y, :x)
}

test "each of three beams comes to the front in turn" {
  var figure = cross
  figure.draw(stroke(2, 2, "+z4"))
  expect figure.beams_at(middle) == [:x, :y, :z]
  figure.flip(middle)
  expect figure.beams_at(middle) == [:y, :z, :x]
  figure.flip(middle)
  expect figure.beams_at(middle) == [:z, :x, :y]
}
