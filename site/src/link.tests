import ./helpers { Scribble, scribbled }
import ./picture { faces_of }
import ./sketch { figure_of, stroke }

test "a code gives back the same beams, picture and choices" (scribbles: List<Scribble>) {
  figure = scribbled(scribbles)
  read_back = decode(encode(figure)) else panic("the code can't be read")
  expect read_back.struts == figure.struts and faces_of(read_back) == faces_of(figure)
  for point in figure.crossings() { expect read_back.stack(point) == figure.stack(point) }
}

test "a figure at the border of the sheet has a code too" {
  border = figure_of([stroke(-20, -20, "+x20 -z20 +y20 -x20 +z20 -y20")])
  expect decode(encode(border))?.struts.size == 120
}

test "a code that's cut short, off the sheet or not a code at all is refused" {
  expect decode(codec.base64_url([20, 20, 1, 0])) == figure_of([stroke(0, 0, "+x1")])
  expect decode(codec.base64_url([20, 20, 1])) is none
  expect decode(codec.base64_url([40, 20, 1, 0])) is none
  expect decode(codec.base64_url([20, 20, 1, 3])) is none
  expect decode("<script>") is none
}
