import ./examples { Example }
import ./fixtures { border }
import ./helpers { Scribble, scribbled }
import ./picture { faces_of }
import ./sketch { figure_of, stroke }

test "a code gives back the same beams, picture and choices" (scribbles: List<Scribble>) {
  figure = scribbled(scribbles)
  read_back = decode(encode(figure)) else panic("the code can't be read")
  expect read_back.struts == figure.struts and faces_of(read_back) == faces_of(figure)
  for point in figure.crossings() { expect read_back.stack(point) == figure.stack(point) }
}

test "a figure at the border of the sheet has a code too" {
  expect decode(encode(figure_of([border])))?.struts.size == 120
}

fn code_of(bytes: [u8]) -> Text { sealed(codec.base64_url(bytes)) }

test "a code that has part of a point, is off the sheet or isn't a code at all is refused" {
  expect decode(code_of([20, 20, 1, 0])) == figure_of([stroke(0, 0, "+x1")])
  expect decode(code_of([20, 20, 1])) is none
  expect decode(code_of([40, 20, 1, 0])) is none
  expect decode(code_of([20, 20, 1, 3])) is none
  expect decode("<script>") is none and decode(sealed("<script>")) is none
}

// Links that have been shared have to go on working.
expect decode("6.2733014480.FBQBAA") == figure_of([stroke(0, 0, "+x1")])

test "an older link opens just if its colors follow its code, and a newer one needs none" {
  beam = figure_of([stroke(0, 0, "+x1")])
  expect shared_figure("FBQBAA", Material.lagoon) == beam and shared_figure("FBQBAA", none) is none
  expect shared_figure("6.2733014480.FBQBAA", none) == beam
}

test "a code is refused wherever it's cut" {
  code = encode(each(Example.triangle, Example.star).figure())
  expect List.filled_by(code.size, size => size).filter(size => decode(code[..size]) is not none)
    == []
}

test "a code is refused if any character is lost or changed" {
  code = encode(Example.triangle.figure())
  for i in 0..code.size {
    for other in ["", "A", "B", "1", "."] {
      damaged = "{code[..i]}{other}{code[i + 1..]}"
      expect damaged == code or decode(damaged) is none
    }
  }
}
