// A short way to write a stroke down, for the examples and the tests.
import ./figure { Figure }
import ./grid { Heading, Point }
import ./strokes { Stroke }

// A stroke from the point (a, b), along runs such as "+x4 -z2".
pub fn stroke(a: Int, b: Int, runs: Str) -> Stroke {
  var steps = List<Heading>()
  for run in runs.words() {
    sign = if run.starts_with("+") { "plus" } else { "minus" }
    heading = Heading.from_name("{sign}_{run[1..2]}") else panic("a run has no heading")
    steps.grow_by(run[2..].to_int() else panic("a run has no length"), heading)
  }

  Stroke { start: Point { a, b }, steps }
}

pub fn figure_of(strokes: [Stroke]) -> Figure {
  var figure = Figure()
  for next in strokes { figure.draw(next) }
  figure
}
