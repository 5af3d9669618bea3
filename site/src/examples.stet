// Figures to start from.
import ./figure { Figure }
import ./grid { Point }
import ./sketch { figure_of, stroke }

pub table Example | label: Str {
  triangle        | "Penrose's triangle"
  knot            | "Endless knot"
  waterfall       | "Waterfall"
  star            | "Woven star"
  cube            | "Escher's cube"
  ring            | "An honest ring"
}

pub fn Example.figure(self) -> Figure {
  match self {
    :triangle => figure_of([stroke(-3, -1, "+x5 +y5 +z5")])
    :knot => flipped(figure_of([stroke(-3, 1, "+x6 +y2 +z6 +x2 +y6 +z2")]), [(-1, 1)])
    :waterfall => figure_of([stroke(3, 3, "-x3 -y3 -x3 -y3 -z6"), stroke(0, 3, "+z3")])
    :star => flipped(figure_of([stroke(-4, -2, "+x6 +y6 +z6"), stroke(4, 2, "-x6 -y6 -z6")]), [
      (-2, -2), (2, 0), (0, 2),
    ])
    :cube => flipped(box(), [(1, -1)])
    :ring => figure_of([stroke(-3, -3, "+x3 -z3 +y3 -x3 +z3 -y3")])
  }
}

fn box() -> Figure {
  frames = stroke(-1, -1, "+x5 +y5 -x5 -y5 +z3 +x5 +y5 -x5 -y5")
  figure_of([frames, stroke(4, -1, "+z3"), stroke(4, 4, "+z3"), stroke(-1, 4, "+z3")])
}

fn flipped(take figure: Figure, crossings: [(Int, Int)]) -> Figure {
  for (a, b) in crossings { figure.flip(Point { a, b }) }
  figure
}
