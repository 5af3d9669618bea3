// Figures for tests to draw at random. They're kept near the middle, so that their strokes meet.
import ./figure { Figure }
import ./grid { Axis, Heading, Point }
import ./sketch { figure_of, stroke }
import ./strokes { Stroke }

pub type Near = Int where -2 <= it <= 2
pub type RunLength = Int where 1 <= it <= 4
pub data Scribble { a: Near, b: Near, runs: List<(Heading, RunLength)> }

pub fn Scribble.stroke(self) -> Stroke {
  steps = @runs.first_items(5).flat_map(((heading, length)) => List.filled(length, heading))
  Stroke { start: Point { a: @a, b: @b }, steps }
}

// Draws the scribbles, and flips every other crossing after each one.
pub fn scribbled(scribbles: [Scribble]) -> Figure { scribbled_over(Figure(), scribbles) }

pub fn scribbled_over(take figure: Figure, scribbles: [Scribble]) -> Figure {
  for scribble in scribbles.first_items(5) {
    figure.draw(scribble.stroke())
    for i, point in figure.crossings() {
      if i % 2 == 0 { figure.flip(point) }
    }
  }

  figure
}

// A flat grid of nine windows. It could be built, and its 213 loops are too many to list.
pub fn trellis() -> Figure {
  figure_of([-3, -1, 1].flat_map(a => [-3, -1, 1].map(b => stroke(a, b, "+x2 +y2 -x2 -y2"))))
}

// Long beams and small triangles, which mostly cross without joining, and so make several pieces.
// A triangle has a gap in the side view.
pub type Strand =
  | beam(axis: Axis, row: Near, lead_in: RunLength)
  | triangle(a: Near, b: Near, heading: Heading, is_large: Bool)

pub fn Strand.stroke(self) -> Stroke {
  match self {
    :beam(axis, row, lead_in) => Stroke {
      start: Point {}.step(axis.uphill().turned(2), row).step(axis.downhill(), 4 + lead_in),
      steps: List.filled(10 + lead_in, axis.uphill()),
    }
    :triangle(a, b, heading, is_large) => Stroke {
      start: Point { a, b },
      steps: [0, 2, 4].flat_map(
        turn => List.filled(if is_large { 3 } else { 2 }, heading.turned(turn))
      ),
    }
  }
}

// Draws the strands, and flips each crossing that has a true in `taps`.
pub fn woven(strands: [Strand], taps: [Bool]) -> Figure {
  var figure = figure_of(strands.first_items(4).map(strand => strand.stroke()))
  for i, point in figure.crossings() {
    if taps.get(i) == true { figure.flip(point) }
  }

  figure
}
