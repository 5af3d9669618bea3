// Figures for tests to draw at random. They're kept near the middle, so that their strokes meet.
import ./figure { Figure, Stroke }
import ./grid { Heading, Point }
import ./sketch { figure_of, stroke }

pub type Near = Int where -2 <= it <= 2
pub type RunLength = Int where 1 <= it <= 4
pub data Scribble { a: Near, b: Near, runs: List<(Heading, RunLength)> }

pub fn Scribble.stroke(self) -> Stroke {
  steps = @runs.first_items(5).flat_map(((heading, length)) => List.filled(length, heading))
  Stroke { start: Point { a: @a, b: @b }, steps }
}

// Draws the scribbles, and flips every other crossing after each one.
pub fn scribbled(scribbles: [Scribble]) -> Figure { scribbled_over(Figure(), scribbles) }

pub fn scribbled_over(take figure: Figure, scribbles: [Scribble]) -> Figure {
  for scribble in scribbles.first_items(5) {
    figure.draw(scribble.stroke())
    for i, point in figure.crossings() {
      if i % 2 == 0 { figure.flip(point) }
    }
  }

  figure
}

// A flat grid of nine windows. It could be built, and its 213 loops are too many to list.
pub fn trellis() -> Figure {
  figure_of([-3, -1, 1].flat_map(a => [-3, -1, 1].map(b => stroke(a, b, "+x2 +y2 -x2 -y2"))))
}
