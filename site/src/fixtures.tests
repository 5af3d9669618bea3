// The strokes and figures that many tests start from.
import ./examples { Example }
import ./figure { Figure }
import ./grid { Point }
import ./sketch { figure_of, stroke }
import ./strokes { Stroke }

pub const middle = Point {}

// These cross in the middle. The post is in front, until a tap chooses the bar.
pub const bar = stroke(-2, 0, "+x4")
pub const post = stroke(0, -2, "+y4")
pub const cross = figure_of([bar, post])
pub const chosen_cross = flipped_at(cross, middle)

// The page first opens with this triangle. The stroke crosses its x beam at (0, -1).
pub const triangle = Example.triangle.figure()
pub const across_triangle = stroke(0, -3, "+y3")

// The last run passes the middle three steps lower than the first does.
pub const coil = stroke(-1, 0, "+x2 -z1 -x2 -y3")

// It goes all round the edge of the sheet.
pub const border = stroke(-20, -20, "+x20 -z20 +y20 -x20 +z20 -y20")

pub fn with_stroke(take figure: Figure, later: Stroke) -> Figure {
  figure.draw(later)
  figure
}

pub fn flipped_at(take figure: Figure, point: Point) -> Figure {
  figure.flip(point)
  figure
}
