// What's under the pointer.
import ./figure { Figure }
import ./grid { Heading, Point, Strut }
import ./paper { Vector, gap, points_near, position, step_length }
import ./strokes { Stroke }

// A little more than half of a beam's width.
const pick_radius = 0.33 * step_length

pub fn crossing_at(figure: Figure, at: Vector) -> Point? {
  points_in_reach(at).first_where(point => figure.is_crossing(point))
}

pub fn junction_at(figure: Figure, at: Vector) -> Point? {
  points_in_reach(at).first_where(point => figure.is_junction(point))
}

fn points_in_reach(at: Vector) -> List<Point> {
  points_near(at).filter(point => position(point).distance_to(at) <= 0.6 * step_length)
}

// The struts of the beam that's seen at a position.
pub fn beam_at(figure: Figure, at: Vector) -> List<Strut> {
  point = points_near(at)[0]
  offset = at - position(point)
  arms = Heading.all.filter(arm => figure.has_arm(point, arm) and gap(offset, arm) <= pick_radius)
  arm = arms.min_by(arm => (-Int(figure.stack(point).level(arm.axis)), gap(offset, arm)))
    else return []
  figure.beam_through(Strut.leaving(point, arm))
}

// The struts of every beam that the eraser passes over. A fast drag has few events, so this looks
// between them too.
pub fn beams_along(figure: Figure, from: Vector, to: Vector) -> List<Strut> {
  looks = (from.distance_to(to) / pick_radius).ceil().to_int_clamped(1, 1000)
  List.filled_by(looks + 1, i => beam_at(figure, from.toward(to, F64(i) / F64(looks)))).flatten()
}

// The struts that the keys' eraser takes. It can't stop between two points to tell the beams at a
// joint apart, so a step along a beam takes that beam alone.
pub fn beams_under(figure: Figure, path: Stroke) -> List<Strut> {
  if path.steps.is_empty() { return beam_at(figure, position(path.start)) }
  points = path.points()
  List
    .filled_by(path.steps.size, i => if figure.has_arm(points[i], path.steps[i]) {
      figure.beam_through(Strut.leaving(points[i], path.steps[i]))
    } else {
      beams_along(figure, position(points[i]), position(points[i + 1]))
    })
    .flatten()
}
