// What's under the pointer.
import ./figure { Figure }
import ./grid { Point }
import ./paper { Vector, points_near, position, step_length }

pub fn crossing_at(figure: Figure, at: Vector) -> Point? {
  points_near(at).first_where(
    point => position(point).distance_to(at) <= 0.6 * step_length and figure.is_crossing(point)
  )
}
