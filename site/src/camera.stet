// Which part of the sheet is in view.
import extra/gestures { Motion, Placement }
import ./figure { Figure }
import ./paper { Vector }
import ./picture { bounds_of }

// The side of the sheet's viewBox. It's a square that's centered in the element, and as large as
// fits.
pub const frame = 600.0

const min_scale = 0.2
const max_scale = 4.0

pub var placement = Placement {}

pub live can_zoom_in = @placement.scale < max_scale
pub live can_zoom_out = @placement.scale > min_scale

// The position on the sheet that's under the pointer.
pub fn under(event: PointerEvent) -> Vector {
  at = in_frame(event.x, event.y, event)
  (x, y) = @placement.point_under(at.x, at.y)
  Vector { x, y }
}

fn in_frame(x: F64, y: F64, event: PointerEvent) -> Vector {
  Vector { x: x - event.width / 2.0, y: y - event.height / 2.0 } * units_per_pixel(event)
}

fn units_per_pixel(event: PointerEvent) -> F64 { frame / max(min(event.width, event.height), 1.0) }

pub fn follow(motion: Motion, event: PointerEvent) {
  at = in_frame(motion.x, motion.y, event)
  shift = Vector { x: motion.dx, y: motion.dy } * units_per_pixel(event)
  @placement.follow(
    Motion { ..motion, x: at.x, y: at.y, dx: shift.x, dy: shift.y },
    min_scale,
    max_scale,
  )
}

pub fn zoom(scale: F64) {
  @placement.follow(Motion { x: 0.0, y: 0.0, scale }, min_scale, max_scale)
}

pub fn bring_into_view(at: Vector) {
  reach = 0.4 * frame
  seen = at * @placement.scale
  @placement.x = @placement.x.clamp(-reach - seen.x, reach - seen.x)
  @placement.y = @placement.y.clamp(-reach - seen.y, reach - seen.y)
}

// Centers a figure, and zooms out if it needs the room.
pub fn fit(figure: Figure) {
  bounds = bounds_of(figure)?.padded(80.0) else {
    @placement = Placement {}
    return
  }

  scale = (frame / max(bounds.size().x, bounds.size().y)).clamp(min_scale, 1.0)
  @placement = Placement { x: -bounds.middle().x * scale, y: -bounds.middle().y * scale, scale }
}
