// Which part of the sheet is in view.
import page { Rect }
import extra/gestures { Motion, Placement }
import ./figure { Figure }
import ./framing { scale_to_fit }
import ./paper { Bounds, Vector }
import ./picture { bounds_of }

// The side of the sheet's viewBox. It's a square that's centered in the element, and as large as
// fits.
pub const frame = 600.0

const usual_min_scale = 0.2
const max_scale = 4.0

// A window can be too small to have any room that's clear.
const least_fit = 0.02

// What floats over the sheet, and so has to be left room: Toolbar, ArrangeBar, Hint and the zoom
// buttons. One that isn't found counts as not showing, so these have to match those views' classes.
const overlays: List<Text> = [".paper > .toolbar", ".arrange-bar", ".hint", ".zoomable-buttons"]

pub var placement = Placement {}

// It's always further out than the whole figure, since at the limit Show all looks disabled.
var min_scale = usual_min_scale

pub live can_zoom_in = @placement.scale < max_scale
pub live can_zoom_out = @placement.scale > @min_scale

// The position on the sheet that's under the pointer.
pub fn under(event: PointerEvent) -> Vector {
  at = in_frame(event.x, event.y, event)
  (x, y) = @placement.point_under(at.x, at.y)
  Vector { x, y }
}

fn in_frame(x: F64, y: F64, event: PointerEvent) -> Vector {
  Vector { x: x - event.width / 2.0, y: y - event.height / 2.0 }
    * units_per_pixel(event.width, event.height)
}

fn units_per_pixel(width: F64, height: F64) -> F64 { frame / max(min(width, height), 1.0) }

pub fn follow(motion: Motion, event: PointerEvent) {
  at = in_frame(motion.x, motion.y, event)
  shift = Vector { x: motion.dx, y: motion.dy } * units_per_pixel(event.width, event.height)
  @placement.follow(
    Motion { ..motion, x: at.x, y: at.y, dx: shift.x, dy: shift.y },
    @min_scale,
    max_scale,
  )
}

pub fn zoom(scale: F64) {
  @placement.follow(Motion { x: 0.0, y: 0.0, scale }, @min_scale, max_scale)
}

pub fn bring_into_view(at: Vector) {
  reach = 0.4 * frame
  seen = at * @placement.scale
  @placement.x = @placement.x.clamp(-reach - seen.x, reach - seen.x)
  @placement.y = @placement.y.clamp(-reach - seen.y, reach - seen.y)
}

// Centers a figure, and zooms out if it and its label need the room.
pub action fit(figure: Figure) {
  restart if running

  // The hint and the bars may be about to change along with the figure.
  await next_draw()
  bounds = bounds_of(figure) else return show(Vector {}, 1.0)
  sheet = page.rect("#sheet") else return
  covers = overlays.filter_map(selector => page.rect(selector)).map(box => in_frame_of(sheet, box))
  scale = scale_to_fit(bounds.size(), in_frame_of(sheet, sheet).size(), covers)
  show(bounds.middle(), scale.clamp(least_fit, 1.0))
}

fn show(middle: Vector, scale: F64) {
  @placement = Placement { x: -middle.x * scale, y: -middle.y * scale, scale }
  @min_scale = min(usual_min_scale, 0.8 * scale)
}

fn in_frame_of(sheet: Rect, box: Rect) -> Bounds {
  low = Vector { x: box.x - sheet.x - sheet.width / 2.0, y: box.y - sheet.y - sheet.height / 2.0 }
  units = units_per_pixel(sheet.width, sheet.height)
  Bounds { low: low * units, high: (low + Vector { x: box.width, y: box.height }) * units }
}
