// How large a figure can be shown with its label. The room and what covers it are in the units of
// the sheet's viewBox, from its middle.
import ./label_place { scale_to_fit_across, scale_to_fit_down }
import ./paper { Bounds, Vector }

// The largest scale at which a centered figure of this size, with a label above or below any of its
// points, is inside the room and clear of the covers.
pub fn scale_to_fit(size: Vector, room: Vector, covers: [Bounds]) -> F64 {
  half = size / 2.0
  var scale =
    min(scale_to_fit_across(half.x, room.x / 2.0), scale_to_fit_down(half.y, room.y / 2.0))
  for cover in covers {
    // It can stop short of a cover in either direction.
    across = scale_to_fit_across(half.x, max(cover.low.x, -cover.high.x))
    down = scale_to_fit_down(half.y, max(cover.low.y, -cover.high.y))
    scale = min(scale, max(across, down))
  }

  scale
}
