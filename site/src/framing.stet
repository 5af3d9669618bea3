// Where the label stands, and how large a figure can be shown with it. The label is the same size
// at any zoom, so sizes here are in the units of the sheet's viewBox, from its middle.
import ./paper { Bounds, Vector }

pub const label_size = Vector { x: 124.0, y: 26.0 }

// From its middle to its edges and a little beyond, on a phone, where style.css enlarges it.
const label_reach = label_size * (1.3 / 2.0) + Vector { x: 4.0, y: 4.0 }

// These two are on the sheet, and so follow the zoom. They're measured from a point of the grid.
pub const label_offset = 64.0
const beam_reach = 21.0

// How far the label's middle is from its point. Far out, it has to stand off to clear the beams.
pub fn label_distance(scale: F64) -> F64 {
  max(label_offset * scale, beam_reach * scale + label_reach.y)
}

// The largest scale at which a centered figure of this size, with a label above or below any of its
// points, is inside the room and clear of the covers.
pub fn scale_to_fit(size: Vector, room: Vector, covers: [Bounds]) -> F64 {
  half = size / 2.0
  var scale = min(scale_across(half, room.x / 2.0), scale_down(half, room.y / 2.0))
  for cover in covers {
    // It can stop short of a cover in either direction.
    beside = scale_across(half, max(cover.low.x, -cover.high.x))
    scale = min(scale, max(beside, scale_down(half, max(cover.low.y, -cover.high.y))))
  }

  scale
}

fn scale_across(half: Vector, limit: F64) -> F64 { (limit - label_reach.x) / half.x }

fn scale_down(half: Vector, limit: F64) -> F64 {
  furthest = limit - label_reach.y
  min(furthest / (half.y + label_offset), (furthest - label_reach.y) / (half.y + beam_reach))
}
