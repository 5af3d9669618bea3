// Where a loop's label stands, and how much room it needs. The label is the same size at any zoom,
// so its sizes are in the units of the sheet's viewBox. `scale` turns the sheet's units into those.
import ./figure { Figure }
import ./grid { Point }
import ./loops { Loop }
import ./paper { Vector, points_near, position }

pub const label_size = Vector { x: 124.0, y: 26.0 }

// From its middle to its edges and a little beyond, on a phone, where style.css enlarges it.
const label_reach = label_size * (1.3 / 2.0) + Vector { x: 4.0, y: 4.0 }

// These are in the sheet's units, and so follow the zoom. The first two are from a grid point, to
// the label's middle and to the edge of a beam.
const usual_distance = 64.0
const beam_edge = 21.0

// Beams are looked for at the label's middle and this far to each side. Each look is at the nearest
// point of the grid, so the three cover its width.
const look_aside = 40.0

// The label is straight below or above one of its loop's points.
pub type LabelPlace { point: Point, is_below: Bool }

// The lowest place by a loop that's clear of every beam, if any is. Places are judged at the usual
// distance whatever the zoom, so that the label doesn't jump to another point as the view changes.
pub fn LabelPlace.beside(found: Loop, figure: Figure) -> LabelPlace {
  places =
    found.points().flat_map(point => [true, false].map(is_below => LabelPlace { point, is_below }))
  places.min_by(place => (not place.is_clear_of(figure), -place.at(usual_distance).y))
    else panic("a loop has no points")
}

fn LabelPlace.is_clear_of(self, figure: Figure) -> Bool {
  middle = @at(usual_distance)
  [-look_aside, 0.0, look_aside].all(x => not figure.touches(points_near(middle + Vector { x })[0]))
}

// Where the label's middle is on the sheet, at some zoom.
pub fn LabelPlace.middle(self, scale: F64) -> Vector { @at(label_distance(scale) / scale) }

fn LabelPlace.at(self, distance: F64) -> Vector {
  position(@point) + Vector { y: if @is_below { distance } else { -distance } }
}

// How far the label's middle is from its point. Far out, it has to stand off to clear the beams.
fn label_distance(scale: F64) -> F64 {
  max(usual_distance * scale, beam_edge * scale + label_reach.y)
}

// The largest scale at which a label stays within `limit` of the view's middle, if its point is
// `offset` below that on the sheet. This is `label_distance` solved for the scale, with one term
// for each of that one's, so the two have to change together.
pub fn scale_to_fit_down(offset: F64, limit: F64) -> F64 {
  furthest = limit - label_reach.y
  min(furthest / (offset + usual_distance), (furthest - label_reach.y) / (offset + beam_edge))
}

// The same, for a point that's `offset` to one side.
pub fn scale_to_fit_across(offset: F64, limit: F64) -> F64 { (limit - label_reach.x) / offset }
