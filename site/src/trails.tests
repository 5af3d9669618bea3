// Trails for a pointer to follow. A trail is the positions that are reported, in the sheet's units.
import ./grid { Point }
import ./paper { Vector, position, stride }
import ./strokes { Stroke }

// A place on the sheet in the grid's units, which needn't be whole.
pub fn place(a: F64, b: F64) -> Vector { stride(:plus_x) * a + stride(:plus_y) * b }

pub fn through(points: [(Int, Int)]) -> List<Vector> {
  points.map(((a, b)) => position(Point { a, b }))
}

pub fn exactly(neat: Stroke) -> List<Vector> { neat.points().map(position) }

// It keeps a little to one side of the grid.
pub fn roughly(neat: Stroke) -> List<Vector> {
  exactly(neat).map(at => at + Vector { x: 7.0, y: -5.0 })
}

// The pointer is reported several times on its way from each corner to the next.
pub fn reported(corners: [Vector], times: Int) -> List<Vector> {
  var trail: List<Vector> = [corners[0]]
  for i in 1..corners.size {
    for part in 1..=times {
      trail.push(corners[i - 1].toward(corners[i], F64(part) / F64(times)))
    }
  }

  trail
}

pub fn by_way_of(places: [(F64, F64)], reports: Int = 4) -> List<Vector> {
  reported(places.map(((a, b)) => place(a, b)), reports)
}
