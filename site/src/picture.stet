// A figure as SVG paths. The page and the saved file both draw these.
import ./facets { cubes_per_step, visible_facets }
import ./figure { Figure }
import ./framing { label_offset }
import ./grid { Axis, Heading, Point, sheet_radius }
import ./loops { Loop }
import ./outline { outlines }
import ./paper { Bounds, Vector, points_near, polygon, polyline, position }

// Every face that points along one axis. They're a single path, so they can only have one shade.
pub data Faces { key facing: Axis, path: Text }

pub fn faces_of(figure: Figure) -> List<Faces> {
  facets = visible_facets(figure)
  Axis.all.map(facing => Faces {
    facing,
    path: outlines(facets, facing).map(corners => polygon(corners.map(cube_position))).join(""),
  })
}

pub fn cube_position(point: Point) -> Vector { position(point) / F64(cubes_per_step) }

// A line along the middle of each beam.
pub fn skeleton_of(figure: Figure) -> Text {
  figure.struts.keys()
    .map(strut => polyline([position(strut.foot), position(strut.head())]))
    .join("")
}

// The box round the middles of a figure's beams, or none if it has no beams.
pub fn bounds_of(figure: Figure) -> Bounds? {
  Bounds.around(figure.struts.keys()
    .flat_map(strut => [position(strut.foot), position(strut.head())]))
}

// A place for a label, which is below a point if `side` is 1, and above it if that's -1.
pub data Spot { point: Point, side: F64 }

pub fn Spot.at(self, distance: F64) -> Vector { position(@point) + Vector { y: @side * distance } }

// The lowest spot by a loop that's clear of every beam, if any is.
pub fn clear_spot_beside(found: Loop, figure: Figure) -> Spot {
  spots = found.points().flat_map(point => [Spot { point, side: 1.0 }, Spot { point, side: -1.0 }])
  spots.min_by(spot => (not is_clear(spot.at(label_offset), figure), -spot.at(label_offset).y))
    else panic("a loop has no points")
}

fn is_clear(spot: Vector, figure: Figure) -> Bool {
  [-40.0, 0.0, 40.0].all(x => not figure.touches(points_near(spot + Vector { x })[0]))
}

// The lines that are ruled on the sheet. Each starts at the border, and crosses to the other side.
pub fn ruled_lines() -> Text {
  var path = ""
  for axis in Axis.all {
    along = axis.uphill()
    corner = Point {}.step(along.opposite(), sheet_radius)
    for row in -sheet_radius..=sheet_radius {
      start = corner.step(along.turned(if row < 0 { -1 } else { 1 }), row.abs())
      path.add(polyline([
        position(start),
        position(start.step(along, 2 * sheet_radius - row.abs())),
      ]))
    }
  }

  path
}
