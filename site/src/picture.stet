// A figure and its sheet as SVG paths. The page and the saved file both draw the same faces.
import ./facets { cubes_per_step, visible_facets }
import ./figure { Figure }
import ./grid { Axis, Heading, Point, sheet_radius }
import ./outline { outlines }
import ./paper { Bounds, Vector, polygon, polyline, position }

// Every face that points along one axis. They're a single path, so they can only have one shade.
pub data Faces { key facing: Axis, path: Text }

pub fn faces_of(figure: Figure) -> List<Faces> {
  facets = visible_facets(figure)
  Axis.all.map(facing => Faces {
    facing,
    path: outlines(facets, facing).map(corners => polygon(corners.map(cube_position))).join(""),
  })
}

pub fn cube_position(point: Point) -> Vector { position(point) / F64(cubes_per_step) }

// A line along the middle of each beam.
pub fn skeleton_of(figure: Figure) -> Text {
  figure.struts.keys()
    .map(strut => polyline([position(strut.foot), position(strut.head())]))
    .join("")
}

// The box round the middles of a figure's beams, or none if it has no beams.
pub fn bounds_of(figure: Figure) -> Bounds? {
  Bounds.around(figure.struts.keys()
    .flat_map(strut => [position(strut.foot), position(strut.head())]))
}

// The lines that are ruled on the sheet. Each starts at the border, and crosses to the other side.
pub fn ruled_lines() -> Text {
  var path = ""
  for axis in Axis.all {
    along = axis.uphill()
    corner = Point {}.step(along.opposite(), sheet_radius)
    for row in -sheet_radius..=sheet_radius {
      start = corner.step(along.turned(if row < 0 { -1 } else { 1 }), row.abs())
      path.add(polyline([
        position(start),
        position(start.step(along, 2 * sheet_radius - row.abs())),
      ]))
    }
  }

  path
}
