// Merges facets into the polygons of whole faces, so that a picture has no seams.
import ./facets { Facet, Triangle }
import ./grid { Axis, Heading, Point }

// The edges that leave each corner.
type Edges = Map<Point, List<Heading>>

// The borders of all the faces that point along one axis. They run clockwise round a face, and the
// other way round a hole in one.
pub fn outlines(facets: Map<Point, Facet>, facing: Axis) -> List<List<Point>> {
  var edges = border_edges(facets, facing), polygons = List<List<Point>>()
  for start in edges.keys() {
    while edges.get(start) is some(leaving) and not leaving.is_empty() {
      polygons.push(trace_from(start, edit edges))
    }
  }

  polygons
}

fn border_edges(facets: Map<Point, Facet>, facing: Axis) -> Edges {
  var edges = Edges()
  for _, facet in facets {
    if facet.facing != facing { continue }
    var at = facet.triangle.corner
    for side in 0..3 {
      heading = facet.triangle.heading.turned(2 * side)
      beyond = Triangle { corner: at, heading: heading.turned(-1) }
      is_inside = facets.get(beyond.id()) is some(other) and facet.continues(other)
      if not is_inside { edges.get_or_insert(at, []).push(heading) }
      at = at.step(heading)
    }
  }

  edges
}

// Follows edges until none is left to take. Each corner has as many edges in as out, so that can
// only happen back at the start.
fn trace_from(start: Point, edit edges: Edges) -> List<Point> {
  var corners = List<Point>(), at = start, last_heading: Heading? = none
  while edges.get_or_insert(at, []).pop() is some(heading) {
    if last_heading != heading { corners.push(at) }
    last_heading = heading
    at = at.step(heading)
  }

  corners
}
