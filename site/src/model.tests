// A slow, plain way to build a figure in space, for the survey and the census to be compared with.
import ./figure { Figure }
import ./grid { Axis, Heading, Point }
import ./strokes { Stroke }

// Where each beam at each point is in space. If a piece isn't buildable, some beam would have to be
// in two places.
pub data Piece { spots: Map<(Point, Axis), (Int, Int, Int)> = Map(), is_buildable: Bool = true }

pub fn pieces_of(figure: Figure) -> List<Piece> {
  var pieces = List<Piece>()
  for strut in figure.struts {
    if pieces.any(known => known.spots.has((strut.foot, strut.axis))) { continue }
    var piece = Piece {}
    piece.put(figure, strut.foot, strut.axis, (0, 0, 0))
    pieces.push(piece)
  }

  pieces
}

fn Piece.put(edit self, figure: Figure, point: Point, axis: Axis, spot: (Int, Int, Int)) {
  if @spots.get((point, axis)) is some(known) {
    if known != spot { @is_buildable = false }
    return
  }

  @spots[(point, axis)] = spot
  for other in Axis.all {
    if figure.joins(point, axis, other) { @put(figure, point, other, spot) }
  }

  for arm in Heading.all {
    if arm.axis == axis and figure.has_arm(point, arm) {
      @put(figure, point.step(arm), axis, (spot.0 + arm.dx, spot.1 + arm.dy, spot.2 + arm.dz))
    }
  }
}

// How many struts have to be cut to leave no loop, by Euler's formula. Joined beams count once.
pub fn count_windows(figure: Figure) -> Int {
  pieces = pieces_of(figure)
  places = pieces.flat_map(piece => piece.spots.keys()).count(((point, axis)) => {
    not Axis.all.any(other => Int(other) < Int(axis) and figure.joins(point, axis, other))
  })

  figure.struts.size - places + pieces.size
}

// Whether two beams at a point are in one piece that could be built, with the first nearer the eye.
pub fn is_nearer_in(pieces: [Piece], point: Point, one: Axis, other: Axis) -> Bool {
  pieces.any(piece => {
    (x, y, z) = piece.spots.get((point, one)) else return false
    (other_x, other_y, other_z) = piece.spots.get((point, other)) else return false
    piece.is_buildable and x + y + z > other_x + other_y + other_z
  })
}

// The beams at a point from the back to the front, with those that are joined together.
pub fn layers_at(figure: Figure, point: Point) -> List<List<Axis>> {
  beams = figure.beams_at(point)
  Set.of(
    beams.map(axis => beams.filter(other => other == axis or figure.joins(point, axis, other)))
  ).keys()
}

// The layers at a point once a stroke's paint is on it, if no beam were nearer than another. `laid`
// has the stroke's new beams, and `before` doesn't.
pub fn painted_over(
  before: Figure,
  laid: Figure,
  stroke: Stroke,
  point: Point,
) -> List<List<Axis>> {
  var layers = layers_at(laid, point), passes = 0
  if before.stack(point).is_chosen { return layers }
  track = stroke.points()
  for i in 2..track.size {
    for arm in Heading.all {
      through = [point.step(arm, -1), point, point.step(arm)]
      if track[i - 2..i + 1] != through or through.any(at => not at.is_on_sheet()) { continue }
      passes += 1
      if before.has_beam(point, arm.axis) or passes > 1 {
        layers.sort_by(layer => layer.has(arm.axis))
      }
    }
  }

  layers
}
