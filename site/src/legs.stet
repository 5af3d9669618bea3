// Where snapping has put each run of a trail, and whether that loses a steady side to a beam.
import ./figure { Figure }
import ./grid { Point, Strut }
import ./paper { along, line_near, position, whole }
import ./runs { Run }
import ./sides { Side }

// It's on the line through `from`, as far as the level of `to`. A later leg may take it away again.
pub data Leg { run: Run, from: Point, to: Point }

fn Leg.struts(self) -> List<Strut> {
  heading = @run.heading
  count = whole(along(position(@to.minus(@from)), heading))
  List.filled_by(count.abs(), i => Strut.leaving(@from.step(heading, min(count, 0) + i), heading))
}

// Whether a side was put onto a beam on another line, or an end of the drag that's on the side was
// pulled across to one.
pub fn loses(legs: [Leg], side: Side, figure: Figure) -> Bool {
  for i, leg in legs {
    var strays = List<Strut>()
    if leg.run.heading == side.heading
        and is_off(side, leg.from)
        and leg.run.samples.any(at => side.has(at)) {
      strays = leg.struts().filter(strut => side.is_level_with(position(strut.foot), margin: 1.5))
    }

    if i == 0 and side.starts_the_drag { strays += arms_if_off(side, leg.from) }
    if i == legs.size - 1 and side.stops_the_drag { strays += arms_if_off(side, leg.to) }
    if strays.is_empty() { continue }
    if strays.any(strut => figure.struts.has(strut)) { return true }
    for j, other in legs {
      is_parallel = j != i and other.run.heading.axis == side.heading.axis
      if is_parallel and other.struts().any(strut => strays.has(strut)) { return true }
    }
  }

  false
}

fn is_off(side: Side, point: Point) -> Bool {
  line_near(position(point), side.heading.axis) != side.line
}

// Where a beam would be, if a point that's off a side's line were on one beside it.
fn arms_if_off(side: Side, point: Point) -> List<Strut> {
  if not is_off(side, point) { return [] }
  [Strut.leaving(point, side.heading), Strut.leaving(point, side.heading.opposite())]
}
