// A leg is a run that has been laid on the grid. This says whether some legs lose a steady side.
import ./figure { Figure }
import ./grid { Point, Strut }
import ./paper { along, line_near, position, whole }
import ./runs { Run }
import ./sides { SteadySide }

// It's on the line through `from`, as far as the level of `to`. A later leg may take it away again.
pub data Leg { run: Run, from: Point, to: Point }

fn Leg.struts(self) -> List<Strut> {
  heading = @run.heading
  count = whole(along(position(@to.minus(@from)), heading))
  List.filled_by(count.abs(), i => Strut.leaving(@from.step(heading, min(count, 0) + i), heading))
}

// A side is lost if the guess has moved it, or an end of the drag that's on it, onto a beam.
pub fn loses(legs: [Leg], side: SteadySide, figure: Figure) -> Bool {
  puts_side_on_a_beam(legs, side, figure) or pulls_an_end_to_a_beam(legs, side, figure)
}

fn puts_side_on_a_beam(legs: [Leg], side: SteadySide, figure: Figure) -> Bool {
  any i, leg in legs { has_a_beam_on(leg.strays_from(side), legs, i, figure) }
}

// The struts that a leg has beside a side, if it's that side and has been put on another line.
fn Leg.strays_from(self, side: SteadySide) -> List<Strut> {
  is_moved =
    @run.heading == side.heading and is_off(side, @from) and @run.samples.any(at => side.has(at))
  if not is_moved { return [] }
  @struts().filter(strut => side.is_level_with(position(strut.foot), margin: 1.5))
}

fn pulls_an_end_to_a_beam(legs: [Leg], side: SteadySide, figure: Figure) -> Bool {
  if legs.is_empty() { return false }
  last = legs.size - 1
  (side.starts_the_drag and has_a_beam_on(arms_if_off(side, legs[0].from), legs, 0, figure))
    or (side.stops_the_drag and has_a_beam_on(arms_if_off(side, legs[last].to), legs, last, figure))
}

// Whether the figure, or any leg but the one at index `own`, has one of these parallel struts.
fn has_a_beam_on(struts: [Strut], legs: [Leg], own: Int, figure: Figure) -> Bool {
  axis = struts.first()?.axis else return false
  struts.any(strut => figure.struts.has(strut)) or any i, leg in legs {
    i != own and leg.run.heading.axis == axis and leg.struts().any(strut => struts.has(strut))
  }
}

fn is_off(side: SteadySide, point: Point) -> Bool {
  line_near(position(point), side.heading.axis) != side.line
}

// Where a beam would be, if a point that's off a side's line were on one beside it.
fn arms_if_off(side: SteadySide, point: Point) -> List<Strut> {
  if not is_off(side, point) { return [] }
  [Strut.leaving(point, side.heading), Strut.leaving(point, side.heading.opposite())]
}
