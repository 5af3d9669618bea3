// Picks the points that a drag was probably meant to start and end on.
import ./figure { Figure }
import ./grid { Point }
import ./paper { Vector, points_near, position, row, step_length }
import ./runs { Run }
import ./strokes { Stroke }

// The end of a stroke is drawn to a beam that's this near.
const pull = 0.7 * step_length

// Where a neat stroke that begins here will start, unless it goes on beside that beam.
pub fn anchor(at: Vector, figure: Figure) -> Point {
  nearest_where(at, point => figure.touches(point)) else points_near(at)[0]
}

fn nearest_where(at: Vector, is_taken: fn(Point) -> Bool) -> Point? {
  points_near(at).first_where(point => position(point).distance_to(at) <= pull and is_taken(point))
}

// Where a drag was pressed and lifted. The rougher it is, the further it may miss its own start, or
// a beam's loose end, and still `reach` it.
pub type Ends { pressed: Vector, pub readonly lifted: Vector, reach: F64 }

// The trail was cut into these runs, and there's at least one.
pub fn Ends.new(trail: [Vector], runs: [Run]) -> Ends {
  Ends {
    pressed: trail[0],
    lifted: trail[trail.size - 1],
    reach: (0.6 + 5.0 * roughness(runs)).clamp(0.7, 2.3) * step_length,
  }
}

// How far the samples stray from straight lines along their headings, on average, in rows.
fn roughness(runs: [Run]) -> F64 {
  strays = runs.flat_map(run => {
    middle = run.mean_row()
    run.samples.map(at => (row(at, run.heading.axis) - middle).abs())
  })

  strays.sum() / F64(strays.size)
}

pub fn Ends.start(self, first: Run, figure: Figure) -> Point {
  @target_near(@pressed, first, figure) else points_near(@pressed)[0]
}

// The point to end on, if there's one nearby. The stroke's start comes first, then any other point
// that it has passed, and then one of the figure's.
pub fn Ends.goal(self, so_far: Stroke, runs: [Run], figure: Figure) -> Point? {
  last = runs[runs.size - 1]
  is_closed = runs.size >= 3 and @pressed.distance_to(@lifted) <= @reach
  if is_closed and last.may_pull(@lifted, so_far.start) { return so_far.start }
  own = nearest_where(
    @lifted,
    point => so_far.points().has(point) and last.may_pull(@lifted, point),
  )
  if own is not none { return own }
  @target_near(@lifted, last, figure, apart_from: so_far.start)
}

// The point of the figure that one end, which is on this run, was probably meant for.
fn Ends.target_near(
  self,
  at: Vector,
  run: Run,
  figure: Figure,
  apart_from: Point? = none,
) -> Point? {
  near = nearest_where(at, point => figure.touches(point) and run.may_pull(at, point))
  if near is not none { return near }
  loose = figure.loose_ends()
    .filter(point => apart_from != point and position(point).distance_to(at) <= @reach)
  loose.filter(point => run.may_pull(at, point)).min_by(point => position(point).distance_to(at))
}
