// Snaps a rough trail to the grid. Each run is put on the ruled line that's nearest to it, and the
// corners are where those lines meet, so errors don't add up along a stroke.
import ./figure { Figure, Stroke }
import ./grid { Axis, Heading, Point }
import ./paper { Vector, points_near, position, step_length, stride }
import ./runs { Run, runs_of }
import ./tracing { way_along_beams }

// The end of a stroke is drawn to a beam that's this near.
const pull = 0.7 * step_length

// Where a neat stroke that begins here will start.
pub fn anchor(at: Vector, figure: Figure) -> Point {
  nearest_where(at, point => figure.touches(point)) else points_near(at)[0]
}

fn nearest_where(at: Vector, is_taken: fn(Point) -> Bool) -> Point? {
  points_near(at).first_where(point => position(point).distance_to(at) <= pull and is_taken(point))
}

// The trail has at least one position.
pub fn snap(trail: [Vector], figure: Figure) -> Stroke {
  if way_along_beams(trail, figure) is some(way) { return way }
  (start, end) = (trail[0], trail[trail.size - 1])
  runs = runs_of(trail)
  last = runs.last() else return Stroke { start: anchor(start, figure) }
  reach = reach_of(runs)
  var stroke = Stroke { start: target_near(start, reach, figure) else anchor(start, figure) }

  // The last run is left until it's known where it should end, since that decides its line.
  for i in 2..runs.size { turn_onto(edit stroke, runs[i - 2], runs[i - 1], none) }
  goal: Point? = if runs.size >= 3 and start.distance_to(end) <= reach {
    stroke.start
  } else if nearest_where(end, point => stroke.points().has(point)) is some(own) {
    own
  } else {
    target_near(end, reach, figure, apart_from: stroke.start)
  }

  if runs.size >= 2 { turn_onto(edit stroke, runs[runs.size - 2], last, goal) }
  if goal is some(point) {
    go_to(edit stroke, point, last.heading)
  } else {
    go_level_with(edit stroke, end, last.heading)
  }

  stroke
}

// The rougher a stroke is, the further it may miss its own start, or a beam's loose end, and still
// be joined to it.
fn reach_of(runs: [Run]) -> F64 { (0.6 + 5.0 * roughness(runs)).clamp(0.7, 2.3) * step_length }

// The point of the figure that an end of a stroke was probably meant for.
fn target_near(at: Vector, reach: F64, figure: Figure, apart_from: Point? = none) -> Point? {
  if nearest_where(at, point => figure.touches(point)) is some(point) { return point }
  ends = figure.loose_ends()
    .filter(point => apart_from != point and position(point).distance_to(at) <= reach)
  ends.min_by(point => position(point).distance_to(at))
}

// How far the samples stray from straight lines along their headings, on average, in rows.
fn roughness(runs: [Run]) -> F64 {
  strays = runs.flat_map(run => {
    middle = mean_row(run)
    run.samples.map(at => (row(at, run.heading.axis) - middle).abs())
  })

  strays.sum() / F64(strays.size)
}

// The ruled lines along an axis are numbered, and this says where a position is among them.
fn row(at: Vector, axis: Axis) -> F64 {
  along = stride(axis.uphill())
  along.cross(at) / along.cross(stride(axis.uphill().turned(1)))
}

fn mean_row(run: Run) -> F64 {
  run.samples.sum(at => row(at, run.heading.axis)) / F64(run.samples.size)
}

// Draws `run` as far as the line of `next`, which passes through `goal` if there is one.
fn turn_onto(edit stroke: Stroke, run: Run, next: Run, goal: Point?) {
  axis = next.heading.axis
  if axis == run.heading.axis { return go_level_with(edit stroke, run.end(), run.heading) }
  wanted = goal.map(point => row(position(point), axis)) else mean_row(next)
  rows_away = wanted - row(position(stroke.end()), axis)
  go(edit stroke, run.heading, whole(rows_away / row(stride(run.heading), axis)))
}

fn go_level_with(edit stroke: Stroke, at: Vector, heading: Heading) {
  distance = (at - position(stroke.end())).dot(stride(heading)) / step_length
  go(edit stroke, heading, whole(distance / step_length))
}

// Keeps to the heading for as long as that gets nearer, and then makes up any miss.
fn go_to(edit stroke: Stroke, goal: Point, heading: Heading) {
  var course = heading
  while stroke.end() != goal {
    at = stroke.end()
    while at.step(course).steps_to(goal) >= at.steps_to(goal) { course = course.turned(1) }
    go(edit stroke, course, 1)
  }
}

pub fn without_backtracking(path: Stroke) -> Stroke {
  var stroke = Stroke { start: path.start }
  for heading in path.steps { go(edit stroke, heading, 1) }
  stroke
}

fn go(edit stroke: Stroke, heading: Heading, count: Int) {
  step = if count < 0 { heading.opposite() } else { heading }
  for _ in 0..count.abs() { stroke.add_step(step) }
}

fn whole(number: F64) -> Int {
  number.round().to_int() else panic("a position isn't finite")
}
