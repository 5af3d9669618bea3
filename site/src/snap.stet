// Snaps a rough trail to the grid. Unless it follows old beams, that's a guess. Each run is put on
// the ruled line that's nearest to it, and the corners are where those lines meet, so errors don't
// add up along a stroke.
import ./figure { Figure, Stroke }
import ./grid { Heading, Point }
import ./legs { Leg, loses }
import ./paper { Vector, along, line_near, points_near, position, row, step_length, stride, whole }
import ./runs { Run, runs_keeping, runs_of }
import ./sampling { exact_samples }
import ./sides { Side, steady_sides }
import ./tracing { way_along_beams }

// The end of a stroke is drawn to a beam that's this near.
const pull = 0.7 * step_length

// Where a neat stroke that begins here will start, unless it goes on beside that beam.
pub fn anchor(at: Vector, figure: Figure) -> Point {
  nearest_where(at, point => figure.touches(point)) else points_near(at)[0]
}

fn nearest_where(at: Vector, is_taken: fn(Point) -> Bool) -> Point? {
  points_near(at).first_where(point => position(point).distance_to(at) <= pull and is_taken(point))
}

// The trail has at least one position.
pub fn snap(trail: [Vector], figure: Figure) -> Stroke {
  if way_along_beams(trail, figure) is some(way) { return way }
  (start, end) = (trail[0], trail[trail.size - 1])
  samples = exact_samples(trail)
  var runs = runs_of(trail), free = steady_sides(samples), kept = List<Side>()

  // Each steady side that a guess loses to a beam is kept on its line in the next.
  loop {
    (stroke, legs) = guess(runs, start, end, figure)
    lost = free.filter(side => loses(legs, side, figure))
    if lost.is_empty() { return stroke }
    free.retain(side => not lost.has(side))
    kept += lost
    runs = runs_keeping(kept, samples)
  }
}

fn guess(runs: [Run], start: Vector, end: Vector, figure: Figure) -> (Stroke, List<Leg>) {
  last = runs.last() else return (Stroke { start: anchor(start, figure) }, [])
  reach = reach_of(runs)
  var stroke = Stroke {
    start: target_near(start, runs[0], reach, figure) else points_near(start)[0],
  }

  if runs[0].line is some(line) { cross_to(edit stroke, runs[0], line) }
  var corners: List<Point> = [stroke.end()]

  // The last run is left until it's known where it should end, since that decides its line.
  for i in 2..runs.size {
    turn_onto(edit stroke, runs[i - 2], runs[i - 1], none)
    corners.push(stroke.end())
  }

  goal = goal_of(stroke, runs, start, end, reach, figure)
  if runs.size >= 2 {
    turn_onto(edit stroke, runs[runs.size - 2], last, goal)
    corners.push(stroke.end())
  }

  if last.line is not none {
    go_level_with(edit stroke, last.end(), last.heading)
  } else if goal is none {
    go_level_with(edit stroke, end, last.heading)
  }

  if goal is some(point) { go_to(edit stroke, point, last.heading) }
  corners.push(stroke.end())
  legs = List.filled_by(runs.size, i => Leg { run: runs[i], from: corners[i], to: corners[i + 1] })
  (stroke, legs)
}

// The point that a stroke was probably meant to end on, if there's one of its own or the figure's.
fn goal_of(
  so_far: Stroke,
  runs: [Run],
  start: Vector,
  end: Vector,
  reach: F64,
  figure: Figure,
) -> Point? {
  last = runs[runs.size - 1]
  if runs.size >= 3 and start.distance_to(end) <= reach and may_pull(end, last, so_far.start) {
    return so_far.start
  }

  own = nearest_where(end, point => so_far.points().has(point) and may_pull(end, last, point))
  if own is not none { return own }
  target_near(end, last, reach, figure, apart_from: so_far.start)
}

// An end of the drag stays on the line of a run that's being kept there, unless it has left it.
fn may_pull(end: Vector, run: Run, to: Point) -> Bool {
  line = run.line else return true
  line_near(end, run.heading.axis) != line or line_near(position(to), run.heading.axis) == line
}

// The rougher a stroke is, the further it may miss its own start, or a beam's loose end, and still
// be joined to it.
fn reach_of(runs: [Run]) -> F64 { (0.6 + 5.0 * roughness(runs)).clamp(0.7, 2.3) * step_length }

// The point of the figure that an end of a stroke was probably meant for.
fn target_near(
  at: Vector,
  run: Run,
  reach: F64,
  figure: Figure,
  apart_from: Point? = none,
) -> Point? {
  near = nearest_where(at, point => figure.touches(point) and may_pull(at, run, point))
  if near is not none { return near }
  ends = figure.loose_ends()
    .filter(point => apart_from != point and position(point).distance_to(at) <= reach)
  ends.filter(point => may_pull(at, run, point)).min_by(point => position(point).distance_to(at))
}

// How far the samples stray from straight lines along their headings, on average, in rows.
fn roughness(runs: [Run]) -> F64 {
  strays = runs.flat_map(run => {
    middle = mean_row(run)
    run.samples.map(at => (row(at, run.heading.axis) - middle).abs())
  })

  strays.sum() / F64(strays.size)
}

fn mean_row(run: Run) -> F64 {
  run.samples.sum(at => row(at, run.heading.axis)) / F64(run.samples.size)
}

// Draws `run` as far as the line of `next`, which passes through `goal` if there is one.
fn turn_onto(edit stroke: Stroke, run: Run, next: Run, goal: Point?) {
  axis = next.heading.axis
  likely = goal.map(point => row(position(point), axis)) else mean_row(next)
  wanted = next.line.map(line => F64(line)) else likely
  if axis == run.heading.axis {
    // Two runs along one axis share a line, unless one of them is being kept on its own.
    go_level_with(edit stroke, run.end(), run.heading)
    if run.line is not none or next.line is not none { cross_to(edit stroke, next, whole(wanted)) }
    return
  }

  rows_away = wanted - row(position(stroke.end()), axis)
  go(edit stroke, run.heading, whole(rows_away / row(stride(run.heading), axis)))
}

// Goes to the point of a line that's level with the start of a run.
fn cross_to(edit stroke: Stroke, run: Run, line: Int) {
  on_line = Point {}.step(run.heading.axis.uphill().turned(1), line)
  distance = along(run.samples[0] - position(on_line), run.heading)
  go_to(edit stroke, on_line.step(run.heading, whole(distance)), run.heading)
}

fn go_level_with(edit stroke: Stroke, at: Vector, heading: Heading) {
  go(edit stroke, heading, whole(along(at - position(stroke.end()), heading)))
}

// Keeps to the heading for as long as that gets nearer, and then makes up any miss.
fn go_to(edit stroke: Stroke, goal: Point, heading: Heading) {
  var course = heading
  while stroke.end() != goal {
    at = stroke.end()
    while at.step(course).steps_to(goal) >= at.steps_to(goal) { course = course.turned(1) }
    go(edit stroke, course, 1)
  }
}

fn go(edit stroke: Stroke, heading: Heading, count: Int) {
  step = if count < 0 { heading.opposite() } else { heading }
  for _ in 0..count.abs() { stroke.add_step(step) }
}
