// Lays runs on the grid, one leg each. Each is put on a ruled line near to where it was drawn, and
// the corners are where those lines meet, so errors don't add up along a stroke.
import ./ends { Ends, anchor }
import ./figure { Figure }
import ./grid { Heading, Point }
import ./legs { Leg }
import ./paper { Vector, along, position, row, stride, whole }
import ./runs { Run }
import ./strokes { Stroke }

// While a guess is being made, its last leg has begun and isn't laid yet.
pub type Guess { pub readonly stroke: Stroke, pub readonly legs: List<Leg> = [] }

// The trail was cut into these runs.
pub fn Guess.new(trail: [Vector], runs: [Run], figure: Figure) -> Guess {
  [first, ..] = runs else return Guess { stroke: Stroke { start: anchor(trail[0], figure) } }
  ends = Ends(trail, runs)
  var guess = Guess.starting_at(ends.start(first, figure), first)

  // The last corner is left until it's known where the stroke should end, which can move it.
  last = runs.size - 1
  for next in 1..last { guess.turn_onto(runs[next], goal: none) }
  goal = ends.goal(guess.stroke, runs, figure)
  if last > 0 { guess.turn_onto(runs[last], goal) }
  guess.finish(ends.lifted, goal)
  guess
}

fn Guess.starting_at(start: Point, first: Run) -> Guess {
  var guess = Guess { stroke: Stroke { start } }
  go_to(edit guess.stroke, first.entry_from(start), first.heading)
  entry = guess.stroke.end()
  guess.legs.push(Leg { run: first, from: entry, to: entry })
  guess
}

// Lays the last leg as far as the line of the next run, and begins that run's leg.
fn Guess.turn_onto(edit self, next: Run, goal: Point?) {
  edit leg = @legs[@legs.size - 1]
  (heading, axis, wanted) = (leg.run.heading, next.heading.axis, next.row_toward(goal))
  if heading.axis != axis {
    rows_away = wanted - row(position(leg.from), axis)
    go(edit @stroke, heading, whole(rows_away / row(stride(heading), axis)))
  } else {
    // These two lines never meet, so the leg stops where its run does.
    go_level_with(edit @stroke, leg.run.end(), heading)
    if not leg.run.shares_its_line_with(next) {
      go_to(edit @stroke, next.start_on(whole(wanted)), next.heading)
    }
  }

  corner = @stroke.end()
  leg.to = corner
  @legs.push(Leg { run: next, from: corner, to: corner })
}

// Lays the last leg to the goal, or else until it's level with the end of the drag.
fn Guess.finish(edit self, end: Vector, goal: Point?) {
  edit leg = @legs[@legs.size - 1]
  heading = leg.run.heading
  if leg.run.exit_toward(end, goal) is some(exit) { go_level_with(edit @stroke, exit, heading) }
  if goal is some(point) { go_to(edit @stroke, point, heading) }
  leg.to = @stroke.end()
}

fn go_level_with(edit stroke: Stroke, at: Vector, heading: Heading) {
  go(edit stroke, heading, whole(along(at - position(stroke.end()), heading)))
}

// Keeps to the heading for as long as that gets nearer, and then makes up any miss.
fn go_to(edit stroke: Stroke, goal: Point, heading: Heading) {
  var course = heading
  while stroke.end() != goal {
    at = stroke.end()
    while at.step(course).steps_to(goal) >= at.steps_to(goal) { course = course.turned(1) }
    go(edit stroke, course, 1)
  }
}

fn go(edit stroke: Stroke, heading: Heading, count: Int) {
  step = if count < 0 { heading.opposite() } else { heading }
  for _ in 0..count.abs() { stroke.add_step(step) }
}
