import math { pi }
import random
import ./census { take_census }
import ./grid { Heading, Point, Strut }
import ./helpers { Near, RunLength, Scribble, scribbled }
import ./model { pieces_of }
import ./paper { position, step_length, stride }
import ./sketch { figure_of, stroke }
import ./trails { exactly, place, reported }

// A hand's version of a path. It wobbles by up to `wobble`, and rounds the corners off.
fn by_hand(corners: [Vector], wobble: F64, phase: F64) -> List<Vector> {
  var trail = List<Vector>(), hand = corners[0]
  for i in 1..corners.size {
    for tick in 0..=30 {
      time = F64(trail.size) * 0.21 + phase
      shake = Vector { x: time.sin(), y: (time * 1.3).cos() } * wobble
      hand = hand.toward(corners[i - 1].toward(corners[i], F64(tick) / 30.0) + shake, 0.35)
      trail.push(hand)
    }
  }

  trail
}

test "a tap, or a twitch, draws nothing" {
  expect snap([Vector { x: 3.0 }], Figure()) == stroke(0, 0, "")
  expect snap([Vector {}, Vector { x: 20.0 }], Figure()) == stroke(0, 0, "")
}

test "level and upright strokes each become one straight beam" {
  expect snap([Vector {}, Vector { x: 310.0 }], Figure()) == stroke(0, 0, "-y5")
  expect snap([Vector {}, Vector { y: 310.0 }], Figure()) == stroke(0, 0, "-z5")
}

test "a neat stroke is kept as it is" (a: Near, b: Near, legs: List<(Bool, RunLength)>) {
  // It zigzags, so it never comes back near itself.
  var neat = stroke(a, b, "")
  for i, (is_sharp, length) in legs.first_items(6) {
    heading: Heading = if i % 2 == 0 { :plus_x } else if is_sharp { :plus_y } else { :minus_z }
    neat.steps.grow_by(length + 1, heading)
  }

  expect snap(exactly(neat), Figure()) == neat
}

test "a jog of one step is kept" {
  for runs in ["+x3 -z1 +x3", "+x3 +y1 +x3", "+x1 -z1 +y1 -x1 +z1 -y1", "+x1 +y1 +z1"] {
    expect snap(exactly(stroke(0, 0, runs)), Figure()) == stroke(0, 0, runs)
  }
}

test "a rough triangle becomes Penrose's, at any likely size and tilt" {
  for radius in [130.0, 180.0, 260.0] {
    for tilt in [-15.0, -8.0, 0.0, 8.0, 15.0] {
      for phase in 0..6 {
        angles = [15.0, 135.0, 255.0, 15.0].map(degrees => (degrees + tilt) * pi / 180.0)
        offset = Vector { x: F64(phase) * 11.0, y: F64(phase) * -7.0 }
        corners = angles.map(angle => Vector { x: angle.cos(), y: angle.sin() } * radius + offset)
        snapped = snap(by_hand(corners, 12.0, F64(phase)), Figure())
        expect snapped.end() == snapped.start
        expect snapped.steps.chunks_by(step => step).size == 3
        expect take_census(figure_of([snapped])).loops.map(found => found.is_impossible()) == [true]
      }
    }
  }
}

test "a rough triangle that's drawn a side at a time closes too" {
  for phase in 0..6 {
    corners = [Vector { x: -180.0, y: 130.0 }, Vector { y: -175.0 }, Vector { x: 190.0, y: 140.0 }]
    var figure = Figure()
    for i in 0..3 {
      figure.draw(snap(by_hand([corners[i], corners[(i + 1) % 3]], 9.0, F64(phase)), figure))
    }

    expect take_census(figure).loops.map(found => found.is_impossible()) == [true]
  }
}

test "a short, crooked stroke from a loose end isn't pulled back to it" {
  trail = [Vector {}, Vector { x: 66.0, y: 22.0 }]
  expect snap(trail, figure_of([stroke(0, 0, "+y3")])) == stroke(0, 0, "+x1")
}

test "a neat stroke can start and end a step away from loose ends" {
  beside = stroke(0, 1, "+x4")
  expect snap(exactly(beside), figure_of([stroke(0, 0, "+x4")])) == beside
}

test "a neat stroke that stops a step short of its start stays open" {
  open = stroke(0, 0, "+x4 +y4 +z3")
  expect snap(exactly(open), Figure()) == open
}

test "going back along a stroke shortens it" {
  expect snap([0, 5, 3].map(a => position(Point { a })), Figure()) == stroke(0, 0, "+x3")
}

test "both ends of a stroke are drawn to beams that they nearly reach" {
  rails = figure_of([stroke(0, -2, "+y4"), stroke(5, -2, "+y4")])
  trail = [stride(:plus_x) * 0.6, stride(:plus_x) * 4.4]
  expect snap(trail, rails) == stroke(0, 0, "+x5")
  expect snap(trail, Figure()) == stroke(1, 0, "+x3")
}

test "a straight stroke bends to reach a beam's end that's off its line" {
  post = figure_of([stroke(5, 1, "+y3")])
  expect snap([Vector {}, position(Point { a: 5, b: 1 })], post) == stroke(0, 0, "+x4 -z1")
}

test "any trail can be snapped, and never doubles back" (trail: List<(i8, i8)>) {
  snapped =
    snap([Vector {}] + trail.map(((x, y)) => Vector { x: F64(x), y: F64(y) } * 3.0), Figure())
  for i in 1..snapped.steps.size { expect snapped.steps[i] != snapped.steps[i - 1].opposite() }
}

type Strokes = List<Scribble> where 1 <= it.size <= 4

test "a drag that follows old beams goes over just those, wherever it starts and stops" (
  strokes: Strokes,
  seed: u16,
) {
  figure = scribbled(strokes)
  var rng = random.new(Int(seed))
  for start in figure.points().keys().first_items(8) {
    var way = Stroke { start }, trail: List<Vector> = [position(start) + shake(edit rng)]
    for _ in 0..rng.below(14) + 1 {
      way.steps.push(any_arm(figure, way.end(), edit rng))
      trail.push(position(way.end()) + shake(edit rng))
    }

    (first, last) =
      (part_way_from(start, figure, edit rng), part_way_from(way.end(), figure, edit rng))
    expect snap([first] + trail + [last], figure) == way.without_backtracking()
  }
}

fn any_arm(figure: Figure, point: Point, edit rng: random.Rng) -> Heading {
  arms = Heading.all.filter(arm => figure.has_arm(point, arm))
  arms[rng.below(arms.size)]
}

// A position on a beam that's nearer to this point than to any other.
fn part_way_from(point: Point, figure: Figure, edit rng: random.Rng) -> Vector {
  position(point) + stride(any_arm(figure, point, edit rng)) * (0.49 * rng.float())
}

// An offset of up to a quarter of a step, and often all of that.
fn shake(edit rng: random.Rng) -> Vector {
  angle = 2.0 * pi * rng.float()
  Vector { x: angle.cos(), y: angle.sin() } * min(0.25, 0.4 * rng.float()) * step_length
}

// Whether a straight move keeps within a quarter of a step of beams, measured the slow way. Each
// look leaves room for the move to stray before the next.
fn keeps_to(figure: Figure, from: Vector, to: Vector) -> Bool {
  limit = 0.25 * step_length - from.distance_to(to) / 200.0
  List.filled_by(101, i => from.toward(to, F64(i) / 100.0)).all(at => {
    figure.struts.keys().any(strut => {
      (foot, head) = (position(strut.foot), position(strut.head()))
      share = (at - foot).dot(head - foot) / step_length / step_length
      at.distance_to(foot.toward(head, share.clamp(0.0, 1.0))) <= limit
    })
  })
}

test "a drag that wanders anywhere near old beams changes no beam or joint" (
  strokes: Strokes,
  seed: u16,
) {
  figure = scribbled(strokes)
  start = figure.points().keys().first() else return
  var rng = random.new(Int(seed)), trail: List<Vector> = [position(start)]
  for _ in 0..150 {
    at = trail[trail.size - 1]
    next = at + shake(edit rng) * 5.0
    if keeps_to(figure, at, next) { trail.push(next) }
  }

  for from in 0..trail.size by 4 {
    var after = copy figure
    after.draw(snap(trail[from..], figure))
    expect after.struts == figure.struts and pieces_of(after) == pieces_of(figure)
  }
}

// A hand's version of a stroke, each side of which keeps within a quarter of a step of its line. It
// wobbles about once a step, and the pointer is reported up to twelve times in between.
fn steadily(neat: Stroke, edit rng: random.Rng) -> List<Vector> {
  corners = neat.points().map(point => position(point) + shake(edit rng))
  reported(corners, rng.below(12) + 1)
}

// What comes before or after a side: a run that leaves its line, and then perhaps one alongside it.
data Detour { turn: Bend, length: RunLength, alongside: Near }
type Bend = Int where -2 <= it <= 2 and it != 0

// The steps of a detour that follows a side with this heading.
fn Detour.steps(self, heading: Heading) -> List<Heading> {
  List.filled(@length, heading.turned(@turn)) + List.filled(max(@alongside, 0) * 2, heading)
}

test "a steady side between old beams stays on its line, and so does an end that's on it" (
  heading: Heading,
  length: RunLength,
  before: Detour?,
  after: Detour?,
  seed: u16,
) {
  beside = figure_of([-1, 1].map(turn => Stroke {
    start: Point {}.step(heading.turned(turn)).step(heading, -9),
    steps: List.filled(22, heading),
  }))

  lead_in = before.map(detour => detour.steps(heading).reversed()) else []
  lead_out = after.map(detour => detour.steps(heading)) else []
  neat = Stroke {
    start: Point {}.minus(Stroke { start: Point {}, steps: lead_in }.end()),
    steps: lead_in + List.filled(length + 2, heading) + lead_out,
  }

  var rng = random.new(Int(seed))
  snapped = snap(steadily(neat, edit rng), beside)
  expect figure_of([snapped]).struts.has(Strut.leaving(Point {}.step(heading), heading))
  if before is none { expect snapped.start == neat.start }
  if after is none { expect snapped.end() == neat.end() }
}

test "a stroke that winds to and fro keeps each steady side on its own line" (
  heading: Heading,
  is_clockwise: Bool,
  first: RunLength,
  bends: List<(Bool, RunLength)>,
  seed: u16,
) {
  var neat = Stroke { start: Point {}, steps: List.filled(first + 2, heading) }
  var middles: List<Strut> = [Strut.leaving(Point {}.step(heading), heading)], course = heading
  for (is_sharp, length) in bends.first_items(3) {
    neat.steps.push(
      heading.turned((if is_sharp { 2 } else { 1 }) * (if is_clockwise { 1 } else { -1 }))
    )
    course = course.opposite()
    middles.push(Strut.leaving(neat.end().step(course), course))
    neat.steps.grow_by(length + 2, course)
  }

  var rng = random.new(Int(seed))
  snapped = snap(steadily(neat, edit rng), Figure())
  expect middles.all(strut => figure_of([snapped]).struts.has(strut))
  expect snapped.start == neat.start and snapped.end() == neat.end()
}

test "a side of just two steps, at the very edge of its line, isn't pulled across" {
  (heading, turn) = (each(Heading.all), each(-1, 1))
  own = Stroke { start: Point {}, steps: [heading, heading] }
  beside = Stroke {
    start: Point {}.step(heading.turned(turn)).step(heading, -3),
    steps: List.filled(8, heading),
  }

  across = stride(heading.turned(turn)) + stride(heading.turned(2 * turn))
  offset = across * (0.25 * step_length / across.length()) + stride(heading) * 0.4
  trail = exactly(own).map(at => at + offset)
  expect snap(trail, figure_of([beside])) == own
}

test "a stroke that has no steady side is still drawn to the beam beside it" {
  bar = stroke(-3, 0, "+x8")
  for (from, to) in [(0.6, 0.6), (0.0, 0.8), (-0.65, 0.3)] {
    expect snap([place(-3.0 + from / 2.0, from), place(5.0 + to / 2.0, to)], figure_of([bar]))
      == bar
  }
}
