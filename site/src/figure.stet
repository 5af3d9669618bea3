// The drawing, and what can be done to it in place: draw, flip a crossing, join or part, and erase.
part proofs/figure

import json { Json }
import ./grid { Axis, Heading, Point, Strut, is_track }
import ./stack { Arrival, Stack }
import ./strokes { Stroke, a_track_has_the_struts }
import ./survey { Survey, node_at }
import ./walks { Walk, cheats_at, has_a_nearer_beam, is_round_trip, leads, would_cheat }

// A point that has no stack is a plain joint, where everything that meets is joined.
pub type Figure { pub readonly struts: Set<Strut>, pub readonly stacks: Map<Point, Stack> }
  claim every strut in @struts { strut.is_on_sheet() }

pub Figure is Json

pub fn Figure.new() -> Figure { Figure { struts: Set(), stacks: Map() } }

// Returns none if any of it is off the sheet.
pub fn Figure.from_parts(struts: Set<Strut>, stacks: Map<Point, Stack>) -> Figure? {
  if not struts.keys().all(strut => strut.is_on_sheet()) { return none }
  Figure { struts, stacks }
}

pub fn Figure.is_empty(self) -> Bool { @struts.size == 0 }

pub fn Figure.stack(self, point: Point) -> Stack { @stacks.get(point) else Stack {} }

pub fn Figure.has_arm(self, point: Point, heading: Heading) -> Bool {
  point.is_on_sheet() and @struts.has(Strut.leaving(point, heading))
}

pub fn Figure.has_beam(self, point: Point, axis: Axis) -> Bool {
  @has_arm(point, axis.uphill()) or @has_arm(point, axis.downhill())
}

// Whether a beam stops at a point, and so doesn't go straight on.
pub fn Figure.has_end(self, point: Point, axis: Axis) -> Bool {
  @has_arm(point, axis.uphill()) != @has_arm(point, axis.downhill())
}

pub fn Figure.touches(self, point: Point) -> Bool { Axis.all.any(axis => @has_beam(point, axis)) }

// The axes of the beams at a point, from the back to the front.
pub fn Figure.beams_at(self, point: Point) -> List<Axis> {
  Axis.all.filter(axis => @has_beam(point, axis)).sorted_by(axis => @stack(point).level(axis))
}

// Whether two beams meet at a point, and the first passes in front of the second.
pub fn Figure.covers(self, point: Point, front: Axis, back: Axis) -> Bool {
  @has_beam(point, front)
    and @has_beam(point, back)
    and @stack(point).level(front) > @stack(point).level(back)
}

// Whether two different beams meet at a point, and are joined there.
pub fn Figure.joins(self, point: Point, one: Axis, other: Axis) -> Bool {
  one != other
    and @has_beam(point, one)
    and @has_beam(point, other)
    and @stack(point).level(one) == @stack(point).level(other)
}

pub spec fn Figure.is_in_front(self, point: Point, axis: Axis) -> Bool {
  @has_beam(point, axis) and every other: Axis { not @covers(point, other, axis) }
}

pub fn Figure.is_crossing(self, point: Point) -> Bool {
  Axis.all.any(front => Axis.all.any(back => @covers(point, front, back)))
}

pub fn Figure.crossings(self) -> List<Point> { @stacks.keys().filter(point => @is_crossing(point)) }

// Whether beams along two axes or more come to a point, as a joint or as a crossing.
pub fn Figure.is_junction(self, point: Point) -> Bool {
  Axis.all.count(axis => @has_beam(point, axis)) > 1
}

// Whether a point is a joint where every beam goes straight on.
pub fn Figure.can_part(self, point: Point) -> Bool {
  @is_junction(point)
    and not @is_crossing(point)
    and not Axis.all.any(axis => @has_end(point, axis))
}

// Every point that a beam comes to.
pub fn Figure.points(self) -> Set<Point> {
  claim every point: Point { result.has(point) == @touches(point) }

  var points = Set<Point>()
  for strut in @struts {
    invariant every point in points { @touches(point) }
    invariant every done in @struts {
      _rest.has(done) or (points.has(done.foot) and points.has(done.head()))
    }

    points.add(strut.foot)
    points.add(strut.head())
  }

  points
}

// The points where a beam stops without meeting anything.
pub fn Figure.loose_ends(self) -> List<Point> {
  ends = @struts.keys().flat_map(strut => [strut.foot, strut.head()])
  ends.filter(point => Heading.all.count(heading => @has_arm(point, heading)) == 1)
}

// Whether two figures have the same beams, joints, crossings and choices. Unlike `==`, it ignores
// the levels of beams that aren't there.
pub fn Figure.looks_like(self, other: Figure) -> Bool {
  claim result
    == (has_same_frame(self, other) and every point: Point {
      (if @is_crossing(point) { @stack(point).is_chosen == other.stack(point).is_chosen })
        and every front: Axis {
          every back: Axis {
            @covers(point, front, back) == other.covers(point, front, back)
          }
        }
    })

  @struts == other.struts and (@crossings() + other.crossings()).all(point => {
    @stack(point).is_chosen == other.stack(point).is_chosen and Axis.all.all(front => {
      Axis.all.all(back => @covers(point, front, back) == other.covers(point, front, back))
    })
  })
}

// Every beam, joint and crossing is still there, and so is every choice that was made by hand.
// Nothing has come in front of a beam that was chosen to be there, not even a new one.
spec fn preserves(before: Figure, after: Figure) -> Bool {
  (every strut in before.struts { after.struts.has(strut) })
    and every point: Point { preserves_at(before, after, point) }
}

pub spec fn preserves_at(before: Figure, after: Figure, point: Point) -> Bool {
  is_chosen = before.stack(point).is_chosen
  after.stack(point).is_chosen == is_chosen and every one: Axis {
    every other: Axis {
      (if before.joins(point, one, other) { after.joins(point, one, other) })
        and (if before.covers(point, one, other) { not after.joins(point, one, other) })
        and (if is_chosen and before.covers(point, one, other) { after.covers(point, one, other) })
        and (if is_chosen and before.is_in_front(point, one) {
          not after.covers(point, other, one)
        })
    }
  }
}

// Each beam that was in front of another still is.
spec fn keeps_the_order(before: Figure, after: Figure) -> Bool {
  every point: Point {
    every front: Axis {
      every back: Axis {
        if before.covers(point, front, back) { after.covers(point, front, back) }
      }
    }
  }
}

// Whether two figures have the same beams and joints, and so can only differ at their crossings.
pub spec fn has_same_frame(first: Figure, second: Figure) -> Bool {
  first.struts == second.struts and every point: Point {
    every one: Axis {
      every other: Axis {
        first.joins(point, one, other) == second.joins(point, one, other)
      }
    }
  }
}

// At each crossing that nobody has chosen, the nearer beam is in front.
pub spec fn Figure.shows_true_depths(self) -> Bool {
  every point: Point { @stack(point).is_chosen or not cheats_at(self, point) }
}

// Adds a stroke's beams, apart from any part of them that's off the sheet, and brings forward those
// that it goes over.
pub fn Figure.draw(edit self, stroke: Stroke) {
  claim preserves(old self, self)
  claim @shows_true_depths()
  claim every strut: Strut {
    if stroke.runs_along(strut) {
      @struts.has(strut) == strut.is_on_sheet()
    } else {
      @struts.has(strut) == old @struts.has(strut)
    }
  }

  // Going over old beams changes no beam or joint, and so no loop. A label is a sum of its steps.
  claim if @struts == old @struts { has_same_frame(old self, self) }
  claim every start: Point {
    every walk: Walk {
      if @struts == old @struts {
        is_round_trip(self, start, walk.steps) == is_round_trip(old self, start, walk.steps)
      }
    }
  }

  // If its last pass through a point is along an old beam, that beam is in front, unless a choice
  // or true depth decides there.
  claim every point: Point {
    every i, step in stroke.steps {
      if stroke.passes_last(i, point, stroke.steps.size) and old @has_beam(point, step.axis) {
        @is_in_front(point, step.axis) or @stack(point).is_chosen or has_a_nearer_beam(self, point)
      }
    }
  }

  // No beam overtakes another, unless it or one that's joined to it was drawn over at that point.
  claim every point: Point {
    every front: Axis {
      every back: Axis {
        if old @covers(point, front, back) and not @covers(point, front, back) {
          has_a_nearer_beam(self, point) or any axis: Axis {
            stroke.passes_along(point, axis) and (axis == back or @joins(point, axis, back))
          }
        }
      }
    }
  }

  passes = @passes_to_bring_forward(stroke)

  // The order decides which beam a new one joins, so it's left alone until they've all been laid.
  @lay_along(stroke)
  @bring_forward(passes)
  @settle()
  proof walks.crossings_leave_loops_alone(old self, self)
}

// Where a stroke goes straight through a point, along a beam that's there already or for a second
// time, in the order that it does so. A stroke that leaves the sheet ends at the border.
fn Figure.passes_to_bring_forward(self, stroke: Stroke) -> List<(Point, Axis)> {
  claim every (point, axis) in result { stroke.passes_along(point, axis) }
  claim @lists_the_last_passes(stroke, stroke.steps.size, result)

  points = stroke.points()
  proof a_track_has_the_struts(stroke, points)
  var passes = List<(Point, Axis)>(), passed = Set<Point>()
  for i in 1..stroke.steps.size {
    invariant every (point, axis) in passes { stroke.passes_along(point, axis) }
    invariant @lists_the_last_passes(stroke, i, passes)

    (point, heading) = (points[i], stroke.steps[i])
    if stroke.steps[i - 1] != heading { continue }
    if not points[i - 1].is_on_sheet() or not points[i + 1].is_on_sheet() { continue }
    if @has_beam(point, heading.axis) or passed.has(point) { passes.push((point, heading.axis)) }
    passed.add(point)
  }

  passes
}

// Brings each beam to the front in turn. A crossing that someone has chosen stays as it is.
fn Figure.bring_forward(edit self, passes: [(Point, Axis)]) {
  claim preserves(old self, self) and has_same_frame(old self, self)
  claim @has_the_last_in_front(passes) and overtakes_only_by(old self, self, passes)

  for i, (point, axis) in passes {
    invariant preserves(old self, self) and has_same_frame(old self, self)
    invariant @has_the_last_in_front(passes[..i]) and overtakes_only_by(old self, self, passes)

    if not @stack(point).is_chosen and Axis.all.any(other => @covers(point, other, axis)) {
      @stacks[point] = @stack(point).raised(axis)
    }
  }
}

fn Figure.lay_along(edit self, stroke: Stroke) {
  claim preserves(old self, self) and keeps_the_order(old self, self)
  claim every strut: Strut {
    @struts.has(strut)
      == (old @struts.has(strut) or (strut.is_on_sheet() and stroke.runs_along(strut)))
  }

  var at = stroke.start
  for i, heading in stroke.steps {
    invariant preserves(old self, self) and keeps_the_order(old self, self) and stroke.is_at(i, at)
    invariant every strut: Strut {
      @struts.has(strut)
        == (old @struts.has(strut)
          or (strut.is_on_sheet() and any done in 0..i { stroke.steps_along(done, strut) }))
    }

    @lay(at, heading, previous: stroke.step_at(i - 1), next: stroke.step_at(i + 1))
    at = at.step(heading)
  }
}

// Whether a stroke that has been drawn goes from one beam onto another that it isn't joined to.
pub fn Figure.parts_a_corner_of(self, stroke: Stroke) -> Bool {
  claim if stroke.points() returns track {
    result == any i in 0..stroke.steps.size { @crosses_after(stroke.steps, track, i) }
  }

  points = stroke.points()
  for i, heading in stroke.steps {
    invariant every done in 0..i { not @crosses_after(stroke.steps, points, done) }

    next = stroke.step_at(i + 1) else continue
    corner = points[i + 1]
    is_drawn = @has_arm(corner, heading.opposite()) and @has_arm(corner, next)
    if is_drawn and heading.axis != next.axis and not @joins(corner, heading.axis, next.axis) {
      return true
    }
  }

  false
}

// Whether a step and the next are both drawn, and one of their beams covers the other where they
// meet. The first step comes next after the last, if that ends where the first began.
spec fn Figure.crosses_after(self, steps: [Heading], track: [Point], i: Int) -> Bool {
  require 0 <= i < steps.size < track.size

  (corner, arriving, leaving) =
    (track[i + 1], steps[i], steps[if i + 1 < steps.size { i + 1 } else { 0 }])
  (i + 1 < steps.size or corner == track[0])
    and @has_arm(corner, arriving.opposite())
    and @has_arm(corner, leaving)
    and (@covers(corner, arriving.axis, leaving.axis)
      or @covers(corner, leaving.axis, arriving.axis))
}

// Nobody closes a stroke and is left with no loop and no notice.
pub proof fn a_closed_stroke_is_a_loop_or_says_why(figure: Figure, stroke: Stroke) {
  require stroke.steps.size > 0 and stroke.is_at(stroke.steps.size, stroke.start)

  // This is how `draw` leaves a figure.
  require every strut: Strut {
    if stroke.runs_along(strut) { figure.struts.has(strut) == strut.is_on_sheet() }
  }

  claim if stroke.leaves_the_sheet() returns false
      and figure.parts_a_corner_of(stroke) returns false {
    is_round_trip(figure, stroke.start, stroke.steps)
  }

  if stroke.leaves_the_sheet() returns false
      and figure.parts_a_corner_of(stroke) returns false
      and stroke.points() returns points {
    a_track_has_the_struts(stroke, points)
    prove points[stroke.steps.size] == stroke.start
    prove every i, step in stroke.steps {
      figure.has_arm(points[i], step) and figure.has_arm(points[i + 1], step.opposite())
    }

    prove every i in 0..stroke.steps.size { not figure.crosses_after(stroke.steps, points, i) }
    a_closed_track_is_a_round_trip(figure, stroke.steps, points)
  }
}

// Puts the nearer beam in front, at each crossing that has one and that nobody has chosen.
pub fn Figure.settle(edit self) {
  claim preserves(old self, self) and has_same_frame(old self, self)
  claim @shows_true_depths()
  claim every point: Point {
    (cheats_at(old self, point) and has_a_nearer_beam(self, point))
      or @stack(point) == old @stack(point)
  }

  survey = Survey(self)
  orders = survey.defiant_crossings(self).map(point => (point, survey.true_order(self, point)))
  for i, (point, order) in orders {
    invariant preserves(old self, self) and has_same_frame(old self, self)
    invariant every at: Point {
      @stack(at) == old @stack(at)
        or (cheats_at(old self, at) and not would_cheat(old self, at, @stack(at)))
    }

    invariant every done in orders[..i] {
      @stack(done.0).is_chosen or not would_cheat(old self, done.0, @stack(done.0))
    }

    if not @stack(point).is_chosen { @stacks[point] = order }
  }

  proof walks.crossings_leave_depth_alone(old self, self)
}

fn Figure.lay(edit self, from: Point, heading: Heading, previous: Heading?, next: Heading?) {
  claim preserves(old self, self) and keeps_the_order(old self, self)
  claim every other: Strut {
    @struts.has(other)
      == (old @struts.has(other) or (other == Strut.leaving(from, heading) and other.is_on_sheet()))
  }

  strut = Strut.leaving(from, heading)
  if not strut.is_on_sheet() { return }
  to = from.step(heading)
  passes = next == heading and to.step(heading).is_on_sheet()
  @make_room(from, heading.axis, partner: previous?.axis, passes: false)
  @make_room(to, heading.axis, partner: next?.axis, passes)
  @struts.add(strut)
}

// Gives a level to a beam that's new at this point. The beams that are there keep their order.
fn Figure.make_room(edit self, point: Point, axis: Axis, partner: Axis?, passes: Bool) {
  claim preserves(old self, self) and keeps_the_order(old self, self) and @struts == old @struts
  claim every other: Point { other == point or @stack(other) == old @stack(other) }
  claim every front: Axis {
    if @stack(point).is_chosen and old @is_in_front(point, front) {
      @stack(point).level(axis) <= @stack(point).level(front)
    }
  }

  if @has_beam(point, axis) { return }
  arrival = @arrival(point, partner, passes) else return
  stack = @stack(point).with_beam(axis, arrival)
  if stack != @stack(point) { @stacks[point] = stack }
}

// Beams join where one of them ends or turns, and cross where all of them go straight on. `partner`
// is the axis of the stroke's other step at the point. Returns none if there's nothing there yet.
fn Figure.arrival(self, point: Point, partner: Axis?, passes: Bool) -> Arrival? {
  if partner is some(axis) and @has_beam(point, axis) { return Arrival.joined_to(axis) }
  beams = @beams_at(point)
  front = try beams.last()
  ending = beams.last_where(axis => @has_end(point, axis))
  if ending is some(axis) { return Arrival.joined_to(axis) }
  if not passes { return Arrival.joined_to(front) }

  // A beam that someone has put in front stays there.
  if @stack(point).is_chosen { Arrival.behind } else { Arrival.in_front }
}

// Brings the beam at the back of a crossing to the front.
pub fn Figure.flip(edit self, point: Point) {
  claim @struts == old @struts
  claim every other: Point { other == point or @stack(other) == old @stack(other) }
  claim if old @is_crossing(point) { @stack(point).is_chosen } else { identical(self, old self) }

  // No joint is made or broken, so the loops stay as they were.
  claim every one: Axis {
    every other: Axis { @joins(point, one, other) == old @joins(point, one, other) }
  }

  // Whatever was in front is now behind something.
  claim every front: Axis {
    if old @is_crossing(point) and old @is_in_front(point, front) { not @is_in_front(point, front) }
  }

  claim if old @shows_true_depths() { @shows_true_depths() }

  if not @is_crossing(point) { return }
  @stacks[point] = @stack(point).lifted(@beams_at(point)[0])
  proof walks.crossings_leave_depth_alone(old self, self)
}

// Joins all the beams of a crossing, or parts those of a joint. Returns false if it can do neither.
pub fn Figure.join_or_part(edit self, point: Point) -> Bool {
  spec was_crossing = old @is_crossing(point)
  spec goes_straight_on = every arm: Heading {
    old @has_arm(point, arm) == old @has_arm(point, arm.opposite())
  }

  spec was_joint = any one: Axis {
    any other: Axis { old @joins(point, one, other) }
  }

  claim result == (was_crossing or (was_joint and goes_straight_on))
  claim @struts == old @struts
  claim if result {
    @shows_true_depths() and not @stack(point).is_chosen
  } else {
    identical(self, old self)
  }

  // A crossing's beams are all joined, and a joint's are all parted.
  claim every one: Axis {
    every other: Axis {
      if result and one != other and @has_beam(point, one) and @has_beam(point, other) {
        @joins(point, one, other) == was_crossing
      }
    }
  }

  // Every other joint, crossing and choice is still there.
  claim every other: Point { other == point or preserves_at(old self, self, other) }

  if @is_crossing(point) {
    @stacks.swap_remove(point)
  } else if @can_part(point) {
    @stacks[point] = Stack { x: 0, y: 1, z: 2 }
  } else {
    return false
  }

  @settle()
  true
}

// The straight piece that a strut is part of, as far as the next joint or end in each direction.
pub fn Figure.beam_through(self, strut: Strut) -> List<Strut> {
  if not @struts.has(strut) { return [] }
  below = @run_from(strut.foot, strut.axis.downhill())
  above = @run_from(strut.head(), strut.axis.uphill())
  below.reversed() + [strut] + above
}

fn Figure.run_from(self, start: Point, heading: Heading) -> List<Strut> {
  var struts = List<Strut>(), at = start
  while @has_arm(at, heading) and not Axis.all.any(other => @joins(at, heading.axis, other)) {
    struts.push(Strut.leaving(at, heading))
    at = at.step(heading)
  }

  struts
}

pub fn Figure.erase(edit self, struts: [Strut]) {
  claim @shows_true_depths()
  claim every strut: Strut {
    @struts.has(strut) == (old @struts.has(strut) and not struts.has(strut))
  }

  // Two beams that still meet are joined just if they were, and keep an order that was chosen.
  claim every point: Point { keeps_what_is_left(old self, self, point) }

  // A choice is forgotten along with its crossing, and only then.
  claim every point: Point {
    @stack(point).is_chosen == (old @stack(point).is_chosen and @is_crossing(point))
  }

  @cut_out(struts)
  @settle()
}

// Takes some struts away, and leaves the rest in their order.
pub fn Figure.cut_out(edit self, struts: [Strut]) {
  claim every strut: Strut {
    @struts.has(strut) == (old @struts.has(strut) and not struts.has(strut))
  }

  claim every point: Point { keeps_what_is_left(old self, self, point) }
  claim every point: Point {
    @stack(point) == if @is_crossing(point) { old @stack(point) } else { Stack {} }
  }

  for strut in struts { @struts.swap_remove(strut) }
  @forget_spare_stacks()
}

pub fn Figure.forget_spare_stacks(edit self) {
  claim @struts == old @struts
  claim every point: Point {
    @stack(point) == if old @is_crossing(point) { old @stack(point) } else { Stack {} }
  }

  crossings = Set.of(@crossings())
  @stacks.retain((point, _) => crossings.has(point))
}

pub spec fn keeps_what_is_left(before: Figure, after: Figure, point: Point) -> Bool {
  is_chosen = before.stack(point).is_chosen
  every one: Axis {
    every other: Axis {
      if after.has_beam(point, one) and after.has_beam(point, other) {
        after.joins(point, one, other) == before.joins(point, one, other)
          and (if is_chosen {
            after.covers(point, one, other) == before.covers(point, one, other)
          })
      }
    }
  }
}
