// Laying a stroke's new beams, and deciding whether each joins or crosses those that it meets.
part of figure

fn Figure.lay_along(edit self, stroke: Stroke) {
  claim preserves(old self, self) and keeps_the_order(old self, self)
  claim every strut: Strut {
    @struts.has(strut)
      == (old @struts.has(strut) or (strut.is_on_sheet() and stroke.runs_along(strut)))
  }

  var at = stroke.start
  for i, heading in stroke.steps {
    invariant preserves(old self, self) and keeps_the_order(old self, self) and stroke.is_at(i, at)
    invariant every strut: Strut {
      @struts.has(strut)
        == (old @struts.has(strut)
          or (strut.is_on_sheet() and any done in 0..i { stroke.steps_along(done, strut) }))
    }

    @lay(at, heading, previous: stroke.step_at(i - 1), next: stroke.step_at(i + 1))
    at = at.step(heading)
  }
}

fn Figure.lay(edit self, from: Point, heading: Heading, previous: Heading?, next: Heading?) {
  claim preserves(old self, self) and keeps_the_order(old self, self)
  claim every other: Strut {
    @struts.has(other)
      == (old @struts.has(other) or (other == Strut.leaving(from, heading) and other.is_on_sheet()))
  }

  strut = Strut.leaving(from, heading)
  if not strut.is_on_sheet() { return }
  to = from.step(heading)
  passes = next == heading and to.step(heading).is_on_sheet()
  @make_room(from, heading.axis, partner: previous?.axis, passes: false)
  @make_room(to, heading.axis, partner: next?.axis, passes)
  @struts.add(strut)
}

// Gives a level to a beam that's new at this point. The beams that are there keep their order.
fn Figure.make_room(edit self, point: Point, axis: Axis, partner: Axis?, passes: Bool) {
  claim preserves(old self, self) and keeps_the_order(old self, self) and @struts == old @struts
  claim every other: Point { other == point or @stack(other) == old @stack(other) }
  claim every front: Axis {
    if @stack(point).is_chosen and old @is_in_front(point, front) {
      @stack(point).level(axis) <= @stack(point).level(front)
    }
  }

  if @has_beam(point, axis) { return }
  arrival = @arrival(point, partner, passes) else return
  stack = @stack(point).with_beam(axis, arrival)
  if stack != @stack(point) { @stacks[point] = stack }
}

// Beams join where one of them ends or turns, and cross where all of them go straight on. `partner`
// is the axis of the stroke's other step at the point. Returns none if there's nothing there yet.
fn Figure.arrival(self, point: Point, partner: Axis?, passes: Bool) -> Arrival? {
  if partner is some(axis) and @has_beam(point, axis) { return Arrival.joined_to(axis) }
  beams = @beams_at(point)
  front = try beams.last()
  ending = beams.last_where(axis => @has_end(point, axis))
  if ending is some(axis) { return Arrival.joined_to(axis) }
  if not passes { return Arrival.joined_to(front) }

  // A beam that someone has put in front stays there.
  if @stack(point).is_chosen { Arrival.behind } else { Arrival.in_front }
}

// Each beam that was in front of another still is.
spec fn keeps_the_order(before: Figure, after: Figure) -> Bool {
  every point: Point {
    every front: Axis {
      every back: Axis {
        if before.covers(point, front, back) { after.covers(point, front, back) }
      }
    }
  }
}
