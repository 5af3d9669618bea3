// Erasing, and finding the beam that the eraser takes.
part of figure

pub fn Figure.erase(edit self, struts: [Strut]) {
  claim @shows_true_depths()
  claim every strut: Strut {
    @struts.has(strut) == (old @struts.has(strut) and not struts.has(strut))
  }

  // Two beams that still meet are joined just if they were, and keep an order that was chosen.
  claim every point: Point { keeps_what_is_left(old self, self, point) }

  // A choice is forgotten along with its crossing, and only then.
  claim every point: Point {
    @stack(point).is_chosen == (old @stack(point).is_chosen and @is_crossing(point))
  }

  @cut_out(struts)
  @settle()
}

// Takes some struts away, and leaves the rest in their order.
pub fn Figure.cut_out(edit self, struts: [Strut]) {
  claim every strut: Strut {
    @struts.has(strut) == (old @struts.has(strut) and not struts.has(strut))
  }

  claim every point: Point { keeps_what_is_left(old self, self, point) }
  claim every point: Point {
    @stack(point) == if @is_crossing(point) { old @stack(point) } else { Stack {} }
  }

  for strut in struts { @struts.swap_remove(strut) }
  @forget_spare_stacks()
}

pub fn Figure.forget_spare_stacks(edit self) {
  claim @struts == old @struts
  claim every point: Point {
    @stack(point) == if old @is_crossing(point) { old @stack(point) } else { Stack {} }
  }

  crossings = Set.of(@crossings())
  @stacks.retain((point, _) => crossings.has(point))
}

pub spec fn keeps_what_is_left(before: Figure, after: Figure, point: Point) -> Bool {
  is_chosen = before.stack(point).is_chosen
  every one: Axis {
    every other: Axis {
      if after.has_beam(point, one) and after.has_beam(point, other) {
        after.joins(point, one, other) == before.joins(point, one, other)
          and (if is_chosen {
            after.covers(point, one, other) == before.covers(point, one, other)
          })
      }
    }
  }
}

// The straight piece that a strut is part of, as far as the next joint or end in each direction.
pub fn Figure.beam_through(self, strut: Strut) -> List<Strut> {
  if not @struts.has(strut) { return [] }
  below = @run_from(strut.foot, strut.axis.downhill())
  above = @run_from(strut.head(), strut.axis.uphill())
  below.reversed() + [strut] + above
}

fn Figure.run_from(self, start: Point, heading: Heading) -> List<Strut> {
  var struts = List<Strut>(), at = start
  while @has_arm(at, heading) and not Axis.all.any(other => @joins(at, heading.axis, other)) {
    struts.push(Strut.leaving(at, heading))
    at = at.step(heading)
  }

  struts
}
