// The drawing, and the questions that can be asked of it. Each operation on it is one of these
// parts, along with its claims.
part figure/drawing, figure/laying, figure/bringing_forward, figure/corners
part figure/flipping, figure/joining, figure/erasing, figure/settling

import json { Json }
import ./grid { Axis, Heading, Point, Strut, is_track }
import ./stack { Arrival, Stack }
import ./strokes { Stroke, a_track_has_the_struts }
import ./survey { Survey, node_at }
import ./walks { Walk, cheats_at, has_a_nearer_beam, is_round_trip, leads, would_cheat }

// A point that has no stack is a plain joint, where everything that meets is joined.
pub type Figure { pub readonly struts: Set<Strut>, pub readonly stacks: Map<Point, Stack> }
  claim every strut in @struts { strut.is_on_sheet() }

pub Figure is Json

pub fn Figure.new() -> Figure { Figure { struts: Set(), stacks: Map() } }

// Returns none if any of it is off the sheet.
pub fn Figure.from_parts(struts: Set<Strut>, stacks: Map<Point, Stack>) -> Figure? {
  if not struts.keys().all(strut => strut.is_on_sheet()) { return none }
  Figure { struts, stacks }
}

pub fn Figure.is_empty(self) -> Bool { @struts.size == 0 }

pub fn Figure.stack(self, point: Point) -> Stack { @stacks.get(point) else Stack {} }

pub fn Figure.has_arm(self, point: Point, heading: Heading) -> Bool {
  point.is_on_sheet() and @struts.has(Strut.leaving(point, heading))
}

pub fn Figure.has_beam(self, point: Point, axis: Axis) -> Bool {
  @has_arm(point, axis.uphill()) or @has_arm(point, axis.downhill())
}

// Whether a beam stops at a point, and so doesn't go straight on.
pub fn Figure.has_end(self, point: Point, axis: Axis) -> Bool {
  @has_arm(point, axis.uphill()) != @has_arm(point, axis.downhill())
}

pub fn Figure.touches(self, point: Point) -> Bool { Axis.all.any(axis => @has_beam(point, axis)) }

// The axes of the beams at a point, from the back to the front.
pub fn Figure.beams_at(self, point: Point) -> List<Axis> {
  Axis.all.filter(axis => @has_beam(point, axis)).sorted_by(axis => @stack(point).level(axis))
}

// Whether two beams meet at a point, and the first passes in front of the second.
pub fn Figure.covers(self, point: Point, front: Axis, back: Axis) -> Bool {
  @has_beam(point, front)
    and @has_beam(point, back)
    and @stack(point).level(front) > @stack(point).level(back)
}

// Whether two different beams meet at a point, and are joined there.
pub fn Figure.joins(self, point: Point, one: Axis, other: Axis) -> Bool {
  one != other
    and @has_beam(point, one)
    and @has_beam(point, other)
    and @stack(point).level(one) == @stack(point).level(other)
}

pub spec fn Figure.is_in_front(self, point: Point, axis: Axis) -> Bool {
  @has_beam(point, axis) and every other: Axis { not @covers(point, other, axis) }
}

pub fn Figure.is_crossing(self, point: Point) -> Bool {
  Axis.all.any(front => Axis.all.any(back => @covers(point, front, back)))
}

pub fn Figure.crossings(self) -> List<Point> { @stacks.keys().filter(point => @is_crossing(point)) }

// Whether beams along two axes or more come to a point, as a joint or as a crossing.
pub fn Figure.is_junction(self, point: Point) -> Bool {
  Axis.all.count(axis => @has_beam(point, axis)) > 1
}

// Every point that a beam comes to.
pub fn Figure.points(self) -> Set<Point> {
  claim every point: Point { result.has(point) == @touches(point) }

  var points = Set<Point>()
  for strut in @struts {
    invariant every point in points { @touches(point) }
    invariant every done in @struts {
      _rest.has(done) or (points.has(done.foot) and points.has(done.head()))
    }

    points.add(strut.foot)
    points.add(strut.head())
  }

  points
}

// The points where a beam stops without meeting anything.
pub fn Figure.loose_ends(self) -> List<Point> {
  ends = @struts.keys().flat_map(strut => [strut.foot, strut.head()])
  ends.filter(point => Heading.all.count(heading => @has_arm(point, heading)) == 1)
}

// Whether two figures have the same beams, joints, crossings and choices. Unlike `==`, it ignores
// the levels of beams that aren't there.
pub fn Figure.looks_like(self, other: Figure) -> Bool {
  claim result
    == (has_same_frame(self, other) and every point: Point {
      (if @is_crossing(point) { @stack(point).is_chosen == other.stack(point).is_chosen })
        and every front: Axis {
          every back: Axis {
            @covers(point, front, back) == other.covers(point, front, back)
          }
        }
    })

  @struts == other.struts and (@crossings() + other.crossings()).all(point => {
    @stack(point).is_chosen == other.stack(point).is_chosen and Axis.all.all(front => {
      Axis.all.all(back => @covers(point, front, back) == other.covers(point, front, back))
    })
  })
}

// Every beam, joint and crossing is still there, and so is every choice that was made by hand.
// Nothing has come in front of a beam that was chosen to be there, not even a new one.
spec fn preserves(before: Figure, after: Figure) -> Bool {
  (every strut in before.struts { after.struts.has(strut) })
    and every point: Point { preserves_at(before, after, point) }
}

pub spec fn preserves_at(before: Figure, after: Figure, point: Point) -> Bool {
  is_chosen = before.stack(point).is_chosen
  after.stack(point).is_chosen == is_chosen and every one: Axis {
    every other: Axis {
      (if before.joins(point, one, other) { after.joins(point, one, other) })
        and (if before.covers(point, one, other) { not after.joins(point, one, other) })
        and (if is_chosen and before.covers(point, one, other) { after.covers(point, one, other) })
        and (if is_chosen and before.is_in_front(point, one) {
          not after.covers(point, other, one)
        })
    }
  }
}

// Whether two figures have the same beams and joints, and so can only differ at their crossings.
pub spec fn has_same_frame(first: Figure, second: Figure) -> Bool {
  first.struts == second.struts and every point: Point {
    every one: Axis {
      every other: Axis {
        first.joins(point, one, other) == second.joins(point, one, other)
      }
    }
  }
}
