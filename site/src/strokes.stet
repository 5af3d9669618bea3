// A stroke that's on the grid, as a starting point and the steps from there.
import ./grid { Axis, Heading, Point, Strut, is_track }

pub data Stroke { start: Point, steps: List<Heading> = [] }

// The point before each step, and then the last one.
pub fn Stroke.points(self) -> List<Point> { @start.walk(@steps) }

pub fn Stroke.end(self) -> Point { @points()[@steps.size] }

// Going back over the last step takes it away, so an overshoot can be put right.
pub fn Stroke.add_step(edit self, heading: Heading) {
  claim every end: Point {
    if old @is_at(old @steps.size, end) {
      @is_at(@steps.size, end.step(heading)) and every strut: Strut {
        if @runs_along(strut) {
          old @runs_along(strut) or strut == Strut.leaving(end, heading)
        }
      }
    }
  }

  if @steps.last() == heading.opposite() { @steps.pop() } else { @steps.push(heading) }
}

pub fn Stroke.without_backtracking(self) -> Stroke {
  var shortened = Stroke { start: @start }
  for heading in @steps { shortened.add_step(heading) }
  shortened
}

// A stroke that comes back to its start has a step before its first, and one after its last.
pub fn Stroke.step_at(self, i: Int) -> Heading? {
  if 0 <= i < @steps.size { return @steps[i] }
  if @end() != @start { return none }
  if i < 0 { @steps.last() } else { @steps.first() }
}

// Whether some of the stroke is beyond the border, where it can't be drawn.
pub fn Stroke.leaves_the_sheet(self) -> Bool {
  claim result == any strut: Strut { @runs_along(strut) and not strut.is_on_sheet() }

  points = @points()
  proof a_track_has_the_struts(self, points)
  not @steps.is_empty() and points.any(point => not point.is_on_sheet())
}

// Whether the stroke is at a point after some number of steps.
pub spec fn Stroke.is_at(self, count: Int, point: Point) -> Bool {
  require 0 <= count <= @steps.size

  point.a == @start.a + @steps[..count].sum(step => step.dx - step.dz)
    and point.b == @start.b + @steps[..count].sum(step => step.dy - step.dz)
}

// Whether a step of the stroke goes from one end of a strut to the other.
pub spec fn Stroke.runs_along(self, strut: Strut) -> Bool {
  any i in 0..@steps.size { @steps_along(i, strut) }
}

pub spec fn Stroke.steps_along(self, i: Int, strut: Strut) -> Bool {
  require 0 <= i < @steps.size

  (@is_at(i, strut.foot) and @steps[i] == strut.axis.uphill())
    or (@is_at(i + 1, strut.foot) and @steps[i] == strut.axis.downhill())
}

// Whether the stroke goes straight through a point, with a step on the sheet to each side of it.
// Step i is the one that leaves.
pub spec fn Stroke.goes_through(self, i: Int, point: Point) -> Bool {
  0 < i < @steps.size
    and @is_at(i, point)
    and @steps[i - 1] == @steps[i]
    and point.is_on_sheet()
    and point.step(@steps[i]).is_on_sheet()
    and point.step(@steps[i].opposite()).is_on_sheet()
}

// Whether step i is the stroke's last pass through a point, of those before step `end`.
pub spec fn Stroke.passes_last(self, i: Int, point: Point, end: Int) -> Bool {
  i < end
    and @goes_through(i, point)
    and every later in i + 1..end { not @goes_through(later, point) }
}

pub spec fn Stroke.passes_along(self, point: Point, axis: Axis) -> Bool {
  any i, step in @steps { @goes_through(i, point) and step.axis == axis }
}

pub proof fn a_track_has_the_struts(stroke: Stroke, track: [Point]) {
  require is_track(track, stroke.start, stroke.steps)
  claim every i in 0..track.size { stroke.is_at(i, track[i]) }

  claim every i in 0..stroke.steps.size {
    stroke.steps_along(i, strut_of(track, stroke.steps, i))
      and stroke.runs_along(strut_of(track, stroke.steps, i))
      and strut_of(track, stroke.steps, i).is_on_sheet()
        == (track[i].is_on_sheet() and track[i + 1].is_on_sheet())
  }
}

spec fn strut_of(track: [Point], steps: [Heading], i: Int) -> Strut {
  require 0 <= i < steps.size < track.size

  Strut { foot: track[if steps[i].rise() > 0 { i } else { i + 1 }], axis: steps[i].axis }
}
