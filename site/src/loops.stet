// A loop, and the sum that says whether it could exist.
import ./figure { Figure }
import ./grid { Heading, Point, Strut }
import ./walks { backward, is_round_trip }

// A walk along the grid that ends at the point of the page where it began.
pub type Loop { pub readonly start: Point, pub readonly steps: List<Heading> }
  claim @steps.size > 0
  claim @steps.sum(step => step.dx) == @steps.sum(step => step.dz)
  claim @steps.sum(step => step.dy) == @steps.sum(step => step.dz)

// How far a walk goes along each axis of space.
data Travel { x: Int, y: Int, z: Int }

fn travel_of(steps: [Heading]) -> Travel {
  Travel {
    x: steps.sum(step => step.dx),
    y: steps.sum(step => step.dy),
    z: steps.sum(step => step.dz),
  }
}

// Returns none unless the steps come back to the same point of the page.
pub fn Loop.closed(start: Point, steps: [Heading]) -> Loop? {
  claim if result is some(made) { made.start == start and made.steps == steps }

  travel = travel_of(steps)
  if steps.is_empty() or travel.x != travel.z or travel.y != travel.z { return none }
  Loop { start, steps: steps.list() }
}

// How many steps deeper a lap ends than it began. It's negative for a lap that climbs.
pub fn Loop.drop(self) -> Int {
  claim result == -@steps.sum(step => step.rise())
  claim result == -3 * @steps.sum(step => step.dz)

  var depth = 0
  for step in @steps { depth -= step.rise() }

  depth
}

// Depth is the only thing that the page hides, so it's the only sum that can fail.
pub fn Loop.is_impossible(self) -> Bool {
  spec adds_up = @steps.sum(step => step.dx) == 0
    and @steps.sum(step => step.dy) == 0
    and @steps.sum(step => step.dz) == 0
  claim result == not adds_up

  @drop() != 0
}

pub spec fn Loop.lies_on(self, figure: Figure) -> Bool { is_round_trip(figure, @start, @steps) }

// The same loop, taken in the direction that a ball would roll.
pub fn Loop.downhill(self) -> Loop {
  claim result.is_impossible() == @is_impossible()
  claim if @is_impossible() { result.drop() > 0 } else { result.drop() == 0 }
  claim every figure: Figure {
    if @lies_on(figure) { result.lies_on(figure) }
  } by {
    walks.a_round_trip_reverses(figure, @start, @steps)
  }

  if @drop() >= 0 { return self }
  Loop { start: @start, steps: retraced(@steps) }
}

fn retraced(steps: [Heading]) -> List<Heading> {
  claim result == backward(steps)
  claim result.size == steps.size
  claim result.sum(step => step.dx) == -steps.sum(step => step.dx)
  claim result.sum(step => step.dy) == -steps.sum(step => step.dy)
  claim result.sum(step => step.dz) == -steps.sum(step => step.dz)

  var back = List<Heading>()
  for i, step in steps {
    invariant back == steps[..i].map(s => s.opposite())
    invariant back.sum(s => s.dx) == -steps[..i].sum(s => s.dx)
    invariant back.sum(s => s.dy) == -steps[..i].sum(s => s.dy)
    invariant back.sum(s => s.dz) == -steps[..i].sum(s => s.dz)

    back.push(step.opposite())
  }

  back.reversed()
}

// The point before each step, and then the start again.
pub fn Loop.points(self) -> List<Point> { @start.walk(@steps) }

// The height at each of those points, counting from the start.
pub fn Loop.heights(self) -> List<Int> {
  var heights: List<Int> = [0], height = 0
  for step in @steps {
    height += step.rise()
    heights.push(height)
  }

  heights
}

pub fn Loop.struts(self) -> List<Strut> {
  points = @points()
  List.filled_by(@steps.size, i => Strut.leaving(points[i], @steps[i]))
}

// The same loop, starting from its highest corner.
pub fn Loop.from_top(self) -> Loop {
  claim any first in 0..@steps.size { result.steps == @steps[first..] + @steps[..first] }
  claim result.drop() == @drop()
  claim every figure: Figure {
    if @lies_on(figure) { result.lies_on(figure) }
  }

  heights = @heights()
  var top: Int? = none
  for i, step in @steps {
    is_corner = step != @steps[(i - 1).floor_mod(@steps.size)]
    if is_corner and heights[i] >= heights[top else i] { top = i }
  }

  first = top else panic("a loop has no corner")
  points = @points()
  proof walks.a_round_trip_starts_anywhere(@start, @steps, points, first)
  Loop.closed(points[first], @steps[first..] + @steps[..first]) else panic("a loop came open")
}
