fn closed(steps: [Heading]) -> Loop { Loop.closed(Point {}, steps) else panic("it isn't closed") }

test "Penrose's triangle closes on the page, and is impossible" {
  triangle = closed([:plus_x, :plus_x, :plus_y, :plus_y, :plus_z, :plus_z])
  expect triangle.is_impossible()
  expect travel_of(triangle.steps) == Travel { x: 2, y: 2, z: 2 }
  expect triangle.drop() == -6
  expect triangle.downhill().steps == [:minus_z, :minus_z, :minus_y, :minus_y, :minus_x, :minus_x]
  expect triangle.downhill().heights() == [0, -1, -2, -3, -4, -5, -6]
}

test "a flat frame and a hexagon round a cube are possible" {
  expect not closed([:plus_x, :plus_y, :minus_x, :minus_y]).is_impossible()
  expect not closed(Heading.all).is_impossible()
}

test "a walk that goes nowhere, or doesn't come back, isn't a loop" {
  expect Loop.closed(Point {}, []) is none
  expect Loop.closed(Point {}, [:plus_x, :plus_y]) is none
}

test "a walk is a loop just when it ends where it began" (steps: List<Heading>) {
  var at = Point {}
  for step in steps { at = at.step(step) }
  expect (Loop.closed(Point {}, steps) is not none) == (steps.size > 0 and at == Point {})
}

test "a loop that's turned downhill visits the same points" {
  climb = closed([:plus_x, :plus_x, :plus_y, :plus_z, :minus_x])
  expect climb.downhill().points() == climb.points().reversed()
}

test "a loop can be started from its highest corner" {
  frame = closed([:plus_x, :plus_x, :plus_y, :minus_x, :minus_x, :minus_y]).from_top()
  expect frame.start == Point { a: 2, b: 1 } and frame.heights() == [0, -1, -2, -3, -2, -1, 0]
}

test "a loop keeps its beams when it's turned and started from the top" (out: List<Heading>) {
  if out.is_empty() { return }

  // Two more steps bring each one back to the same point of the page.
  round = closed(out + out.flat_map(step => [step.turned(2), step.turned(4)]))
  course = round.downhill().from_top()
  expect Set.of(course.struts()) == Set.of(round.struts())
  expect course.heights().last() == -(3 * out.sum(step => step.rise())).abs()
}
