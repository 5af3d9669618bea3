import ../census { take_census }
import ../fixtures { cross, middle }
import ../helpers { Scribble, scribbled }
import ../sketch { figure_of, stroke }
import ../survey { find_cheats }

test "joining a crossing closes its loop, and parting it again puts the nearer beam in front" {
  var figure = cross
  figure.draw(stroke(-2, 0, "+x2 +y2 +z2"))
  figure.flip(middle)
  expect figure.covers(middle, :y, :x) and find_cheats(figure).size == 1
  expect figure.join_or_part(middle) and not figure.stack(middle).is_chosen
  expect take_census(figure).loops.map(found => (found.is_impossible(), found.steps.size))
    == [(true, 6)]
  expect figure.join_or_part(middle) and take_census(figure).loops == []
  expect figure.covers(middle, :x, :y) and not figure.stack(middle).is_chosen
}

test "three beams are all joined at once, and part with z over y over x" {
  var figure = figure_of([Axis.z, :x, :y].map(through_middle))
  figure.flip(middle)
  expect figure.join_or_part(middle)
  expect figure.joins(middle, :x, :y) and figure.joins(middle, :y, :z)
  expect figure.join_or_part(middle) and figure.crossings() == [middle]
  expect figure.covers(middle, :z, :y) and figure.covers(middle, :y, :x)
}

test "a corner, a T, a lone beam and bare paper can't be parted" {
  before = figure_of([stroke(-2, 0, "+x4 +y2"), stroke(0, 0, "+y2")])
  var figure = copy before
  expect not figure.join_or_part(Point { a: each(2, 0, 1, -2, 5) }) and figure == before
}

test "joining or parting changes no other joint or choice" (scribbles: List<Scribble>) {
  before = scribbled(scribbles)
  for tapped in before.points().filter(point => before.is_junction(point)) {
    var after = copy before
    is_straight = Heading.all.all(arm => {
      before.has_arm(tapped, arm) == before.has_arm(tapped, arm.opposite())
    })

    expect after.join_or_part(tapped) == (before.is_crossing(tapped) or is_straight)
    expect after.struts == before.struts
    expect after.is_crossing(tapped) == (is_straight and not before.is_crossing(tapped))
    expect find_cheats(after).all(point => after.stack(point).is_chosen)
    for point in before.points() {
      if point == tapped { continue }
      if before.stack(point).is_chosen { expect after.stack(point) == before.stack(point) }
      for (one, other) in [(Axis.x, Axis.y), (:y, :z), (:z, :x)] {
        expect after.joins(point, one, other) == before.joins(point, one, other)
      }
    }
  }
}
