import ./census { take_census }
import ./examples { Example }
import ./helpers { Near, Scribble, scribbled }
import ./sketch { figure_of, stroke }
import ./survey { find_cheats }

fn posed(pose: Pose, figure: Figure) -> Figure { pose.figure(figure) else panic("it doesn't fit") }

const hook = figure_of([stroke(1, 0, "+x3 +y2 -z1")])
const pivot = Point { a: 4 }

test "a turn takes x to y, y to z and z to x, round its pivot" {
  expect posed(Pose {}.turned(pivot), hook) == figure_of([stroke(4, -3, "+y3 +z2 -x1")])
}

test "a mirror swaps x and y, also after a turn" {
  expect posed(Pose {}.mirrored(pivot), hook) == figure_of([stroke(4, -3, "+y3 +x2 -z1")])
  expect posed(Pose {}.turned(pivot).mirrored(pivot), hook)
    == figure_of([stroke(1, 0, "+x3 +z2 -y1")])
}

test "a figure can be shifted as far as the border, and no further" {
  expect posed(Pose {}.shifted(Point { a: 15 }), hook) == figure_of([stroke(16, 0, "+x3 +y2 -z1")])
  expect Pose {}.shifted(Point { a: 16 }).figure(hook) is none
}

test "the cube's chosen crossing still cheats, with its beams' new axes" {
  cube = Example.cube.figure()
  (pose, front, back) =
    each((Pose {}.turned(pivot), Axis.y, Axis.z), (Pose {}.mirrored(pivot), Axis.y, Axis.x))

  (moved, point) = (posed(pose, cube), pose.point(Point { a: 1, b: -1 }))
  expect moved.covers(point, front, back) and moved.stack(point).is_chosen
  expect find_cheats(moved).keys() == [point]
}

test "any pose keeps the loops' labels and the crossings that cheat" (
  scribbles: List<Scribble>,
  is_mirrored: Bool,
  turns: Thirds,
  a: Near,
) {
  (before, pose) = (scribbled(scribbles), Pose { is_mirrored, turns, shift: Point { a } })
  after = pose.figure(before) else return
  expect find_cheats(after) == Set.of(find_cheats(before).map(point => pose.point(point)))
  (was, now) = (take_census(before), take_census(after))
  if was.is_complete and now.is_complete {
    expect now.loops.map(found => (found.steps.size, found.drop())).sorted()
      == was.loops.map(found => (found.steps.size, found.drop())).sorted()
  }
}
