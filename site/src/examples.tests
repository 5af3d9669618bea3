import ./census { take_census }
import ./survey { Survey }

// How many of an example's loops are impossible, how many are possible, and its crossings.
fn counts(example: Example) -> (Int, Int, Int) {
  loops = take_census(example.figure()).loops
  impossible = loops.count(found => found.is_impossible())
  (impossible, loops.size - impossible, example.figure().crossings().size)
}

expect counts(:triangle) == (1, 0, 0)
expect counts(:knot) == (1, 0, 3)
expect counts(:waterfall) == (4, 2, 0)
expect counts(:star) == (2, 0, 6)
expect counts(:cube) == (0, 28, 2)
expect counts(:ring) == (0, 1, 0)

test "one of the cube's crossings cheats" {
  cube = Example.cube.figure()
  expect Survey(cube).cheating_crossings(cube) == [Point { a: 1, b: -1 }]
}
