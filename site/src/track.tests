import ./census { take_census }
import ./examples { Example }
import ./sketch { figure_of, stroke }

test "the ball never jumps, and never leaves its beam" {
  for example in Example.all {
    for course in take_census(example.figure()).loops {
      var last = ball_position(course, 0.0)
      for tenths in 1..=course.steps.size * 10 {
        ball = ball_position(course, F64(tenths) / 10.0)
        expect ball.middle.distance_to(last.middle) < 12.0
        expect ball.middle.distance_to(ball.contact) < ball_radius
        last = ball
      }
    }
  }
}

test "at a corner of a flat frame, the ball is on top" {
  frame = take_census(figure_of([stroke(-2, -2, "+x2 +y2 -x2 -y2")])).loops[0]
  expect ball_position(frame, 0.0).middle.distance_to(stride(:plus_z) / 3.0) < 0.001
}

test "a beam hides the ball only where it crosses in front" {
  var figure = figure_of([stroke(0, 0, "+x4 +y4 +z4"), stroke(2, -1, "+y2")])
  course = take_census(figure).loops[0]
  hidden = List.filled_by(12, step => step).filter(step => cover_at(figure, course, step) != "")
  expect hidden.map(step => course.struts()[step].foot) == [Point { a: 2 }, Point { a: 1 }]
  figure.flip(Point { a: 2 })
  for step in 0..12 { expect cover_at(figure, course, step) == "" }
}
