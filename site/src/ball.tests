import ./census { take_census }
import ./examples { Example }
import ./helpers { Scribble, scribbled }

fn rolled(course: Loop, seconds: Int, frames_a_second: Int) -> Ball {
  var ball = Ball {}
  for _ in 0..seconds * frames_a_second { ball.roll(course, 1.0 / F64(frames_a_second)) }
  ball
}

fn first_loop(example: Example) -> Loop { take_census(example.figure()).loops[0] }

test "on Penrose's triangle, every step of every lap is a step down" {
  for distance in [0, 1, 14, 15, 16, 47] {
    expect Ball { distance: F64(distance) + 0.5 }.steps_fallen(first_loop(:triangle)) == distance
  }
}

test "on a ring that could exist, the ball settles in the first dip" {
  for rate in [20, 60, 144] {
    expect rolled(first_loop(:ring), 10, rate) == Ball { distance: 3.0, is_at_rest: true }
  }
}

test "the ball laps a loop just when it's impossible" (scribbles: List<Scribble>) {
  for course in take_census(scribbled(scribbles)).loops.first_items(3) {
    ball = rolled(course, max(course.steps.size, 20), 20)
    expect ball.is_at_rest != course.is_impossible()
    expect (progress(course, ball.distance).laps > 0) == course.is_impossible()
  }
}
