// How a ball rolls round a loop. Gravity pulls straight into the page, so every beam is a slope.
import ./loops { Loop }

// Distances are in steps, and times are in seconds.
const gravity = 4.5
const drag = 1.5

// A loop that sinks with every lap can still have climbs, and the ball is helped over those.
const min_speed = 1.2

// `distance` is how far it has come from the loop's start, over all its laps.
pub data Ball { distance: F64 = 0.0, speed: F64 = 0.0, is_at_rest: Bool = false }

// How many laps some distance makes, which step of the loop it ends on, and how far along that.
pub data Progress { laps: Int, step: Int, share: F64 }

pub fn progress(course: Loop, distance: F64) -> Progress {
  steps = distance.floor().to_int() else panic("the distance isn't finite")
  size = course.steps.size
  Progress {
    laps: steps.floor_div(size),
    step: steps.floor_mod(size),
    share: distance - F64(steps),
  }
}

// The loop runs downhill, and `seconds` is no more than a slow frame.
pub fn Ball.roll(edit self, course: Loop, seconds: F64) {
  if @is_at_rest { return }
  rise = rise_at(course, @distance)
  @speed -= (F64(rise) * gravity + @speed * drag) * seconds
  if course.is_impossible() { @speed = max(@speed, min_speed) }
  @distance += @speed * seconds

  // On a loop that could exist, it rocks to and fro in a dip until it's too slow to leave it.
  is_in_dip = rise_at(course, @distance) != rise and F64(rise) * @speed < 0.0
  if is_in_dip and @speed.abs() < 0.6 {
    self = Ball { distance: @distance.round(), is_at_rest: true }
  }
}

fn rise_at(course: Loop, distance: F64) -> Int {
  course.steps[progress(course, distance).step].rise()
}

// How far the ball is below the start of its current lap.
pub fn Ball.depth_in_lap(self, course: Loop) -> F64 {
  at = progress(course, @distance)
  -(F64(course.heights()[at.step]) + F64(course.steps[at.step].rise()) * at.share)
}

// How many whole steps it is below where it set out.
pub fn Ball.steps_fallen(self, course: Loop) -> Int {
  at = progress(course, @distance)
  at.laps * course.drop() - course.heights()[at.step]
}
