// Where a ball is seen on the page, and which beams hide it.
import math { pi }
import ./ball { progress }
import ./facets { cubes_per_step, in_cubes }
import ./figure { Figure }
import ./grid { Axis, Heading, Point }
import ./loops { Loop }
import ./paper { Vector, polygon, position, stride }
import ./picture { cube_position }

pub const ball_radius = 13.0

// The ball's middle, and the point where it touches its beam.
pub data BallPosition { middle: Vector, contact: Vector }

pub fn ball_position(course: Loop, distance: F64) -> BallPosition {
  at = progress(course, distance)
  axle = position(course.points()[at.step]) + stride(course.steps[at.step]) * at.share
  lift = lift_at(course, at.step, at.share)
  BallPosition { middle: axle + lift, contact: axle + lift * 0.5 }
}

// The way from the middle of a beam to the middle of the ball, which is one cube long. At a corner
// the ball is on the face that both beams share. If the next corner's face is another one, it rolls
// over the ridge between them halfway along the beam.
fn lift_at(course: Loop, step: Int, share: F64) -> Vector {
  (steps_behind, face_behind) = corner_from(course, step, -1)
  (steps_ahead, face_ahead) = corner_from(course, step, 1)
  (from, to) = (one_cube(face_behind), one_cube(face_ahead))
  if face_behind == face_ahead { return from }

  length = F64(steps_behind + steps_ahead + 1)
  past_halfway = F64(steps_behind) + share - length / 2.0
  turned = (0.5 + past_halfway / min(length, 3.0)).clamp(0.0, 1.0)
  angle = turned * turned * (3.0 - 2.0 * turned) * pi / 2.0
  from * angle.cos() + to * angle.sin()
}

fn one_cube(facing: Axis) -> Vector { stride(facing.uphill()) / F64(cubes_per_step) }

// Looks along the loop in one direction, and returns how many more steps go the same way, and the
// face that this beam shares with the one after them.
fn corner_from(course: Loop, step: Int, direction: Int) -> (Int, Axis) {
  axis = course.steps[step].axis
  for count in 1..course.steps.size {
    other = course.steps[(step + count * direction).floor_mod(course.steps.size)].axis
    if other != axis {
      return (count - 1, Axis.all.first_where(it => it != axis and it != other) else break)
    }
  }

  panic("a loop has no corner")
}

// A path round the beams that cross in front of the ball while it's on one step of a loop.
pub fn cover_at(figure: Figure, course: Loop, step: Int) -> Text {
  var path = ""
  for point in course.points()[step..step + 2] {
    for arm in Heading.all {
      if figure.has_arm(point, arm) and figure.covers(point, arm.axis, course.steps[step].axis) {
        path.add(polygon(silhouette(point, arm).map(cube_position)))
      }
    }
  }

  path
}

// The outline of the cube at a point, and the next two along an arm.
fn silhouette(point: Point, arm: Heading) -> List<Point> {
  (near, far) = (in_cubes(point), in_cubes(point).step(arm, 2))
  [2, 3, 4].map(turn => near.step(arm.turned(turn)))
    + [5, 0, 1].map(turn => far.step(arm.turned(turn)))
}
