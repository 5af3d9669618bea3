// One lap unrolled and seen from the side, with the ball on it.
import icons { Icon }
import ./ball { progress }
import ./commands { run }
import ./loops { Loop }
import ./paper { Vector, polyline }
import ./rolling
import ./studio
import ./wording { ball_report }

const width = 280.0
const height = 80.0

pub view Altimeter(course: Loop) {
  live at = progress(course, rolling.ball.distance)
  live dot = plot(course, F64(@at.step) + @at.share, -rolling.ball.depth_in_lap(course))
  live report = ball_report(course, rolling.ball)

  <figure class="altimeter">
    <svg viewBox="-16 -22 312 126" role="img" aria-label="The height along one lap">
      <Profile course={course}/>
      <circle class="dot" r="6" fill={studio.material.ball} transform="translate({@dot.svg()})"/>
    </svg>
    <figcaption>
      <span class="ball-report">{@report}</span>
      <button class="small" on.click={run(:roll)}>
        if rolling.is_moving {
          <Icon name={icons.pause}/>"Pause"
        } else {
          <Icon name={icons.play}/>"Roll"
        }
      </button>
    </figcaption>
  </figure>
}

view Profile(course: Loop) {
  heights = course.heights()
  line = List.filled_by(heights.size, i => plot(course, F64(i), F64(heights[i])))
  (start, end) = (line[0], line[line.size - 1])

  <path class="ground" d="{polyline(line)}V{height + 6.0}H0Z"/>
  <path class="start-level" d="M{start.svg()}H{width}"/>
  <path class="profile" d={polyline(line)}/>
  if course.is_impossible() { <path class="shortfall" d="M{width} {start.y}V{end.y}"/> }
  <text x={width} y={start.y - 8.0} text-anchor="end">"where the lap began"</text>
  <text x={width} y={height + 20.0} text-anchor="end">"height along one lap →"</text>
}

// The chart is scaled so that the lap just fills it.
fn plot(course: Loop, steps: F64, level: F64) -> Vector {
  heights = course.heights()
  low = F64(heights.min() else panic("a loop has no points"))
  high = F64(heights.max() else panic("a loop has no points"))
  Vector { x: steps / F64(course.steps.size) * width, y: (high - level) / (high - low) * height }
}
