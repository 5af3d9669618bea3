// A figure as an SVG file that stands by itself. Its ball rolls without any script.
//
// It's built as Text, since Html takes no computed values in an animation's attributes. Only
// numbers and the materials' own colors go into it. Anything that a person typed would need
// escaping.
import ./figure { Figure }
import ./loops { Loop }
import ./materials { Material }
import ./paper { Bounds, Vector }
import ./picture { bounds_of, faces_of }
import ./track { ball_position, ball_radius, cover_at }

const margin = 80.0
const seconds_a_step = 0.35
const frames_a_step = 4

// There's a ball if `course` is given, which has to be one of the figure's loops.
pub fn poster(figure: Figure, material: Material, course: Loop?) -> Text {
  bounds = (bounds_of(figure) else Bounds { low: Vector {}, high: Vector {} }).padded(margin)
  faces =
    faces_of(figure).map(side => "<path d='{side.path}' fill='{material.shade(side.facing)}'/>")
  ball = course.map(found => rolling_ball(figure, material, found, bounds)) else ""

  """
    <svg xmlns='http://www.w3.org/2000/svg' viewBox='{bounds.view_box()}'>
    <title>A figure made with Impossible Beam Brush</title>
    <rect {area(bounds)} fill='{material.paper}'/>
    <g stroke='{material.edge}' stroke-width='1.5' stroke-linejoin='round'>
    {faces.join("\n")}
    </g>
    {ball}
    </svg>
    """
}

fn area(bounds: Bounds) -> Text {
  (corner, size) = (bounds.low, bounds.size())
  "x='{corner.x.round_to(1)}' y='{corner.y.round_to(1)}' "
    + "width='{size.x.round_to(1)}' height='{size.y.round_to(1)}'"
}

fn rolling_ball(figure: Figure, material: Material, course: Loop, bounds: Bounds) -> Text {
  size = course.steps.size
  covers = List.filled_by(size, step => cover_during(figure, course, step))
  distances = List.filled_by(size * frames_a_step + 1, i => F64(i) / F64(frames_a_step))
  places = distances.map(distance => ball_position(course, distance).middle.svg())

  """
    <mask id='uncovered' maskUnits='userSpaceOnUse' {area(bounds)}>
    <rect {area(bounds)} fill='white'/>
    {covers.join("")}
    </mask>
    <radialGradient id='gloss' cx='0.35' cy='0.3' r='0.75'>
    <stop offset='0' stop-color='white' stop-opacity='0.85'/>
    <stop offset='0.4' stop-color='white' stop-opacity='0'/>
    <stop offset='1' stop-color='black' stop-opacity='0.4'/>
    </radialGradient>
    <g mask='url(#uncovered)'><g transform='translate({places[0]})'>
    <circle r='{ball_radius}' fill='{material.ball}' stroke='{material.edge}' stroke-width='1.5'/>
    <circle r='{ball_radius}' fill='url(#gloss)'/>
    <animateTransform attributeName='transform' type='translate' {each_lap(course)}
      values='{places.join(";")}'/>
    </g></g>
    """
}

// The part of the mask that hides the ball during one step of each lap.
fn cover_during(figure: Figure, course: Loop, step: Int) -> Text {
  cover = cover_at(figure, course, step)
  if cover.is_empty() { return "" }
  times = [0, step, step + 1].map(steps => (F64(steps) / F64(course.steps.size)).to_fixed(5))

  """
    <path d='{cover}' stroke='black' stroke-width='1.5' opacity='0'>
    <animate attributeName='opacity' calcMode='discrete' values='0;1;0'
      keyTimes='{times.join(";")}' {each_lap(course)}/>
    </path>
    """
}

fn each_lap(course: Loop) -> Text {
  "dur='{(F64(course.steps.size) * seconds_a_step).to_fixed(2)}s' repeatCount='indefinite'"
}
