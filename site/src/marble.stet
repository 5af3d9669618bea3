// The ball, as it's drawn on the sheet.
import ./ball { progress }
import ./hand
import ./loops { Loop }
import ./rolling
import ./studio
import ./track { ball_position, ball_radius, cover_at }

pub view Marble(course: Loop) {
  live ball = ball_position(course, rolling.ball.distance)
  live step = progress(course, rolling.ball.distance).step
  live cover = cover_at(hand.preview, course, @step)

  <mask id="uncovered">
    <rect x="-1500" y="-1500" width="3000" height="3000" fill="white"/>
    <path class="cover" d={@cover} fill="black" stroke="black" stroke-width="1.5"/>
  </mask>
  <radialGradient id="gloss" cx="0.35" cy="0.3" r="0.75">
    <stop offset="0" stop-color="white" stop-opacity="0.85"/>
    <stop offset="0.4" stop-color="white" stop-opacity="0"/>
    <stop offset="1" stop-color="black" stop-opacity="0.4"/>
  </radialGradient>
  <g mask="url(#uncovered)">
    <circle r="8" opacity="0.3" transform="translate({@ball.contact.svg()})"/>
    <g class="ball" transform="translate({@ball.middle.svg()})">
      <circle
        r={ball_radius}
        fill={studio.material.ball}
        stroke={studio.material.edge}
        stroke-width="1.5"
      />
      <circle r={ball_radius} fill="url(#gloss)"/>
    </g>
  </g>
}
