// The marks on the sheet that pick out the loop that's being followed.
import ./camera
import ./label_place { LabelPlace, label_size }
import ./loops { Loop }
import ./paper { polygon, position }
import ./studio
import ./wording { verdict }

// It goes under the beams, so it doesn't tint their faces.
pub view Halo(found: Loop) {
  <path class="halo" d={polygon(found.points().map(position))} stroke={studio.material.ball}/>
}

// It stands beside the loop, and is the same size at any zoom.
pub view Tag(found: Loop) {
  live place = LabelPlace.beside(found, studio.figure)
  live scale = camera.placement.scale
  live at = @place.middle(@scale)

  <g
    class="tag"
    class.impossible={found.is_impossible()}
    transform="translate({@at.svg()}) scale({1.0 / @scale})"
  >
    <rect
      x={-label_size.x / 2.0}
      y={-label_size.y / 2.0}
      width={label_size.x}
      height={label_size.y}
      rx="13"
    />
    <text y="4.5">"{verdict(found)} loop"</text>
  </g>
}
