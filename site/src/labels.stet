// The marks on the sheet that pick out the loop that's being followed.
import ./camera
import ./loops { Loop }
import ./paper { Bounds, Vector, polygon, position }
import ./studio
import ./wording { verdict }

// It goes under the beams, so it doesn't tint their faces.
pub view Halo(found: Loop) {
  <path class="halo" d={polygon(found.points().map(position))} stroke={studio.material.ball}/>
}

// It hangs below the loop, and is the same size at any zoom.
pub view Tag(found: Loop) {
  bounds = Bounds.around(found.points().map(position)) else return
  at = Vector { x: bounds.middle().x, y: bounds.high.y + 30.0 }

  <g
    class="tag"
    class.impossible={found.is_impossible()}
    transform="translate({at.svg()}) scale({1.0 / camera.placement.scale})"
  >
    <rect x="-50" width="100" height="28" rx="14"/>
    <text y="19">{verdict(found)}</text>
  </g>
}
