// The marks on the sheet that pick out the held pieces.
import ./arranging
import ./figure { Figure }
import ./picture { faces_of, skeleton_of }
import ./studio

// It goes under the beams, so it doesn't tint their faces.
pub view HeldHalo(shape: Figure) {
  <Spine class="held-halo" shape={shape}/>
}

// Pieces that can land are part of the picture already. Others are drawn over it, and faintly.
pub view HeldBeams(shape: Figure) {
  if arranging.is_refused {
    <Ghost shape={shape}/>
  } else {
    <Spine class="held-spine" shape={shape}/>
  }
}

view Spine(shape: Figure, ...path) {
  live line = skeleton_of(shape)

  <path
    class.refused={arranging.is_refused}
    d={@line}
    stroke={studio.material.ball}
    transform="translate({arranging.offset.svg()})"
    ...
  />
}

view Ghost(shape: Figure) {
  live faces = faces_of(shape)

  <g class="ghost-beams" transform="translate({arranging.offset.svg()})">
    for side in @faces {
      <path d={side.path} fill={studio.material.shade(side.facing)}/>
    }
  </g>
}
