// The sheet, and everything that's drawn on it.
import ./picture { faces_of, ruled_lines }
import ./studio

const ruled = ruled_lines()

pub view Stage() {
  live faces = faces_of(studio.figure)

  <section class="stage" style.background-color={studio.material.paper}>
    <svg id="sheet" viewBox="-300 -300 600 600" role="img" aria-label="The drawing">
      <path class="ruled" d={ruled} stroke={studio.material.side}/>
      <g class="beams" stroke={studio.material.edge}>
        for side in @faces {
          <path
            class="faces-{side.facing.name}"
            d={side.path}
            fill={studio.material.shade(side.facing)}
          />
        }
      </g>
    </svg>
  </section>
}
