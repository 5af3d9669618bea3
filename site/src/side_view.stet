// The sculpture, as it's drawn on the sheet in place of the figure.
import ./grid { Axis }
import ./peek
import ./sculpture { Sculpture }
import ./studio

pub view SideView() {
  live sculpture = Sculpture(studio.figure)
  live seen = @sculpture.turned(peek.turn)

  <g class="sculpture">
    for i, layer in @seen.layers key i {
      for axis in Axis.all {
        shade = studio.material.shade(axis)
        <path class="cubes" d={layer.faces[Int(axis)]} fill={shade} stroke={shade}/>
      }
      <path d={layer.edges} stroke={studio.material.edge}/>
    }
    for i, gap in @seen.gaps key i {
      <path class="gap" d={gap} stroke={studio.material.ball}/>
    }
  </g>
}
