// Looking at the figure from the side.
import ./paper { Vector }
import ./sculpture { max_turn }

const first_turn = Vector { x: 0.38, y: 0.06 }
const radians_a_pixel = 0.004

pub var is_on = false

// The sculpture eases from `turn` toward `wanted`.
pub var turn = Vector {}
var wanted = Vector {}

// It goes on showing while it turns back to the front.
pub live is_showing = @is_on or @turn != Vector {}

pub fn toggle() {
  @is_on = not @is_on
  @wanted = if @is_on { first_turn } else { Vector {} }
}

pub fn stop() {
  @is_on = false
  @wanted = Vector {}
  @turn = Vector {}
}

pub fn drag(pixels: Vector) {
  turned = @wanted + pixels * radians_a_pixel
  @wanted = turned * min(1.0, max_turn / turned.length())
}

task ease {
  run while @turn != @wanted

  is_instant = Window.matches_media("(prefers-reduced-motion: reduce)")
  var last_frame = await Window.next_frame()
  while not is_instant and @turn.distance_to(@wanted) > 0.002 {
    now = await Window.next_frame()
    @turn = @wanted.toward(@turn, ((last_frame - now) / 160.0).exp())
    last_frame = now
  }

  @turn = @wanted
}
