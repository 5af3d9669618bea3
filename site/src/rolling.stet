// The ball on the loop that's being followed.
import ./ball { Ball }
import ./inspection

pub var ball = Ball {}
pub var is_paused = Window.matches_media("(prefers-reduced-motion: reduce)")

pub live is_moving = inspection.followed is not none and not @is_paused and not @ball.is_at_rest

task start_afresh {
  restart on inspection.followed

  @ball = Ball {}
}

task roll {
  run while @is_moving

  var last_frame = await Window.next_frame()
  loop {
    now = await Window.next_frame()

    // A hidden tab gets no frames, so a long gap counts as a short one.
    @ball.roll(inspection.followed else return, min(now - last_frame, 50.0) / 1000.0)
    last_frame = now
  }
}

// Pauses a ball that's moving, and otherwise sets it going.
pub fn toggle() {
  @is_paused = @is_moving
  if @ball.is_at_rest { @ball = Ball {} }
}
