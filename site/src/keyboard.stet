// Drawing without a pointer. The keys move a pen along the grid, and Space puts it down or lifts
// it. While pieces are held, the same keys carry those.
import ./arranging
import ./camera
import ./commands
import ./grid { Heading, Point }
import ./hand
import ./paper { position, stride }
import ./peek

var pen = Point {}

table heading_for(key: Str) -> Heading? {
  "ArrowLeft"  => :plus_y
  "ArrowRight" => :minus_y
  "ArrowUp"    => :plus_z
  "ArrowDown"  => :minus_z
  "PageUp"     => :minus_x
  "PageDown"   => :plus_x
  else         => none
}

pub fn press(event: KeyEvent) {
  if event.ctrl or event.meta or event.alt { return }
  if event.key == " " {
    if not event.repeat and not peek.is_on { toggle_pen() }
  } else if event.key == "Enter" and arranging.is_holding {
    if not event.repeat { commands.run(:put_down) }
  } else {
    return steer(event)
  }

  event.prevent_default()
}

// With Shift, the pen goes alone, so that it can reach another piece to add.
pub fn steer(event: KeyEvent) {
  if event.ctrl or event.meta or event.alt { return }
  heading = heading_for(event.key) else return
  event.prevent_default()
  if peek.is_on { return peek.drag(stride(heading) / 2.0) }
  if not event.shift { hand.start_carrying() }
  if arranging.is_holding and not event.shift { carry(heading) } else { move_pen(heading) }
}

// The pieces can go past the border, though the pen stops there.
fn carry(heading: Heading) {
  arranging.move(:shift(Point {}.step(heading)))
  if @pen.step(heading).is_on_sheet() { @pen = @pen.step(heading) }
  hand.point_at(position(@pen))
  if arranging.middle is some(at) { camera.bring_into_view(at) }
}

fn move_pen(heading: Heading) {
  if not @pen.step(heading).is_on_sheet() { return }
  @pen = @pen.step(heading)
  show_pen()
  hand.step_pen(heading)
}

fn show_pen() {
  camera.bring_into_view(position(@pen))
  hand.point_at(position(@pen))
}

fn toggle_pen() {
  show_pen()
  if hand.is_idle {
    hand.lower_pen(@pen)
  } else {
    hand.finish(position(@pen), is_tap: hand.trail.all(at => at == position(@pen)))
  }
}
