// Drawing without a pointer. The keys move a pen along the grid, and Space puts it down or lifts
// it.
import ./camera
import ./grid { Heading, Point }
import ./hand
import ./paper { position, stride }
import ./peek

var pen = Point {}

table heading_for(key: Str) -> Heading? {
  "ArrowLeft"  => :plus_y
  "ArrowRight" => :minus_y
  "ArrowUp"    => :plus_z
  "ArrowDown"  => :minus_z
  "PageUp"     => :minus_x
  "PageDown"   => :plus_x
  else         => none
}

pub fn press(event: KeyEvent) {
  if event.ctrl or event.meta or event.alt { return }
  if heading_for(event.key) is some(heading) {
    if peek.is_on { peek.drag(stride(heading) / 2.0) } else { move_pen(heading) }
  } else if event.key == " " {
    if not event.repeat and not peek.is_on { toggle_pen() }
  } else {
    return
  }

  event.prevent_default()
}

fn move_pen(heading: Heading) {
  if not @pen.step(heading).is_on_sheet() { return }
  @pen = @pen.step(heading)
  show_pen()
  hand.step_pen(heading)
}

fn show_pen() {
  camera.bring_into_view(position(@pen))
  hand.point_at(position(@pen))
}

fn toggle_pen() {
  show_pen()
  if hand.is_idle {
    hand.lower_pen(@pen)
  } else {
    hand.finish(position(@pen), is_tap: hand.trail.all(at => at == position(@pen)))
  }
}
