// What the pointer is doing on the sheet.
import extra/gestures
import ./camera
import ./figure { Figure, Stroke }
import ./paper { Vector }
import ./picking { crossing_at }
import ./snap { snap }
import ./studio

// An abandoned gesture is idle, even though its pointer may still be down.
type Gesture = idle | drawing(trail: List<Vector>) | panning

var pointers = gestures.Pointers.new()
var gesture = Gesture.idle

// Where a mouse or a pen is, while it isn't pressed.
pub var hover: Vector? = none

pub live trail: List<Vector> = if @gesture is :drawing(so_far) { so_far } else { [] }
live draft: Stroke? = if @trail.size > 1 { snap(@trail, studio.figure) } else { none }

// The figure as it would be if the pointer were lifted now.
pub live preview = with_draft(studio.figure, @draft)

fn with_draft(take figure: Figure, stroke: Stroke?) -> Figure {
  if stroke is some(drawn) { figure.draw(drawn) }
  figure
}

pub fn press(event: PointerEvent) {
  @pointers.press(event)
  @hover = none

  // A second finger turns a stroke into a pinch.
  is_panning = @pointers.count() > 1 or event.button != 0
  @gesture = if is_panning { :panning } else { :drawing([camera.under(event)]) }
}

pub fn move(event: PointerEvent) {
  if @pointers.count() == 0 and not event.touch { @hover = camera.under(event) }
  motion = @pointers.move(event) else return
  match @gesture {
    :drawing(so_far) => @gesture = :drawing(so_far + [camera.under(event)])
    :panning => camera.follow(motion, event)
    :idle => {}
  }
}

pub fn lift(event: PointerEvent) {
  is_tap = @pointers.lift(event)
  if @pointers.count() > 0 { return }
  if @gesture is :drawing(_) {
    if is_tap { tap(camera.under(event)) } else if @draft is some(stroke) { studio.draw(stroke) }
  }

  abandon()
  if not event.touch { @hover = camera.under(event) }
}

fn tap(at: Vector) {
  if crossing_at(studio.figure, at) is some(point) { studio.flip(point) }
}

pub fn cancel(event: PointerEvent) {
  @pointers.cancel(event)
  abandon()
}

pub fn abandon() { @gesture = :idle }

pub fn leave() { @hover = none }

// The sheet stays still under a stroke.
pub fn turn_wheel(event: PointerEvent) {
  event.prevent_default()
  if @gesture == :idle { camera.follow(gestures.wheel(event), event) }
  leave()
}
