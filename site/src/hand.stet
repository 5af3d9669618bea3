// What the pointer is doing on the sheet.
import extra/gestures
import ./camera
import ./figure { Figure, Stroke }
import ./grid { Strut }
import ./paper { Vector }
import ./peek
import ./picking { beam_at, beams_along, crossing_at }
import ./snap { snap }
import ./studio

pub type Tool = brush | eraser

// An abandoned gesture is idle, even though its pointer may still be down.
type Gesture =
  | idle
  | drawing(trail: List<Vector>)
  | erasing(last: Vector, struts: Set<Strut>)
  | panning
  | turning

pub var tool = Tool.brush
var pointers = gestures.Pointers.new()
var gesture = Gesture.idle

// Where a mouse or a pen is, while it isn't pressed.
pub var hover: Vector? = none

pub live trail: List<Vector> = if @gesture is :drawing(so_far) { so_far } else { [] }
live draft: Stroke? = if @trail.size > 1 { snap(@trail, studio.figure) } else { none }
live erased: List<Strut> = if @gesture is :erasing(_, struts) { struts.keys() } else { [] }

// The figure as it would be if the pointer were lifted now.
pub live preview = changed(studio.figure, @draft, @erased)

fn changed(take figure: Figure, drawn: Stroke?, struts: [Strut]) -> Figure {
  if drawn is some(stroke) { figure.draw(stroke) }
  if not struts.is_empty() { figure.erase(struts) }
  figure
}

pub fn pick_up(chosen: Tool) {
  @tool = chosen
  peek.stop()
  abandon()
}

pub fn press(event: PointerEvent) {
  @pointers.press(event)
  @hover = none
  at = camera.under(event)
  if not peek.is_on { peek.stop() }  // A press doesn't wait for the figure to finish turning back.

  // A second finger turns a stroke into a pinch.
  @gesture = match @tool {
    _ if @pointers.count() > 1 or event.button != 0 => :panning
    _ if peek.is_on => :turning
    :brush => :drawing([at])
    :eraser => :erasing(at, Set.of(beam_at(studio.figure, at)))
  }
}

pub fn move(event: PointerEvent) {
  at = camera.under(event)
  if @pointers.count() == 0 and not event.touch { @hover = at }
  motion = @pointers.move(event) else return
  match @gesture {
    :drawing(so_far) => @gesture = :drawing(so_far + [at])
    :erasing(last, struts) =>
      @gesture = :erasing(at, Set.of(struts.keys() + beams_along(studio.figure, last, at)))
    :panning => camera.follow(motion, event)
    :turning => peek.drag(Vector { x: motion.dx, y: motion.dy })
    :idle => {}
  }
}

pub fn lift(event: PointerEvent) {
  is_tap = @pointers.lift(event)
  if @pointers.count() > 0 { return }
  at = camera.under(event)
  if is_tap and @gesture is :drawing(_) { flip_at(at) } else { studio.change_to(@preview) }
  abandon()
  if not event.touch { @hover = at }
}

fn flip_at(at: Vector) {
  var flipped = copy studio.figure
  flipped.flip(crossing_at(flipped, at) else return)
  studio.change_to(flipped)
}

pub fn cancel(event: PointerEvent) {
  @pointers.cancel(event)
  abandon()
}

pub fn abandon() { @gesture = :idle }

pub fn leave() { @hover = none }

// The sheet stays still under a stroke.
pub fn turn_wheel(event: PointerEvent) {
  event.prevent_default()
  if @gesture == :idle { camera.follow(gestures.wheel(event), event) }
  leave()
}
