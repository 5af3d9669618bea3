// What the pointer is doing on the sheet.
import extra/gestures
import widgets/toasts
import ./arranging
import ./camera
import ./figure { Figure }
import ./grid { Heading, Point, Strut }
import ./paper { Vector, points_near, position }
import ./peek
import ./picking { beam_at, beams_along, beams_under, crossing_at, junction_at }
import ./snap { snap }
import ./strokes { Stroke }
import ./studio
import ./wording { shortfalls }

pub type Tool = brush | eraser | arranger | joiner

// An abandoned gesture is idle, even though its pointer may still be down. The keys' pen is on the
// grid already, so its path is never snapped. The brush is poised while its press may still be a
// tap.
type Gesture =
  | idle
  | poised(pointer: Int, trail: List<Vector>)
  | drawing(trail: List<Vector>)
  | erasing(last: Vector, struts: Set<Strut>)
  | stepping(path: Stroke)
  | pressing(start: Vector)
  | carrying(start: Vector, so_far: Point)
  | panning
  | turning

pub var tool = Tool.brush
var pointers = gestures.Pointers.new()
var gesture = Gesture.idle

// Where a press would land.
pub var hover: Vector? = none

pub live is_idle = @gesture == :idle

pub live trail: List<Vector> = match @gesture {
  :poised(_, so_far) | :drawing(so_far) => so_far
  :stepping(path) => path.points().map(position)
  else => []
}

live draft: Stroke? = match @gesture {
  :drawing(so_far) => snap(so_far, studio.figure)
  :stepping(path) if @tool == :brush and not path.steps.is_empty() => path.without_backtracking()
  else => none
}

live erased: List<Strut> = match @gesture {
  :erasing(_, struts) => struts.keys()
  :stepping(path) if @tool == :eraser => beams_under(studio.figure, path)
  else => []
}

// The figure as it would be if the pointer were lifted now.
pub live preview = changed(arranging.preview, @draft, @erased)

fn changed(take figure: Figure, drawn: Stroke?, struts: [Strut]) -> Figure {
  if drawn is some(stroke) { figure.draw(stroke) }
  if not struts.is_empty() { figure.erase(struts) }
  figure
}

pub fn choose_tool(chosen: Tool) {
  if chosen != @tool { arranging.finish() }
  @tool = chosen
  peek.stop()
  abandon()
}

pub fn press(event: PointerEvent) {
  @pointers.press(event)
  leave()

  // A second finger turns a stroke into a pinch.
  if @pointers.count() > 1 or event.button != 0 {
    carry_to(Point {})
    @gesture = :panning
  } else {
    begin(event.id, camera.under(event))
  }
}

pub fn move(event: PointerEvent) {
  if @pointers.count() == 0 and not event.touch { point_at(camera.under(event)) }
  motion = @pointers.move(event) else return creep(event)
  match @gesture {
    :panning => camera.follow(motion, event)
    :turning => peek.drag(Vector { x: motion.dx, y: motion.dy })
    else => drag_to(camera.under(event))
  }
}

// A stroke can turn a corner within the few pixels that a tap is allowed.
fn creep(event: PointerEvent) {
  if @gesture is :poised(pointer, so_far) and pointer == event.id {
    @gesture = :poised(pointer, so_far + [camera.under(event)])
  }
}

pub fn lift(event: PointerEvent) {
  is_tap = @pointers.lift(event)
  if @pointers.count() > 0 { return }
  finish(camera.under(event), is_tap)
  if not event.touch { point_at(camera.under(event)) }
}

pub fn point_at(at: Vector) { @hover = at }

fn begin(pointer: Int, at: Vector) {
  if not peek.is_on { peek.stop() }  // A press doesn't wait for the figure to finish turning back.
  @gesture = match @tool {
    _ if peek.is_on => :turning
    :brush => :poised(pointer, [at])
    :eraser => :erasing(at, Set.of(beam_at(studio.figure, at)))
    :arranger | :joiner => :pressing(at)
  }
}

// With Arrange, a press that goes anywhere becomes a drag.
pub fn start_carrying() {
  if @tool == :arranger and @gesture is :pressing(start) {
    arranging.grab(start)
    @gesture = :carrying(start, Point {})
  }
}

fn drag_to(at: Vector) {
  start_carrying()
  @gesture = match @gesture {
    :poised(_, so_far) | :drawing(so_far) => :drawing(so_far + [at])
    :erasing(last, struts) =>
      :erasing(at, Set.of(struts.keys() + beams_along(studio.figure, last, at)))
    :carrying(start, _) => return carry_to(points_near(at - start)[0])
    else => return
  }
}

// Puts the held pieces this far from where the drag found them.
fn carry_to(offset: Point) {
  if @gesture is :carrying(start, so_far) and offset != so_far {
    arranging.move(:shift(offset.minus(so_far)))
    @gesture = :carrying(start, offset)
  }
}

pub fn lower_pen(at: Point) {
  peek.stop()
  @gesture = match @tool {
    :brush | :eraser => :stepping(Stroke { start: at })
    :arranger | :joiner => :pressing(position(at))
  }
}

pub fn step_pen(heading: Heading) {
  match @gesture {
    :stepping(path) => @gesture = :stepping(Stroke { ..path, steps: path.steps + [heading] })
    :pressing(_) => abandon()
    else => {}
  }
}

pub fn finish(at: Vector, is_tap: Bool) {
  match (@tool, @gesture) {
    (:brush, :poised(_, _) | :drawing(_) | :stepping(_)) if is_tap => flip_at(at)
    (:brush | :eraser, _) => keep_preview()
    (:arranger, :pressing(_)) if is_tap => arranging.tap(at)
    (:joiner, :pressing(_)) if is_tap => join_or_part_at(at)
    else => {}
  }

  abandon()
}

// The notices come first, since a draft is snapped again once the figure has changed.
fn keep_preview() {
  if @draft is some(stroke) {
    for notice in shortfalls(@preview, stroke) { toasts.show(notice, duration: 8s) }
  }

  studio.change_to(@preview)
}

fn flip_at(at: Vector) {
  var flipped = copy studio.figure
  flipped.flip(crossing_at(flipped, at) else return)
  studio.change_to(flipped)
}

fn join_or_part_at(at: Vector) {
  var figure = copy studio.figure
  if figure.join_or_part(junction_at(figure, at) else return) {
    studio.change_to(figure)
  } else {
    toasts.show("Only beams that go straight on can be parted.")
  }
}

pub fn cancel(event: PointerEvent) {
  @pointers.cancel(event)
  carry_to(Point {})
  abandon()
}

pub fn abandon() { @gesture = :idle }

// The keyboard's pen can't be lifted once the sheet has lost the focus.
pub fn lose_focus() {
  if @pointers.count() == 0 { abandon() }
  leave()
}

pub fn leave() { @hover = none }

// The sheet stays still under a stroke.
pub fn turn_wheel(event: PointerEvent) {
  event.prevent_default()
  if @is_idle { camera.follow(gestures.wheel(event), event) }
  leave()
}
