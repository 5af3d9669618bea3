// What's being drawn. It's kept in the browser, and each change to it can be undone.
import storage
import extra/undo { History }
import widgets/toasts
import ./arranging
import ./camera
import ./examples { Example }
import ./figure { Figure }
import ./link
import ./materials { Material }
import ./shelf { Shelf }

var history = History<Figure>.new(max_steps: 200)

live saved_figure =
  storage.slot("figure", Example.triangle.figure(), on.outside_change: give_way_to_another_tab())

live saved_material = storage.slot("material", Material.sunset)

live saved_shelf = storage.slot("earlier", Shelf {})

pub data EarlierDrawing { key code: Text, figure: Figure }

pub live figure = @saved_figure.value
pub live material = @saved_material.value

pub live earlier_drawings = Set.of(@saved_shelf.value.codes)
  .filter_map(code => EarlierDrawing { code, figure: try link.decode(code) })

pub live can_undo = @history.can_undo()
pub live can_redo = @history.can_redo()

task fit_at_start { camera.fit(@figure) }

// Neither Undo nor a landing may erase what was drawn there.
fn give_way_to_another_tab() {
  @history.clear()
  arranging.let_go()
}

// An edit is a step of Undo only if it changes what the figure looks like. `==` wouldn't do, since
// a beam that comes forward and is overtaken again can leave other levels in the same order.
pub fn change_to(edited: Figure) {
  if not edited.looks_like(@figure) { step_to(edited) }
}

// This isn't an edit: the other figure is taken exactly as it is, even if it looks the same.
pub fn open(other: Figure) {
  if other != @figure {
    set_aside(@figure)
    step_to(other)
  }

  camera.fit(other)
}

fn step_to(next: Figure) {
  @history.record(@figure)
  @saved_figure.set(next)
}

fn set_aside(drawing: Figure) {
  if drawing.is_empty() or Example.all.any(example => example.figure() == drawing) { return }
  code = link.encode(drawing)
  @saved_shelf.change(it => it.put(code, it.codes.size))
}

pub action remove_earlier(code: Text, name: Text) {
  overlap if running

  place = @saved_shelf.change(it => it.remove(code)) else return
  if await toasts.show_with_button("{name} was removed.", "Put it back") {
    @saved_shelf.change(it => it.put(code, place))
  }
}

pub fn undo() {
  var earlier = copy @figure
  if @history.undo(edit earlier) { @saved_figure.set(earlier) }
}

pub fn redo() {
  var later = copy @figure
  if @history.redo(edit later) { @saved_figure.set(later) }
}

pub fn choose_material(chosen: Material) { @saved_material.set(chosen) }
