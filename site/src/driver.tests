// Steps for page tests, which work the sheet as a person would and read the picture back.
import json
import test_tabs { BrowserTab, css, open_blank_tab, open_tab }
import ./figure { Figure }
import ./grid { Heading, Point }
import ./link
import ./paper { Vector }
import ./picture { faces_of }
import ./strokes { Stroke }
import ./trails { roughly }

pub const sheet = css("#sheet")

pub type Pointer = mouse | finger

// What's on the sheet when a test begins, and how it got there.
pub type Start =
  | first_visit
  | drawn(List<Stroke>)  // On a new sheet, so each stroke is a step of Undo.
  | linked(Figure)
  | stored(Figure)  // From an earlier visit, so there's nothing to undo.

// `size` is the window's. With `focus`, the keys go to the sheet.
pub fn open_page(
  start: Start,
  pointer: Pointer = :mouse,
  size: (Int, Int)? = none,
  focus: Bool = false,
) -> BrowserTab {
  tab = open_blank_tab()
  if pointer == :finger { tab.add_touch_screen() }
  if size is some((width, height)) { tab.resize(width, height) }
  tab.visit(if start is :linked(figure) { link_to(figure) } else { "/" })
  match start {
    :drawn(strokes) => {
      tab.click("New sheet")
      for next in strokes { draw(tab, next, pointer) }
    }
    :stored(figure) => {
      tab.store(:local, "figure", json.encode(figure))
      tab.reload()
    }
    :first_visit | :linked(_) => {}
  }

  if focus { tab.focus(sheet) }
  tab
}

pub fn link_to(figure: Figure) -> Text { "/?figure={link.encode(figure)}" }

pub fn copy_link(tab: BrowserTab) -> Text {
  tab.click("Save")
  tab.click("Copy a link to it")
  tab.copied() else panic("nothing was copied")
}

// Opens a link that was copied, in a browser that has never seen the page.
pub fn open_as_friend(address: Str) -> BrowserTab {
  query = address.cut('?').1 else panic("the link has no query")
  open_tab("/?{query}", browser: "friend")
}

pub fn zoom_right_out(tab: BrowserTab) {
  while tab.is_enabled("Zoom out") { tab.click("Zoom out") }
}

// The numbers in an attribute, such as a transform.
pub fn numbers_in(tab: BrowserTab, selector: Str, attribute: Str) -> List<F64> {
  var text = tab.attribute(css(selector), attribute) else panic("there's no such attribute")
  for mark in ["(", ")", "M", "L", "Z"] { text = text.replace(mark, " ") }
  text.split(' ').list().filter_map(word => word.to_float())
}

// Where the camera puts some positions, in the units of the sheet's viewBox.
pub fn in_view(tab: BrowserTab, positions: [Vector]) -> List<Vector> {
  [x, y, scale] = numbers_in(tab, ".world", "transform") else panic("the camera has another form")
  positions.map(at => at * scale + Vector { x, y })
}

pub fn move_along(tab: BrowserTab, positions: [Vector]) {
  for at in in_view(tab, positions) { tab.point_at(sheet, at.x, at.y) }
}

// Presses at the start of a trail, follows it, and leaves the pointer down.
pub fn start_drag(tab: BrowserTab, trail: [Vector], pointer: Pointer = :mouse) {
  if pointer == :mouse {
    move_along(tab, trail[..1])
    tab.pointer_down()
    move_along(tab, trail[1..])
  } else {
    seen = in_view(tab, trail)
    tab.finger_down(sheet, seen[0].x, seen[0].y)
    for at in seen[1..] { tab.finger_move(sheet, at.x, at.y) }
  }
}

pub fn drag(tab: BrowserTab, trail: [Vector], pointer: Pointer = :mouse) {
  start_drag(tab, trail, pointer)
  if pointer == :mouse { tab.pointer_up() } else { tab.finger_up() }
}

pub fn draw(tab: BrowserTab, stroke: Stroke, pointer: Pointer = :mouse) {
  drag(tab, roughly(stroke), pointer)
}

pub fn click_at(tab: BrowserTab, a: Int, b: Int) { draw(tab, Stroke { start: Point { a, b } }) }

pub table key_for(heading: Heading) -> Str {
  :plus_x  => "pagedown"
  :minus_x => "pageup"
  :plus_y  => "left"
  :minus_y => "right"
  :plus_z  => "up"
  :minus_z => "down"
}

pub fn key_in(tab: BrowserTab, steps: [Heading]) {
  tab.press("space")
  for step in steps { tab.press(key_for(step)) }
  tab.press("space")
}

pub fn open_example(tab: BrowserTab, label: Str) {
  tab.click("Examples")
  tab.click(label)
}

// Whether the page draws just this figure.
pub fn shows(tab: BrowserTab, figure: Figure) -> Bool {
  faces_of(figure)
    .all(side => tab.attribute(css(".beams .faces-{side.facing.name}"), "d") == side.path)
}

pub fn is_holding(tab: BrowserTab) -> Bool { tab.count(css(".held-halo")) == 1 }

pub fn press_all(tab: BrowserTab, keys: Str) {
  for key in keys.words() { tab.press(key) }
}

// The figure that a reload would show.
pub fn stored(tab: BrowserTab) -> Figure {
  json.try_decode<Figure>(tab.stored(:local, "figure") else "") else panic("no figure is stored")
}

pub fn notices(tab: BrowserTab) -> List<Text> { tab.texts(css(".toast > span")) }

pub const unjoined =
  "Your stroke turned at a crossing. Those beams only pass each other, so they weren't joined."
