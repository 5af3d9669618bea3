// Steps for page tests, which work the sheet as a person would and read the picture back.
import json
import test_tabs { BrowserTab, css, open_blank_tab, open_tab }
import ./figure { Figure, Stroke }
import ./grid { Heading, Point }
import ./link
import ./paper { Vector, position }
import ./picture { faces_of }

pub const sheet = css("#sheet")

pub type Pointer = mouse | finger

// What's on the sheet when a test begins, and how it got there.
pub type Start =
  | first_visit
  | drawn(List<Stroke>)  // On a new sheet, so each stroke is a step of Undo.
  | linked(Figure)
  | stored(Figure)  // From an earlier visit, so there's nothing to undo.

// `size` is the window's. With `focus`, the keys go to the sheet.
pub fn open_page(
  start: Start,
  pointer: Pointer = :mouse,
  size: (Int, Int)? = none,
  focus: Bool = false,
) -> BrowserTab {
  tab = open_blank_tab()
  if pointer == :finger { tab.add_touch_screen() }
  if size is some((width, height)) { tab.resize(width, height) }
  tab.visit(if start is :linked(figure) { link_to(figure) } else { "/" })
  match start {
    :drawn(strokes) => {
      tab.click("New sheet")
      for next in strokes { draw(tab, next) }
    }
    :stored(figure) => {
      tab.store(:local, "figure", json.encode(figure))
      tab.reload()
    }
    :first_visit | :linked(_) => {}
  }

  if focus { tab.focus(sheet) }
  tab
}

pub fn link_to(figure: Figure) -> Text { "/?figure={link.encode(figure)}" }

pub fn copy_link(tab: BrowserTab) -> Text {
  tab.click("Save")
  tab.click("Copy a link to it")
  tab.copied() else panic("nothing was copied")
}

// Opens a link that was copied, in a browser that has never seen the page.
pub fn open_as_friend(address: Str) -> BrowserTab {
  query = address.cut('?').1 else panic("the link has no query")
  open_tab("/?{query}", browser: "friend")
}

pub fn zoom_right_out(tab: BrowserTab) {
  while tab.is_enabled("Zoom out") { tab.click("Zoom out") }
}

// The numbers in an attribute, such as a transform.
pub fn numbers_in(tab: BrowserTab, selector: Str, attribute: Str) -> List<F64> {
  var text = tab.attribute(css(selector), attribute) else panic("there's no such attribute")
  for mark in ["(", ")", "M", "L", "Z"] { text = text.replace(mark, " ") }
  text.split(' ').list().filter_map(word => word.to_float())
}

// Where the camera puts some positions, in the units of the sheet's viewBox.
pub fn in_view(tab: BrowserTab, positions: [Vector]) -> List<Vector> {
  [x, y, scale] = numbers_in(tab, ".world", "transform") else panic("the camera has another form")
  positions.map(at => at * scale + Vector { x, y })
}

pub fn move_along(tab: BrowserTab, positions: [Vector]) {
  for at in in_view(tab, positions) { tab.point_at(sheet, at.x, at.y) }
}

// Traces a stroke, a little to one side of the grid, and leaves the pointer down.
pub fn trace_out(tab: BrowserTab, stroke: Stroke) {
  trail = stroke.points().map(point => position(point) + Vector { x: 7.0, y: -5.0 })
  move_along(tab, trail[..1])
  tab.pointer_down()
  move_along(tab, trail[1..])
}

pub fn draw(tab: BrowserTab, stroke: Stroke) {
  trace_out(tab, stroke)
  tab.pointer_up()
}

pub fn click_at(tab: BrowserTab, a: Int, b: Int) { draw(tab, Stroke { start: Point { a, b } }) }

pub table key_for(heading: Heading) -> Str {
  :plus_x  => "pagedown"
  :minus_x => "pageup"
  :plus_y  => "left"
  :minus_y => "right"
  :plus_z  => "up"
  :minus_z => "down"
}

pub fn key_in(tab: BrowserTab, steps: [Heading]) {
  tab.press("space")
  for step in steps { tab.press(key_for(step)) }
  tab.press("space")
}

pub fn open_example(tab: BrowserTab, label: Str) {
  tab.click("Examples")
  tab.click(label)
}

// Whether the page draws just this figure.
pub fn shows(tab: BrowserTab, figure: Figure) -> Bool {
  faces_of(figure)
    .all(side => tab.attribute(css(".beams .faces-{side.facing.name}"), "d") == side.path)
}

// Drags from a point of the grid by some steps along x and y.
pub fn drag(tab: BrowserTab, from: (Int, Int), x: Int, y: Int = 0) {
  start = Point { a: from.0, b: from.1 }
  move_along(tab, [position(start)])
  tab.pointer_down()
  move_along(tab, [position(start.plus(Point { a: x, b: y }))])
  tab.pointer_up()
}

pub fn is_holding(tab: BrowserTab) -> Bool { tab.count(css(".held-halo")) == 1 }

pub fn press_all(tab: BrowserTab, keys: Str) {
  for key in keys.words() { tab.press(key) }
}

// The figure that a reload would show.
pub fn stored(tab: BrowserTab) -> Figure {
  json.try_decode<Figure>(tab.stored(:local, "figure") else "") else panic("no figure is stored")
}

pub fn notices(tab: BrowserTab) -> List<Text> { tab.texts(css(".toast > span")) }
