import test_tabs { BrowserTab, css, open_tab }
import ./driver { click_at, draw, link_to, open_example, open_page, shows, stored }
import ./fixtures { bar, cross, middle, post, triangle }
import ./sketch { figure_of, stroke }

with test_tabs

test "strokes, flips and a new sheet are undone and redone one at a time" {
  tab = open_tab("/")
  expect tab.is_disabled("Undo") and tab.is_disabled("Redo")
  tab.click("New sheet")
  draw(tab, bar)
  draw(tab, post)
  click_at(tab, 0, 0)
  tab.click("Undo")
  expect shows(tab, cross)
  tab.press("ctrl+z")
  expect shows(tab, figure_of([bar]))
  tab.press("ctrl+shift+z")
  expect shows(tab, cross)
  for _ in 0..3 { tab.click("Undo") }
  expect shows(tab, triangle) and tab.is_disabled("Undo")
}

test "a stroke that adds nothing isn't a step to undo" {
  tab = open_tab("/")
  draw(tab, stroke(-3, -1, "+x3"))
  expect tab.is_disabled("Undo")
}

// Parting gives the three axes a level each, and drawing gives these two beams other numbers.
test "opening a figure that looks the same, but is stored otherwise, is a step to undo" {
  var parted = cross
  for _ in 0..2 { _ = parted.join_or_part(middle) }
  expect parted.looks_like(cross) and parted != cross
  tab = open_page(:stored(cross))
  tab.visit(link_to(parted))
  expect stored(tab) == parted
  tab.click("Undo")
  expect stored(tab) == cross
}

test "the figure, its chosen crossings and its colors are there after a reload" {
  tab = open_tab("/")
  open_example(tab, "Woven star")
  tab.click("Colors")
  tab.click("Midnight")
  tab.reload()
  expect shows(tab, Example.star.figure())
  expect tab.attribute(css(".beams .faces-z"), "fill") == "#c9f0ff"
  expect stored(tab) == Example.star.figure()
}

test "another tab's drawing appears, and can't be undone from here" {
  (first, second) = (open_tab("/"), open_tab("/"))
  first.click("New sheet")
  open_example(second, "Waterfall")
  expect shows(first, Example.waterfall.figure()) and first.is_disabled("Undo")
}

test "a saved figure that's damaged, or off the sheet, gives way to the triangle" {
  for text in ["\{", `{"struts":[{"foot":{"a":900,"b":0},"axis":"x"}],"stacks":[]}`] {
    tab = open_tab("/")
    tab.store(:local, "figure", text)
    tab.reload()
    expect shows(tab, triangle)
  }
}

test "drawing goes on when the browser's storage is full" {
  tab = open_tab("/")
  tab.set_storage_full(true)
  tab.click("New sheet")
  draw(tab, bar)
  draw(tab, post)
  expect shows(tab, cross)
}

test "a drawing can be had back after a link has replaced it, and that tab has been closed" {
  tab = open_page(:drawn([bar]))
  open_tab(link_to(Example.star.figure())).close()
  expect shows(tab, Example.star.figure())
  open_example(tab, "Earlier drawing 1")
  expect shows(tab, figure_of([bar]))
}

// Every way for another figure to take the place of the one on the sheet.
type Replacement = new_sheet | example | link | link_in_another_tab | earlier_drawing

fn replace_by(tab: BrowserTab, way: Replacement) {
  address = link_to(figure_of([stroke(0, 0, "+z2")]))
  match way {
    :new_sheet => tab.click("New sheet")
    :example => open_example(tab, "Waterfall")
    :link => tab.visit(address)
    :link_in_another_tab => open_tab(address).close()
    :earlier_drawing => open_example(tab, "Earlier drawing 1")
  }
}

fn can_get_back(tab: BrowserTab, wanted: Figure) -> Bool {
  tab.click("Examples")
  count = tab.count(css("[role=menuitem]"), showing: "Earlier drawing")
  tab.press("escape")
  for number in 1..=count {
    open_example(tab, "Earlier drawing {number}")
    if shows(tab, wanted) { return true }
  }

  false
}

test "no drawing is lost, whatever replaces it and whatever comes next" {
  set_time_limit(120s)
  way = each(Replacement.all)
  tab = open_page(:drawn([post]))
  tab.click("New sheet")
  draw(tab, bar)
  replace_by(tab, way)
  for next in [Replacement.link, :example, :new_sheet] { replace_by(tab, next) }
  tab.reload()
  expect can_get_back(tab, figure_of([bar])) and can_get_back(tab, figure_of([post]))
}

test "each earlier drawing is listed once, and an example or an empty sheet isn't one" {
  tab = open_page(:drawn([]))
  open_example(tab, "Woven star")
  draw(tab, bar)
  for label in ["Waterfall", "Earlier drawing 1", "Waterfall"] { open_example(tab, label) }
  tab.click("Examples")
  expect tab.count(css("[role=menuitem]"), showing: "Earlier drawing") == 1
}
