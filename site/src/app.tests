import test_tabs { BrowserTab, css, open_tab }
import ./driver { click_at, drag, numbers_in, open_example, open_page, press_all, sheet }
import ./paper { Vector }

with test_tabs

fn shades(tab: BrowserTab) -> List<Text?> {
  ["x", "y", "z"].map(axis => tab.attribute(css(".beams .faces-{axis}"), "fill"))
}

test "the page opens on a figure in three shades, whose colors can be changed" {
  tab = open_tab("/")
  expect tab.count(css(".beams path")) == 3
  expect shades(tab) == ["#7c3558", "#f0764f", "#ffd98e"]
  tab.click("Colors")
  tab.click("Woodcut")
  expect shades(tab) == ["#4a4742", "#b3ada0", "#fffdf7"]
}

test "the hint says what to try next" {
  tab = open_tab("/")
  expect tab.is_visible("Drag anywhere to draw more beams. Rough strokes are fine.")
  tab.click("Side view")
  expect tab.is_visible("Drag to turn it. Dots mark each gap that the front view hides.")
  open_example(tab, "Escher's cube")
  expect tab.is_visible("Tap a crossing to change which beam is in front.")
  tab.click("Side view")
  expect tab.is_visible("Drag to turn it. With no impossible loop, it has no gap to hide.")
  tab.click("Erase")
  expect tab.is_visible("Tap a beam to erase it, or sweep across several.")
}

test "the hint follows the held pieces, and on a phone that doesn't resize the sheet" {
  tab = open_tab("/")
  tab.resize(each(320, 390, 430), 700)
  tab.click("Arrange")
  paper = tab.bounding_box(sheet)
  for (keys, hint) in [
    ("", "Tap a beam to pick up its piece, with every beam that's joined to it."),
    ("ctrl+a", "Drag to move it, or use the arrows. Tap pieces to add or drop them."),
    ("left", "To land it, press Put down or Enter, or tap bare paper."),
    ("left ".repeat(16), "It can't land here. Move it on, or let go with Undo or Escape."),
  ] {
    press_all(tab, keys)
    expect tab.is_visible(hint) and tab.bounding_box(sheet).height == paper.height
  }
}

test "tracing the triangle on a new sheet makes an impossible loop" {
  tab = open_page(:drawn([]))
  outline = numbers_in(tab, ".template", "d").chunks(2).list()
  drag(tab, outline.map(pair => Vector { x: pair[0], y: pair[1] }))
  expect_the_first_figure(tab)
}

test "the README's keys draw its first figure" {
  tab = open_page(:drawn([]))
  expect tab.count(css(".template")) == 1
  click_at(tab, 1, 2)
  press_all(tab, "space {"up ".repeat(4)}{"pagedown ".repeat(4)}{"left ".repeat(4)}space")
  expect_the_first_figure(tab)
}

// This is what README.md tells a newcomer that they'll see.
fn expect_the_first_figure(tab: BrowserTab) {
  expect tab.is_visible("This loop can't exist") and tab.count(css(".template")) == 0
  expect tab.is_visible("A lap looks as if it ends where it began, but it's 12 steps further down.")
  expect tab.texts(css(".total")) == ["−4", "−4", "−4"]
  expect tab.texts(css(".tag")) == ["Impossible loop"] and tab.count(css(".ball")) == 1
}

test "the help opens and closes, and keys do nothing behind it" {
  tab = open_tab("/")
  tab.click("How it works")
  expect tab.is_visible("Roll or pause the ball")
  expect tab.texts(css("dialog h3")) == ["Drawing", "Arrange", "Join", "Keys"]
  expect tab.has_text(css("dialog"), "Drawing over a beam brings it forward")
  expect tab.has_text(css("dialog"), "rubbing to and fro may bring nothing forward")
  tab.press("n")
  tab.click("Close")
  expect tab.count(css("dialog")) == 0 and tab.is_disabled("Undo")
}

test "the page fits a small phone" {
  tab = open_tab("/")
  tab.resize(320, 640)
  expect not tab.overflows_horizontally(css("html"))
  toolbar = tab.bounding_box(css(".toolbar"))
  expect toolbar.x >= 0.0 and toolbar.x + toolbar.width <= 320.0
  expect not tab.bounding_box(css(".hint")).overlaps(tab.bounding_box("Zoom in"))
}

test "nothing that's pressed at random breaks the page" {
  set_time_limit(120s)
  tab = open_tab("/")
  tab.run_random_steps(60)
}

test "typing in a menu finds an item, and runs no shortcut" {
  tab = open_tab("/")
  tab.click("Examples")
  tab.press("e")
  tab.press("n")
  expect tab.is_disabled("Undo") and tab.attribute("Erase", "aria-pressed") == "false"
}
