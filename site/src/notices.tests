// What the page says when a stroke ends.
import test_tabs { BrowserTab, css, open_tab }
import ./driver { click_at, draw, notices, shows }
import ./figure { Figure }
import ./grid { Point }
import ./sketch { figure_of, stroke }

with test_tabs

const unjoined =
  "Your stroke turned at a crossing. Those beams only pass each other, so they weren't joined."

const cut_off = "Part of your stroke was off the sheet, and was left out."

const cross = [stroke(-2, 0, "+x4"), stroke(0, -2, "+y4")]

fn new_sheet() -> BrowserTab {
  tab = open_tab("/")
  tab.click("New sheet")
  tab
}

fn crossed_sheet() -> BrowserTab {
  tab = new_sheet()
  for beam in cross { draw(tab, beam) }
  tab
}

fn show_whole_sheet(tab: BrowserTab) {
  while tab.is_enabled("Zoom out") { tab.click("Zoom out") }
}

test "a closed stroke that turns at a crossing says why it made no loop" {
  triangle = each(stroke(-2, 0, "+x2 +y2 +z2"), stroke(0, 0, "+y2 +z2 +x2"))
  tab = crossed_sheet()
  click_at(tab, 0, 0)
  draw(tab, triangle)
  var expected = figure_of(cross)
  expected.flip(Point {})
  expected.draw(stroke(0, 2, "+z2"))
  expect shows(tab, expected) and expected.covers(Point {}, :x, :y)
  expect tab.texts(css("h2")) == ["No loops yet"] and notices(tab) == [unjoined]
}

test "a closed stroke that leaves the sheet says why it made no loop" {
  tab = new_sheet()
  show_whole_sheet(tab)
  draw(tab, stroke(18, 0, "+x4 +y4 +z4"))
  expect shows(tab, figure_of([stroke(18, 0, "+x2"), stroke(20, 2, "+z2")]))
  expect tab.texts(css("h2")) == ["No loops yet"] and notices(tab) == [cut_off]
}

test "strokes that cross, or that are joined on a crossing, say nothing" {
  tab = crossed_sheet()
  draw(tab, stroke(0, 0, "+x2 +y2 +z2"))
  expect tab.texts(css("h2")) == ["This loop can't exist"] and notices(tab) == []
}
