// The Arrange tool, on the page.
import test_tabs { BrowserTab, css, open_blank_tab, open_tab }
import ./driver {
  click_at, drag, draw, in_view, is_holding, notices, numbers_in, open_example, sheet, sheet_of,
  shows, stored,
}
import ./examples { Example }
import ./figure { Stroke }
import ./grid { Point }
import ./model { pieces_of }
import ./picture { skeleton_of }
import ./sketch { figure_of, stroke }

with test_tabs

const middle = Point {}
const bar = stroke(-2, 0, "+x4")
const post = stroke(0, -2, "+y4")
const far_post = stroke(-4, -2, "+y4")

fn arranging(strokes: [Stroke]) -> BrowserTab {
  tab = sheet_of(strokes)
  tab.click("Arrange")
  tab
}

fn tap_bare_paper(tab: BrowserTab) { click_at(tab, 2, -3) }

fn marks(tab: BrowserTab, figure: Figure) -> Bool {
  tab.attribute(css(".held-halo"), "d")?.split('M').list().sorted()
    == skeleton_of(figure).split('M').list().sorted()
}

test "a beam joins the end of another, crosses its middle in front, or lands clear" {
  (steps, pieces, crossings) = each((2, 1, 0), (4, 2, 1), (8, 2, 0))
  tab = arranging([bar, far_post])
  (before, after) = (figure_of([bar, far_post]), figure_of([bar, stroke(steps - 4, -2, "+y4")]))
  click_at(tab, -4, 1)
  drag(tab, (-4, 1), steps)
  expect shows(tab, after) and stored(tab) == before
  tab.press("escape")
  expect shows(tab, before) and stored(tab) == before and not is_holding(tab)

  drag(tab, (-4, 1), steps)
  tap_bare_paper(tab)
  expect shows(tab, after) and stored(tab).looks_like(after) and not is_holding(tab)
  expect pieces_of(stored(tab)).size == pieces and stored(tab).crossings().size == crossings
  tab.click("Undo")
  expect stored(tab) == before
}

test "taps add and drop pieces, until something has moved" {
  tab = arranging([bar, post])
  click_at(tab, 2, 0)
  expect marks(tab, figure_of([bar]))
  click_at(tab, 0, 2)
  expect marks(tab, figure_of([bar, post]))
  click_at(tab, -2, 0)
  expect marks(tab, figure_of([post]))
  drag(tab, (0, 2), 1)
  click_at(tab, -2, 0)
  click_at(tab, 1, 2)
  expect marks(tab, figure_of([post])) and stored(tab) == figure_of([bar, post])
  expect numbers_in(tab, ".held-halo", "transform") == [42.4, 42.4]
}

test "a corner can't land on a crossing, and looks different there" {
  tab = sheet_of([bar, post, stroke(3, 0, "+x2 +y2")])
  click_at(tab, 0, 0)
  before = stored(tab)
  tab.click("Arrange")
  drag(tab, (4, 0), -5)
  expect tab.count(css(".ghost-beams")) == 1 and notices(tab) == []
  tap_bare_paper(tab)
  expect notices(tab) == ["That would join beams that only cross."]
  expect stored(tab) == before and is_holding(tab)
  drag(tab, (-1, 0), 1)
  expect tab.count(css(".ghost-beams")) == 0
}

test "Undo lets go, and undoes nothing, even if there's nothing to undo" {
  tab = open_tab("/")
  tab.click("Arrange")
  drag(tab, (0, -1), 1)
  expect tab.count(css(".ball")) == 0 and tab.is_visible("This loop can't exist")
  tab.click("Undo")
  expect shows(tab, Example.triangle.figure()) and tab.is_disabled("Undo")
  expect tab.count(css(".ball")) == 1

  drag(tab, (0, -1), 1)
  tap_bare_paper(tab)
  drag(tab, (0, -1), 1)
  tab.press("ctrl+z")
  expect shows(tab, figure_of([stroke(-2, -1, "+x5 +y5 +z5")])) and not is_holding(tab)
}

test "another tab's change lets go, and isn't overwritten" {
  tab = arranging([bar])
  drag(tab, (0, 0), 1)
  draw(open_tab("/"), post)
  expect not is_holding(tab) and shows(tab, figure_of([bar, post]))
  tap_bare_paper(tab)
  expect stored(tab) == figure_of([bar, post])
}

test "a triangle that's moved and brought back is still woven, with no step to undo" {
  tab = open_tab("/")
  open_example(tab, "Woven star")
  tab.reload()
  tab.click("Arrange")
  drag(tab, (-4, -2), 1)
  drag(tab, (-3, -2), -1)
  click_at(tab, 0, 0)
  expect not is_holding(tab) and stored(tab) == Example.star.figure() and tab.is_disabled("Undo")
}

test "a drag that's canceled, or becomes a pinch, puts the pieces back" {
  tab = open_blank_tab()
  tab.add_touch_screen()
  tab.visit("/")
  tab.click("Arrange")
  [from, to] = in_view(tab, [position(Point { b: -1 }), position(Point { a: 2, b: -1 })])
    else panic("two positions")
  tab.finger_down(sheet, from.x, from.y)
  tab.finger_move(sheet, to.x, to.y)
  expect shows(tab, figure_of([stroke(-1, -1, "+x5 +y5 +z5")]))
  if each(true, false) { tab.cancel_touch() } else { tab.finger_down(sheet, 0.0, 99.0, finger: 2) }
  expect shows(tab, Example.triangle.figure()) and is_holding(tab)
}
