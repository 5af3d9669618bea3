import test_tabs { css, open_tab }
import ./driver {
  click_at, drag, draw, move_along, numbers_in, open_page, sheet, shows, start_drag,
}
import ./fixtures { across_triangle, bar, flipped_at, triangle, with_stroke }
import ./grid { Point }
import ./sketch { figure_of, stroke }
import ./trails { roughly, through }

with test_tabs

const crossed = with_stroke(triangle, across_triangle)

test "a stroke shows as a beam while it's drawn, and stays" {
  tab = open_tab("/")
  start_drag(tab, roughly(across_triangle))
  expect shows(tab, crossed) and tab.count(css(".trail")) == 1
  tab.pointer_up()
  expect shows(tab, crossed) and tab.count(css(".trail")) == 0
}

test "a click flips a crossing, and the choice survives a later stroke" {
  tab = open_tab("/")
  draw(tab, across_triangle)
  click_at(tab, 0, -1)
  expect tab.count(css(".crossing")) == 1
  var expected = flipped_at(crossed, Point { a: 0, b: -1 })
  expect shows(tab, expected) and not shows(tab, crossed)

  draw(tab, across_triangle)
  draw(tab, stroke(1, 0, "+z3"))
  expected.draw(stroke(1, 0, "+z3"))
  expect shows(tab, expected) and expected.beams_at(Point { a: 0, b: -1 }) == [:z, :y, :x]
}

test "a click on a joint or on bare paper changes nothing" {
  tab = open_tab("/")
  click_at(tab, 2, -1)
  click_at(tab, 0, 0)
  expect shows(tab, triangle)
}

test "Escape abandons a stroke" {
  tab = open_tab("/")
  start_drag(tab, roughly(across_triangle))
  tab.press("escape")
  move_along(tab, through([(0, 1)]))
  tab.pointer_up()
  expect shows(tab, triangle)
}

test "a stroke lands under the pointer after a zoom and a pan" {
  tab = open_tab("/")
  before = numbers_in(tab, ".world", "transform")
  tab.click("Zoom out")
  tab.scroll_by(sheet, 60.0, 40.0)
  after = numbers_in(tab, ".world", "transform")
  expect after[0] < before[0] and after[2] < before[2]
  draw(tab, across_triangle)
  expect shows(tab, crossed)
}

test "the wheel moves the view, but not under a stroke" {
  tab = open_page(:drawn([]))
  before = numbers_in(tab, ".world", "transform")
  start_drag(tab, through([(-2, 0), (2, 0)]))
  tab.scroll_by(sheet, 60.0, 40.0)
  expect numbers_in(tab, ".world", "transform") == before
  tab.pointer_up()
  expect shows(tab, figure_of([bar]))
  tab.scroll_by(sheet, 60.0, 40.0)
  expect numbers_in(tab, ".world", "transform") != before
}

test "a finger draws, unless its touch is canceled" {
  tab = open_page(:first_visit, pointer: :finger)
  across = through([(0, -3), (0, 0)])
  start_drag(tab, across, :finger)
  tab.cancel_touch()
  expect shows(tab, triangle)
  drag(tab, across, :finger)
  expect shows(tab, crossed)
}

test "a second finger turns a stroke into a pinch" {
  tab = open_page(:first_visit, pointer: :finger)
  tab.finger_down(sheet, -200.0, 0.0)
  tab.finger_move(sheet, 0.0, 0.0)
  tab.finger_down(sheet, 100.0, 0.0, finger: 2)
  tab.finger_move(sheet, 200.0, 0.0, finger: 2)
  tab.finger_up(finger: 2)
  tab.finger_move(sheet, 0.0, 200.0)
  tab.finger_up()
  expect shows(tab, triangle)
  expect numbers_in(tab, ".world", "transform")[2].is_near(2.0, 0.01)
}

test "the eraser takes the beam that's in front at a crossing, from joint to joint" {
  tab = open_tab("/")
  draw(tab, across_triangle)
  tab.click("Erase")
  move_along(tab, through([(0, -1)]))
  expect tab.count(css(".doomed")) == 1
  click_at(tab, 0, -1)
  expect shows(tab, triangle)
}

test "one sweep of the eraser takes every beam that it passes, and is one step to undo" {
  tab = open_tab("/")
  tab.press("e")
  drag(tab, through([(-1, -2), (3, 2)]))
  expect shows(tab, figure_of([stroke(2, 4, "+z5")]))
  tab.click("Undo")
  expect shows(tab, triangle) and tab.is_disabled("Undo")
}

test "Undo in the middle of a stroke abandons it" {
  tab = open_tab("/")
  draw(tab, across_triangle)
  start_drag(tab, roughly(stroke(1, 0, "+z3")))
  tab.press("ctrl+z")
  tab.pointer_up()
  expect shows(tab, triangle) and tab.is_enabled("Redo")
}
