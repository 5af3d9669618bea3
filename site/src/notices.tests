// What the page says when a stroke ends.
import test_tabs { BrowserTab, css }
import ./driver {
  click_at, draw, key_for, key_in, notices, open_page, sheet, shows, start_drag, unjoined,
  zoom_right_out,
}
import ./figure { Figure }
import ./fixtures { bar, chosen_cross, cross, post, with_stroke }
import ./grid { Axis, Heading, Point }
import ./sketch { figure_of, stroke }
import ./strokes { Stroke }
import ./trails { roughly }

with test_tabs

const cut_off = "Part of your stroke was off the sheet, and was left out."

test "a closed stroke that turns at a crossing says why it made no loop" {
  triangle = each(stroke(-2, 0, "+x2 +y2 +z2"), stroke(0, 0, "+y2 +z2 +x2"))
  tab = open_page(:drawn([bar, post]))
  click_at(tab, 0, 0)
  draw(tab, triangle)
  expected = with_stroke(chosen_cross, stroke(0, 2, "+z2"))
  expect shows(tab, expected) and expected.covers(Point {}, :x, :y)
  expect tab.texts(css("h2")) == ["No loops yet"] and notices(tab) == [unjoined]
}

test "a closed stroke that leaves the sheet says why it made no loop" {
  tab = open_page(:drawn([]))
  zoom_right_out(tab)
  draw(tab, stroke(18, 0, "+x4 +y4 +z4"))
  expect shows(tab, figure_of([stroke(18, 0, "+x2"), stroke(20, 2, "+z2")]))
  expect tab.texts(css("h2")) == ["No loops yet"] and notices(tab) == [cut_off]
}

test "strokes that cross, or that are joined on a crossing, say nothing" {
  tab = open_page(:drawn([bar, post]))
  draw(tab, stroke(0, 0, "+x2 +y2 +z2"))
  expect tab.texts(css("h2")) == ["This loop can't exist"] and notices(tab) == []
}

// Reads the notices, and then clears them and the stroke away.
fn what_it_said(tab: BrowserTab, before: Figure) -> List<Text> {
  said = notices(tab)
  for _ in said { tab.click(css(".toast:first-of-type .toast-dismiss")) }
  tab.focus(sheet)
  if not shows(tab, before) { tab.press("ctrl+z") }
  said
}

fn only_if(applies: Bool, notice: Str) -> List<Text> {
  if applies { [notice] } else { [] }
}

// Draws a stroke with the keys, and brings the pen back to the middle.
fn key_out(tab: BrowserTab, path: Stroke) {
  way_there = List.filled(
    path.start.a.abs(),
    if path.start.a < 0 { Heading.minus_x } else { :plus_x },
  ) + List.filled(path.start.b.abs(), if path.start.b < 0 { Heading.minus_y } else { :plus_y })
  tab.focus(sheet)
  for step in way_there { tab.press(key_for(step)) }
  key_in(tab, path.steps)
  for step in reverse (way_there + path.steps) { tab.press(key_for(step.opposite())) }
}

test "a stroke says that it's unjoined just when it turns from one beam of a crossing to the other" {
  set_time_limit(120s)
  (arriving, uses_keys) = (each(Heading.plus_x, Heading.minus_y, Heading.plus_z), each(false, true))
  tab = open_page(:drawn([bar, post]))
  for leaving in [-2, -1, 0, 1, 2].map(turn => arriving.turned(turn)) {
    is_unjoined = arriving.axis != leaving.axis and arriving.axis != :z and leaving.axis != :z

    // One has its corner on the crossing, and the other begins and ends there.
    open = Stroke { start: Point {}.step(arriving, -1), steps: [arriving, leaving] }
    closed = Stroke {
      start: Point {},
      steps: [leaving, arriving.opposite(), leaving.opposite(), arriving].flat_map(side => [
        side,
        side,
      ]),
    }

    for path in if leaving == arriving { [open].list() } else { [open, closed].list() } {
      if uses_keys { key_out(tab, path) } else { draw(tab, path) }
      expect what_it_said(tab, cross) == only_if(is_unjoined, unjoined)
    }
  }
}

test "a stroke says that it's cut off just when it goes past the border, on any side" {
  set_time_limit(120s)
  tab = open_page(:drawn([]))
  zoom_right_out(tab)
  for out in Heading.all {
    // The first ends on the border, the next crosses it, and the last is wholly beyond it.
    for (from, to) in [(17, 20), (18, 21), (20, 23)] {
      draw(tab, Stroke { start: Point {}.step(out, from), steps: List.filled(to - from, out) })
      expect what_it_said(tab, Figure()) == only_if(to > 20, cut_off)
    }
  }
}

test "a stroke that does both, twice over, says each once" {
  tab = open_page(:drawn([]))
  zoom_right_out(tab)
  for beam in [stroke(14, 0, "+x4"), stroke(16, -2, "+y8"), stroke(14, 4, "+x4")] {
    draw(tab, beam)
  }

  draw(tab, stroke(22, 0, "-x6 +y4 +x6"))
  expect notices(tab).sorted() == [cut_off, unjoined]
}

test "an abandoned stroke, a tap and the eraser say nothing" {
  set_time_limit(120s)
  tab = open_page(:drawn([bar, post]))
  zoom_right_out(tab)
  corner = stroke(-2, 0, "+x2 +y23")
  start_drag(tab, roughly(corner))
  expect notices(tab) == []
  tab.press("escape")
  tab.pointer_up()
  for a in [0, 22] { click_at(tab, a, 0) }
  tab.click("Erase")
  draw(tab, corner)
  tab.click("Undo")
  key_out(tab, stroke(-1, 0, "+x1 +y1"))
  tab.click("Undo")
  expect notices(tab) == []
  tab.click("Draw")
  draw(tab, corner)
  expect notices(tab).sorted() == [cut_off, unjoined]
}
