// The Join tool, on the page.
import test_tabs { BrowserTab, css, wait }
import ./driver { click_at, draw, notices, numbers_in, open_page, press_all, shows, stored }
import ./fixtures { bar, cross, middle, post }
import ./grid { Point }
import ./paper { Vector, points_near }
import ./sketch { figure_of, stroke }

with test_tabs

fn marked(tab: BrowserTab, selector: Str) -> List<Point> {
  numbers = numbers_in(tab, selector, "d")
  numbers.chunks(2).list().map(pair => points_near(Vector { x: pair[0], y: pair[1] })[0])
}

test "Join closes a loop at a crossing, and opens it again, but can't part a corner" {
  tab = open_page(:drawn([bar, post, stroke(-2, 0, "+x2 +y2 +z2")]))
  wait(9s)  // The last stroke turned at the crossing, and its notice has to go.
  click_at(tab, 0, 0)
  cheating = stored(tab)
  expect cheating.covers(middle, :y, :x) and tab.has_text(css(".cheat"), "1 crossing cheats")
  expect tab.texts(css("h2")) == ["No loops yet"]

  tab.click("Join")
  click_at(tab, 0, 0)
  joined = stored(tab)
  expect tab.texts(css("h2")) == ["This loop can't exist"] and tab.count(css(".cheat")) == 0
  expect tab.texts(css(".loops small")) == ["6 steps"] and shows(tab, joined)
  ball = numbers_in(tab, ".ball", "transform")
  wait(500ms)
  expect numbers_in(tab, ".ball", "transform") != ball

  click_at(tab, 0, 0)
  parted = stored(tab)
  expect tab.texts(css("h2")) == ["No loops yet"] and tab.count(css(".ball, .cheat")) == 0
  expect parted.covers(middle, :x, :y) and not parted.stack(middle).is_chosen
  expect shows(tab, parted) and notices(tab) == []

  click_at(tab, -2, 0)
  expect notices(tab) == ["Only beams that go straight on can be parted."]
  expect stored(tab) == parted
  for earlier in [joined, cheating] {
    tab.click("Undo")
    expect stored(tab) == earlier
  }
}

test "beams that have been parted stay so under a later stroke, and after a reload" {
  tab = open_page(:drawn([post, stroke(-2, 0, "+x2"), stroke(0, 0, "+x2")]))
  expect stored(tab).joins(middle, :x, :y)
  tab.click("Join")
  click_at(tab, 0, 0)
  expect shows(tab, cross)
  tab.click("Draw")
  draw(tab, bar)
  tab.reload()
  expect shows(tab, figure_of([post, bar])) and stored(tab).covers(middle, :x, :y)
}

test "Join marks each crossing and each joint that can be parted, and nothing else" {
  tab = open_page(:drawn([stroke(-3, 0, "+x6 +y2"), post, stroke(2, 0, "+y2")]))
  expect tab.count(css(".marks")) == 0
  tab.press("j")
  expect tab.is_visible("Tap a ring to join the beams that cross there, or a dot to part them.")
  expect marked(tab, ".joinable") == [middle] and marked(tab, ".partable") == []
  click_at(tab, 0, 0)
  expect marked(tab, ".joinable") == [] and marked(tab, ".partable") == [middle]
}

test "Join does nothing on a drag, a lone beam or bare paper" {
  tab = open_page(:drawn([bar, post]))
  tab.click("Join")
  draw(tab, stroke(2, 2, "+z2"))
  for a in [1, 2, 3] { click_at(tab, a, 0) }
  expect shows(tab, cross) and notices(tab) == []
}

test "Space twice joins the crossing under the pen, unless the pen moved in between" {
  tab = open_page(:drawn([bar, post]), focus: true)
  press_all(tab, "j left space right space")
  expect stored(tab).is_crossing(middle)
  tab.press("space")
  expect stored(tab).joins(middle, :x, :y)
}
