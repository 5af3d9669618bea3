import test_tabs { BrowserTab, becomes_true, css, open_blank_tab, open_tab, wait }
import ./driver { click_at, draw, numbers_in, open_example }
import ./fixtures { across_triangle }
import ./sketch { stroke }

with test_tabs

fn report(tab: BrowserTab) -> Text { tab.texts(css(".ball-report"))[0] }
fn ball_place(tab: BrowserTab) -> List<F64> { numbers_in(tab, ".ball", "transform") }

test "the ball goes round the triangle, and keeps getting lower" {
  tab = open_tab("/")
  tab.set_frame_rate(20)
  expect report(tab) == "Lap 1: level with its start"

  // It sets out from the right corner, and its third step runs from (58, -16) to (16, -58).
  expect becomes_true(10s, () => report(tab) == "Lap 1: 2 steps down")
  expect (ball_place(tab)[0] - 37.0).hypot(ball_place(tab)[1] + 37.0) < 45.0
  expect becomes_true(10s, () => report(tab) == "Lap 1: 7 steps down")
  expect 37.0 <= numbers_in(tab, ".dot", "transform")[1] <= 43.0
  expect becomes_true(10s, () => report(tab) == "Lap 3: 31 steps down")
}

test "Pause holds the ball, and Roll lets it go on" {
  tab = open_tab("/")
  wait(1s)
  tab.click("Pause")
  held = ball_place(tab)
  wait(1s)
  expect ball_place(tab) == held
  tab.click("Roll")
  wait(1s)
  expect ball_place(tab) != held
}

test "on a loop that could exist the ball stops, and can be rolled again" {
  tab = open_tab("/")
  wait(1s)
  open_example(tab, "An honest ring")
  expect report(tab) == "Lap 1: level with its start"
  wait(10s)
  expect report(tab) == "At rest, 3 steps down"
  expect numbers_in(tab, ".dot", "transform") == [46.7, 80.0]
  expect numbers_in(tab, ".profile", "d").last_items(2) == [280.0, 0.0]
  tab.click("Roll")
  expect report(tab) == "Lap 1: level with its start" and tab.is_visible("Pause")
}

test "the ball waits for someone who prefers less motion" {
  tab = open_blank_tab()
  tab.set_reduced_motion(true)
  tab.visit("/")
  wait(2s)
  expect report(tab) == "Lap 1: level with its start" and tab.is_visible("Roll")
}

test "the ball goes under a crossing, and a flip brings it out without starting it again" {
  tab = open_tab("/")
  draw(tab, across_triangle)
  expect becomes_true(10s, () => tab.attribute(css(".cover"), "d") != "")
  tab.click("Pause")
  held = ball_place(tab)
  click_at(tab, 0, -1)
  expect tab.attribute(css(".cover"), "d") == "" and ball_place(tab) == held
}

test "drawing over the ball's beam brings it out from under a crossing, where it is" {
  tab = open_tab("/")
  draw(tab, across_triangle)
  expect becomes_true(10s, () => tab.attribute(css(".cover"), "d") != "")
  tab.click("Pause")
  held = ball_place(tab)
  draw(tab, stroke(-3, -1, "+x5"))
  expect tab.attribute(css(".cover"), "d") == "" and ball_place(tab) == held
}

test "the ball goes when its loop does" {
  tab = open_tab("/")
  wait(1s)
  expect tab.count(css(".ball")) == 1
  tab.click("New sheet")
  wait(1s)
  expect tab.count(css(".ball")) == 0
}
