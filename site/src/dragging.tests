// What a drag draws on and beside other beams, on the page. Places are in the grid's units.
import test_tabs { BrowserTab, css }
import ./driver { Pointer, drag, notices, open_page, shows, stored, zoom_right_out }
import ./figure { Figure }
import ./fixtures { bar, cross, post }
import ./sketch { figure_of, stroke }
import ./strokes { Stroke }
import ./trails { by_way_of }

with test_tabs

fn expect_sheet(tab: BrowserTab, strokes: [Stroke], headline: Str) {
  expected = figure_of(strokes)
  expect stored(tab).looks_like(expected) and shows(tab, expected)
  expect tab.texts(css("h2")) == [headline] and notices(tab) == []
}

test "going round a triangle from just past a corner only brings it forward" {
  set_time_limit(120s)
  (first, second) = (stroke(-4, -2, "+x6 +y6 +z6"), stroke(4, 2, "-x6 -y6 -z6"))
  pointer = each(Pointer.all)
  tab = open_page(:stored(figure_of([first, second])), pointer)
  drag(tab, by_way_of([(-3.4, -2.0), (2.0, -2.0), (2.0, 4.0), (-4.0, -2.0)]), pointer)
  expect_sheet(tab, [second, first], "2 of 2 loops can't exist")
  tab.click("Undo")
  expect_sheet(tab, [first, second], "2 of 2 loops can't exist")
  expect tab.is_disabled("Undo")
}

const jog = stroke(-3, 0, "+x2 -z1 +x3")
const over_the_jog = [(-3.0, 0.0), (-1.0, 0.1), (0.0, 0.9), (3.0, 1.0)]

test "going over a jog changes nothing" {
  tab = open_page(:stored(figure_of([jog])))
  drag(tab, by_way_of(over_the_jog))
  expect_sheet(tab, [jog], "No loops yet")
  expect tab.is_disabled("Undo")
}

test "going over a jog brings it forward at a crossing beyond it" {
  beyond = stroke(2, -1, "+y4")
  tab = open_page(:stored(figure_of([jog, beyond])))
  drag(tab, by_way_of(over_the_jog))
  expect_sheet(tab, [beyond, jog], "No loops yet")
}

test "going over an open triangle leaves it open, unless the drag crosses the gap" {
  set_time_limit(120s)
  open = stroke(-3, -2, "+x5 +y5 +z4")
  tab = open_page(:stored(figure_of([open])))
  drag(tab, by_way_of([
    (-3.0, -2.0), (-2.0, -2.2), (1.0, -1.8), (2.0, -2.0), (2.2, -1.0), (1.8, 2.0), (2.0, 3.0),
    (0.8, 2.0), (-0.8, 0.0), (-2.0, -1.0),
  ]))

  expect_sheet(tab, [open], "No loops yet")
  expect tab.is_disabled("Undo")
  drag(tab, by_way_of([(-3.0, -2.0), (2.0, -2.0), (2.0, 3.0), (-3.0, -2.0)]))
  expect_sheet(tab, [stroke(-3, -2, "+x5 +y5 +z5")], "This loop can't exist")
}

// Here the corner is within the few pixels that a press can move and still be a tap.
test "a drag that rounds a corner as it sets off is still following the beams" {
  set_time_limit(120s)
  (pointer, lead_in) = each((Pointer.mouse, 0.45), (Pointer.finger, 0.9))
  hooked = stroke(-3, -1, "+y1 +x2 -z1 +x3")
  tab = open_page(:stored(figure_of([hooked])), pointer)
  tab.resize(390, 800)
  zoom_right_out(tab)
  places = [(-3.0, -lead_in), (-3.0, 0.0), (-1.0, 0.1), (0.0, 0.9), (3.0, 1.0)]
  drag(tab, by_way_of(places, reports: 1), pointer)
  expect_sheet(tab, [hooked], "No loops yet")
}

const narrow_u = [(-3.0, 0.0), (3.0, 0.0), (3.0, 1.2), (-3.0, 0.8)]

test "a narrow U is drawn whole" {
  set_time_limit(120s)
  pointer = each(Pointer.all)
  tab = open_page(:stored(Figure()), pointer)
  drag(tab, by_way_of(narrow_u, reports: 10), pointer)
  expect_sheet(tab, [stroke(-3, 0, "+x6 +y1 -x6")], "No loops yet")
  tab.click("New sheet")
  drag(tab, by_way_of([(-3.0, 0.0), (3.0, 0.0), (3.0, 1.0), (0.2, 0.75)]), pointer)
  expect_sheet(tab, [stroke(-3, 0, "+x6 +y1 -x3")], "No loops yet")
}

test "going over a narrow U brings both of its sides forward" {
  (u, across) = (stroke(-3, 0, "+x6 +y1 -x6"), stroke(0, -2, "+y5"))
  tab = open_page(:stored(figure_of([u, across])))
  drag(tab, by_way_of(narrow_u, reports: 10))
  expect_sheet(tab, [across, u], "No loops yet")
}

const next_bar = stroke(-2, 1, "+x4")

test "a wobbly beam on the next line is a beam of its own" {
  tab = open_page(:stored(figure_of([bar])))
  drag(tab, by_way_of([(-2.0, 1.0), (-1.0, 1.2), (1.0, 0.8), (2.0, 0.9)]))
  expect_sheet(tab, [bar, next_bar], "No loops yet")
}

test "a beam that's drawn beside the cross brings nothing forward" {
  tab = open_page(:stored(cross))
  drag(tab, by_way_of([(-1.8, 0.75), (2.2, 0.75)]))
  expect_sheet(tab, [bar, post, next_bar], "No loops yet")
}

test "going back along the same line takes steps away, and a thin ring closes" {
  tab = open_page(:stored(Figure()))
  drag(tab, by_way_of([(-2.0, 0.0), (3.0, 0.0), (1.1, 0.2)]))
  expect_sheet(tab, [stroke(-2, 0, "+x3")], "No loops yet")
  tab.click("New sheet")
  drag(tab, by_way_of([(-3.0, 0.0), (3.0, 0.0), (3.0, 1.0), (-3.0, 1.0), (-3.0, 0.0)]))
  expect_sheet(tab, [stroke(-3, 0, "+x6 +y1 -x6 -y1")], "This loop could exist")
}

test "a drag reaches the beams that are just ahead of its ends" {
  (left, right) = (stroke(-2, -2, "+y4"), stroke(3, -2, "+y4"))
  tab = open_page(:stored(figure_of([left, right])))
  drag(tab, by_way_of([(-1.4, 0.0), (2.4, 0.0)]))
  expect_sheet(tab, [left, right, stroke(-2, 0, "+x5")], "No loops yet")
}

test "one step joins two beams that are side by side" {
  tab = open_page(:stored(figure_of([bar, next_bar])))
  drag(tab, by_way_of([(0.0, 0.0), (0.0, 1.0)]))
  expect_sheet(tab, [bar, next_bar, stroke(0, 0, "+y1")], "No loops yet")
}

test "a triangle that's begun mid-side stays open, if its last side is steady on the next line" {
  tab = open_page(:drawn([]))
  drag(tab, by_way_of([(0.0, 0.0), (3.0, 0.0), (3.0, 7.0), (-3.0, 1.0), (0.0, 1.0)]))
  expect_sheet(tab, [stroke(0, 0, "+x3 +y7 +z6 +x3")], "No loops yet")
}

test "a drag that follows old beams and then leaves them adds only the new part" {
  tab = open_page(:stored(figure_of([jog])))
  drag(tab, by_way_of([(-3.0, 0.0), (-1.0, 0.0), (0.0, 1.0), (3.0, 1.0), (3.0, 4.0)]))
  expect_sheet(tab, [jog, stroke(3, 1, "+y3")], "No loops yet")
}
