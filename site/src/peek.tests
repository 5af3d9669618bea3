import test_tabs { BrowserTab, css, open_tab, wait }
import ./driver {
  click_at, draw, numbers_in, open_example, open_page, press_all, sheet, shows, stored,
}
import ./examples { Example }
import ./figure { Figure }
import ./fixtures {
  across_triangle, bar, chosen_cross, cross, flipped_at, middle, post, triangle, with_stroke,
}
import ./grid { Point }
import ./sculpture { Sculpture }
import ./sketch { figure_of, stroke }

with test_tabs

fn gap_length(tab: BrowserTab) -> F64 {
  [x1, y1, x2, y2] = numbers_in(tab, ".gap", "d") else panic("the gap isn't a line")
  (x2 - x1).hypot(y2 - y1).round()
}

// The ends are 636.4 apart in depth, so the gap is that times the sine of the turn.
test "the side view opens the triangle's gap, and closes it on the way back" {
  tab = open_tab("/")
  tab.click("Side view")
  expect gap_length(tab) == 0.0 and tab.count(css(".beams")) == 0
  wait(2s)
  expect gap_length(tab) == 239.0
  tab.click("Side view")
  wait(2s)
  expect tab.count(css(".sculpture")) == 0 and shows(tab, triangle)
}

test "a drag in the side view turns the figure as far as it can go, and draws nothing" {
  tab = open_tab("/")
  tab.click("Side view")
  draw(tab, stroke(0, 2, "-y6"))
  wait(2s)
  expect gap_length(tab) == 349.0 and tab.is_disabled("Undo")
}

test "in the side view the arrows turn the figure, and neither Space nor a click changes it" {
  tab = open_tab("/")
  draw(tab, across_triangle)
  tab.focus(sheet)
  press_all(tab, "right s")  // The pen goes to the crossing at (0, -1).
  wait(2s)
  expect gap_length(tab) == 239.0
  tab.press("left")
  wait(2s)
  expect gap_length(tab) == 175.0
  crossed = with_stroke(triangle, across_triangle)
  press_all(tab, "space space")
  expect stored(tab) == crossed
  click_at(tab, 0, -1)
  expect stored(tab) == crossed

  // From the front, the same keys do flip it.
  press_all(tab, "b space space")
  expect stored(tab) == flipped_at(crossed, Point { b: -1 })
}

test "choosing a tool or an example leaves the side view at once" {
  tab = open_tab("/")
  tab.press("s")
  wait(500ms)
  tab.click("Erase")
  expect shows(tab, triangle)
  tab.press("s")
  open_example(tab, "Waterfall")
  expect shows(tab, Example.waterfall.figure())
}

test "the side view keeps a shade for each axis" {
  tab = open_page(:drawn([stroke(0, 0, "+x1")]))
  tab.click("Side view")

  // A beam of four cubes along x shows just one face toward x, and four toward each other axis.
  for (shade, faces) in [("#7c3558", 1), ("#f0764f", 4), ("#ffd98e", 4)] {
    expect tab.count(css(".cubes[fill='{shade}'][d^=M]")) == faces
  }
}

// Whether the side view draws this figure's sculpture, whose depths sculpture.tests reads back. It
// then goes back to the front.
fn side_view_shows(tab: BrowserTab, figure: Figure) -> Bool {
  tab.click("Side view")
  wait(2s)
  layers = Sculpture(figure).turned(first_turn).layers
  drawn = List.filled_by(
    tab.count(css(".sculpture > path")),
    i => tab.attribute(css(".sculpture > :nth-child({i + 1})"), "d") else "",
  )

  tab.click("Draw")
  drawn == layers.flat_map(layer => layer.faces + [layer.edges])
}

test "the side view follows a tap on the crossing of two separate beams" {
  tab = open_page(:drawn([bar, post]))
  expect side_view_shows(tab, cross)
  click_at(tab, 0, 0)
  expect not side_view_shows(tab, cross)
  expect side_view_shows(tab, chosen_cross)
}

test "the side view follows a beam that's drawn over" {
  tab = open_page(:drawn([bar, post, bar]))
  expect side_view_shows(tab, chosen_cross) and not side_view_shows(tab, cross)
}

test "a weave that the side view can't keep is just as it was from the front" {
  beams = [stroke(-1, 0, "+x5"), stroke(3, -1, "+y5"), stroke(4, 4, "+z5")]
  weave = flipped_at(figure_of(beams), middle)
  tab = open_page(:drawn(beams))
  click_at(tab, 0, 0)
  expect side_view_shows(tab, weave) and shows(tab, weave)
}
