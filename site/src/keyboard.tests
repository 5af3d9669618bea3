import test_tabs { BrowserTab, css, wait }
import ./driver {
  is_holding, key_for, key_in, notices, numbers_in, open_page, press_all, sheet, shows, stored,
}
import ./fixtures { bar, chosen_cross }
import ./grid { Heading, Point, Strut }
import ./paper { position }
import ./sketch { figure_of, stroke }
import ./strokes { Stroke }

with test_tabs

test "an impossible triangle can be drawn with keys alone" {
  tab = open_page(:drawn([]), focus: true)
  press_all(tab, "space pagedown pagedown left left up up space")
  expect shows(tab, figure_of([stroke(0, 0, "+x2 +y2 +z2")]))
  expect tab.is_visible("This loop can't exist")
}

test "Space twice flips the crossing under the pen, or erases the beam there" {
  tab = open_page(:drawn([]), focus: true)
  press_all(tab, "left space right right space left up space down down space up space space")
  var expected = figure_of([stroke(0, 1, "-y2"), stroke(-1, -1, "-z2")])
  expected.flip(Point {})
  expect shows(tab, expected)
  press_all(tab, "e space space")
  expect shows(tab, figure_of([stroke(-1, -1, "-z2")]))
}

test "a stroke is abandoned when the focus leaves the sheet" {
  tab = open_page(:drawn([]), focus: true)
  press_all(tab, "space left left")
  expect shows(tab, figure_of([stroke(0, 0, "+y2")]))
  tab.press("tab")
  expect shows(tab, figure_of([])) and tab.count(css(".anchor")) == 0
}

test "the view follows the pen, which stops at the border" {
  tab = open_page(:drawn([]), focus: true)
  for _ in 0..25 { tab.press("right") }
  expect numbers_in(tab, ".anchor", "transform") == [1159.1, -310.6]
  expect numbers_in(tab, ".world", "transform")[0].is_near(240.0 - 1159.1, 0.1)
}

test "a diamond with one corner cut off stays that way, and so is impossible" {
  tab = open_page(:drawn([]), focus: true)
  press_all(tab, "space pagedown pagedown pagedown down left left left")
  press_all(tab, "pageup pageup pageup pageup right right right right space")
  expect tab.texts(css("h2")) == ["This loop can't exist"]
  expect shows(tab, figure_of([stroke(0, 0, "+x3 -z1 +y3 -x4 -y4")]))
}

// A page is too slow to open for each of many generated paths, so this tries all the small ones.
test "the beams are just where the pen went, however it turns before and after a short step" {
  set_time_limit(120s)
  length = each(1, 3)
  tab = open_page(:drawn([]), focus: true)
  for first in [-2, -1, 1, 2].map(turn => Heading.minus_z.turned(turn)) {
    for last in [-2, -1, 1, 2].map(turn => Heading.minus_z.turned(turn)) {
      steps = List.filled(length, first) + [Heading.minus_z] + List.filled(length, last)
      key_in(tab, steps)
      expect shows(tab, figure_of([Stroke { start: Point {}, steps }]))
      tab.press("ctrl+z")
      for step in reverse steps { tab.press(key_for(step.opposite())) }
    }
  }
}

test "going back takes a step away, and going all the way back isn't a tap" {
  tab = open_page(:drawn([]), focus: true)
  press_all(tab, "left space right right right left space left up space down down space up")
  crossed = figure_of([stroke(0, 1, "-y2"), stroke(-1, -1, "-z2")])
  expect shows(tab, crossed)
  press_all(tab, "space pagedown pageup space")
  expect shows(tab, crossed)
}

test "a rung of one step can be erased without its rails" {
  rails = [bar, stroke(-2, 1, "+x4")]
  tab = open_page(:linked(figure_of(rails + [stroke(0, 0, "+y1")])), focus: true)
  press_all(tab, "e space left space")
  expect shows(tab, figure_of(rails))
}

test "going along any one beam of a wheel erases just that beam" {
  set_time_limit(120s)
  spokes = Heading.all.map(heading => Stroke { start: Point {}, steps: [heading] })
  wheel = figure_of(spokes + [stroke(-1, -1, "+x1 -z1 +y1 -x1 +z1 -y1")])
  tab = open_page(:linked(wheel), focus: true)
  tab.press("e")
  var at = Point {}

  // Each trip goes out along a spoke, along the rim, and back along the next spoke.
  for step in Heading.all.flat_map(out => [out, out.turned(2), out.turned(4)]) {
    var rest = copy wheel
    rest.erase([Strut.leaving(at, step)])
    key_in(tab, [step])
    expect shows(tab, rest)
    tab.press("ctrl+z")
    at = at.step(step)
  }
}

test "a sweep across beams by keys erases each one" {
  rails = figure_of([bar, stroke(-2, 1, "+x4"), stroke(-2, 3, "+x4")])
  tab = open_page(:linked(rails), focus: true)
  press_all(tab, "e space left left space")
  expect shows(tab, figure_of([stroke(-2, 3, "+x4")]))
}

test "the pen can be seen on bare paper while it holds the eraser" {
  tab = open_page(:drawn([]), focus: true)
  press_all(tab, "e right")
  expect tab.count(css(".anchor")) == 1
}

test "the pen is marked where it is, with either tool, up or down, and whatever is under it" {
  keys = "{each("b", "e")} {each("", "space")}"
  tab = open_page(:linked(figure_of([stroke(0, 1, "+y4"), stroke(-1, 3, "+x2")])), focus: true)
  press_all(tab, keys)

  // It comes to the end of a beam, goes along it and over a crossing, and leaves it for bare paper.
  for b in 1..=6 {
    tab.press("left")
    at = position(Point { b })
    expect numbers_in(tab, ".anchor, .crossing", "transform")
      == [at.x.round_to(1), at.y.round_to(1)]
  }
}

fn press_times(tab: BrowserTab, key: Str, times: Int) {
  for _ in 0..times { tab.press(key) }
}

test "a triangle is copied twice by keys alone, and two Undos leave the first" {
  tab = open_page(:first_visit, focus: true)
  tab.press("n")
  key_in(tab, stroke(0, 0, "+x3 +y3 +z3").steps)
  press_all(tab, "a space space c pagedown pagedown pagedown c")
  expect tab.texts(css("h2")) == ["2 of 2 loops can't exist"]
  press_all(tab, "left left left enter")
  expect tab.texts(css("h2")) == ["8 of 11 loops can't exist"] and not is_holding(tab)
  press_all(tab, "ctrl+z ctrl+z")
  expect shows(tab, figure_of([stroke(0, 0, "+x3 +y3 +z3")]))
}

test "a beam that's carried over another, a key at a time, lands whole and alone" {
  tab = open_page(:linked(figure_of([bar, stroke(-4, -2, "+y4")])), focus: true)
  press_all(tab, "a pageup pageup pageup pageup space")
  press_times(tab, "pagedown", 8)
  press_all(tab, each("enter", "space pagedown pageup enter"))
  expect stored(tab) == figure_of([bar, stroke(4, -2, "+y4")])
}

test "the keys carry pieces past the border, where they can't land, and the view follows" {
  tab = open_page(:linked(chosen_cross), focus: true)
  wait(6s)  // The link's own notice has to go.
  press_all(tab, "a pagedown pagedown ctrl+a")
  press_times(tab, "pagedown", 19)
  tab.press("enter")
  expect notices(tab) == ["That doesn't fit on the sheet."] and stored(tab) == chosen_cross
  expect numbers_in(tab, ".ghost-beams", "transform") == [806.1, 806.1]
  expect numbers_in(tab, ".world", "transform")[0].is_near(240.0 - 806.1, 0.1)
  press_all(tab, "pageup enter")
  expect stored(tab).covers(Point { a: 18 }, :x, :y) and not is_holding(tab)
}

test "with Shift the pen goes alone, to add another piece" {
  tab = open_page(:linked(figure_of([0, 1, 2].map(b => stroke(0, b, "+x2")))), focus: true)
  press_all(tab, "a space space shift+left shift+left space space")
  tab.press(each("delete", "backspace"))
  expect stored(tab) == figure_of([stroke(0, 1, "+x2")])
}

test "the shortcuts pick all, turn and mirror, wherever the focus was, and only in Arrange" {
  tab = open_page(:linked(figure_of([stroke(-1, 0, "+x2")])))
  press_all(tab, "ctrl+a t")
  expect not is_holding(tab)
  press_all(tab, "a ctrl+a t t m enter")
  expect stored(tab) == figure_of([stroke(1, 1, "+z2")])
  press_all(tab, "ctrl+a t m enter")
  expect stored(tab) == figure_of([stroke(0, -1, "+y2")])
}

test "Enter lands the pieces after a click on Turn, but presses it again if the keys went there" {
  tab = open_page(:linked(figure_of([stroke(-1, 0, "+x2")])), focus: true)
  for button in ["Arrange", "Pick all", "Turn"] { tab.click(button) }
  tab.press("enter")
  expect stored(tab) == figure_of([stroke(0, -1, "+y2")])
  tab.press("ctrl+a")
  tab.focus("Turn")
  press_all(tab, "enter enter left")
  tab.press_in("Put down", "enter")
  expect stored(tab) == figure_of([stroke(-1, 1, "+x2")]) and tab.is_focused(sheet)
}
