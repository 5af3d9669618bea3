// Drawing over a beam to bring it forward, on the page.
import test_tabs { BrowserTab, css }
import ./driver {
  click_at, copy_link, draw, notices, open_as_friend, open_page, press_all, shows, start_drag,
  stored, unjoined,
}
import ./fixtures { bar, coil, cross, middle, post }
import ./grid { Axis, Point }
import ./model { layers_at, pieces_of }
import ./sketch { figure_of, stroke }
import ./trails { roughly, through }

with test_tabs

// These get their order from which beam is drawn first, and not from drawing over one.
const y_in_front = cross
const x_in_front = figure_of([post, bar])

// The beams that are stored and shown in the middle, from the back to the front.
fn layers(tab: BrowserTab) -> List<List<Axis>> {
  expect shows(tab, stored(tab))
  layers_at(stored(tab), middle)
}

// After the cross has been drawn, Undo takes its post away.
fn expect_no_new_step(tab: BrowserTab) {
  expect shows(tab, y_in_front) and stored(tab) == y_in_front
  tab.click("Undo")
  expect stored(tab) == figure_of([bar])
}

test "drawing over the back beam brings it forward, in one step that a reload and a link keep" {
  set_time_limit(120s)
  (again, longer) =
    each((bar, bar), (stroke(1, 0, "-x2"), bar), (stroke(-1, 0, "+x5"), stroke(-2, 0, "+x6")))
  expected = figure_of([post, longer])
  tab = open_page(:drawn([bar, post, again]))
  expect shows(tab, expected) and layers(tab) == [[:y], [:x]] and notices(tab) == []
  expect pieces_of(stored(tab)).size == 2 and not stored(tab).stack(middle).is_chosen
  tab.click("Undo")
  expect shows(tab, y_in_front) and stored(tab) == y_in_front
  tab.click("Redo")
  expect shows(tab, expected)
  tab.reload()
  expect shows(tab, expected)
  expect shows(open_as_friend(copy_link(tab)), expected)
}

test "a stroke that ends, starts or turns at a crossing, or goes over its front, adds no step" {
  set_time_limit(120s)
  turning = stroke(0, -2, "+y2 +x2")
  later = each(stroke(-2, 0, "+x2"), stroke(0, 0, "+x2"), post, turning)
  tab = open_page(:drawn([bar, post, later]))
  expect notices(tab) == List<Text>.filled(if later == turning { 1 } else { 0 }, unjoined)
  expect_no_new_step(tab)
}

test "one stroke brings a triangle in front of another, at just the crossings that it goes through" {
  set_time_limit(120s)
  (first, second) = (stroke(-4, -2, "+x6 +y6 +z6"), stroke(4, 2, "-x6 -y6 -z6"))
  second_struts = figure_of([second]).struts
  tab = open_page(:drawn([first]))
  var seen = List<Set<Point>>()
  for next in [second, first, stroke(4, 2, "-x6")] {
    draw(tab, next)
    figure = stored(tab)
    expect shows(tab, figure) and figure.crossings().size == 6
    expect tab.texts(css("h2")) == ["2 of 2 loops can't exist"]
    seen.push(Set.of(figure.crossings().filter(point => {
      second_struts.keys()
        .any(strut => strut.foot == point and strut.axis == figure.beams_at(point)[1])
    })))
  }

  expect seen[0].size == 6 and seen[1].size == 0
  expect seen[2] == Set.of([Point { a: 2, b: 2 }, Point { a: 0, b: 2 }])
}

test "the two beams that are overtaken keep their order" {
  tab = open_page(:drawn([bar, post, stroke(2, 2, "+z4")]))
  expect layers(tab) == [[:x], [:y], [:z]]
  draw(tab, bar)
  expect layers(tab) == [[:y], [:z], [:x]]
  draw(tab, post)
  expect layers(tab) == [[:z], [:x], [:y]]
}

test "a beam that's joined to the one drawn over comes with it" {
  tab = open_page(:drawn([post, stroke(-2, 0, "+x2"), stroke(0, 0, "+x2"), stroke(2, 2, "+z4")]))
  expect layers(tab) == [[:x, :y], [:z]]
  draw(tab, bar)
  expect layers(tab) == [[:z], [:x, :y]]
}

const eight = stroke(0, 0, "+x4 +y2 +z4 +y2")

test "a figure of eight shows the pass that was drawn last" {
  set_time_limit(120s)
  tab = open_page(:drawn([]))
  for (next, order) in [
    (eight, [Axis.x, :z]),
    (stroke(0, 0, "+x4"), [Axis.z, :x]),
    (eight, [Axis.x, :z]),
    (stroke(0, 0, "-y2 -z4 -y2 -x4"), [Axis.z, :x]),
  ] {
    draw(tab, next)
    expect stored(tab).beams_at(Point { a: 2 }) == order and shows(tab, stored(tab))
    expect tab.texts(css("h2")) == ["This loop can't exist"]
  }
}

// A parted crossing has a spare level, which drawing over it would renumber.
test "a stroke whose second pass undoes its first adds no step" {
  tab = open_page(:drawn([eight]))
  tab.click("Join")
  for _ in 0..2 { click_at(tab, 2, 0) }
  parted = stored(tab)
  tab.click("Draw")
  draw(tab, eight)
  expect stored(tab) == parted
  tab.click("Undo")
  expect stored(tab).joins(Point { a: 2 }, :x, :z)
}

test "drawing over a chosen crossing, or a beam that's really further, adds no step" {
  tab = open_page(:drawn([coil]))
  honest = stored(tab)
  draw(tab, stroke(0, 1, "-y3"))
  expect stored(tab) == honest and honest.covers(middle, :x, :y)
  click_at(tab, 0, 0)
  chosen = stored(tab)
  draw(tab, stroke(-1, 0, "+x2"))
  expect stored(tab) == chosen and chosen.covers(middle, :y, :x)
  tab.click("Undo")
  expect stored(tab) == honest
  tab.click("Undo")
  expect stored(tab).is_empty()
}

test "the mouse shows the new order while it draws, and Escape puts it back" {
  tab = open_page(:drawn([bar, post]))
  start_drag(tab, roughly(stroke(-2, 0, "+x3")))
  expect shows(tab, x_in_front) and stored(tab) == y_in_front
  tab.press("escape")
  tab.pointer_up()
  expect_no_new_step(tab)
}

test "the keys show the new order while they draw, and keep it only if the pen is lifted" {
  tab = open_page(:drawn([bar, post]), focus: true)
  press_all(tab, "pageup pageup space pagedown pagedown")
  expect shows(tab, y_in_front)
  tab.press("pagedown")
  expect shows(tab, x_in_front) and stored(tab) == y_in_front
  if each(true, false) {
    tab.press("space")
    expect shows(tab, x_in_front) and layers(tab) == [[:y], [:x]]
  } else {
    tab.press("escape")
    expect_no_new_step(tab)
  }
}

test "a finger on a phone shows the new order while it draws, and keeps it only if it's lifted" {
  tab = open_page(:drawn([bar, post]), pointer: :finger, size: (390, 800))
  start_drag(tab, through([(-2, 0), (1, 0)]), :finger)
  expect shows(tab, x_in_front) and stored(tab) == y_in_front
  if each(true, false) {
    tab.finger_up()
    expect shows(tab, x_in_front) and layers(tab) == [[:y], [:x]]
  } else {
    tab.cancel_touch()
    expect_no_new_step(tab)
  }
}
