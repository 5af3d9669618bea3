// The Arrange tool, on the page.
import test_tabs { BrowserTab, css, open_tab }
import ./driver {
  click_at, copy_link, drag, draw, in_view, is_holding, notices, numbers_in, open_as_friend,
  open_example, open_page, sheet, shows, start_drag, stored,
}
import ./examples { Example }
import ./fixtures { bar, cross, post, triangle }
import ./grid { Axis, Point }
import ./link
import ./model { pieces_of }
import ./picture { skeleton_of }
import ./sketch { figure_of, stroke }
import ./strokes { Stroke }
import ./survey { find_cheats }
import ./trails { through }

with test_tabs

const far_post = stroke(-4, -2, "+y4")

fn arranging(strokes: [Stroke]) -> BrowserTab {
  tab = open_page(:drawn(strokes))
  tab.click("Arrange")
  tab
}

fn tap_bare_paper(tab: BrowserTab) { click_at(tab, 2, -3) }

fn marks(tab: BrowserTab, figure: Figure) -> Bool {
  tab.attribute(css(".held-halo"), "d")?.split('M').list().sorted()
    == skeleton_of(figure).split('M').list().sorted()
}

test "a beam joins the end of another, crosses its middle in front, or lands clear" {
  (steps, pieces, crossings) = each((2, 1, 0), (4, 2, 1), (8, 2, 0))
  tab = arranging([bar, far_post])
  (before, after) = (figure_of([bar, far_post]), figure_of([bar, stroke(steps - 4, -2, "+y4")]))
  click_at(tab, -4, 1)
  drag(tab, through([(-4, 1), (steps - 4, 1)]))
  expect shows(tab, after) and stored(tab) == before
  tab.press("escape")
  expect shows(tab, before) and stored(tab) == before and not is_holding(tab)

  drag(tab, through([(-4, 1), (steps - 4, 1)]))
  tap_bare_paper(tab)
  expect shows(tab, after) and stored(tab).looks_like(after) and not is_holding(tab)
  expect pieces_of(stored(tab)).size == pieces and stored(tab).crossings().size == crossings
  tab.click("Undo")
  expect stored(tab) == before
}

test "taps add and drop pieces, until something has moved" {
  tab = arranging([bar, post])
  click_at(tab, 2, 0)
  expect marks(tab, figure_of([bar]))
  click_at(tab, 0, 2)
  expect marks(tab, cross)
  click_at(tab, -2, 0)
  expect marks(tab, figure_of([post]))
  drag(tab, through([(0, 2), (1, 2)]))
  click_at(tab, -2, 0)
  click_at(tab, 1, 2)
  expect marks(tab, figure_of([post])) and stored(tab) == cross
  expect numbers_in(tab, ".held-halo", "transform") == [42.4, 42.4]
}

test "a corner can't land on a crossing, and looks different there" {
  tab = open_page(:drawn([bar, post, stroke(3, 0, "+x2 +y2")]))
  click_at(tab, 0, 0)
  before = stored(tab)
  tab.click("Arrange")
  drag(tab, through([(4, 0), (-1, 0)]))
  expect tab.count(css(".ghost-beams")) == 1 and notices(tab) == []
  tap_bare_paper(tab)
  expect notices(tab) == ["That would join beams that only cross."]
  expect stored(tab) == before and is_holding(tab)
  drag(tab, through([(-1, 0), (0, 0)]))
  expect tab.count(css(".ghost-beams")) == 0
}

test "Undo lets go, and undoes nothing, even if there's nothing to undo" {
  tab = open_tab("/")
  tab.click("Arrange")
  drag(tab, through([(0, -1), (1, -1)]))
  expect tab.count(css(".ball")) == 0 and tab.is_visible("This loop can't exist")
  tab.click("Undo")
  expect shows(tab, triangle) and tab.is_disabled("Undo")
  expect tab.count(css(".ball")) == 1

  drag(tab, through([(0, -1), (1, -1)]))
  tap_bare_paper(tab)
  drag(tab, through([(0, -1), (1, -1)]))
  tab.press("ctrl+z")
  expect shows(tab, figure_of([stroke(-2, -1, "+x5 +y5 +z5")])) and not is_holding(tab)
}

test "Redo lets go, and then redoes" {
  tab = open_page(:drawn([bar, post]))
  for button in ["Undo", "Arrange"] { tab.click(button) }
  drag(tab, through([(0, 0), (1, 0)]))
  expect is_holding(tab) and shows(tab, figure_of([stroke(-1, 0, "+x4")]))
  tab.click("Redo")
  expect not is_holding(tab) and shows(tab, cross) and stored(tab) == cross
}

test "another tab's change lets go, and isn't overwritten" {
  tab = arranging([bar])
  drag(tab, through([(0, 0), (1, 0)]))
  draw(open_tab("/"), post)
  expect not is_holding(tab) and shows(tab, cross)
  tap_bare_paper(tab)
  expect stored(tab) == cross
}

test "a triangle that's moved and brought back is still woven, with no step to undo" {
  tab = open_tab("/")
  open_example(tab, "Woven star")
  tab.reload()
  tab.click("Arrange")
  drag(tab, through([(-4, -2), (-3, -2)]))
  drag(tab, through([(-3, -2), (-4, -2)]))
  click_at(tab, 0, 0)
  expect not is_holding(tab) and stored(tab) == Example.star.figure() and tab.is_disabled("Undo")
}

test "a drag that's canceled, or becomes a pinch, puts the pieces back" {
  tab = open_page(:first_visit, pointer: :finger)
  tab.click("Arrange")
  start_drag(tab, through([(0, -1), (2, -1)]), :finger)
  expect shows(tab, figure_of([stroke(-1, -1, "+x5 +y5 +z5")]))
  if each(true, false) { tab.cancel_touch() } else { tab.finger_down(sheet, 0.0, 99.0, finger: 2) }
  expect shows(tab, triangle) and is_holding(tab)
}

fn holding_all_of(example: Str) -> BrowserTab {
  tab = open_tab("/")
  open_example(tab, example)
  tab.reload()
  tab.click("Arrange")
  tab.click("Pick all")
  tab
}

test "a turned or mirrored cube adds up, cheats at its chosen crossing, and is shaded afresh" {
  (button, back) = each(("Turn", Axis.z), ("Mirror", Axis.x))
  tab = holding_all_of("Escher's cube")
  tab.click(button)
  tab.click("Put down")
  cube = stored(tab)
  expect tab.texts(css("h2")) == ["Every loop adds up"] and shows(tab, cube)
  expect tab.has_text(css(".cheat"), "1 crossing cheats")
  [cheat] = find_cheats(cube).keys() else panic("one crossing should cheat")
  expect cube.covers(cheat, :y, back) and cube.stack(cheat).is_chosen
  expect tab.attribute(css(".beams .faces-z"), "fill") == "#ffd98e"
}

test "three turns, or two mirrors, leave the cube as it was, with no step to undo" {
  (button, times) = each(("Turn", 3), ("Mirror", 2))
  tab = holding_all_of("Escher's cube")
  for _ in 0..times { tab.click(button) }
  tab.click("Put down")
  expect stored(tab) == Example.cube.figure() and tab.is_disabled("Undo") and not is_holding(tab)
}

test "the star is woven as before when it's moved whole, also after a reload and by a link" {
  tab = holding_all_of("Woven star")
  drag(tab, through([(0, 0), (2, 0)]))
  tab.click("Put down")
  var star = figure_of([stroke(-2, -2, "+x6 +y6 +z6"), stroke(6, 2, "-x6 -y6 -z6")])
  for (a, b) in [(0, -2), (4, 0), (2, 2)] { star.flip(Point { a, b }) }
  tab.reload()
  expect shows(tab, star) and stored(tab).looks_like(star)
  expect stored(open_as_friend(copy_link(tab))).looks_like(star)
}

test "a mirrored copy can't be put down or copied on its original's chosen crossing" {
  tab = open_page(:drawn([bar, post]))
  click_at(tab, 0, 0)
  before = stored(tab)
  for button in ["Arrange", "Pick all", "Copy", "Mirror"] { tab.click(button) }
  tab.click(each("Put down", "Copy", "Pick all"))
  expect notices(tab) == ["That would change a crossing that you chose."]
  expect stored(tab) == before and is_holding(tab) and tab.count(css(".ghost-beams")) == 1
  tab.click("Remove")
  expect stored(tab) == before and shows(tab, before) and not is_holding(tab)
}

test "removing one of two beams that were parted leaves the other whole, and is one step" {
  tab = open_page(:drawn([post, stroke(-2, 0, "+x2"), stroke(0, 0, "+x2")]))
  tab.click("Join")
  click_at(tab, 0, 0)
  tab.click("Arrange")
  expect tab.is_disabled("Remove")
  click_at(tab, 0, 1)
  tab.click("Remove")
  expect stored(tab) == figure_of([bar]) and shows(tab, figure_of([bar]))
  tab.click("Undo")
  expect shows(tab, cross)
}

test "a copy that lands on just the same beams is no step to undo" {
  tab = arranging([bar, stroke(-2, 1, "+x4")])
  click_at(tab, 0, 0)
  tab.click("Copy")
  drag(tab, through([(0, 0), (0, 1)]))
  tab.click("Put down")
  tab.click("Undo")
  expect stored(tab) == figure_of([bar])
}

test "a triangle is copied twice by touch, on a phone" {
  tab = open_page(:first_visit, pointer: :finger, size: (390, 800))
  tab.tap("New sheet")
  drag(tab, through([(0, 0), (3, 0), (3, 3), (0, 0)]), :finger)
  tab.tap("Arrange")
  drag(tab, through([(1, 0)]), :finger)
  tab.tap("Copy")
  drag(tab, through([(0, 0), (3, 0)]), :finger)
  tab.tap("Copy")
  expect tab.texts(css("h2")) == ["2 of 2 loops can't exist"] and tab.count(css(".ball")) == 1
  drag(tab, through([(3, 0), (3, 3)]), :finger)
  tab.tap("Put down")
  expect tab.texts(css("h2")) == ["8 of 11 loops can't exist"]
  for _ in 0..2 { tab.tap("Undo") }
  expect shows(tab, figure_of([stroke(0, 0, "+x3 +y3 +z3")]))
}

test "both bars fit, on phones and on wider screens" {
  tab = holding_all_of("Woven star")
  for (width, height) in [(320, 640), (390, 800), (667, 375), (844, 390), (700, 490), (1160, 700)] {
    tab.resize(width, height)
    paper = tab.bounding_box(sheet)
    [tools, held] = tab.bounding_boxes(css(".toolbar")) else panic("there should be two bars")
    expect [tools, held].all(box => box.x >= 0.0 and box.x + box.width <= paper.width)
    expect not tab.overflows_horizontally(css(".arrange-bar"))
    for other in [tools, tab.bounding_box("Zoom in"), tab.bounding_box(css(".hint"))] {
      expect not held.overlaps(other)
    }
  }
}

// Everything that lands the held pieces on its way, as the buttons to click.
const interruptions: List<List<Text>> = [
  ["Draw"],
  ["Erase"],
  ["Join"],
  ["Side view"],
  ["New sheet", "Undo"],
  ["Examples", "Waterfall", "Examples", "Earlier drawing 1"],
  ["Save", "Still picture (SVG)"],
  ["Save", "Copy a link to it"],
]

test "changing tool, saving or opening a figure lands the pieces, or lets go and says why" {
  set_time_limit(120s)
  (buttons, fits) = (each(interruptions), each(true, false))
  tab = arranging([bar])
  tab.click("Pick all")
  for _ in 0..(if fits { 1 } else { 19 }) { tab.press("pagedown") }
  for button in buttons { tab.click(button) }
  expect stored(tab) == figure_of([if fits { stroke(-1, 0, "+x4") } else { bar }])
  expect notices(tab).has("That doesn't fit on the sheet.") == not fits and not is_holding(tab)
}

test "choosing Arrange again, or other colors, keeps the pieces held" {
  tab = arranging([bar])
  drag(tab, through([(0, 0), (1, 0)]))
  for button in ["Arrange", "Colors", "Midnight"] { tab.click(button) }
  expect is_holding(tab) and stored(tab) == figure_of([bar])
}

fn rolling_picture(tab: BrowserTab) -> Text {
  tab.click("Save")
  tab.click("Picture with the ball rolling (SVG)")
  tab.downloads().last()?.text() else panic("nothing was saved")
}

test "a picture that's saved with pieces held has the ball on the loop as it landed" {
  tab = arranging(
    each([stroke(-1, 0, "+x2 +y2 +z2")], [stroke(0, 0, "+x2 +y2"), stroke(1, 2, "+z2")])
  )

  drag(tab, through([(0, 1), (1, 1)]))
  first = rolling_picture(tab)
  expect shows(tab, figure_of([stroke(0, 0, "+x2 +y2 +z2")]))
  expect first.contains("<animateTransform") and first == rolling_picture(tab)
}

test "a link that's copied with pieces held has them as they landed" {
  tab = arranging([bar])
  drag(tab, through([(0, 0), (1, 0)]))
  expect copy_link(tab).contains(link.encode(figure_of([stroke(-1, 0, "+x4")])))
}

test "Show all finds pieces that have been carried away" {
  tab = arranging([bar])
  drag(tab, through([(0, 0), (3, 0)]))
  tab.click("Show all")
  expect in_view(tab, through([(3, 0)]))[0].length() < 0.1
}
