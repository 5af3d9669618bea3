import test_tabs { css, open_tab }
import ./driver {
  copy_link, draw, link_to, notices, open_as_friend, open_example, open_page, shows,
}
import ./examples { Example }
import ./fixtures { across_triangle, bar, triangle }
import ./picture { faces_of }
import ./sketch { figure_of, stroke }

with test_tabs

const rolling_picture = "Picture with the ball rolling (SVG)"
const damaged = "That link is damaged, so its figure can't be shown."

test "a still picture has the same faces and shades as the page" {
  tab = open_tab("/")
  open_example(tab, "Escher's cube")
  tab.click("Colors")
  tab.click("Lagoon")
  tab.click("Save")
  tab.click("Still picture (SVG)")
  [file] = tab.downloads() else panic("there should be one download")
  expect file.name == "beams.svg" and not file.text().contains("<circle")
  for (axis, shade) in [("x", "#1f6580"), ("y", "#4fc1b0"), ("z", "#d9f7e8")] {
    path = tab.attribute(css(".beams .faces-{axis}"), "d") else panic("the faces aren't drawn")
    expect file.text().contains("<path d='{path}' fill='{shade}'")
  }
}

test "a still picture has a margin round the figure, and paper that just fills it" {
  tab = open_tab("/")
  tab.click("Save")
  tab.click("Still picture (SVG)")
  text = tab.downloads()[0].text()
  expect text.contains("viewBox='-227 -222.8 449.8 449.8'")
  expect text.contains("<rect x='-227' y='-222.8' width='449.8' height='449.8' fill='#fbf3e4'/>")
}

test "in a rolling picture, the ball hides at the three crossings that it goes under" {
  tab = open_tab("/")
  open_example(tab, "Woven star")
  tab.click("Save")
  tab.click(rolling_picture)
  text = tab.downloads()[0].text()
  expect text.contains("<animateTransform attributeName='transform' type='translate' dur='6.30s'")

  // Each crossing hides it on the step before and the step after. The first is 2 steps into 18.
  expect text.split_text("<animate ").list().size == 7
  expect text.contains("keyTimes='0.00000;0.05556;0.11111' dur='6.30s'")
}

test "a saved picture follows a beam that's drawn over, and its ball no longer hides there" {
  strokes = [across_triangle, stroke(-3, -1, "+x5 +y5 +z5")]
  tab = open_tab("/")
  for next in strokes {
    draw(tab, next)
    tab.click("Save")
    tab.click(rolling_picture)
  }

  [under, over] = tab.downloads().map(file => file.text()) else panic("two downloads")
  expect under.contains("<animate ") and not over.contains("<animate ")
  expect faces_of(figure_of(strokes)).all(side => over.contains("<path d='{side.path}'"))
}

test "a saved ball rolls on an impossible loop, even if a possible one is being followed" {
  tab = open_tab("/")
  draw(tab, stroke(-2, 2, "+x1 +y1 -x1 -y1"))
  expect tab.texts(css(".tag")) == ["Possible loop"]
  tab.click("Save")
  tab.click(rolling_picture)
  expect tab.downloads()[0].text().contains("dur='5.25s'")  // That's the triangle's 15 steps.
}

test "there's nothing to save on an empty sheet, and no ball without an impossible loop" {
  tab = open_page(:drawn([]))
  expect tab.is_disabled("Save")
  draw(tab, stroke(0, 0, "+x2 +y2 -x2 -y2"))
  tab.click("Save")
  expect tab.is_disabled(rolling_picture) and tab.is_enabled("Still picture (SVG)")
}

test "a link opens the same figure and colors in another browser, where it can be undone" {
  tab = open_tab("/")
  open_example(tab, "Woven star")
  tab.click("Colors")
  tab.click("Lagoon")
  address = copy_link(tab)
  expect tab.is_visible("The link is copied.")
  expect address.starts_with("http") and address.cut('?').0.ends_with("/")

  friend = open_as_friend(address)
  expect shows(friend, Example.star.figure()) and friend.address() == "/"
  expect friend.attribute(css(".beams .faces-z"), "fill") == "#d9f7e8"
  expect friend.is_visible("This figure came from a link. The one you had is under Examples.")
  friend.click("Undo")
  expect shows(friend, triangle)
}

test "Undo takes back a link's figure, and leaves its colors" {
  tab = open_tab("{link_to(figure_of([bar]))}&colors=lagoon")
  expect shows(tab, figure_of([bar]))
  tab.click("Undo")
  expect shows(tab, triangle) and tab.attribute(css(".beams .faces-z"), "fill") == "#d9f7e8"
}

test "a link whose colors aren't known opens in the colors that were there" {
  tab = open_tab("/")
  tab.click("Colors")
  tab.click("Midnight")
  tab.visit("{link_to(figure_of([bar]))}&colors=plaid")
  expect shows(tab, figure_of([bar])) and tab.attribute(css(".beams .faces-z"), "fill") == "#c9f0ff"
}

test "a link to the figure that's on the sheet has no notice, and is no step to undo" {
  tab = open_page(:linked(triangle))
  expect shows(tab, triangle) and notices(tab) == [] and tab.is_disabled("Undo")
}

test "a damaged link says so, and leaves the drawing alone" {
  for code in ["FBQ", ""] {
    tab = open_tab("/?figure={code}")
    expect tab.is_visible(damaged)
    expect shows(tab, triangle)
  }
}

const triangle_body =
  "ERMBABITAQATEwEAFBMBABUTAQAWEwIAFhQCABYVAgAWFgIAFhcCABYYBAAVFwQAFBYEABMVBAASFAQA"

test "a link that's cut short between two points says so, and leaves the drawing alone" {
  open_example(open_tab("/"), "Waterfall")
  part = triangle_body[..32]
  for query in [part, "80.3917080643.{part}", "80.3917080643.{part}&colors=lagoon"] {
    tab = open_tab("/?figure={query}")
    expect tab.is_visible(damaged) and shows(tab, Example.waterfall.figure())
  }
}

test "a whole link opens, even an older one that has no size or checksum" {
  seal = each("", "80.3917080643.")
  open_example(open_tab("/"), "Waterfall")
  tab = open_tab("/?figure={seal}{triangle_body}&colors=sunset")
  expect shows(tab, triangle) and not tab.is_visible(damaged)
}
