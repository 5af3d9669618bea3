import test_tabs { BrowserTab, css }
import ./driver { numbers_in, open_example, open_page, sheet }
import ./fixtures { border }
import ./sketch { figure_of, stroke }

with test_tabs

// Every beam and the whole label are on the sheet, and nothing covers them.
fn expect_all_in_view(tab: BrowserTab) {
  paper = tab.bounding_box(sheet)
  covers = tab.bounding_boxes(css(".toolbar, .hint, .zoomable-buttons"))
  expect covers.size >= 3
  for box in [tab.bounding_box(css(".beams")), tab.bounding_box(css(".tag"))] {
    expect paper.x <= box.x and box.x + box.width <= paper.x + paper.width
    expect paper.y <= box.y and box.y + box.height <= paper.y + paper.height
    expect not covers.any(cover => cover.overlaps(box))
  }
}

test "a link, and Show all, leave the beams and the label in view" {
  set_time_limit(120s)
  (width, height) = each((1280, 800), (1366, 650), (390, 800))
  outline = each(stroke(-4, -4, "+x8 +y8 +z8"), stroke(-8, -8, "+x16 +y16 +z16"), border)
  tab = open_page(:linked(figure_of([outline])), size: (width, height))
  expect_all_in_view(tab)
  for _ in 0..2 { tab.click("Zoom in") }
  tab.click("Show all")
  expect_all_in_view(tab)
}

// As wide as the sheet, as tall as it, and two loops at opposite borders.
const far_flung = [
  figure_of([stroke(0, -19, "+y38 -z1 -y38 +z1")]),
  figure_of([stroke(-19, -19, "-z38 +x1 +z38 -x1")]),
  figure_of([stroke(-20, -20, "+x2 +y2 +z2"), stroke(0, 18, "+x2 +y2 +z2")]),
  figure_of([border]),
]

test "Show all leaves everything in view on any screen, with any tool and any loop's label" {
  set_time_limit(120s)
  figure = each(far_flung)
  tab = open_page(:linked(figure), size: (1280, 800))
  tab.click(css(".toast-dismiss"))  // The link's own notice is over the list of loops.
  for (width, height) in [
    (320, 568), (667, 375), (700, 490), (820, 1180), (900, 900), (1920, 1080),
  ] {
    tab.resize(width, height)
    for tool in ["Draw", "Arrange"] {
      tab.click(tool)
      tab.click("Show all")
      for name in tab.texts(css(".loops .name")) {
        tab.click(css(".loops .name", text: name))
        expect_all_in_view(tab)
      }
    }
  }
}

test "an earlier drawing opens in view, and so does a reload" {
  set_time_limit(120s)
  (width, height) = each((1366, 650), (390, 800))
  tab = open_page(:linked(figure_of([border])), size: (width, height))
  tab.click("New sheet")
  tab.click("Arrange")
  open_example(tab, "Earlier drawing 1")
  expect_all_in_view(tab)
  tab.reload()
  expect_all_in_view(tab)
}

test "the label doesn't hide the corner that it stands by, however far out the view is" {
  tab = open_page(:linked(figure_of([border])), size: (390, 800))
  expect not tab.bounding_box(css(".tag")).overlaps(tab.bounding_box(css(".beams")))
}

test "a figure as large as the sheet can be moved without a jump in size, and shown again" {
  tab = open_page(:linked(figure_of([border])), size: (390, 800))
  fitted = numbers_in(tab, ".world", "transform")
  tab.scroll_by(sheet, 200.0, 0.0)
  moved = numbers_in(tab, ".world", "transform")
  expect moved[0] < fitted[0] and moved[2] == fitted[2] and tab.is_enabled("Show all")
  tab.click("Show all")
  expect numbers_in(tab, ".world", "transform") == fitted
}
