import test_tabs { BrowserTab, css, open_blank_tab }
import ./driver { sheet }
import ./link
import ./sketch { figure_of, stroke }

with test_tabs

const border = stroke(-20, -20, "+x20 -z20 +y20 -x20 +z20 -y20")

fn opened_at(width: Int, height: Int, figure: Figure) -> BrowserTab {
  tab = open_blank_tab()
  tab.resize(width, height)
  tab.visit("/?figure={link.encode(figure)}")
  tab
}

// Every beam and the whole label are on the sheet, and nothing covers them.
fn expect_all_in_view(tab: BrowserTab) {
  paper = tab.bounding_box(sheet)
  covers = tab.bounding_boxes(css(".toolbar, .hint, .zoomable-buttons"))
  expect covers.size >= 3
  for box in [tab.bounding_box(css(".beams")), tab.bounding_box(css(".tag"))] {
    expect paper.x <= box.x and box.x + box.width <= paper.x + paper.width
    expect paper.y <= box.y and box.y + box.height <= paper.y + paper.height
    expect not covers.any(cover => cover.overlaps(box))
  }
}

test "a link, and Show all, leave the beams and the label in view" {
  set_time_limit(120s)
  (width, height) = each((1280, 800), (1366, 650), (390, 800))
  outline = each(stroke(-4, -4, "+x8 +y8 +z8"), stroke(-8, -8, "+x16 +y16 +z16"), border)
  tab = opened_at(width, height, figure_of([outline]))
  expect_all_in_view(tab)
  for _ in 0..2 { tab.click("Zoom in") }
  tab.click("Show all")
  expect_all_in_view(tab)
}
