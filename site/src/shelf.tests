import json
import test_tabs { BrowserTab, css, open_tab, wait }
import ./driver { click_at, draw, notices, open_example, open_page, shows, stored }
import ./figure { Figure }
import ./fixtures { bar, chosen_cross, post, triangle }
import ./link
import ./picture { faces_of }
import ./sketch { figure_of, stroke }

with test_tabs

// The drawings here are told apart by the length of their one beam.
fn drawing(length: Int) -> Figure { figure_of([stroke(0, 0, "+x{length}")]) }

// This spells the list out as browsers have it already.
fn shelve(tab: BrowserTab, codes: List<Text>) {
  tab.store(:local, "earlier", `{"codes":` + json.encode(codes) + "}")
}

fn codes_of(lengths: [Int]) -> List<Text> { lengths.map(length => link.encode(drawing(length))) }

fn tab_with(lengths: [Int]) -> BrowserTab {
  tab = open_tab("/")
  shelve(tab, codes_of(lengths))
  tab
}

// The lengths of the drawings that the menu lists, going by their pictures. Any other counts as 0.
fn listed(tab: BrowserTab) -> List<Int> {
  tab.click("Examples")
  lengths = List.filled_by(tab.count(css(".earlier")), i => {
    path = tab.attribute(css(".earlier:nth-of-type({i + 1}) .thumbnail > :last-child"), "d")
    [1, 2, 3, 4].first_where(length => faces_of(drawing(length))[2].path == path) else 0
  })

  tab.press("escape")
  lengths
}

fn remove(tab: BrowserTab, number: Int) { open_example(tab, "Remove earlier drawing {number}") }

test "the keys remove one earlier drawing, for every tab and for good, and leave the sheet alone" {
  set_time_limit(120s)
  (tab, other) = (open_tab("/"), open_tab("/"))
  for length in 1..=4 {
    tab.click("New sheet")
    draw(tab, stroke(0, 0, "+x{length}"))
  }

  tab.press_in("Examples", "enter")
  for key in ["end", "up", "up"] { tab.press(key) }
  expect tab.is_focused("Remove earlier drawing 2")
  tab.press("enter")
  expect notices(tab) == ["Earlier drawing 2 was removed."] and shows(tab, drawing(4))
  expect listed(tab) == [1, 3] and listed(other) == [1, 3]
  tab.click("Undo")
  expect shows(tab, Figure())
  tab.click("Redo")
  tab.reload()
  expect listed(tab) == [1, 3] and shows(tab, drawing(4))
}

test "a drawing that's put back is listed once, and still has its chosen crossing" {
  set_time_limit(120s)
  tab = open_page(:drawn([bar, post]))
  click_at(tab, 0, 0)
  tab.click("New sheet")
  remove(tab, 1)
  expect listed(tab) == []
  tab.click("Put it back")
  tab.reload()
  expect listed(tab).size == 1
  open_example(tab, "Earlier drawing 1")
  expect stored(tab) == chosen_cross
}

test "each removal has its own notice, and the keys can put each drawing back in its place" {
  set_time_limit(120s)
  tab = tab_with([1, 2, 3])
  remove(tab, 2)
  remove(tab, 1)
  expect listed(tab) == [3]
  for left in [[1, 3].list(), [1, 2, 3].list()] {
    tab.press("f8")
    tab.press("enter")
    expect listed(tab) == left
  }
}

test "a drawing stays gone when its notice does, and no copy is left in storage" {
  set_time_limit(120s)
  tab = tab_with([1, 2])
  remove(tab, 1)
  tab.set_frame_rate(1)
  wait(1m)
  expect notices(tab) == [] and listed(tab) == [2]
  expect tab.stored(:local, "earlier") == json.encode(Shelf { codes: codes_of([2]) })
  expect tab.stored(:local, "earlier.replaced") is none
}

test "a finger removes a drawing on a small phone, and the examples have no way to be removed" {
  tab = open_page(:first_visit, pointer: :finger, size: (320, 640))
  shelve(tab, codes_of([1, 2]))
  tab.tap("Examples")
  expect tab.count(css("[aria-label^=Remove]")) == 2
  bin = tab.bounding_box("Remove earlier drawing 1")
  expect bin.width >= 40.0 and bin.height >= 40.0 and bin.x + bin.width <= 320.0
  tab.tap("Remove earlier drawing 1")
  expect listed(tab) == [2] and shows(tab, triangle) and tab.is_disabled("Undo")
}

test "the one that's picked goes, even if the list has a damaged or a repeated code before it" {
  tab = open_tab("/")
  shelve(tab, ["damaged"].map(text => copy text) + codes_of([1, 1, 2, 3]))
  remove(tab, 2)
  expect listed(tab) == [1, 3]
}

test "the one that's picked goes, even if another tab changes the list while the menu is open" {
  (tab, other) = (tab_with([1, 2, 3]), open_tab("/"))
  tab.click("Examples")
  tab.focus("Remove earlier drawing 2")
  remove(other, 1)
  tab.press("enter")
  expect listed(tab) == [3] and listed(other) == [3]

  // Each tab puts back just its own, into the list as it is by then.
  other.click("Put it back")
  expect listed(tab) == [1, 3]
  tab.click("Put it back")
  expect listed(other).sorted() == [1, 2, 3]
}

test "a removed drawing that's still on the sheet is kept when it's replaced, and just once" {
  tab = tab_with([1, 2])
  open_example(tab, "Earlier drawing 1")
  remove(tab, 1)
  expect listed(tab) == [2] and shows(tab, drawing(1))
  tab.click("New sheet")
  tab.click("Put it back")
  expect listed(tab) == [2, 1]
}

test "removing one drawing keeps another that full storage couldn't save" {
  tab = tab_with([1, 2])
  tab.click("New sheet")
  draw(tab, stroke(0, 0, "+x3"))
  tab.set_storage_full(true)
  tab.click("New sheet")
  expect listed(tab) == [1, 2, 3]
  tab.set_storage_full(false)
  remove(tab, 1)
  expect listed(tab) == [2, 3]
  tab.reload()
  expect listed(tab) == [2, 3]
}
