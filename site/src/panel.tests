import test_tabs { BrowserTab, css, open_tab }
import ./driver { click_at, draw, numbers_in, open_example, open_page }
import ./fixtures { across_triangle }
import ./helpers { trellis }
import ./sketch { stroke }

with test_tabs

fn headline_of(tab: BrowserTab) -> Text { tab.texts(css(".panel h2"))[0] }

fn followed_name(tab: BrowserTab) -> List<Text> {
  tab.texts(css(".loops [aria-pressed=true] .name"))
}

test "the opening triangle is reported as impossible, with its sums" {
  tab = open_tab("/")
  expect headline_of(tab) == "This loop can't exist"
  expect tab.texts(css(".total")) == ["−5", "−5", "−5"]
  expect tab.texts(css(".parts"))[0] == "0 up, 5 down"
  expect tab.is_visible("A lap looks as if it ends where it began, but it's 15 steps further down.")
  expect tab.texts(css(".tag.impossible")) == ["Impossible loop"] and tab.count(css(".cheat")) == 0
}

test "a loop is reported once it's closed, and no longer once it's cut" {
  tab = open_page(:drawn([stroke(0, 0, "+x3 +y2 -x3")]))
  expect headline_of(tab) == "No loops yet" and tab.count(css(".tag")) == 0
  draw(tab, stroke(0, 2, "-y2"))
  expect headline_of(tab) == "This loop could exist"
  expect tab.texts(css(".parts")) == ["3 up, 3 down", "2 up, 2 down", "0 up, 0 down"]
  expect tab.texts(css(".total")) == ["0", "0", "0"] and tab.texts(css(".tag")) == ["Possible loop"]
  tab.click("Erase")
  click_at(tab, 1, 0)
  expect headline_of(tab) == "No loops yet" and tab.count(css(".ledger")) == 0
}

test "each loop has its own label, and any of them can be followed" {
  tab = open_tab("/")
  open_example(tab, "Waterfall")
  expect headline_of(tab) == "4 of 6 loops can't exist"
  expect tab.texts(css(".loops small")) == [9, 9, 9, 15, 12, 12].map(size => "{size} steps")
  expect tab.texts(css(".verdict"))
    == List<Text>.filled(4, "Impossible") + List<Text>.filled(2, "Possible")
  tab.click(css(".loops .name", text: "Loop 5 12 steps"))
  expect followed_name(tab) == ["Loop 5 12 steps"] and tab.texts(css(".tag")) == ["Possible loop"]
  expect tab.is_visible("The ball is on loop 5")
  expect numbers_in(tab, ".halo", "d").size == 2 * 13
}

test "a new loop is followed, and stays so through a stroke that closes none" {
  tab = open_tab("/")
  draw(tab, stroke(-2, 2, "+x1 +y1 -x1 -y1"))
  expect followed_name(tab) == ["Loop 2 4 steps"]
  diamond = [-216.3, 4.2, -158.3, -11.4, -200.8, -53.8, -258.7, -38.3, -216.3, 4.2]
  expect numbers_in(tab, ".halo", "d") == diamond
  expect numbers_in(tab, "[aria-pressed=true] .loop-line", "d") == diamond
  expect tab.texts(css(".impossible")) == ["Impossible"]
  draw(tab, across_triangle)
  expect followed_name(tab) == ["Loop 2 4 steps"]
}

test "Escher's cube cheats at a crossing, though its loops add up" {
  tab = open_tab("/")
  open_example(tab, "Escher's cube")
  expect headline_of(tab) == "Every loop adds up"
  expect tab.is_visible(
    "1 crossing cheats: the beam that's shown in front is really the further one."
  )
  click_at(tab, 1, -1)
  expect headline_of(tab) == "Every loop adds up" and tab.count(css(".cheat")) == 0
}

test "a tangle says that its list is short, and adds up until one beam spoils it" {
  too_many = "There are too many ways round to list. Any other loop is a combination of these."
  tab = open_page(:linked(trellis()))
  expect headline_of(tab) == "Every loop adds up" and tab.is_visible(too_many)
  draw(tab, stroke(3, 3, "+x2 +y2 +z2"))
  expect headline_of(tab) == "At least 1 loop can't exist" and tab.is_visible(too_many)
  open_example(tab, "Waterfall")
  expect not tab.is_visible(too_many)
}
