import test_tabs { BrowserTab, css, open_tab }

with test_tabs

fn shades(tab: BrowserTab) -> List<Text?> {
  ["x", "y", "z"].map(axis => tab.attribute(css(".beams .faces-{axis}"), "fill"))
}

test "the page opens on a figure in three shades, whose colors can be changed" {
  tab = open_tab("/")
  expect tab.count(css(".beams path")) == 3
  expect shades(tab) == ["#7c3558", "#f0764f", "#ffd98e"]
  tab.click("Colors")
  tab.click("Woodcut")
  expect shades(tab) == ["#4a4742", "#b3ada0", "#fffdf7"]
}
