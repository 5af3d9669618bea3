import test_tabs { BrowserTab }
import ./driver { numbers_in, open_page }
import ./fixtures { triangle, with_stroke }
import ./sketch { stroke }

with test_tabs

fn label_middle(tab: BrowserTab) -> List<F64> { numbers_in(tab, ".tag", "transform")[..2] }

test "the label stands below its loop's lowest corner" {
  expect label_middle(open_page(:first_visit)) == [-147.0, 211.0]
}

test "the label moves up the loop when a beam is in its way" {
  tab = open_page(:linked(with_stroke(triangle, stroke(1, 5, "+x3"))))
  expect label_middle(tab) == [-89.0, 195.4]
}
