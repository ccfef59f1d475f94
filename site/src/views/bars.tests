import test_tabs { BoundingBox, open_tab }
import ../clerk { correct, in_precinct }

with test_tabs

fn is_within(inner: BoundingBox, outer: BoundingBox) -> Bool {
  inner.x >= outer.x and inner.x + inner.width <= outer.x + outer.width
}

test "a precinct that's 9,900 short isn't labeled 900" {
  tab = open_tab("/")
  correct(tab, 101, "issued", "11000")
  label = in_precinct(101, ".bars b")
  expect tab.texts(label) == ["9,900"]
  expect is_within(tab.bounding_box(label), tab.bounding_box(in_precinct(101, "td:has(.bars)")))
}
