import test_tabs { BoundingBox, css, open_tab }
import ../clerk { cell, correct, give_reason, in_precinct }

with test_tabs

fn is_within(inner: BoundingBox, outer: BoundingBox) -> Bool {
  inner.x >= outer.x and inner.x + inner.width <= outer.x + outer.width
}

test "a precinct that's 9,900 short isn't labeled 900" {
  tab = open_tab("/")
  correct(tab, 101, "issued", "11000")
  label = in_precinct(101, ".bars b")
  expect tab.texts(label) == ["9,900"]
  expect is_within(tab.bounding_box(label), tab.bounding_box(in_precinct(101, "td:has(.bars)")))
}

test "no number in the table is cut off, however many digits the figures have" {
  set_time_limit(120s)
  width = each(1280, 390)
  tab = open_tab("/")
  tab.resize(width, 800)
  for digits in 1..=6 {
    // The first hall's precincts are as far short and as far over as they can be, by turns.
    most = "9".repeat(digits)
    (short, over) = ("{most}\t0\t0\t0\t0\t{most}\n", "0\t{most}\t{most}\t{most}\t{most}\t0\n")
    tab.click(cell(101, "issued"))
    tab.paste(css("[role=grid]"), "{short}{over}".repeat(3))
    give_reason(tab, "Recounted")

    column = tab.bounding_box(in_precinct(101, "td:has(.bars)"))
    for label in tab.bounding_boxes(css(".bars b")) { expect is_within(label, column) }
    expect not tab.overflows_horizontally(css("td:not(:first-child)"))
  }
}
