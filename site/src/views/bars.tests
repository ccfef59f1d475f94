import test_tabs { BoundingBox, css, open_tab }
import ../clerk { begin_canvass, cell, correct, give_reason, in_precinct }
import ../pike { pike_csv }

with test_tabs

fn is_within(inner: BoundingBox, outer: BoundingBox) -> Bool {
  inner.x >= outer.x and inner.x + inner.width <= outer.x + outer.width
}

test "a precinct that's 9,900 short isn't labeled 900" {
  tab = open_tab("/")
  correct(tab, 101, "issued", "11000")
  label = in_precinct(101, ".bars b")
  expect tab.texts(label) == ["9,900"]
  expect is_within(tab.bounding_box(label), tab.bounding_box(in_precinct(101, "td:has(.bars)")))
}

test "no number in the table is cut off, however many digits the figures have" {
  set_time_limit(120s)
  width = each(1280, 390)
  tab = open_tab("/")
  tab.resize(width, 800)
  for digits in 1..=6 {
    // The first hall's precincts are as far short and as far over as they can be, by turns.
    most = "9".repeat(digits)
    (short, over) = ("{most}\t0\t0\t0\t0\t{most}\n", "0\t{most}\t{most}\t{most}\t{most}\t0\n")
    tab.click(cell(101, "issued"))
    tab.paste(css("[role=grid]"), "{short}{over}".repeat(3))
    give_reason(tab, "Recounted")

    column = tab.bounding_box(in_precinct(101, "td:has(.bars)"))
    for label in tab.bounding_boxes(css(".bars b")) { expect is_within(label, column) }
    expect not tab.overflows_horizontally(css("td:not(:first-child)"))
  }
}

test "a long name shows in full and covers no bar or figure, on a desktop or a phone" {
  set_time_limit(120s)
  name = each("North Millbrook 12-B", "WWWWWWWWWWWWWWWWWWWW")
  row = "{name},North Millbrook Consolidated Elementary School,A,1,1000,512,5,3,392,603,377,Rain"
  tab = open_tab("/")
  begin_canvass(tab, "Millbrook County", "{pike_csv.lines()[0]}\n{row}")
  for width in [1280, 390, 320] {
    tab.resize(width, 800)
    own_cell = tab.bounding_box(css("td:has(.precinct-number)"))
    for part in tab.bounding_boxes(css(".precinct-number, .log-mark, .table-group button")) {
      expect is_within(part, own_cell)
      expect not tab.bounding_boxes(css(".bars, [data-cell]")).any(it => it.overlaps(part))
    }

    hall = tab.bounding_box(css(".table-group button span", showing: "Elementary"))
    expect hall.height <= tab.bounding_box(css(".table-group")).height
    expect not tab.overflows_horizontally(css("html, .precinct-number, td:first-child"))
  }
}
