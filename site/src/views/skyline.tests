import test_tabs { css, open_tab }
import ../clerk { correct }
import ../county/larkin

with test_tabs

fn in_spike(number: Int, part: Str) -> Text { css(".spike[aria-label^='{number},'] {part}") }

test "overs stand above the line and shorts hang below it, to scale" {
  tab = open_tab("/")
  expect tab.count(css(".spike")) == 44 and tab.count(css(".spike .ring")) == 5
  plot = tab.bounding_box(css(".plot"))
  middle = plot.y + plot.height / 2.0
  (over, short) = (tab.bounding_box(in_spike(268, ".ink")), tab.bounding_box(in_spike(148, ".ink")))
  expect (over.y + over.height - middle).abs() < 1.0 and (short.y - middle).abs() < 1.0
  expect (over.height - plot.height * 0.31).abs() < 1.0
  expect (short.height - plot.height * 0.23).abs() < 1.0
  expect (over.x - plot.x - plot.width * 167.0 / 288.0).abs() < 1.0
  expect tab.texts(css(".spike b")) == ["150"]
}

test "a click on a spike opens its precinct" {
  tab = open_tab("/")
  tab.click("322, St. Brendan's Hall: 45 over")
  expect tab.is_visible("Precinct 322 is 45 over")
}

test "a corrected precinct leaves only its shadow" {
  tab = open_tab("/")
  correct(tab, 108, "scanned", "583")
  expect tab.count(in_spike(108, ".ink")) == 0 and tab.count(in_spike(108, ".short .shadow")) == 1
}

test "the county's totals add up its columns, and a reassignment leaves them alone" {
  var totals = List<Text>()
  for figure in Figure.all {
    sum = larkin.reported.filter_map(row => row.get(figure)).sum(count => Int(count))
    totals.push("{if figure == :issued { "" } else { "≥" }}{sum.with_commas()}")
  }

  tab = open_tab("/")
  expect tab.texts(css(".county-totals dd")) == totals
  tab.click(css("[data-hint='102'] button", text: "Review…"))
  tab.click("Record")
  expect tab.is_visible("Journal (1)") and tab.texts(css(".county-totals dd")) == totals
}
