import test_tabs { BrowserTab, css, open_tab }

with test_tabs

test "the sort arrow is on its heading's line, in every column" {
  set_time_limit(120s)
  tab = open_tab("/")
  for label in tab.texts(css("th button")) {
    tab.click(css("th button", text: label))
    name = tab.bounding_box(css("th[aria-sort] button span"))
    arrow = tab.bounding_box(css("th[aria-sort] svg"))
    expect name.y <= arrow.y and arrow.y + arrow.height <= name.y + name.height
    expect not arrow.overlaps(name) and not tab.overflows_horizontally(css("#returns-grid"))
  }
}

fn expect_toolbar_in_view(tab: BrowserTab) {
  for (width, height) in [(320, 640), (360, 740), (390, 800), (667, 375), (844, 390)] {
    tab.resize(width, height)
    controls = tab.bounding_boxes(css(".table-toolbar :is(input, select, button)"))
    expect controls.size == 6 and controls.all(it => it.x >= 0.0 and it.x + it.width <= F64(width))
    expect not tab.overflows_horizontally(css("html, .table-toolbar"))
  }
}

test "on a phone, Group by and the filters are in view, even with all three in use" {
  set_time_limit(120s)
  tab = open_tab("/")
  expect_toolbar_in_view(tab)
  tab.resize(390, 800)
  for (column, option) in [
    ("Polling place", "Alder Creek School"), ("Ballot style", "Style A"), ("Scanner", "01A"),
  ] {
    tab.click("Filter by {column}")
    tab.click(css(".filters label", showing: option))
    tab.press("escape")
  }

  expect_toolbar_in_view(tab)
}
