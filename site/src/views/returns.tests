import test_tabs { BrowserTab, css, open_tab, wait }
import ../clerk { cell, give_reason, headline, in_precinct }

with test_tabs

test "the sort arrow is on its heading's line, in every column" {
  set_time_limit(120s)
  tab = open_tab("/")
  for label in tab.texts(css("th button")) {
    tab.click(css("th button", text: label))
    name = tab.bounding_box(css("th[aria-sort] button span"))
    arrow = tab.bounding_box(css("th[aria-sort] svg"))
    expect name.y <= arrow.y and arrow.y + arrow.height <= name.y + name.height
    expect not arrow.overlaps(name) and not tab.overflows_horizontally(css("#returns-grid"))
  }
}

fn expect_toolbar_in_view(tab: BrowserTab) {
  for (width, height) in [(320, 640), (360, 740), (390, 800), (667, 375), (844, 390)] {
    tab.resize(width, height)
    controls = tab.bounding_boxes(css(".table-toolbar :is(input, select, button)"))
    expect controls.size == 6 and controls.all(it => it.x >= 0.0 and it.x + it.width <= F64(width))
    expect not tab.overflows_horizontally(css("html, .table-toolbar"))
  }
}

test "on a phone, Group by and the filters are in view, even with all three in use" {
  set_time_limit(120s)
  tab = open_tab("/")
  expect_toolbar_in_view(tab)
  tab.resize(390, 800)
  for (column, option) in [
    ("Polling place", "Alder Creek School"), ("Ballot style", "Style A"), ("Scanner", "01A"),
  ] {
    tab.click("Filter by {column}")
    tab.click(css(".filters label", showing: option))
    tab.press("escape")
  }

  expect_toolbar_in_view(tab)
}

fn open_scrolled(grouping: Str) -> BrowserTab {
  tab = open_tab("/")
  tab.type("Group by", grouping)
  tab.scroll_by(css("#returns-grid"), 0.0, 100.0)
  tab
}

// Points at a place in the window, which unlike pointing at a cell scrolls nothing into view.
fn point(tab: BrowserTab, x: F64, y: F64) { tab.point_at(css("body"), x, y) }

fn point_at_middle(tab: BrowserTab, target: Str) {
  box = tab.bounding_box(target)
  point(tab, box.x + box.width / 2.0, box.y + box.height / 2.0)
}

// A hand holds the button down for a moment.
fn click_slowly(tab: BrowserTab) {
  tab.pointer_down()
  wait(100ms)
  tab.pointer_up()
}

fn selected(tab: BrowserTab) -> List<Text> { tab.texts(css("td[aria-selected=true]")) }

test "a click on the top row of a scrolled table corrects that row's precinct" {
  set_time_limit(120s)
  tab = open_scrolled("Polling place")
  point_at_middle(tab, cell(103, "scanned"))
  click_slowly(tab)
  expect selected(tab) == ["666"] and tab.is_visible("Precinct 103 is 14 short")
  for key in ["6", "8", "0", "enter"] { tab.press(key) }
  give_reason(tab, "Recounted")
  expect tab.texts(in_precinct(103, ".gap")) == ["✓", "✓"]
  expect tab.texts(cell(101, "scanned")) == ["685"] and headline(tab) == "800 ballots unexplained"
}

test "on the top row, Delete and a double click take just the cell that was pressed" {
  set_time_limit(120s)
  tab = open_scrolled("Nothing")
  point_at_middle(tab, cell(104, "scanned"))
  click_slowly(tab)
  tab.press("delete")
  expect tab.texts(css(".outcome")) == ["Precinct 104 balanced → incomplete"]
  expect selected(tab) == ["731"]

  other = open_scrolled("Nothing")
  point_at_middle(other, cell(104, "scanned"))
  other.double_click(css("body"))
  expect other.value(css("[role=grid] input")) == "731"
}

test "a drag selects the block that it crosses" {
  set_time_limit(120s)
  tab = open_scrolled("Nothing")
  point_at_middle(tab, cell(106, "scanned"))
  tab.pointer_down()
  point_at_middle(tab, cell(105, "scanned"))
  wait(100ms)
  tab.pointer_up()
  tab.press("delete")
  expect selected(tab) == ["473", "978"]
  expect tab.texts(css(".outcome"))
    == ["Precinct 105 incomplete → incomplete", "Precinct 106 balanced → incomplete"]
}
