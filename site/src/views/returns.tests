import random
import test_tabs { BoundingBox, BrowserTab, css, open_tab, wait }
import ../clerk { cell, correct, give_reason, headline, in_precinct, tick_filter }
import ../rules/figures { Figure }

with test_tabs

test "the sort arrow is on its heading's line, in every column" {
  set_time_limit(120s)
  tab = open_tab("/")
  for label in tab.texts(css("th button")) {
    tab.click(css("th button", text: label))
    name = tab.bounding_box(css("th[aria-sort] button span"))
    arrow = tab.bounding_box(css("th[aria-sort] svg"))
    expect name.y <= arrow.y and arrow.y + arrow.height <= name.y + name.height
    expect not arrow.overlaps(name) and not tab.overflows_horizontally(css("#returns-grid"))
  }
}

fn expect_toolbar_in_view(tab: BrowserTab) {
  for (width, height) in [(320, 640), (360, 740), (390, 800), (667, 375), (844, 390)] {
    tab.resize(width, height)
    controls = tab.bounding_boxes(css(".table-toolbar :is(input, select, button)"))
    expect controls.size == 6 and controls.all(it => it.x >= 0.0 and it.x + it.width <= F64(width))
    expect not tab.overflows_horizontally(css("html, .table-toolbar"))
  }
}

test "on a phone, Group by and the filters are in view, even with all three in use" {
  set_time_limit(120s)
  tab = open_tab("/")
  expect_toolbar_in_view(tab)
  tab.resize(390, 800)
  for (column, option) in [
    ("Polling place", "Alder Creek School"), ("Ballot style", "Style A"), ("Scanner", "01A"),
  ] {
    tick_filter(tab, column, option)
  }

  expect_toolbar_in_view(tab)
}

fn open_scrolled(grouping: Str) -> BrowserTab {
  tab = open_tab("/")
  tab.type("Group by", grouping)
  tab.scroll_by(css("#returns-grid"), 0.0, 100.0)
  tab
}

// Points at a place in the window, which unlike pointing at a cell scrolls nothing into view.
fn point(tab: BrowserTab, x: F64, y: F64) { tab.point_at(css("body"), x, y) }

fn point_at_middle(tab: BrowserTab, target: Str) {
  box = tab.bounding_box(target)
  point(tab, box.x + box.width / 2.0, box.y + box.height / 2.0)
}

// A hand holds the button down for a moment.
fn click_slowly(tab: BrowserTab) {
  tab.pointer_down()
  wait(100ms)
  tab.pointer_up()
}

fn selected(tab: BrowserTab) -> List<Text> { tab.texts(css("td[aria-selected=true]")) }

test "a click on the top row of a scrolled table corrects that row's precinct" {
  set_time_limit(120s)
  tab = open_scrolled("Polling place")
  point_at_middle(tab, cell(103, "scanned"))
  click_slowly(tab)
  expect selected(tab) == ["666"] and tab.is_visible("Precinct 103 is 14 short")
  for key in ["6", "8", "0", "enter"] { tab.press(key) }
  give_reason(tab, "Recounted")
  expect tab.texts(in_precinct(103, ".gap")) == ["✓", "✓"]
  expect tab.texts(cell(101, "scanned")) == ["685"] and headline(tab) == "800 ballots unexplained"
}

test "on the top row, Delete and a double click take just the cell that was pressed" {
  set_time_limit(120s)
  tab = open_scrolled("Nothing")
  point_at_middle(tab, cell(104, "scanned"))
  click_slowly(tab)
  tab.press("delete")
  expect tab.texts(css(".outcome")) == ["Precinct 104 balanced → incomplete"]
  expect selected(tab) == ["731"]

  other = open_scrolled("Nothing")
  point_at_middle(other, cell(104, "scanned"))
  other.double_click(css("body"))
  expect other.value(css("[role=grid] input")) == "731"
}

test "a drag selects the block that it crosses" {
  set_time_limit(120s)
  tab = open_scrolled("Nothing")
  point_at_middle(tab, cell(106, "scanned"))
  tab.pointer_down()
  point_at_middle(tab, cell(105, "scanned"))
  wait(100ms)
  tab.pointer_up()
  tab.press("delete")
  expect selected(tab) == ["473", "978"]
  expect tab.texts(css(".outcome"))
    == ["Precinct 105 incomplete → incomplete", "Precinct 106 balanced → incomplete"]
}

// The part of the table that neither the headings, the pinned column nor a scroll bar covers.
fn uncovered(tab: BrowserTab) -> BoundingBox {
  (grid, corner) = (tab.bounding_box(css("#returns-grid")), tab.bounding_box(css("th:first-child")))
  (x, y, scroll_bar) = (corner.x + corner.width, corner.y + corner.height, 16.0)
  width = grid.x + grid.width - scroll_bar - x
  BoundingBox { x, y, width, height: grid.y + grid.height - scroll_bar - y }
}

// Its precinct and its column's heading. There's none on a group's heading, or right on a border.
fn cell_at(tab: BrowserTab, x: F64, y: F64) -> (Text, Text)? {
  rows = tab.bounding_boxes(css("#returns-grid tr:has(.precinct-number)"))
  row = try rows.find_where(it => it.y + 1.0 < y < it.y + it.height - 1.0)
  columns = tab.bounding_boxes(css("th"))
  column = try columns.find_where(it => it.x + 1.0 < x < it.x + it.width - 1.0)
  (tab.texts(css(".precinct-number"))[row], tab.texts(css("th"))[column])
}

test "wherever the table is scrolled, a click or a double click at its edges takes the cell pressed" {
  set_time_limit(240s)
  (width, height) = each((1280, 800), (769, 800), (390, 844))
  tab = open_tab("/")
  tab.resize(width, height)
  var rng = random.new(u64(width)), tried = 0
  for turn in 0..20 {
    tab.scroll_by(css("#returns-grid"), -20_000.0, -20_000.0)
    tab.scroll_by(css("#returns-grid"), 300.0 + F64(rng.below(100)), F64(rng.below(9000)))
    (area, inset, along) = (uncovered(tab), 1.0 + F64(rng.below(16)), rng.float())
    (x, y) = match turn % 4 {
      0 => (area.x + area.width * along, area.y + inset)
      1 => (area.x + area.width * along, area.y + area.height - inset)
      2 => (area.x + inset, area.y + area.height * along)
      else => (area.x + area.width - inset, area.y + area.height * along)
    }

    (precinct, heading) = cell_at(tab, x, y) else continue
    tried += 1
    point(tab, x, y)
    click_slowly(tab)
    expect tab.texts(css("tr:has(td[aria-selected=true]) .precinct-number")) == [precinct]
    expect tab.attribute(css("td[aria-selected=true]"), "data-label") == heading

    // Had that been the first half of a double click, the second would land here.
    if not Figure.all.any(figure => figure.label == heading) { continue }
    tab.double_click(css("body"))
    expect tab.texts(css("tr:has(input) .precinct-number")) == [precinct]
    expect tab.name_of(css("[role=grid] input")) == heading
    tab.press("escape")
  }

  expect tried >= 10
}

test "rows that move under a pointer that's held still aren't selected" {
  set_time_limit(120s)
  (tab, other) = (open_tab("/"), open_tab("/"))
  tab.type("Show", "Unresolved")
  point_at_middle(tab, cell(103, "scanned"))
  tab.pointer_down()
  correct(other, 102, "scanned", "802")
  wait(100ms)
  tab.pointer_up()
  expect tab.count(cell(102, "scanned")) == 0 and selected(tab) == ["666"]
}

test "the keys never leave the cursor under the headings or the pinned column" {
  set_time_limit(120s)
  width = each(769, 390)
  tab = open_scrolled("Nothing")
  tab.resize(width, 800)
  tab.click(cell(110, "check_ins"))
  for key in ["end", "pagedown", "pagedown"] { tab.press(key) }
  for key in List.filled(9, "left") + List.filled(20, "up") {
    tab.press(key)
    (cursor, area) = (tab.bounding_box(css("td.is-current")), uncovered(tab))
    expect cursor.x >= area.x - 2.0 and cursor.y >= area.y - 2.0
  }
}
