import test_tabs { BrowserTab, css, open_tab }
import extra/data_table/clipboard_text
import ./clerk {
  cell, correct, fold, group_totals, in_precinct, open_mid_work, precincts_shown, saved_books,
  sort_by, tick_filter,
}
import ./rules/figures { Figure }

with test_tabs

test "a row shows its figures, both checks and what's unexplained" {
  tab = open_tab("/")
  expect tab.texts(in_precinct(103, "[data-cell]")) == ["1,200", "666", "9", "1", "510", "681"]
  expect tab.texts(in_precinct(103, ":is(.unexplained, .gap)")) == ["14", "−14", "−14"]
  expect tab.texts(in_precinct(101, ":is(.unexplained, .gap)")) == ["0", "✓", "✓"]
  expect tab.texts(in_precinct(105, "[data-cell]")) == ["700", "473", "blank", "2", "212", "475"]
  expect tab.texts(in_precinct(105, ":is(.unexplained, .gap)")) == ["?", "?", "✓"]
}

test "a hall's heading adds its over to its short, and marks the totals that have a blank" {
  tab = open_tab("/")
  expect group_totals(tab)[..2] == ["≥28", "45"]
  expect tab.texts(css(".subtotal"))[..6] == ["6,600", "4,349", "≥52", "23", "2,163", "4,372"]
}

test "grouping by scanner or by style gathers small errors" {
  tab = open_tab("/")
  tab.type("Group by", "Scanner")
  tab.type("Search", "21B")
  expect precincts_shown(tab) == "220 222 224 226" and group_totals(tab) == ["20"]
  tab.type("Group by", "Ballot style")
  tab.type("Search", "253")
  expect precincts_shown(tab) == "253" and group_totals(tab) == ["10"]
}

test "sorting brings the largest errors to the top, whichever way they go" {
  tab = open_tab("/")
  tab.type("Group by", "Nothing")
  sort_by(tab, "Unexplained")
  sort_by(tab, "Unexplained")
  expect precincts_shown(tab).starts_with("234 113 288 355 108 322 174 175")
}

test "overs and shorts are drawn to scale on their own sides, and a hall has both" {
  tab = open_tab("/")
  expect tab.attribute(in_precinct(102, ".bars"), "aria-label")
    == "0 short, 14 over. wrong scanner?"
  expect tab.texts(in_precinct(108, ".half")) == ["45", "swapped digits?"]
  expect tab.count(in_precinct(105, ".bar")) == 0 and tab.is_visible("incomplete")
  expect tab.texts(css(".table-group .half"))[..4] == ["14", "14", "45", ""]

  right_half = tab.bounding_box(in_precinct(102, ".half.over"))
  over = tab.bounding_box(in_precinct(102, ".bar"))
  short = tab.bounding_box(in_precinct(108, ".bar"))
  expect (over.x - right_half.x).abs() < 1.0 and (short.x + short.width - right_half.x).abs() < 1.0
  expect (over.width - right_half.width * 14.0 / 50.0).abs() < 1.0
  expect (short.width - right_half.width * 45.0 / 50.0).abs() < 1.0
}

test "each choice under Show lists its own precincts" {
  tab = open_tab("/")
  correct(tab, 108, "scanned", "583")
  tab.type("Show", "Unresolved")
  expect precincts_shown(tab).starts_with("102 103 105 113 121 133")
  tab.type("Show", "Over")
  expect precincts_shown(tab).starts_with("102 151 174 205")
  tab.type("Show", "Short")
  expect precincts_shown(tab).starts_with("103 113 121 133")
  tab.type("Show", "Incomplete")
  expect precincts_shown(tab) == "105 157 241 306 373"
  tab.type("Show", "Corrected")
  expect precincts_shown(tab) == "108"
}

test "no filter alters the verdict, or makes a group look clean" {
  tab = open_tab("/")
  verdict = tab.texts(css(".front"))
  tab.type("Search", "107")
  expect precincts_shown(tab) == "107" and group_totals(tab) == ["45"]
  expect tab.is_visible("with 3 hidden") and tab.is_visible("Showing 1 of 288 precincts.")
  expect tab.texts(css(".front")) == verdict
  tab.type("Show", "Over")
  expect precincts_shown(tab) == "" and tab.texts(css(".front")) == verdict
  tab.click("Show all")
  tick_filter(tab, "Ballot style", "Style M")
  expect precincts_shown(tab) == "121 186 253 314 366" and tab.texts(css(".front")) == verdict
}

test "no filter, sort or grouping touches the books, and nor does undoing a search" {
  set_time_limit(120s)
  tab = open_mid_work()
  books = saved_books(tab)
  for (field, typed) in [("Show", "Short"), ("Group by", "Scanner"), ("Search", "103")] {
    tab.type(field, typed)
    expect saved_books(tab) == books
  }

  for keys in ["ctrl+z", "ctrl+shift+z"] {
    tab.press_in("Search", keys)
    expect saved_books(tab) == books
  }

  sort_by(tab, "Unexplained")
  expect saved_books(tab) == books
  tab.click("Show all")
  expect saved_books(tab) == books
}

test "a filter still applies when Show leaves it nothing" {
  tab = open_tab("/")
  tick_filter(tab, "Polling place", "Armory")
  tab.type("Show", "Incomplete")
  expect tab.is_visible("Showing 0 of 288 precincts.")
}

test "the bars sort from the most short to the most over" {
  tab = open_tab("/")
  tab.type("Group by", "Nothing")
  sort_by(tab, "Short")
  expect precincts_shown(tab).starts_with("113 288 355 108 175 163")
  sort_by(tab, "Short")
  expect precincts_shown(tab).starts_with("234 322 174 268 379 151")
}

test "a precinct leaves the unresolved list once it balances" {
  tab = open_tab("/")
  tab.type("Show", "Unresolved")
  correct(tab, 105, "spoiled", "13")
  expect precincts_shown(tab).starts_with("102 103 108") and group_totals(tab)[0] == "28"
}

test "105's blank is copied as a word, and not as an empty cell" {
  tab = open_tab("/")
  tab.click(cell(105, "issued"))
  for _ in 0..3 { tab.press("shift+right") }
  tab.press("ctrl+c")
  expect copied_cells(tab) == [["700", "473", "blank", "2"]]
}

test "a blank that's copied alone, or at either end of a column, isn't lost" {
  tab = open_tab("/")
  tab.click(cell(105, "spoiled"))
  tab.press("ctrl+c")
  expect copied_cells(tab) == [["blank"]]
  for keys in ["shift+up", "ctrl+c"] { tab.press(keys) }
  expect copied_cells(tab) == [["19"], ["blank"]]
  for keys in ["shift+down", "shift+down", "ctrl+c"] { tab.press(keys) }
  expect copied_cells(tab) == [["blank"], ["5"]] and tab.is_visible("Copied 2 cells")
}

fn copied_cells(tab: BrowserTab) -> List<List<Text>> {
  clipboard_text.read(tab.copied() else panic("nothing was copied"))
}

// What a spreadsheet should get for a number or a mark in the table.
fn as_copied(shown: Str) -> Text {
  match shown {
    "?" => "blank"
    "✓" => "0"
    else => shown.replace(",", "").replace("≥", "").replace("+", "").replace("−", "-")
  }
}

test "every cell is copied as it's shown, and none as empty, whichever figure is blank" {
  set_time_limit(120s)
  tab = open_tab("/")

  // Each of the first hall's six precincts loses a different figure.
  for at, figure in Figure.all { correct(tab, 101 + at, figure.name, "") }
  tab.resize(1280, 1400)
  tab.type("Show", "Incomplete")
  sort_by(tab, "Scanned")
  fold(tab, "Creamery Hall")

  numbers = tab.texts(css(".precinct-number"))
  expect numbers.size == 9
  for keys in ["ctrl+c", "meta+c", "ctrl+shift+c"] {
    tab.set_clipboard("")
    tab.click(cell(101, "unused"))
    tab.press("ctrl+a")
    tab.press(keys)
    expect copied_cells(tab).map(cells => cells[0]) == numbers
    for cells in copied_cells(tab) {
      number = cells[0].to_int() else panic("it's a precinct's number")
      shown = tab.texts(in_precinct(number, ":is(.unexplained, [data-cell], .gap)"))
      expect cells[2..] == shown.map(text => as_copied(text)) and not cells.has("")
    }
  }
}
