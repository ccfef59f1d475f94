import test_tabs { BrowserTab, css, open_tab }
import ../clerk { begin_canvass, cell, correct, fold, headline, sort_by }
import ../pike { numbered_csv }

with test_tabs

fn rows(tab: BrowserTab) -> List<Text> { tab.texts(css(".returns tr")) }

test "paper has the rows that the screen has, however they're filtered, sorted, grouped or folded" {
  set_time_limit(120s)
  grouping = each("Polling place", "Scanner", "Nothing")
  tab = open_tab("/")
  correct(tab, 108, "scanned", "5,830")
  correct(tab, 103, "unused", "blank")
  tab.resize(1280, 3000)
  tab.type("Show", "Unresolved")
  tab.type("Group by", grouping)
  sort_by(tab, "Unexplained")
  if grouping == "Polling place" { fold(tab, "Elks Lodge") }

  (on_screen, verdict) = (rows(tab), tab.texts(css(".front, .footnote mark")))
  expect on_screen.size >= 40 and on_screen.any(row => row.contains(" 538 5,830 "))
  tab.set_printing(true)
  expect rows(tab) == on_screen and tab.texts(css(".front, .footnote mark")) == verdict
}

test "all of 2,000 precincts print, with the verdict" {
  set_time_limit(240s)
  tab = open_tab("/")
  begin_canvass(tab, "Large County", numbered_csv(2000))
  tab.set_printing(true)
  printed = rows(tab)
  expect headline(tab) == "200 ballots unexplained" and printed.size == 2501
  expect printed[2496] == "Hall 500 1 1 4,000 2,401 20 20 1,560 2,420"
  expect printed[2500] == "P2000 Style A · Scanner 2000 1 1 1,000 601 5 5 390 605 +1 +1"
  expect printed.filter_map(row => row.cut(' ').0.strip_prefix("P")?.to_int())
    == List.filled_by(2000, at => at + 1)
}

test "after printing, the table is scrolled as it was, and the keys go to the same cell" {
  set_time_limit(120s)
  tab = open_tab("/")
  tab.scroll_by(css("#returns-grid"), 0.0, 3000.0)
  tab.click(cell(184, "scanned"))
  before = tab.bounding_box(cell(184, "scanned"))
  tab.set_printing(true)
  tab.set_printing(false)
  expect tab.bounding_box(cell(184, "scanned")) == before
  tab.press("delete")
  expect tab.texts(css(".outcome")) == ["Precinct 184 balanced → incomplete"]
}

test "paper strikes out a first report, counts the hidden, and has the sidebar after a short table" {
  set_time_limit(120s)
  tab = open_tab("/")
  correct(tab, 105, "spoiled", "13")
  tab.click(cell(105, "issued"))
  tab.type("Search", "105")
  tab.set_printing(true)
  expect rows(tab)[1..] == [
    "Alder Creek School 14 14 28 6,600 4,349 65 23 2,163 4,372 with 5 hidden",
    "105 † Style A · Scanner 01A 0 700 473 blank 13 2 212 475 ✓ ✓",
  ]

  expect tab.texts(css(".printout del")) == ["blank"]
  expect tab.texts(css(".printout .corrected")) == ["13"]
  expect tab.is_visible(css(".sidebar"))
  printed = tab.bounding_box(css(".printout"))
  expect tab.bounding_box(css(".sidebar")).y >= printed.y + printed.height

  tab.set_printing(false)
  tab.click("Show all")
  tab.set_printing(true)
  expect rows(tab).size == 337 and not tab.is_visible(css(".sidebar"))
}
