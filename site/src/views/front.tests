import test_tabs { BoundingBox, BrowserTab, css, open_tab }
import ../clerk { cell, correct, give_reason, headline, in_precinct, precincts_shown, tick_filter }
import ../rules/figures { Figure }

with test_tabs

// Each of these shows precinct 108, and hides most of the county's errors.
table Filter | precincts_left: Int {
  search     | 1
  show       | 21
  place      | 4
  style      | 23
  scanner    | 2
}

fn apply(tab: BrowserTab, filter: Filter) {
  match filter {
    :search => tab.type("Search", "108")
    :show => tab.type("Show", "Short")
    :place => tick_filter(tab, "Polling place", "Armory")
    :style => tick_filter(tab, "Ballot style", "Style A")
    :scanner => tick_filter(tab, "Scanner", "Scanner 02B")
  }
}

// The verdict's words and totals, and the place and size of every mark on its chart.
fn verdict(tab: BrowserTab) -> (List<Text>, List<BoundingBox>) {
  marks = tab.bounding_boxes(css(".front .spike i"))
  expect marks.size >= 44
  (tab.texts(css(".front")), marks)
}

fn scanned_total(tab: BrowserTab) -> Text { tab.texts(css(".county-totals dd"))[1] }

test "no filter alters the verdict, before or after a correction that's made under it" {
  set_time_limit(120s)
  filter = each(Filter.search, Filter.show, Filter.place, Filter.style, Filter.scanner)
  tab = open_tab("/")
  at_first = verdict(tab)
  apply(tab, filter)
  expect tab.texts(css(".footnote mark")) == ["Showing {filter.precincts_left} of 288 precincts."]
  expect verdict(tab) == at_first and scanned_total(tab) == "≥170,133"

  correct(tab, 108, "scanned", "583")
  expect headline(tab) == "769 ballots unexplained" and scanned_total(tab) == "≥170,178"
  corrected = verdict(tab)
  tab.click("Undo")
  expect verdict(tab) == at_first
  tab.click("Redo")
  tab.click("Show all")
  expect verdict(tab) == corrected
}

test "all the filters at once don't alter the verdict, even when they leave nothing" {
  set_time_limit(120s)
  tab = open_tab("/")
  at_first = verdict(tab)
  for filter in Filter.all { apply(tab, filter) }
  expect precincts_shown(tab) == "108" and verdict(tab) == at_first
  for showing in ["Over", "Incomplete", "Corrected"] {
    tab.type("Show", showing)
    expect precincts_shown(tab) == "" and verdict(tab) == at_first
  }
}

test "a paste under a filter skips the precincts that are hidden" {
  tab = open_tab("/")
  apply(tab, :show)
  tab.click(cell(103, "scanned"))
  tab.paste(css("[role=grid]"), "680\n583")
  expect tab.texts(css(".outcome"))
    == ["Precinct 103 14 short → balanced", "Precinct 108 45 short → balanced"]
  give_reason(tab, "Recounted")
  expect headline(tab) == "755 ballots unexplained"
}

test "in a short window, the verdict still owns up to the blanks" {
  tab = open_tab("/")
  tab.resize(844, 390)
  expect tab.has_text(css(".front"), "could hide more")
}

test "a screen reader isn't told that a hall with a blank has nothing over or short" {
  tab = open_tab("/")
  tab.type("Search", "157")
  expect tab.name_of(css(".table-group .bars")) == "0 short, 0 over, and a blank could hide more."
}

// Every account that the page gives of precinct 107, of its hall and of the county.
fn accounts(tab: BrowserTab) -> List<Text> {
  var found: List<Text> = [
    tab.texts(css(".worksheet h2")).join(""),
    tab.texts(in_precinct(107, ".unexplained")).join(""),
    tab.name_of(in_precinct(107, ".bars")),
    tab.texts(css(".table-group .unexplained")).join(""),
    tab.name_of(css(".table-group .bars")),
  ]

  // There's a size for each of the layouts in narrow.css, and then the usual one.
  for (width, height) in [(390, 800), (390, 660), (1000, 500), (844, 390), (1280, 800)] {
    tab.resize(width, height)
    found.push(tab.texts(css(".front")).join(""))
  }

  found
}

test "no account reads the same with a blank as with figures that balance, in any window" {
  set_time_limit(120s)
  tab = open_tab("/")
  tab.type("Search", "107")
  tab.click(cell(107, "issued"))
  balanced = accounts(tab)
  for figure in Figure.all {
    tab.click(cell(107, figure.name))
    tab.press("delete")
    give_reason(tab, "Illegible")
    for at, account in accounts(tab) { expect account != balanced[at] }
    tab.click("Undo")
  }
}
