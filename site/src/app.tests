import json
import test_tabs { BrowserTab, css, open_tab }
import ./clerk { Save, correct, headline, open_hints }
import ./county/larkin
import ./county/mistakes
import ./county/precincts { first_number, true_figures }
import ./rules/change { Correction }
import ./rules/ledger { Entry, Ledger }

with test_tabs

// These totals were added up by hand from county/mistakes.stet.
test "the verdict adds overs to shorts, and owns up to the blanks" {
  tab = open_tab("/")
  expect tab.texts(css("h1")) == ["814 ballots unexplained"]
  expect tab.texts(css(".deck")) == [
    "408 over and 406 short in 39 precincts, which an ordinary total would pass off as 2. "
      + "So far 244 of 288 balance, and blanks in 5 could hide more.",
  ]
}

// Opens the page with every mistake put right, other than those in some precincts.
fn open_with_only(left: [Int]) -> BrowserTab {
  var books = Ledger(larkin.reported)
  for mistake in mistakes.all {
    if left.has(mistake.number) { continue }
    (row, figure) = (mistake.number - first_number, mistake.figure)
    (from, to) = (larkin.reported[row].get(figure), true_figures(mistake.number).get(figure))
    fix = Correction { row, figure, from, to }
    entry = Entry { change: :correct([fix]), reason: "Recounted", at: Clock.now() }
    expect books.record(entry, books.figures())
  }

  tab = open_tab("/")
  tab.store(:unsent, "canvass", json.encode(Save { books }))
  tab
}

test "the county isn't reconciled until the last ballot is found and the last blank filled" {
  tab = open_with_only([105, 108])
  expect tab.texts(css(".deck"))[0].starts_with("0 over and 45 short in 1 precinct. So far 286")
  correct(tab, 108, "scanned", "583")
  expect headline(tab) == "1 precinct incomplete"
  correct(tab, 105, "spoiled", "13")
  expect headline(tab) == "Every ballot accounted for"
  open_hints(tab)
  expect tab.is_visible("There's nothing left to explain.")
}

test "the guide opens and closes" {
  tab = open_tab("/")
  tab.click("Guide")
  expect tab.is_visible("The paper check.")
  tab.click("Back to the returns")
  expect not tab.is_visible("The paper check.")
}

test "clicking and typing at random breaks nothing" {
  set_time_limit(120s)
  tab = open_tab("/")
  expect tab.run_random_steps(60) succeeds
}

test "on a phone, the sidebar is a drawer over the table" {
  tab = open_tab("/")
  tab.resize(390, 800)
  expect not tab.overflows_horizontally(css("html")) and not tab.is_visible(css("#sidebar-content"))
  open_hints(tab)
  expect tab.is_visible(css("#sidebar-content"))
  tab.click(css("[data-hint='151'] button", text: "Show in table"))
  expect not tab.is_visible(css("#sidebar-content"))
  correct(tab, 151, "scanned", "506")
  expect headline(tab) == "791 ballots unexplained"
}
