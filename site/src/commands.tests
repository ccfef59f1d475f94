import csv
import test_tabs { BrowserTab, css, open_tab }
import ./clerk { correct, enter, give_reason, headline }

with test_tabs

// The file's rows, whichever of their cells the writer chose to quote.
fn downloaded(tab: BrowserTab) -> List<Text> {
  csv.rows(tab.downloads()[0].text(), ',').map(cells => cells.join(","))
}

test "the returns download has every precinct, however the table is filtered" {
  tab = open_tab("/")
  correct(tab, 108, "scanned", "580")
  tab.type("Search", "Armory")
  tab.click("More")
  tab.click("Download the returns")
  lines = downloaded(tab)
  expect lines.size == 289 and lines[0].split(',').list().size == 18
  expect lines[5]
    == "105,Alder Creek School,A,01A,incomplete,?,700,473,blank,2,212,475,700,473,blank,2,212,475"
  expect lines[8] == "108,Armory,A,02B,3 short,3,900,580,11,6,300,589,900,538,11,6,300,589"
}

test "the journal download has both sides of a move, and no reason runs as a formula" {
  tab = open_tab("/")
  tab.click(css("[data-hint='102'] button", text: "Review…"))
  give_reason(tab, "Wrong bin")
  enter(tab, 102, "scanned", "800")
  give_reason(tab, "=802-2")
  tab.click("More")
  tab.click("Download the journal")
  lines = downloaded(tab)
  expect lines.map(line => line.cut(',').0)[1..] == ["1", "1", "2"]
  expect lines[1].ends_with("Reassignment,102,Scanned,816,802,Wrong bin")
  expect lines[2].ends_with("Reassignment,103,Scanned,666,680,Wrong bin")
  expect lines[3].ends_with("Correction,102,Scanned,802,800,'=802-2")
}

test "starting over asks first" {
  tab = open_tab("/")
  correct(tab, 108, "scanned", "583")
  tab.click("More")
  tab.click("Start over…")
  tab.click("Cancel")
  expect headline(tab) == "769 ballots unexplained"
  tab.click("More")
  tab.click("Start over…")
  tab.click("Erase the journal")
  expect headline(tab) == "814 ballots unexplained" and tab.is_disabled("Undo")
}
