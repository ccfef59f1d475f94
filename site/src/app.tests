import json
import test_tabs { css, open_tab }
import ./clerk {
  Save, accept_hint, begin_canvass, correct, download, enter, give_reason, headline, in_precinct,
  journal_lines, offer, open_hints, open_with_save, precincts_shown, press_hint, sort_by,
  update_command,
}
import ./county/larkin
import ./county/mistakes
import ./county/precincts { first_number, true_figures }
import ./pike { heading_row, numbered_csv }
import ./rules/change { Correction }
import ./rules/ledger { Entry, Ledger }

with test_tabs

// These totals were added up by hand from county/mistakes.stet.
test "the verdict adds overs to shorts, and owns up to the blanks" {
  tab = open_tab("/")
  expect tab.texts(css("h1")) == ["814 ballots unexplained"]
  expect tab.texts(css(".deck")) == [
    "408 over and 406 short in 39 precincts, which an ordinary total would pass off as 2. "
      + "So far 244 of 288 balance, and blanks in 5 could hide more.",
  ]
}

// A save with every mistake put right, other than those in some precincts.
fn save_with_only(left: [Int]) -> Text {
  var books = Ledger(larkin.reported)
  for mistake in mistakes.all {
    if left.has(mistake.number) { continue }
    (row, figure) = (mistake.number - first_number, mistake.figure)
    (from, to) = (larkin.reported[row].get(figure), true_figures(mistake.number).get(figure))
    fix = Correction { row, figure, from, to }
    entry = Entry { change: :correct([fix]), reason: "Recounted", at: Clock.now() }
    expect books.record(entry, books.figures())
  }

  json.encode(Save { books })
}

test "the county isn't reconciled until the last ballot is found and the last blank filled" {
  tab = open_with_save(save_with_only([105, 108]))
  expect tab.texts(css(".deck"))[0].starts_with("0 over and 45 short in 1 precinct. So far 286")
  correct(tab, 108, "scanned", "583")
  expect headline(tab) == "1 precinct incomplete"
  correct(tab, 105, "spoiled", "13")
  expect headline(tab) == "Every ballot accounted for"
  open_hints(tab)
  expect tab.is_visible("There's nothing left to explain.")
}

const elm_csv = """
  Precinct,Polling place,Ballot style,Scanner,Issued,Scanned,Spoiled,Provisional,Unused,Check-ins
  1,Grange,A,1,1000,621,5,3,380,615
  2,Grange,A,2,800,488,4,0,308,488
  3,Library,B,3,600,345,2,3,241,357
  """

test "the first canvass in README.md runs as shown" {
  set_time_limit(120s)
  tab = open_tab("/")
  begin_canvass(tab, "Elm County", elm_csv)
  expect headline(tab) == "18 ballots unexplained"
  expect tab.texts(css(".gap")) == ["+9", "+9", "✓", "✓", "−9", "−9"]

  enter(tab, 1, "scanned", "612")
  for label in ["Checked the scanner tape", "Record"] { tab.click(label) }
  expect headline(tab) == "9 ballots unexplained" and tab.texts(in_precinct(1, "del")) == ["621"]
  expect journal_lines(tab)[0].ends_with("scanned in 1 from 621 to 612 Checked the scanner tape")

  open_hints(tab)
  expect tab.texts(css("[data-hint] h3")) == ["Swapped digits?"]
  accept_hint(tab, "3")
  expect headline(tab) == "Every ballot accounted for"
  expect download(tab, "Download the journal").name == "elm-journal.csv"
}

test "the guide opens and closes" {
  tab = open_tab("/")
  tab.click("Guide")
  expect tab.is_visible("The paper check.")
  expect tab.has_text(css(".guide"), "undo your correction, unless an update in between sent")
  tab.click("Back to the returns")
  expect not tab.is_visible("The paper check.")
}

test "clicking and typing at random breaks nothing" {
  set_time_limit(120s)
  tab = open_tab("/")
  expect tab.run_random_steps(60) succeeds
}

test "on a phone, the sidebar is a drawer over the table" {
  tab = open_tab("/")
  tab.resize(390, 800)
  expect not tab.overflows_horizontally(css("html")) and not tab.is_visible(css("#sidebar-content"))
  open_hints(tab)
  expect tab.is_visible(css("#sidebar-content"))
  press_hint(tab, "151", "Show in table")
  expect not tab.is_visible(css("#sidebar-content"))
  correct(tab, 151, "scanned", "506")
  expect headline(tab) == "791 ballots unexplained"
}

test "a county of 2,000 precincts can be corrected, sorted and updated throughout" {
  set_time_limit(240s)
  tab = open_tab("/")
  begin_canvass(tab, "Large County", numbered_csv(2000))
  expect headline(tab) == "200 ballots unexplained" and tab.has_text(css(".deck"), "1,800 of 2,000")
  tab.click(css("[data-cell='P10-scanned']"))
  tab.paste(css("[role=grid]"), "600")
  give_reason(tab, "Recounted")
  expect headline(tab) == "199 ballots unexplained"
  for _ in 0..2 { sort_by(tab, "Unexplained") }
  tab.click("Undo")
  tab.scroll_by(css("#returns-grid"), 0.0, -100_000.0)
  expect precincts_shown(tab).starts_with("P10 P9 P11 P12 P20 ")

  offer(tab, update_command, numbered_csv(2000).replace(",390,", ",391,"))
  give_reason(tab, "Recounted")
  tab.click("Journal (1)")
  tab.scroll_by(css(".outcomes"), 0.0, 100_000.0)
  expect tab.is_visible("unused in P2000 from 390 to 391")
  expect headline(tab) == "2,200 ballots unexplained"
}

test "a crowded hall has all its hints, but draws only those in view" {
  set_time_limit(120s)
  rows = List.filled_by(40, at => "{at},Arena,A,{at},100,{if at < 20 { 51 } else { 49 }},0,0,50,50")
  tab = open_tab("/")
  begin_canvass(tab, "Arena County", "{heading_row}{rows.join("\n")}")
  expect tab.is_visible("Hints (400)") and tab.count(css(".brief")) < 100
  expect tab.texts(css(".brief .warning"))[0] == "38 other hints fit too."
  tab.scroll_by(css("#sidebar-content"), 0.0, 100_000.0)
  expect tab.has_text(css(".sidebar"), "Precinct 19 is 1 over, and its neighbor 39 is 1 short.")
}
