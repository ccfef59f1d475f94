import test_tabs { BrowserTab, css, open_tab, role }
import ../clerk { cell, correct, give_reason, headline }

with test_tabs

fn begin_reassigning(tab: BrowserTab, number: Int) {
  tab.click(cell(number, "issued"))
  tab.click("Reassign ballots…")
}

test "a short precinct is offered its neighbors' ballots, and can take just some" {
  tab = open_tab("/")
  begin_reassigning(tab, 103)
  expect tab.value("To precinct") == "103" and tab.value("How many") == "14"
  expect tab.is_disabled("Record")
  tab.press_in("From precinct", "down")
  expect tab.texts(css("[role=option] b")) == ["101", "102", "104", "105", "106"]
  tab.click(css("[role=option]", showing: "102"))
  tab.type("How many", "10")
  tab.click("Record")
  expect tab.is_visible("Every change needs a reason.")
  give_reason(tab, "Found ten in the wrong bin")
  expect tab.texts(cell(102, "scanned")) + tab.texts(cell(103, "scanned")) == ["806", "676"]
  expect headline(tab) == "794 ballots unexplained"
}

test "a reassignment that can't be made says why" {
  tab = open_tab("/")
  begin_reassigning(tab, 102)
  tab.type("To precinct", "102")
  expect tab.texts(role(:alert)) == ["Choose two different precincts."]
  tab.type("To precinct", "105")
  tab.type("How many", "817")
  expect tab.texts(role(:alert)) == ["That's more than the precinct has."]
  tab.type("How many", "1")
  expect tab.is_enabled("Record")
  tab.type("Counted as", "Spoiled")
  expect tab.has_text(role(:alert), "a blank isn't a zero") and tab.is_disabled("Record")
}

test "another tab's change stops a reassignment only if it's to one of the same precincts" {
  set_time_limit(120s)
  (first, second) = (open_tab("/"), open_tab("/"))
  begin_reassigning(first, 102)
  first.type("To precinct", "103")
  correct(second, 108, "scanned", "583")
  expect first.is_enabled("Record")
  correct(second, 103, "scanned", "680")
  expect first.is_disabled("Record") and first.has_text(role(:alert), "another tab")
}

test "a move takes at least one ballot, and can fill a figure but not overfill it" {
  set_time_limit(120s)
  tab = open_tab("/")
  correct(tab, 101, "scanned", "999,990")
  begin_reassigning(tab, 102)
  tab.type("To precinct", "101")
  expect tab.value("How many") == "14" and tab.is_disabled("Record")
  expect tab.texts(role(:alert)) == ["That's more than a figure can hold."]
  tab.type("How many", "0")
  expect tab.texts(role(:alert)) == ["Move at least one ballot."] and tab.is_disabled("Record")
  tab.type("How many", "9")
  expect tab.is_enabled("Record")
  expect tab.texts(css(".revision")) == ["Scanned 816 → 807", "Scanned 999,990 → 999,999"]
}
