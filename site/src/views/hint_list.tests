import test_tabs { BrowserTab, css, open_tab }
import ../clerk {
  accept_hint, cell, correct, headline, hint_button, in_precinct, open_hints, open_mid_work,
  press_hint, put_save, saved_books, saved_text,
}

with test_tabs

fn evidence(tab: BrowserTab, number: Int) -> List<Text> {
  tab.texts(css("[data-hint='{number}'] .evidence"))
}

test "each kind of hint gives its evidence" {
  tab = open_tab("/")
  expect evidence(tab, 151) == [
    "Precinct 151 is 23 over, and its neighbor 148 is 23 short. Perhaps 23 scanned ballots belong to 148.",
  ]
  expect evidence(tab, 300) == [
    "Precinct 300 is 6 short, and its neighbor 301 is 6 over. Perhaps 6 check-ins belong to 301.",
  ]
  expect evidence(tab, 108)
    == ["Precinct 108 is 45 short. It balances with 583 scanned ballots in place of 538."]
  expect evidence(tab, 234) == [
    "Precinct 234 is 150 over, which is 3 packs of 50. It balances with 225 unused ballots in place of 375.",
  ]
}

test "a hint changes nothing until it's recorded" {
  tab = open_tab("/")
  press_hint(tab, "102", "Review…")
  tab.click("Cancel")
  expect headline(tab) == "814 ballots unexplained" and tab.stored(:unsent, "canvass") is none
  press_hint(tab, "102", "Review…")
  expect tab.value("Reason") == "Ballots went into the wrong scanner"
  tab.click("Record")
  expect tab.texts(cell(102, "scanned")) + tab.texts(cell(103, "scanned")) == ["802", "680"]
  expect headline(tab) == "786 ballots unexplained" and evidence(tab, 102).is_empty()
}

test "setting a hint aside explains nothing, and it can be brought back" {
  tab = open_tab("/")
  press_hint(tab, "102", "Set aside")
  tab.reload()
  expect evidence(tab, 102).is_empty() and headline(tab) == "814 ballots unexplained"
  tab.click("Bring back 1 hint")
  expect evidence(tab, 102).size == 1
}

test "no hint's button touches the books, even with something to undo and to redo" {
  set_time_limit(120s)
  tab = open_mid_work()
  books = saved_books(tab)
  for button in ["Show in table", "Set aside"] {
    open_hints(tab)
    press_hint(tab, "102", button)
    expect saved_books(tab) == books
  }

  tab.click("Bring back 1 hint")
  expect saved_books(tab) == books
  press_hint(tab, "102", "Review…")
  tab.click("Recounted")
  expect saved_books(tab) == books and headline(tab) == "769 ballots unexplained"
  tab.click("Cancel")
  expect saved_books(tab) == books
}

test "a double click doesn't also set aside the hint that moves up" {
  tab = open_tab("/")
  tab.double_click(hint_button("102", "Set aside"))
  expect tab.is_visible("Bring back 1 hint")
}

test "hints follow the clerk's own corrections, and say when they compete" {
  tab = open_tab("/")
  correct(tab, 104, "unused", "171")
  open_hints(tab)
  expect evidence(tab, 104)
    == ["Precinct 104 is 72 short. It balances with 91 spoiled ballots in place of 19."]
  expect tab.count(css("[data-hint='102'] .warning")) == 0
  correct(tab, 101, "scanned", "671")
  open_hints(tab)
  expect tab.texts(css("[data-hint='102'] .warning"))
    == ["1 other hint fits too.", "1 other hint fits too."]
}

test "Show in table gets past a search and a folded group" {
  tab = open_tab("/")
  tab.type("Search", "344")
  tab.click(css(".table-group button"))
  tab.type("Search", "Armory")
  press_hint(tab, "344", "Show in table")
  expect tab.texts(css(".is-current .precinct-number")) == ["344"]
  expect tab.bounding_box(in_precinct(344, ".bars")).overlaps(tab.bounding_box(css(".data-grid")))
}

test "a hint that's under review in two tabs moves its ballots once" {
  set_time_limit(120s)
  (first, second) = (open_tab("/"), open_tab("/"))
  press_hint(first, "102", "Review…")
  press_hint(second, "102", "Review…")
  first.click("Record")
  second.press_in("Reason", "enter")
  expect second.texts(cell(102, "scanned")) + second.texts(cell(103, "scanned")) == ["802", "680"]
  expect second.has_text(css("dialog"), "another tab") and second.is_disabled("Record")
}

test "a hint can't be recorded once another tab has explained its precinct some other way" {
  set_time_limit(120s)
  (first, second) = (open_tab("/"), open_tab("/"))
  press_hint(first, "113", "Review…")
  correct(second, 113, "issued", "1200")
  first.press_in("Reason", "enter")
  expect headline(first) == "764 ballots unexplained"
  expect first.has_text(css("dialog"), "another tab") and first.is_disabled("Record")
}

test "a tab that slept through a hint's being recorded can't record it again" {
  tab = open_tab("/")
  accept_hint(tab, "102")
  recorded = saved_text(tab)
  tab.click("Undo")
  press_hint(tab, "102", "Review…")
  put_save(tab, recorded, is_heard: false)
  tab.click("Record")
  expect saved_books(tab).journal.size == 1 and tab.has_text(css("dialog"), "another tab")
}

test "no hint would turn 110 from 7 short to 7 over" {
  tab = open_tab("/")
  at_first = tab.texts(css("[data-hint]"))
  correct(tab, 109, "scanned", "838")
  correct(tab, 110, "unused", "364")
  open_hints(tab)
  expect headline(tab) == "828 ballots unexplained"
  expect evidence(tab, 109) + evidence(tab, 110) == []
  expect at_first.size == 19 and tab.texts(css("[data-hint]")) == at_first
}

test "104 and 106 share a scanner, so it's the precinct that was wrong" {
  tab = open_tab("/")
  correct(tab, 104, "scanned", "740")
  correct(tab, 106, "scanned", "969")
  open_hints(tab)
  expect headline(tab) == "832 ballots unexplained"
  expect evidence(tab, 104)[0].ends_with("Perhaps 9 scanned ballots belong to 106.")
  expect tab.texts(css("[data-hint='104'] h3")) == ["Wrong precinct?"]
  expect tab.texts(css("[data-hint='102'] h3")) == ["Wrong scanner?"]
  for number in [104, 106] {
    expect tab.texts(in_precinct(number, ".bars i")) == ["wrong precinct?"]
  }

  press_hint(tab, "104", "Review…")
  expect tab.value("Reason") == "Ballots were counted under the wrong precinct"
  tab.click("Record")
  expect headline(tab) == "814 ballots unexplained"
}

test "a box, a poll book, digits and packs each have their own remark and suggested reason" {
  set_time_limit(120s)
  tab = open_tab("/")
  for (precinct, remark, reason, left) in [
    ("174", "Wrong box?", "Unused ballots were packed in a neighbor's box", 738),
    ("300", "Wrong poll book?", "Voters signed a neighbor's poll book", 726),
    ("108", "Swapped digits?", "Two digits were swapped", 681),
    ("113", "Pack miscount?", "The packs were miscounted", 631),
  ] {
    expect tab.texts(css("[data-hint='{precinct}'] h3")) == [remark]
    press_hint(tab, precinct, "Review…")
    expect tab.value("Reason") == reason
    tab.click("Record")
    expect headline(tab) == "{left} ballots unexplained"
  }
}
