import test_tabs { css, open_tab }
import ../clerk { cell, correct, enter, give_reason, headline, open_hints }

with test_tabs

test "the journal lists each change with its reason, newest first" {
  tab = open_tab("/")
  tab.click("Journal (0)")
  expect tab.has_text(css(".sidebar"), "Nothing has been changed.")
  enter(tab, 105, "spoiled", "13")
  give_reason(tab, "Opened the envelope")
  tab.click(cell(102, "scanned"))
  tab.paste(css("[role=grid]"), "802\n680")
  give_reason(tab, "Sorted the bins")
  tab.click("Journal (2)")
  expect tab.texts(css(".entry :is(b, li, .standfirst)")) == [
    "Corrected 2 figures",
    "scanned in 102 from 816 to 802",
    "scanned in 103 from 666 to 680",
    "Sorted the bins",
    "Corrected spoiled in 105 from blank to 13",
    "Opened the envelope",
  ]
}

test "one Undo takes back both sides of a reassignment and no more, even after a reload" {
  tab = open_tab("/")
  expect tab.is_disabled("Undo") and tab.is_disabled("Redo")
  correct(tab, 108, "scanned", "583")
  open_hints(tab)
  tab.click(css("[data-hint='102'] button", text: "Review…"))
  tab.click("Record")
  tab.reload()
  tab.click("Undo")
  expect tab.is_visible("Undone: Moved 14 scanned ballots from 102 to 103.")
  expect tab.texts(cell(102, "scanned")) + tab.texts(cell(103, "scanned")) == ["816", "666"]
  expect headline(tab) == "769 ballots unexplained"
  tab.click("Redo")
  expect headline(tab) == "741 ballots unexplained" and tab.is_disabled("Redo")
}

test "the keys undo and redo, but not from inside a dialog" {
  tab = open_tab("/")
  correct(tab, 108, "scanned", "583")
  tab.press("ctrl+z")
  tab.press("ctrl+z")
  expect headline(tab) == "814 ballots unexplained"
  tab.press("ctrl+shift+z")
  enter(tab, 101, "spoiled", "6")
  tab.press_in("Cancel", "ctrl+z")
  expect headline(tab) == "769 ballots unexplained"
}

test "entries that were undone outlast a reload, and are redone in order" {
  tab = open_tab("/")
  correct(tab, 108, "scanned", "580")
  correct(tab, 108, "scanned", "583")
  tab.click("Undo")
  tab.click("Undo")
  tab.reload()
  expect tab.texts(cell(108, "scanned")) == ["538"]
  tab.click("Redo")
  expect tab.texts(cell(108, "scanned")) == ["580"]
  tab.click("Redo")
  expect tab.texts(cell(108, "scanned")) == ["583"]
}

test "two tabs that undo, redo and record by turns leave a save that can be read" {
  set_time_limit(120s)
  (first, second) = (open_tab("/"), open_tab("/"))
  correct(first, 108, "scanned", "580")
  enter(first, 108, "scanned", "583")
  second.click("Undo")
  expect first.is_disabled("Record")
  second.click("Redo")
  give_reason(first, "Recounted")
  second.click("Undo")
  correct(first, 108, "scanned", "581")
  expect second.is_disabled("Redo")
  second.reload()
  expect second.texts(cell(108, "scanned")) == ["581"] and second.is_visible("Journal (2)")
}

test "Undo names what it took back, even in a tab that slept through another's change" {
  tab = open_tab("/")
  correct(tab, 108, "scanned", "583")
  correct(tab, 105, "spoiled", "13")
  both = tab.stored(:unsent, "canvass") else panic("it was just saved")
  tab.click("Undo")
  tab.reload()
  tab.store(:unsent, "canvass", both, is_heard: false)
  tab.click("Undo")
  expect tab.texts(cell(105, "spoiled")) + tab.texts(cell(108, "scanned")) == ["blank", "583"]
  expect tab.texts(css(".toasts")) == ["Undone: Corrected spoiled in 105 from blank to 13. ×"]
}
