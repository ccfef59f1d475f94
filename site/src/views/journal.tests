import test_tabs { css, open_tab, wait }
import ../clerk {
  accept_hint, cell, correct, enter, give_reason, headline, journal_download, journal_lines,
  open_hints, put_save, saved_text,
}

with test_tabs

test "the journal lists each change with its reason, newest first" {
  tab = open_tab("/")
  tab.click("Journal (0)")
  expect tab.has_text(css(".sidebar"), "Nothing has been changed.")
  enter(tab, 105, "spoiled", "13")
  give_reason(tab, "Opened the envelope")
  tab.click(cell(102, "scanned"))
  tab.paste(css("[role=grid]"), "802\n680")
  give_reason(tab, "Sorted the bins")
  tab.click("Journal (2)")
  expect tab.texts(css(".entry :is(b, li, .standfirst)")) == [
    "Corrected 2 figures",
    "scanned in 102 from 816 to 802",
    "scanned in 103 from 666 to 680",
    "Sorted the bins",
    "Corrected spoiled in 105 from blank to 13",
    "Opened the envelope",
  ]
}

test "one Undo takes back both sides of a reassignment and no more, even after a reload" {
  tab = open_tab("/")
  expect tab.is_disabled("Undo") and tab.is_disabled("Redo")
  correct(tab, 108, "scanned", "583")
  open_hints(tab)
  accept_hint(tab, "102")
  tab.reload()
  tab.click("Undo")
  expect tab.is_visible("Undone: Moved 14 scanned ballots from 102 to 103.")
  expect tab.texts(cell(102, "scanned")) + tab.texts(cell(103, "scanned")) == ["816", "666"]
  expect headline(tab) == "769 ballots unexplained"
  tab.click("Redo")
  expect headline(tab) == "741 ballots unexplained" and tab.is_disabled("Redo")
}

test "the keys undo and redo, but not from inside a dialog" {
  tab = open_tab("/")
  correct(tab, 108, "scanned", "583")
  tab.press("ctrl+z")
  tab.press("ctrl+z")
  expect headline(tab) == "814 ballots unexplained"
  tab.press("ctrl+shift+z")
  enter(tab, 101, "spoiled", "6")
  tab.press_in("Cancel", "ctrl+z")
  expect headline(tab) == "769 ballots unexplained"
}

test "entries that were undone outlast a reload, and are redone in order" {
  tab = open_tab("/")
  correct(tab, 108, "scanned", "580")
  correct(tab, 108, "scanned", "583")
  tab.click("Undo")
  tab.click("Undo")
  tab.reload()
  expect tab.texts(cell(108, "scanned")) == ["538"]
  tab.click("Redo")
  expect tab.texts(cell(108, "scanned")) == ["580"]
  tab.click("Redo")
  expect tab.texts(cell(108, "scanned")) == ["583"]
}

test "Undo names what it took back, even in a tab that slept through another's change" {
  tab = open_tab("/")
  correct(tab, 108, "scanned", "583")
  correct(tab, 105, "spoiled", "13")
  both = saved_text(tab)
  tab.click("Undo")
  tab.reload()
  put_save(tab, both, is_heard: false)
  tab.click("Undo")
  expect tab.texts(cell(105, "spoiled")) + tab.texts(cell(108, "scanned")) == ["blank", "583"]
  expect tab.texts(css(".toasts")) == ["Undone: Corrected spoiled in 105 from blank to 13. ×"]
}

test "an undone change keeps its number, time and reason, through a later change and a reload" {
  set_time_limit(120s)
  tab = open_tab("/")
  correct(tab, 108, "scanned", "583")
  wait(1m)
  tab.click("Undo")
  wait(1m)
  correct(tab, 113, "unused", "579")
  tab.reload()
  expect headline(tab) == "764 ballots unexplained"
  expect tab.is_disabled("Redo") and tab.is_visible("Journal (1)")
  lines = journal_lines(tab)
  expect lines == [
    "No. 1 · Mar 1, 2027, 9:00 AM Undone Corrected scanned in 108 from 538 to 583 Recounted",
    "No. 2 · Mar 1, 2027, 9:01 AM Undid No. 1",
    "No. 3 · Mar 1, 2027, 9:02 AM Corrected unused in 113 from 529 to 579 Recounted",
  ]

  expect journal_download(tab) == [
    "1,2027-03-01T09:00,Correction,108,Scanned,538,583,Recounted",
    "2,2027-03-01T09:01,Undo,108,Scanned,583,538,Undid No. 1",
    "3,2027-03-01T09:02,Correction,113,Unused,529,579,Recounted",
  ]

  tab.click(cell(108, "issued"))
  expect tab.texts(css(".entry")) == lines[..1]
  tab.click("Undo")
  tab.press("ctrl+z")
  expect journal_lines(tab)[3..] == ["No. 4 · Mar 1, 2027, 9:02 AM Undid No. 3"]
  expect headline(tab) == "814 ballots unexplained" and tab.is_visible("Journal (0)")
}

test "a change that's redone is no longer marked" {
  tab = open_tab("/")
  accept_hint(tab, "102")
  for label in ["Undo", "Redo"] { tab.click(label) }
  tab.press("ctrl+shift+z")
  expect headline(tab) == "786 ballots unexplained"
  expect journal_lines(tab) == [
    "No. 1 · Mar 1, 2027, 9:00 AM Moved 14 scanned ballots from 102 to 103 Ballots went into the wrong scanner",
    "No. 2 · Mar 1, 2027, 9:00 AM Undid No. 1",
    "No. 3 · Mar 1, 2027, 9:00 AM Redid No. 1",
  ]

  expect journal_download(tab) == [
    "1,2027-03-01T09:00,Reassignment,102,Scanned,816,802,Ballots went into the wrong scanner",
    "1,2027-03-01T09:00,Reassignment,103,Scanned,666,680,Ballots went into the wrong scanner",
    "2,2027-03-01T09:00,Undo,102,Scanned,802,816,Undid No. 1",
    "2,2027-03-01T09:00,Undo,103,Scanned,680,666,Undid No. 1",
    "3,2027-03-01T09:00,Redo,102,Scanned,816,802,Redid No. 1",
    "3,2027-03-01T09:00,Redo,103,Scanned,666,680,Redid No. 1",
  ]
}
