import test_tabs { BrowserTab, css, open_tab, role }
import ./clerk {
  accept_hint, begin_canvass, cell, confirm_start_over, correct, enter, give_reason, headline,
  journal_download, journal_lines, open_mid_work, open_with_save, put_save, saved_text,
}
import ./pike { open_pike, pike_csv }

with test_tabs

test "the page asks before a reload loses a correction that couldn't be saved" {
  tab = open_tab("/")
  tab.set_storage_full(true)
  correct(tab, 108, "scanned", "583")
  tab.reload()
  expect tab.browser_messages() == ["Leave site?"]
}

test "the page asks before a reload loses a half-written reason" {
  tab = open_tab("/")
  enter(tab, 108, "scanned", "583")
  tab.type("Reason", "Called the inspector, who")
  tab.reload()
  expect tab.browser_messages() == ["Leave site?"]
}

// Everything that the clerk can do to her work, and each point at which she can stop partway.
pub table Deed | is_finished: Bool {
  type_figure  | false
  paste        | false
  begin_move   | false
  finish_move  | true
  correct      | true
  undo         | true
  redo         | true
  set_aside    | true
  start_over   | true
}

pub fn perform(tab: BrowserTab, deed: Deed) {
  tab.click(cell(102, "scanned"))
  match deed {
    :type_figure => tab.press("8")
    :paste => tab.paste(css("[role=grid]"), "802\n680")
    :begin_move | :finish_move => {
      tab.click("Reassign ballots…")
      tab.type("To precinct", "103")
      tab.press("tab")
      if deed.is_finished { give_reason(tab, "Wrong bin") }
    }
    :correct => correct(tab, 102, "scanned", "802")
    :undo => tab.click("Undo")
    :redo => tab.click("Redo")
    :set_aside => tab.click("Set aside")
    :start_over => confirm_start_over(tab)
  }
}

pub fn warns_of_unsaved_work(tab: BrowserTab) -> Bool {
  tab.count(css("main [role=alert]"), showing: "couldn't be saved") == 1
}

test "the page asks before it's left just when something isn't saved, and says if a save failed" {
  set_time_limit(240s)
  is_full = each(false, true)
  tab = open_mid_work()
  start = saved_text(tab)
  for deed in Deed.all {
    put_save(tab, start)
    tab.set_storage_full(is_full)
    perform(tab, deed)
    expect (deed, warns_of_unsaved_work(tab)) == (deed, is_full and deed.is_finished)

    is_saved = saved_text(tab) != start
    expect (deed, is_saved) == (deed, deed.is_finished and not is_full)
    asked_before = tab.browser_messages().size
    tab.reload()
    expect (deed, tab.browser_messages().size > asked_before) == (deed, not is_saved)
    tab.set_storage_full(false)
  }
}

test "once there's room, the next change saves the earlier ones too, and the warning goes" {
  tab = open_tab("/")
  tab.set_storage_full(true)
  correct(tab, 108, "scanned", "583")
  expect warns_of_unsaved_work(tab)
  tab.set_storage_full(false)
  correct(tab, 105, "spoiled", "13")
  expect not warns_of_unsaved_work(tab)
  tab.reload()
  expect tab.is_visible("Journal (2)") and tab.browser_messages().is_empty()
}

test "a new canvass that couldn't be saved says so, and is saved with its next change" {
  set_time_limit(120s)
  tab = open_tab("/")
  correct(tab, 108, "scanned", "583")
  tab.set_storage_full(true)
  begin_canvass(tab, "Pike County", pike_csv)
  expect tab.has_text(css("main"), "couldn't be saved")
  tab.set_storage_full(false)
  correct(tab, 10, "scanned", "500")
  tab.reload()
  expect headline(tab) == "21 ballots unexplained"
}

test "two tabs that undo, redo and record by turns leave a save that can be read" {
  set_time_limit(120s)
  (first, second) = (open_tab("/"), open_tab("/"))
  correct(first, 108, "scanned", "580")
  enter(first, 108, "scanned", "583")
  second.click("Undo")
  expect first.is_disabled("Record")
  second.click("Redo")
  give_reason(first, "Recounted")
  second.click("Undo")
  correct(first, 108, "scanned", "581")
  expect second.is_disabled("Redo")
  second.reload()
  expect second.texts(cell(108, "scanned")) == ["581"] and second.is_visible("Journal (2)")
}

// An entry as the page saved it before the journal kept its undos.
fn older_entry(row: Int, figure: Str, from: Int, to: Int) -> Text {
  json.fill(
    `{"change":{"correct":[{"row":?,"figure":?,"from":?,"to":?}]},"reason":"Recounted","at":"2027-01-05T14:30:00Z"}`,
    row,
    figure,
    from,
    to,
  )
}

fn older_save(entries: [Text], undone: [Text]) -> Text {
  lists = `"entries":[` + entries.join(",") + `],"undone":[` + undone.join(",") + "]"
  ledger_json = `{"reported":` + json.encode(larkin.reported) + ",{lists}}"
  `{"books":` + ledger_json + `,"set_aside":[]}`
}

test "an older save's undone change gets its Undo line, and can be redone" {
  save = older_save([older_entry(7, "scanned", 538, 583)], [older_entry(0, "spoiled", 5, 6)])
  tab = open_with_save(save)
  expect headline(tab) == "769 ballots unexplained"
  expect journal_lines(tab) == [
    "No. 1 · Jan 5, 2027, 2:30 PM Corrected scanned in 108 from 538 to 583 Recounted",
    "No. 2 · Jan 5, 2027, 2:30 PM Undone Corrected spoiled in 101 from 5 to 6 Recounted",
    "No. 3 · time unknown Undid No. 2",
  ]

  tab.click("Redo")
  tab.reload()
  expect headline(tab) == "770 ballots unexplained"
  expect journal_lines(tab)[2..]
    == ["No. 3 · time unknown Undid No. 2", "No. 4 · Mar 1, 2027, 9:00 AM Redid No. 2"]
  expect journal_download(tab)[2] == "3,unknown,Undo,101,Spoiled,6,5,Undid No. 2"
}

test "an older save's undone changes keep their numbers, and were undone from the latest back" {
  undone = [older_entry(7, "scanned", 580, 583), older_entry(7, "scanned", 538, 580)]
  tab = open_with_save(older_save([], undone))
  tab.click("Redo")
  tab.click("Journal (1)")
  expect tab.texts(css(".entry b")).reversed() == [
    "Corrected scanned in 108 from 538 to 580",
    "Corrected scanned in 108 from 580 to 583",
    "Undid No. 2",
    "Undid No. 1",
    "Redid No. 1",
  ]
}

test "a save from before a county could be loaded opens as Larkin" {
  ledger_json = `{"stet_version":2,"reported":` + json.encode(larkin.reported)
  entries = `,"entries":[{"recorded":` + older_entry(7, "scanned", 538, 583) + "}]}"
  tab = open_with_save(`{"books":` + ledger_json + entries + `,"set_aside":[]}`)
  expect headline(tab) == "769 ballots unexplained" and tab.has_text(css(".masthead"), "Larkin")
  tab.click("Undo")
  expect headline(tab) == "814 ballots unexplained"
}

test "a damaged save is owned up to" {
  tab = open_tab("/")
  correct(tab, 108, "scanned", "583")
  saved = saved_text(tab)
  field = each(`"from":538`, `"scanned":816`)
  put_save(tab, saved.replace(field, "{field}0"))
  tab.reload()
  expect tab.has_text(role(:alert), "couldn't be read")
    and headline(tab) == "814 ballots unexplained"
}

test "a save whose entry has lost its reason is refused, and a copy of it is kept" {
  tab = open_tab("/")
  correct(tab, 108, "scanned", "583")
  saved = saved_text(tab)
  damaged = saved.replace("Recounted", " ")
  put_save(tab, damaged)
  tab.reload()
  expect tab.has_text(role(:alert), "couldn't be read")
  expect headline(tab) == "814 ballots unexplained"
  correct(tab, 105, "spoiled", "13")
  expect tab.stored(:unsent, "canvass.unread") == damaged
}

test "a save whose precincts don't match its figures is kept as unread" {
  set_time_limit(120s)
  tab = open_pike()
  accept_hint(tab, "007")
  saved = saved_text(tab)
  extra = `"precincts":[{"name":"8","place":"Barn","style":"A","scanner":"1"},`
  put_save(tab, saved.replace(`"precincts":[`, extra))
  expect headline(open_tab("/")) == "814 ballots unexplained"

  // The tab that still shows her county keeps it.
  confirm_start_over(tab)
  tab.reload()
  expect headline(tab) == "33 ballots unexplained" and tab.is_visible("Download the unread save")
}
